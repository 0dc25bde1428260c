// The methods by which radios decide when to transmit. Each plays a block in a loop of its own.
// It's given the channel and the block only to play each radio's own part and to keep the score,
// and must never count the waiting radios, or look at later slots, to decide who sends.
import ./bayes { Bayes }
import ./belief { Range }
import ./channel { Channel, Radio }
import ./coins { Coins, Odds }
import ./fixed { Fixed }
import ./tally { Tally }
import ./traffic { Block }
import ./tree { Tree }

pub type Rule = fixed(Fixed) | tree(Tree) | bayes(Bayes)

// Returns the three methods, in the report's order.
pub fn all(retry: Odds) -> List<Rule> {
  [:fixed(Fixed.new(retry)), :tree(Tree.new()), :bayes(Bayes.new())]
}

// Whether it lists no radios, as at the start of a race.
pub fn Rule.is_idle(self) -> Bool {
  match self {
    :fixed(fixed) => fixed.crowd.size == 0
    :tree(tree) => tree.is_idle()
    :bayes(bayes) => bayes.crowd.size == 0
  }
}

// Whether it lists just the radios that hold a message.
pub spec fn Rule.lists(self, queues: [Int]) -> Bool {
  match self {
    :fixed(fixed) => fixed.crowd.lists(queues)
    :tree(tree) => tree.lists(queues)
    :bayes(bayes) => bayes.crowd.lists(queues)
  }
}

pub fn Rule.play(edit self, edit channel: Channel, block: Block) -> Tally {
  proved require @lists(channel.queues) and block.radios == channel.queues.size
  claim @lists(channel.queues)

  match edit self {
    :fixed(fixed) => fixed.play(edit channel, block)
    :tree(tree) => tree.play(edit channel, block)
    :bayes(bayes) => bayes.play(edit channel, block)
  }
}

// Returns how many radios will transmit in the next slot, if these are waiting by then.
pub fn Rule.count_senders(self, waiting: [Radio], coins: Coins) -> Size {
  match self {
    :fixed(fixed) => waiting.count(radio => coins.comes_up(radio, fixed.one_in))
    :tree(tree) => tree.next_group_size() else waiting.size
    :bayes(bayes) => waiting.count(radio => coins.comes_up(radio, bayes.belief.one_in()))
  }
}

// How many radios a rule takes to be waiting. A rule that has no doubts has no range.
pub data Guess { estimate: Int, range: Range? = none }

// A fixed chance of one in n is right for a crowd of n. Tree splitting never counts the crowd.
pub fn Rule.guess(self) -> Guess? {
  match self {
    :fixed(fixed) => Guess { estimate: fixed.one_in }
    :tree(_) => none
    :bayes(bayes) => Guess { estimate: bayes.belief.estimate, range: bayes.belief.likely_range() }
  }
}

pub fn Rule.title(self) -> Text {
  match self {
    :fixed(fixed) => "Fixed 1 in {fixed.one_in}"
    :tree(_) => "Tree splitting"
    :bayes(_) => "Bayesian"
  }
}
