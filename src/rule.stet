// The methods by which radios decide when to transmit. A rule can't reach the channel or the
// traffic. It's given the waiting radios only to play each one's own part, and must never count
// them to decide anything.
import cpu/simd512
import ./belief { Belief, Range }
import ./channel { Outcome, Radio, Senders }
import ./coins { Coins, Odds }
import ./tree { Tree }

pub type Rule = fixed(Odds) | tree(Tree) | bayes(Belief)

pub fn Rule.senders(edit self, waiting: [Radio], coins: Coins) -> Senders {
  match edit self {
    :fixed(one_in) => coins.senders(waiting, one_in)
    :tree(tree) => tree.senders(waiting)
    :bayes(belief) => coins.senders(waiting, belief.one_in())
  }
}

pub simd fn Rule.hear(edit self, outcome: Outcome, coins: Coins) {
  simd512.enable()
  match edit self {
    :fixed(_) => {}
    :tree(tree) => tree.hear(outcome, coins)
    :bayes(belief) => belief.hear(outcome)
  }
}

// How many radios a rule takes to be waiting. A rule that has no doubts has no range.
pub data Guess { estimate: Int, range: Range? = none }

// A fixed chance of one in n is right for a crowd of n. Tree splitting never counts the crowd.
pub fn Rule.guess(self) -> Guess? {
  match self {
    :fixed(one_in) => Guess { estimate: one_in }
    :tree(_) => none
    :bayes(belief) => Guess { estimate: belief.estimate, range: belief.likely_range() }
  }
}

pub fn Rule.title(self) -> Text {
  match self {
    :fixed(one_in) => "Fixed 1 in {one_in}"
    :tree(_) => "Tree splitting"
    :bayes(_) => "Bayesian"
  }
}
