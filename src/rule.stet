// The methods by which radios decide when to transmit. Each plays a block in a loop of its own.
// It's given the channel and the block only to play each radio's own part and to keep the score,
// and must never count the waiting radios, or look at later slots, to decide who sends.
import ./bayes { Bayes }
import ./belief { Range }
import ./channel { Channel, Radio, max_radios }
import ./coins { Coins, Odds }
import ./fixed { Fixed }
import ./ideal { BayesRace, FixedRace, Round, Run, TreeRace, key_of, retrying }
import ./proofs/listing
import ./proofs/progress
import ./tally { Tally }
import ./traffic { Arrival, Block }
import ./tree { Tree }

part proofs/rule

pub type Rule = fixed(Fixed) | tree(Tree) | bayes(Bayes)

// A race's rules, its scores and every printout are in this order. The CSV rows use these names.
pub type Method = fixed | tree | bayesian

fn Method.rule(self, retry: Odds) -> Rule {
  match self {
    :fixed => :fixed(Fixed.new(retry))
    :tree => :tree(Tree.new())
    :bayesian => :bayes(Bayes.new())
  }
}

fn Method.title(self, retry: Odds) -> Text {
  match self {
    :fixed => "Fixed 1 in {retry}"
    :tree => "Tree splitting"
    :bayesian => "Bayesian"
  }
}

// Returns a new rule for each method.
pub fn all(retry: Odds) -> List<Rule> { Method.all.map(method => method.rule(retry)) }

pub fn titles(retry: Odds) -> List<Text> { Method.all.map(method => method.title(retry)) }

// Whether it lists no radios, as at the start of a race.
pub fn Rule.is_idle(self) -> Bool {
  match self {
    :fixed(fixed) => fixed.crowd.size == 0
    :tree(tree) => tree.is_idle()
    :bayes(bayes) => bayes.crowd.size == 0
  }
}

// Whether it lists just the radios that hold a message.
pub spec fn Rule.lists(self, queues: [Int]) -> Bool {
  match self {
    :fixed(fixed) => fixed.crowd.lists(queues)
    :tree(tree) => tree.lists(queues)
    :bayes(bayes) => bayes.crowd.lists(queues)
  }
}

// A block as separate radios would play it under a rule, one slot at a time.
pub spec data Ideal { rule: Rule, start: Run, block: Block }

spec fn Ideal.fixed_race(self, fixed: Fixed) -> FixedRace {
  FixedRace { start: @start, block: @block, one_in: fixed.one_in }
}

spec fn Ideal.tree_race(self, tree: Tree) -> TreeRace {
  TreeRace { start: @start, block: @block, round: tree.round() }
}

spec fn Ideal.bayes_race(self, bayes: Bayes) -> BayesRace {
  BayesRace { start: @start, block: @block, mind: bayes.belief.mind() }
}

pub spec fn Ideal.before(self, slot: Int) -> Run {
  claim result.queues.size == @start.queues.size

  match @rule {
    :fixed(fixed) => @fixed_race(fixed).before(slot)
    :tree(tree) => @tree_race(tree).before(slot).run
    :bayes(bayes) => @bayes_race(bayes).before(slot).run
  }
}

pub spec fn Ideal.held(self, slot: Int) -> List<Int> { @before(slot).held(@block, slot) }

// Says for each radio whether it transmits in a slot.
pub spec fn Ideal.sending(self, slot: Int) -> List<Bool> {
  key = key_of(@block, slot)
  match @rule {
    :fixed(fixed) => retrying(@held(slot), key, coins.limit(fixed.one_in))
    :tree(tree) => @tree_race(tree).before(slot).round.joined(@held(slot)).sending()
    :bayes(bayes) =>
      retrying(@held(slot), key, coins.limit(@bayes_race(bayes).before(slot).mind.one_in()))
  }
}

// In how many of the first slots a radio sends, and no other does.
pub spec fn Ideal.successes(self, radio: Int, slots: Int) -> Int {
  decreases slots

  if slots <= 0 { return 0 }
  sending = @sending(slots - 1)
  is_alone = 0 <= radio < sending.size
    and every other in 0..sending.size { sending[other] == (other == radio) }
  @successes(radio, slots - 1) + Int(is_alone)
}

// Each scored message that's still queued after a slot has waited for that slot.
pub spec fn Ideal.slots_waited(self, slots: Int) -> Int {
  decreases slots

  if slots <= 0 { 0 } else { @slots_waited(slots - 1) + @before(slots).scored_backlog() }
}

// The block's scores: how many radios off the guesses were, and how often the range held the truth.
pub spec fn Ideal.scores(self) -> (Int, Int) {
  match @rule {
    :fixed(fixed) => (@fixed_race(fixed).radios_off(@block.slots), 0)
    :tree(_) => (0, 0)
    :bayes(bayes) => {
      end = @bayes_race(bayes).before(@block.slots)
      (end.radios_off, end.slots_in_range)
    }
  }
}

// Whether a rule remembers what the radios would at the block's end.
pub spec fn Ideal.leaves(self, later: Rule) -> Bool {
  match @rule {
    :fixed(fixed) => later is :fixed(same) and same.one_in == fixed.one_in
    :tree(tree) =>
      later is :tree(same) and same.round() == @tree_race(tree).before(@block.slots).round
    :bayes(bayes) =>
      later is :bayes(same) and same.belief.mind() == @bayes_race(bayes).before(@block.slots).mind
  }
}

pub fn Rule.play(edit self, edit channel: Channel, block: Block) -> Tally {
  spec wanted = Ideal { rule: old self, start: Run.of(old channel), block }
  proved require @lists(channel.queues) and block.radios == channel.queues.size
  claim wanted.before(block.slots).is_reached(channel, result) and wanted.leaves(self)
  claim wanted.scores() == (result.radios_off, result.slots_in_range)
  claim channel.arrived == old channel.arrived + block.messages().size
  claim @lists(channel.queues)

  match edit self {
    :fixed(fixed) => fixed.play(edit channel, block)
    :tree(tree) => tree.play(edit channel, block)
    :bayes(bayes) => bayes.play(edit channel, block)
  }
}

// Returns how many radios will transmit in the next slot, if these are waiting by then.
pub fn Rule.count_senders(self, waiting: [Radio], coins: Coins, wanted: ProofOnly<Ideal>) -> Size {
  proved require identical(wanted.rule, self)
    and @lists(wanted.start.queues)
    and coins.key == key_of(wanted.block, 0)
  proved require listing.names_waiting(waiting, wanted.held(0))
  claim result == ideal.senders(wanted.sending(0))

  proof wanted.counts_first_senders(waiting)
  match self {
    :fixed(fixed) => waiting.count(radio => coins.comes_up(radio, fixed.one_in))
    :tree(tree) => tree.next_group_size() else waiting.size
    :bayes(bayes) => waiting.count(radio => coins.comes_up(radio, bayes.belief.one_in()))
  }
}

// How many radios a rule takes to be waiting. A rule that has no doubts has no range.
pub data Guess { estimate: Int, range: Range? = none }

// Whether this is the guess that the radios act on.
pub spec fn Rule.believes(self, shown: Guess?) -> Bool {
  match self {
    :fixed(fixed) => shown is some(guess) and guess.estimate == fixed.one_in and guess.range is none
    :tree(_) => shown is none
    :bayes(bayes) => shown is some(guess)
      and guess.estimate == bayes.belief.mind().estimate()
      and guess.range is some(range)
      and bayes.belief.mind().has_range(range)
  }
}

// A fixed chance of one in n is right for a crowd of n. Tree splitting never counts the crowd.
pub fn Rule.guess(self) -> Guess? {
  claim @believes(result)

  match self {
    :fixed(fixed) => Guess { estimate: fixed.one_in }
    :tree(_) => none
    :bayes(bayes) => Guess { estimate: bayes.belief.estimate, range: bayes.belief.likely_range() }
  }
}
