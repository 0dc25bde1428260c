// What the relay needs of an entrant: to start in the middle of a race, to leave a checkpoint, and
// to catch up from one. Only the Bayesian rule is played in legs.
part of entrant

import ./bayes { Bayes }
import ./belief { Belief, Gist }

// Returns a Bayesian entrant that takes over where this traffic has got to, on the guess that every
// message so far is through. At the race's start, that's the truth.
pub fn Entrant.bayes_from(traffic: Traffic) -> Entrant {
  claim result.has_faced(traffic) and result.rule is :bayes(_)

  belief = Belief.new(traffic.slot, min(traffic.arrived, traffic.slot))
  var entrant = Entrant.new(:bayes(Bayes.new(belief)), traffic.pattern.radios)
  entrant.channel.pass_through(traffic.unscored)
  entrant.channel.end_warm_up()
  entrant.channel.pass_through(traffic.arrived - traffic.unscored)
  entrant.slot = traffic.slot
  entrant
}

// How a Bayesian entrant stood before a slot.
pub type Checkpoint {
  pub readonly slot: Int,
  state: State,
  scorecard: Scorecard,
  pub readonly entrant: ProofOnly<Entrant>,
}
  claim @state.is_of(@entrant) and @slot == @entrant.slot and @scorecard == @entrant.scorecard

// All that its future depends on, apart from the traffic. Only queues with messages are listed.
data State {
  belief: Gist,
  queues: List<(Size, Int)>,
  leftovers: List<(Size, Int)>,
  radios: Size,
  arrived: Int,
  unscored: Int,
}

spec fn State.is_of(self, entrant: Entrant) -> Bool {
  entrant.rule is :bayes(bayes)
    and @belief.mind() == bayes.belief.mind()
    and @radios == entrant.channel.queues.size
    and @arrived == entrant.channel.arrived
    and @unscored == entrant.channel.unscored
    and lists_queues(@queues, entrant.channel.queues)
    and lists_queues(@leftovers, entrant.channel.leftovers)
}

spec fn lists_queues(listed: [(Size, Int)], queues: [Int]) -> Bool {
  (every at in 0..listed.size { queues.get(listed[at].0) == listed[at].1 })
    and every radio in 0..queues.size {
      queues[radio] == 0 or any at in 0..listed.size { listed[at].0 == radio }
    }
}

// These two have the same slot, channel and belief, which are all that an ideal run starts from.
pub spec fn Entrant.has_same_future(self, other: Entrant) -> Bool {
  @slot == other.slot
    and @channel == other.channel
    and @rule is :bayes(own)
    and other.rule is :bayes(theirs)
    and own.belief.mind() == theirs.belief.mind()
}

pub fn Entrant.checkpoint(self) -> Checkpoint {
  proved require @rule is :bayes(_)
  claim identical(result.entrant, self)

  state = @state() else never
  Checkpoint { slot: @slot, state, scorecard: @scorecard, entrant: proof_only(self) }
}

pub fn Entrant.is_at(self, checkpoint: Checkpoint) -> Bool {
  claim if result { @has_same_future(checkpoint.entrant) }

  @slot == checkpoint.slot and @state() == checkpoint.state
}

// An entrant with any other rule has none, and so is never at a checkpoint.
fn Entrant.state(self) -> State? {
  claim if result is some(state) { state.is_of(self) } else { @rule is not :bayes(_) }

  :bayes(bayes) = @rule else return none
  State {
    belief: bayes.belief.gist(),
    queues: list_queues(@channel.queues),
    leftovers: list_queues(@channel.leftovers),
    radios: @channel.queues.size,
    arrived: @channel.arrived,
    unscored: @channel.unscored,
  }
}

fn list_queues(queues: [Int]) -> List<(Size, Int)> {
  proved require every queue in queues { queue >= 0 }
  claim lists_queues(result, queues)

  var listed = List<(Size, Int)>()
  for radio, queue in queues {
    if queue > 0 { listed.push((radio, queue)) }
  }

  listed
}

// Catches up with an entrant that has played on from the checkpoint that this one is at.
pub fn Entrant.skip_to(edit self, later: Entrant, checkpoint: Checkpoint) {
  spec then = checkpoint.entrant
  require @is_at(checkpoint) and later.slot >= @slot
  claim @slot == later.slot and @channel == later.channel and identical(@rule, later.rule)

  // Only what the other has played since then is scored.
  claim @scorecard.gains_since(old @scorecard) == later.scorecard.gains_since(then.scorecard)

  @slot = later.slot
  @rule = later.rule
  @channel = later.channel
  @scorecard.add_gains(from: checkpoint.scorecard, to: later.scorecard)
  @samples.append(later.samples.filter(sample => sample.slot >= checkpoint.slot))
}
