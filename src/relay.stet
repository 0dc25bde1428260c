// Plays the Bayesian rule's race as several legs at once.
//
// Each slot depends on the one before, so a later leg has to start from a guess. But a rush takes
// the belief by surprise, and makes it forget. After some rushes, two runs on the same traffic
// usually reach the very same queues and weights, and from then on they must agree. So a leg leaves
// checkpoints, and the one before it plays on past its own end until it matches one exactly. Only
// what a leg plays after that is counted. If nothing ever matches, the first leg plays the whole
// race.
import ./course { Course }
import ./entrant { Checkpoint, Entrant }
import ./traffic { Block, Traffic }

// Whether legs are likely to meet. That takes many rushes, each large enough to be a surprise, and
// a load that the rule can carry.
pub fn suits(course: Course) -> Bool {
  pattern = course.pattern
  rush_size = F64(pattern.radios * pattern.rush) / 100.0
  rush_size >= 12.0
    and pattern.load + rush_size / F64(pattern.rush_every) < 0.36
    and course.slots / pattern.rush_every >= 300
}

// Returns where the legs should end. One can't start until the traffic has been dealt that far, so
// the first is short, to get the second going, and so are the last, which start late.
pub fn leg_ends(slots: Int) -> List<Int> {
  claim result.last() == slots

  [2, 10, 18, 25, 29, 31].map(part => slots / 32 * part) + [slots]
}

pub type Relay {
  legs: List<Leg> = [],  // those that have started
  ends: List<Int>,
  spare_blocks: List<Box<Block>> = [],
}

data Leg {
  // A job takes this away until it's finished, and it's dropped at the finish.
  runner: Runner?,
  finish: Finish? = none,
  start: Int,
  slot: Int,  // the first that it hasn't finished playing
  checkpoints: List<Box<Checkpoint>> = [],
}

type Runner { traffic: Box<Traffic>, entrant: Box<Entrant> }
  claim @entrant.has_faced(@traffic.value) and @entrant.rule is :bayes(_)

// A leg that met no checkpoint has played to the end of the race.
data Finish { entrant: Box<Entrant>, met: Meeting? }
pub data Meeting { leg: Size, checkpoint: Size }

pub type Job { leg: Size, runner: Runner, block: Box<Block> }

pub fn Relay.new(take ends: List<Int>) -> Relay { Relay { ends } }

// Starts any leg that's due. Call it at the race's start, and after each block that's dealt.
pub fn Relay.follow(edit self, traffic: Traffic) {
  // A new leg has the very traffic that it's shown, with the same messages and coins to come.
  claim every at in old @legs.size..@legs.size {
    @legs[at].runner is some(started) and identical(started.traffic.value, traffic)
  }

  while @legs.size < @ends.size and traffic.slot >= @due(@legs.size) {
    runner = Runner { traffic: Box.of(traffic), entrant: Box.of(Entrant.bayes_from(traffic)) }
    @legs.push(Leg { runner, start: traffic.slot, slot: traffic.slot })
  }
}

fn Relay.due(self, leg: Size) -> Int {
  if leg == 0 { 0 } else { @ends[leg - 1] }
}

// Takes the ready leg that has furthest to go, or if all are past their ends, the earliest.
pub fn Relay.next_job(edit self) -> Job? {
  first = @meetings().last()?.leg else 0
  if @legs[first].finish is not none { return none }

  var chosen: Size? = none, furthest = -1
  for at in first..@legs.size {
    to_go = max(@ends[at] - @legs[at].slot, 0)
    if to_go > furthest and @is_ready(at) { (chosen, furthest) = (at, to_go) }
  }

  leg = try chosen
  block = @spare_blocks.pop() else Box.of(Block.new())
  runner = @legs[leg].runner.take() else panic("a ready leg has its runner")
  Job { leg, runner, block }
}

// Returns the meetings that lead on from the first leg, so far.
pub fn Relay.meetings(self) -> List<Meeting> {
  var chain = List<Meeting>(), at = 0
  while @legs[at].finish is some(finish) and finish.met is some(met) {
    chain.push(met)
    at = met.leg
  }

  chain
}

// A leg waits rather than overtake one whose checkpoints it would then miss.
fn Relay.is_ready(self, at: Size) -> Bool {
  slot = @legs[at].slot
  for later in at + 1..@ends.size {
    is_passed = match @legs.get(later) {
      some(leg) => leg.finish is none and leg.slot <= slot
      none => @due(later) <= slot
    }

    if is_passed and slot < @ends[later] { return false }
  }

  @legs[at].runner is not none
}

pub fn Job.run(edit self, course: Course) {
  if @runner.traffic.slot == course.slots { return }
  course.deal(edit @runner.traffic.value, edit @block.value)
  @runner.entrant.value.play(@block.value, course.is_sampled(@block.value), course.warm_up)
}

pub fn Relay.finish(edit self, take job: Job) {
  Job { leg: at, runner, block } = take job
  @spare_blocks.push(block)
  slot = runner.traffic.slot
  met = @meeting(at, slot, runner.entrant.value)
  edit leg = @legs[at]
  leg.slot = slot

  // Most meetings come early, so the gaps between checkpoints grow.
  latest = leg.checkpoints.last()?.slot else leg.start
  if at > 0 and slot <= @ends[at] and slot - latest > (latest - leg.start) / 3 {
    leg.checkpoints.push(Box.of(runner.entrant.checkpoint()))
  }

  if met is not none or slot == @ends[@ends.size - 1] {
    leg.finish = Finish { entrant: take runner.entrant, met }
  } else {
    leg.runner = runner
  }
}

fn Relay.meeting(self, at: Size, slot: Int, entrant: Entrant) -> Meeting? {
  for leg in at + 1..@legs.size {
    checkpoints = @legs[leg].checkpoints
    checkpoint = checkpoints.find_where(left => left.slot == slot) else continue
    if entrant.is_at(checkpoints[checkpoint].value) { return Meeting { leg, checkpoint } }
  }

  none
}

// Returns the entrant as it would be after playing the whole race, once there are no more jobs.
pub fn Relay.result(self) -> Box<Entrant> {
  var joined = copy @finish_of(0).entrant
  for met in @meetings() {
    // allow(slow-guard): No proof follows the legs from core to core, so `skip_to` compares their
    // queues again. That's one pass over the radios for each meeting, of which a race has a few.
    joined.value.skip_to(
      @finish_of(met.leg).entrant.value,
      @legs[met.leg].checkpoints[met.checkpoint].value,
    )
  }

  joined
}

fn Relay.finish_of(self, leg: Size) -> read Finish {
  @legs[leg].finish else panic("every leg that's needed has finished")
}
