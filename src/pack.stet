// Entrants that share one stream of blocks. Dealing a block and playing one are jobs that any core
// can do, so each entrant goes at its own pace, up to a few blocks ahead of the slowest.
import ./course { Course }
import ./entrant { Entrant }
import ./rule { Rule }
import ./traffic { Block, Traffic }

const max_blocks = 4

// A job takes away the traffic or the entrant that it edits, until it's finished.
pub type Pack {
  pub readonly traffic: Box<Traffic>?,
  seats: List<Seat>,
  blocks: List<Frozen<Block>> = [],  // the latest that were dealt, in order
  slots: Int,
}

// An entrant, and the first slot that it hasn't finished playing.
data Seat { entrant: Box<Entrant>?, slot: Int = 0, wants_ranks: Bool = false }

pub type Job =
  | deal(Box<Traffic>, Frozen<Block>, ranks_flips: Bool)
  | play(seat: Size, Box<Entrant>, Frozen<Block>)

pub fn Pack.new(course: Course, rules: [Rule]) -> Pack {
  Pack {
    traffic: Box.of(Traffic.new(course.pattern, course.seed)),
    seats: rules.map(rule => Seat { entrant: Box.of(Entrant.new(rule, course.pattern.radios)) }),
    slots: course.slots,
  }
}

// Takes the most urgent job that's ready. The slowest entrant decides how long the race lasts.
pub fn Pack.next_job(edit self) -> Job? {
  slowest = @seats.map(seat => seat.slot).min() else @slots
  @next_play(slowest) else @next_deal(slowest) else @next_play(@slots)
}

fn Pack.next_play(edit self, latest_slot: Int) -> Job? {
  for at, edit seat in @seats {
    if seat.slot > latest_slot { continue }
    slot = seat.slot
    block = @blocks.first_where(dealt => dealt.first_slot == slot) else continue
    entrant = seat.entrant.take() else continue
    return :play(at, entrant, block)
  }

  none
}

fn Pack.next_deal(edit self, slowest: Int) -> Job? {
  if (try @traffic).slot == @slots { return none }

  is_spent = @blocks.first() is some(oldest) and oldest.first_slot < slowest
  if not is_spent and @blocks.size == max_blocks { return none }
  block = if is_spent { @blocks.remove(0) } else { Frozen.of(Block.new()) }
  traffic = @traffic.take() else panic("no other job has the traffic")
  :deal(traffic, block, @seats.any(seat => seat.wants_ranks))
}

pub fn Job.run(edit self, course: Course) {
  match edit self {
    :deal(traffic, block, ranks_flips) => block.edit_value((edit dealt) => {
      course.deal(edit traffic.value, edit dealt)
      if ranks_flips { dealt.rank_flips() }
    })
    :play(_, entrant, block) =>
      entrant.value.play(block.value, course.is_sampled(block.value), course.warm_up)
  }
}

pub fn Pack.finish(edit self, take job: Job) {
  match take job {
    :deal(traffic, block, _) => {
      @traffic = traffic
      @blocks.push(block)
    }
    :play(seat, entrant, block) => {
      wants_ranks = entrant.wants_ranks()
      @seats[seat] = Seat { entrant, slot: block.first_slot + block.slots, wants_ranks }
    }
  }
}

// Call this once there are no more jobs.
pub fn Pack.take_entrants(edit self) -> List<Box<Entrant>> {
  var entrants = List<Box<Entrant>>()
  for edit seat in @seats {
    entrants.push(seat.entrant.take() else panic("every job is finished"))
  }

  entrants
}
