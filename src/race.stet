// Runs several rules side by side, each on its own channel, with the same arrivals.
import parallel
import ./course { Course }
import ./entrant { Entrant }
import ./pack { Pack }
import ./relay { Relay }
import ./rule { Rule }
import ./traffic { Traffic }

// A finished race.
pub type Race {
  pub readonly entrants: List<Box<Entrant>>,
  pub readonly slots: Int,
  pub readonly warm_up: Int,
  pub readonly arrived: Int,  // after the warm-up
}
  // The arrivals that the report prints are each method's deliveries plus its backlog, apart from
  // the warm-up's messages.
  claim every entrant in @entrants {
    entrant.slot == @slots
      and @arrived + entrant.channel.unscored
        == entrant.channel.delivered + entrant.channel.queues.sum()
  }

// A proof doesn't follow the jobs from core to core, so this checks that none went astray.
fn Race.new(course: Course, traffic: Traffic, take entrants: List<Box<Entrant>>) -> Race {
  require traffic.slot == course.slots
  require entrants.all(entrant => entrant.has_faced(traffic))
  require entrants.all(entrant => entrant.samples.map(sample => sample.slot) == course.sampled)

  arrived = traffic.arrived - traffic.unscored
  Race { entrants, slots: traffic.slot, warm_up: course.warm_up, arrived }
}

pub fn Race.scored_slots(self) -> Int { @slots - @warm_up }

// Shorter races are over before threads would have started.
const min_slots_for_threads = 10_000
const max_threads = 4

// The rules have to be new ones.
pub fn run(course: Course, rules: [Rule]) -> Race {
  leg_ends = if relay.suits(course) { relay.leg_ends(course.slots) } else { [] }
  finished = parallel.work_through(
    Agenda.new(course, rules, leg_ends),
    at_once: if course.slots < min_slots_for_threads { 1 } else { max_threads },
    next: (edit agenda) => agenda.next_job(),
    run: (take job) => {
      job.run(course)
      job
    },
    finish: (edit agenda, take job) => agenda.finish(job),
  )

  finished.result(course)
}

type Agenda { pack: Pack, relay: Relay? = none }

type Job = pack(pack.Job) | leg(relay.Job)

// If there are legs, and the last rule is the Bayesian one, it leaves the pack to play them.
fn Agenda.new(course: Course, rules: [Rule], leg_ends: [Int]) -> Agenda {
  if leg_ends.is_empty() or rules.last() is not some(:bayes(_)) {
    return Agenda { pack: Pack.new(course, rules) }
  }

  var agenda = Agenda {
    pack: Pack.new(course, rules[..rules.size - 1]),
    relay: Relay.new(leg_ends),
  }

  agenda.start_legs()
  agenda
}

fn Agenda.start_legs(edit self) {
  if edit @relay is some(legs) and @pack.traffic is some(traffic) { legs.follow(traffic.value) }
}

// The pack goes first, since later legs are waiting for its traffic.
fn Agenda.next_job(edit self) -> Job? {
  if @pack.next_job() is some(job) { return :pack(job) }
  if edit @relay is some(legs) { :leg(try legs.next_job()) } else { none }
}

fn Job.run(edit self, course: Course) {
  match edit self {
    :pack(job) => job.run(course)
    :leg(job) => job.run(course)
  }
}

fn Agenda.finish(edit self, take finished: Job) {
  match take finished {
    :pack(job) => {
      @pack.finish(job)
      @start_legs()
    }
    :leg(job) => {
      edit legs = @relay else panic("only a relay has legs")
      legs.finish(job)
    }
  }
}

fn Agenda.result(take self, course: Course) -> Race {
  var entrants = @pack.take_entrants()
  if @relay is some(legs) { entrants.push(legs.result()) }
  traffic = @pack.traffic else panic("every job is finished")
  Race.new(course, traffic.value, entrants)
}
