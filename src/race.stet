// Runs several rules side by side, each on its own channel, with the same arrivals.
import parallel
import ./course { Course }
import ./entrant { Entrant }
import ./pack { Pack }
import ./rule { Rule }

// A finished race.
pub data Race { entrants: List<Box<Entrant>>, slots: Int, arrived: Int }

// Shorter races are over before threads would have started.
const min_slots_for_threads = 10_000
const max_threads = 4

pub fn run(course: Course, rules: [Rule]) -> Race {
  finished = parallel.work_through(
    Pack.new(course, rules),
    at_once: if course.slots < min_slots_for_threads { 1 } else { max_threads },
    next: (edit agenda) => agenda.next_job(),
    run: (take job) => {
      job.run(course)
      job
    },
    finish: (edit agenda, take job) => agenda.finish(job),
  )

  (entrants, arrived) = finished.results()
  Race { entrants, slots: course.slots, arrived }
}
