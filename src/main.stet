// crowd [OPTIONS]
//
// Races the methods on the same arrivals, and prints the report, or a study of many such races.
import cli
import io
import ./channel { RadioCount }
import ./chart
import ./coins { Odds, max_odds }
import ./course { Course }
import ./load_list { LoadList }
import ./race
import ./report
import ./rule
import ./study { Plan, TrialCount }
import ./study_csv
import ./study_report
import ./traffic { Load, Pattern, Percent, SlotCount }

// Radios share time slots, and hear only whether each was empty, a success or a collision. This
// compares ways for them to take turns, on identical arrivals.
data Options {
  slots: SlotCount = 1_000_000,  // how many slots to run
  // leave the first N of those slots, and their messages, out of the scores; less than --slots
  warm_up: SlotNumber = 0,
  radios: RadioCount = 100,  // how many radios share them
  // messages that trickle in per slot, on average, from 0 to 1 (0.25 by default)
  load: Load?,
  rush: Percent = 50,            // each radio's percent chance of getting a message in a rush
  rush_every: SlotCount = 1000,  // slots between rushes, of which the first is in slot 100
  retry: Retry = 20,             // the fixed rule sends with a chance of 1 in N
  seed: Int = 1,                 // another seed gives other arrivals and coin flips
  chart_from: SlotNumber?,       // the first slot that's charted (0 by default)
  // how many slots are charted; 64 shows each one's outcome (640 by default)
  chart_slots: SlotCount?,
  // print a study of N races, with seeds counting up from --seed, and no charts
  trials: TrialCount?,
  loads: LoadList?,  // repeat a study's seeds at each of 1 to 20 loads, as in 0.1,0.25,0.36
  csv: Bool,         // print only a study's trials, as rows for a spreadsheet
}
  where (chart_from else 0) < slots, "--chart-from must be less than --slots",
    warm_up < slots, "--warm-up must be less than --slots",
    loads is none or load is none, "--loads can't be used with --load",
    trials is not none or loads is none, "--loads needs --trials",
    trials is not none or not csv, "--csv needs --trials",
    trials is none or chart_from is none, "--chart-from can't be used with --trials",
    trials is none or chart_slots is none, "--chart-slots can't be used with --trials",
    trials is not some(n) or study.has_seeds(seed, n), "--seed is too large for that many trials"

type SlotNumber = Int where it >= 0

// These are the Odds as an Int. For a u32, a refusal would give that type's range, from 0.
type Retry = Int where 1 <= it <= max_odds

Options is cli.Cli { loads as "--loads LIST" }

fn Options.pattern(self) -> Pattern {
  Pattern { radios: @radios, load: @load else 0.25, rush: @rush, rush_every: @rush_every }
}

fn run(options: Options) -> Text {
  if options.trials is some(trials) { run_study(options, trials) } else { run_race(options) }
}

fn run_race(options: Options) -> Text {
  Options { slots, warm_up, seed, .. } = options
  pattern = options.pattern()
  chart_from = options.chart_from else 0
  charted = min(options.chart_slots else 640, slots - chart_from)
  sampled = chart.slots_to_sample(chart_from, charted)
  course = Course { pattern, seed, slots, warm_up, sampled }
  retry = Odds(options.retry)
  report.text(pattern, race.run(course, rule.all(retry)), rule.titles(retry))
}

fn run_study(options: Options, trials: TrialCount) -> Text {
  Options { slots, warm_up, retry, seed, .. } = options
  loads: List<Load> = options.loads?.items else [options.pattern().load]
  results = loads.map(load => {
    pattern = Pattern { ..options.pattern(), load }
    study.run(Plan { pattern, slots, warm_up, retry: Odds(retry), first_seed: seed, trials })
  })

  if options.csv { study_csv.text(results) } else { study_report.text(results) }
}

// Of an integer that doesn't fit in an Int, cli only says that it's "out of range".
fn with_retry_range(take refusal: cli.Error) -> cli.Error {
  if refusal.reason is :invalid and refusal.name.unquoted() == "--retry" {
    cli.invalid("crowd", "--retry must be 1 to {max_odds}")
  } else {
    refusal
  }
}

fn main() -> u8 {
  options = cli.read<Options>("crowd") catch e { return cli.report(with_retry_range(e)) }
  io.with_stdout(print => print(run(options))) catch e {
    return io.report(1, "crowd: the report is incomplete: {e}")
  }

  0
}
