import random
import ./bayes { Bayes }
import ./belief { Range }
import ./channel { Account }
import ./coins { Odds, max_odds }
import ./rule { Guess }
import ./entrant { Sample }
import ./plain/race as plain
import ./layout
import ./traffic { Load, Pattern, Percent }
import ./fixed { Fixed }

fn play(pattern: Pattern, rules: [Rule], slots: Int) -> Race {
  run(Course { pattern, seed: 1, slots }, rules)
}

fn one_rush(radios: Int) -> Pattern {
  Pattern { radios, load: 0.0, rush: 100, rush_every: Int.max_value() }
}

test "a lone radio that always sends never waits" {
  entrant = play(one_rush(1), [:fixed(Fixed(1))], 200).entrants[0]
  expect (entrant.channel.delivered, entrant.scorecard.slots_waited) == (1, 0)
}

test "two radios that always send collide for ever" {
  entrant = play(one_rush(2), [:fixed(Fixed(1))], 200).entrants[0]
  expect (entrant.channel.delivered, entrant.scorecard.slots_waited) == (0, 200)
}

test "a method's run doesn't depend on its competitors" {
  pattern = Pattern { radios: 20, load: 0.3, rush: 50, rush_every: 200 }
  alone = play(pattern, [:fixed(Fixed(10))], 1000).entrants[0]
  beside = play(pattern, [:fixed(Fixed(2)), :fixed(Fixed(10))], 1000).entrants[1]
  expect alone.channel.queues == beside.channel.queues
  expect alone.scorecard.slots_waited == beside.scorecard.slots_waited
}

test "a guess is scored against the crowd that it faced" {
  // Nobody waits in slots 0 to 99, and then 3 radios collide in each of 10 slots.
  expect play(one_rush(3), [:fixed(Fixed(1))], 110).entrants[0].scorecard.radios_off
    == 100 * 1 + 10 * 2
}

test "in a long race at a load that it can carry, the Bayesian 90% range is about as good as its word" {
  pattern = Pattern { radios: 1000, load: 0.33, rush: 0, rush_every: 1000 }
  scorecard = play(pattern, [:bayes(Bayes.new())], 10_000).entrants[0].scorecard
  expect 9000 <= scorecard.slots_in_range <= 9800
}

test "the range holds as often as README.md's table says, which is less while the crowd grows" {
  set_time_limit(120s)
  (load, slots, average, worst) = each(
    (0.36, 10_000, "95.2", "92.9"),
    (0.36, 200, "93.4", "61.0"),
    (0.5, 200, "86.8", "51.0"),
    (1.0, 200, "64.7", "26.0"),
    (1.0, 640, "87.9", "75.9"),
  )

  pattern = Pattern { radios: 100, load, rush: 0, rush_every: 1000 }
  in_range = List.filled_by(200, at => {
    race = run(Course { pattern, seed: at + 1, slots }, [:bayes(Bayes.new())])
    race.entrants[0].scorecard.slots_in_range
  })

  expect layout.mean(100 * in_range.sum(), 200 * slots) == average
  expect in_range.min() is some(least) and layout.mean(100 * least, slots) == worst
}

test "a sample shows the crowd and the belief as the radios decided, and before they heard" {
  course = Course { pattern: one_rush(3), seed: 1, slots: 110, sampled: [100] }
  race = run(course, [:bayes(Bayes.new())])

  guess = Guess { estimate: 0, range: Range { low: 0, high: 0 } }
  expect race.entrants[0].samples == [Sample { slot: 100, truth: 3, guess, outcome: :collision }]
}

fn sampled_course(pattern: Pattern, seed: Int, slots: Int) -> Course {
  sampled = Set.of([0, slots / 7, slots / 7 + 1, slots / 2, slots - 1]).keys()
  Course { pattern, seed, slots, sampled }
}

fn compare_with_plain(pattern: Pattern, retry: Odds, seed: Int, slots: Int) {
  course = sampled_course(pattern, seed, slots)
  expect_plain_result(course, retry, run(course, rule.all(retry)))
}

fn expect_plain_result(course: Course, retry: Odds, race: Race) {
  Course { pattern, seed, slots, warm_up, sampled } = course
  for at, expected in plain.run(pattern, retry, seed, slots, sampled, warm_up) {
    entrant = race.entrants[at]
    expect (race.arrived, race.slots) == (expected.arrived, slots)
    expect entrant.channel.scored() == Account {
      arrived: expected.arrived,
      delivered: expected.delivered,
      backlog: expected.backlog,
    }

    expect entrant.carryover() == expected.carryover
    expect entrant.channel.queues == expected.queues
    expect entrant.scorecard.slots_waited == expected.slots_waited
    expect entrant.scorecard.radios_off == expected.radios_off
    expect entrant.scorecard.slots_in_range == expected.slots_in_range
    expect entrant.samples == expected.samples
  }
}

test "a lesson's races come out as the plain version's do" {
  set_time_limit(120s)
  (radios, load, rush, retry) = each(
    (100, 0.25, 50, 20),
    (100, 0.25, 50, 50),
    (30, 0.3, 50, 20),
    (100, 0.36, 0, 20),
    (100, 1.0, 50, 20),
    (1000, 0.25, 5, 20),
  )

  compare_with_plain(Pattern { radios, load, rush, rush_every: 1000 }, Odds(retry), 1, 20_000)
}

test "races at the limits of the options come out as the plain version's do" {
  set_time_limit(120s)
  pattern = Pattern {
    radios: each(1, 1000),
    load: each(0.0, 1.0),
    rush: each(0, 100),
    rush_every: each(1, Int.max_value()),
  }

  compare_with_plain(pattern, each(1, u32(max_odds)), -1, 400)
}

test "generated races come out as the plain version's do" (
  radios: u8,
  load: Load,
  rush: Percent,
  rush_gap: u8,
  retry: u8,
  seed: Int,
) {
  pattern = Pattern { radios: Int(radios) + 1, load, rush, rush_every: Int(rush_gap) + 1 }
  compare_with_plain(pattern, u32(retry) + 1, seed, 500)
}

// A test has no threads, so this stands in for them. Several jobs are out at once, and any of them
// may be the next to finish.
fn run_shuffled(course: Course, retry: Odds, leg_ends: [Int], edit rng: random.Rng) -> Agenda {
  var agenda = Agenda.new(course, rule.all(retry), leg_ends), started = List<Job>()
  loop {
    at_once = rng.between(1, 6)
    while started.size < at_once { started.push(agenda.next_job() else break) }
    if started.is_empty() { break }

    var job = started.swap_remove(rng.below(started.size))
    job.run(course)
    agenda.finish(job)
  }

  agenda
}

test "a race comes out the same in whatever order its jobs finish" {
  set_time_limit(120s)
  var rng = random.new(each(1..6))
  pattern = Pattern { radios: 40, load: 0.3, rush: 50, rush_every: 300 }

  // The samples cut it into many blocks.
  course = Course { pattern, seed: 1, slots: 3000, sampled: List.filled_by(60, at => 50 * at) }
  expect_plain_result(course, 8, run_shuffled(course, 8, [], edit rng).result(course))
}

// Each rush fills the crowd, which then runs low again, often in a block whose flips were ranked.
test "a crowd that keeps filling and emptying comes out as the plain version's does" {
  pattern = Pattern { radios: 17, load: 0.2, rush: 100, rush_every: each(80, 100) }
  course = Course { pattern, seed: 1, slots: 4000, sampled: List.filled_by(80, at => 50 * at + 2) }
  expect_plain_result(course, 5, run(course, rule.all(5)))
}

// Without rushes the legs can't meet. Some of these are empty, or shorter than a block.
test "a relay whose legs meet late or never comes out as the plain version's race does" {
  set_time_limit(120s)
  (load, rush) = each((0.0, 0), (0.3, 0), (0.25, 50), (1.0, 100))
  var rng = random.new(each(1, 2, 3))
  pattern = Pattern { radios: 20, load, rush, rush_every: 200 }
  course = Course { pattern, seed: 1, slots: 1500, sampled: List.filled_by(30, at => 50 * at) }
  leg_ends = List.filled_by(5, _ => rng.below(1500)).sorted() + [1499, 1500, 1500]
  expect_plain_result(course, 8, run_shuffled(course, 8, leg_ends, edit rng).result(course))
}

test "a relay whose legs meet after a few large rushes comes out as the plain version's race does" {
  set_time_limit(120s)
  seed = each(1, 2)
  var rng = random.new(seed)
  pattern = Pattern { radios: 60, load: 0.05, rush: 100, rush_every: 300 }
  course = Course { pattern, seed, slots: 32_000, sampled: List.filled_by(64, at => 500 * at) }
  finished = run_shuffled(course, 30, relay.leg_ends(course.slots), edit rng)
  expect finished.relay is some(legs) and legs.meetings().size >= 2
  expect_plain_result(course, 30, finished.result(course))
}

test "a generated relay comes out as the plain version's race does" (
  radios: u8,
  load: Load,
  rush: Percent,
  seed: Int,
) {
  var rng = random.new(seed)
  pattern = Pattern { radios: radios % 40 + 1, load, rush, rush_every: 70 }
  sampled = Set.of(List.filled_by(12, _ => rng.below(250))).keys().sorted()
  course = Course { pattern, seed, slots: 250, sampled }
  leg_ends = List.filled_by(4, _ => rng.below(251)).sorted() + [250]
  expect_plain_result(course, 8, run_shuffled(course, 8, leg_ends, edit rng).result(course))
}

test "a race that chooses a relay itself, with uneven legs, comes out as the plain version's does" {
  pattern = Pattern { radios: 12, load: 0.02, rush: 100, rush_every: 40 }
  course = sampled_course(pattern, 1, 12_031)
  expect relay.suits(course)
  expect_plain_result(course, 8, run(course, rule.all(8)))
}

test "a flood of messages comes out as the plain version's does" {
  pattern = Pattern { radios: 150, load: 0.3, rush: each(10, 100), rush_every: each(1, 7) }
  compare_with_plain(pattern, 100, 1, 300)
}

test "a rush is scored if it comes in the first scored slot, and not if it's one earlier" {
  course = Course { pattern: one_rush(2), seed: 1, slots: 200, warm_up: 100 }
  scored = run(course, [:fixed(Fixed(1))]).entrants[0]
  expect scored.channel.scored() == Account { arrived: 2, delivered: 0, backlog: 2 }
  expect (scored.scorecard.slots_waited, scored.scorecard.radios_off) == (200, 100)

  // The two radios are still waiting, so they count against the guess.
  left_out = run(Course { ..course, warm_up: 101 }, [:fixed(Fixed(1))]).entrants[0]
  expect left_out.channel.scored() == Account { arrived: 0, delivered: 0, backlog: 0 }
  expect (left_out.scorecard.slots_waited, left_out.scorecard.radios_off) == (0, 99)
}

test "a warm-up changes nothing that the radios do, and the scores are the plain version's" (
  radios: u8,
  load: Load,
  rush: Percent,
  rush_gap: u8,
  retry: u8,
  seed: Int,
  warm_up: u8,
) {
  pattern = Pattern { radios: Int(radios) + 1, load, rush, rush_every: Int(rush_gap) + 1 }
  (whole, odds) = (sampled_course(pattern, seed, 500), u32(retry) + 1)
  course = Course { ..whole, warm_up }
  race = run(course, rule.all(odds))
  expect_plain_result(course, odds, race)
  for at, expected in run(whole, rule.all(odds)).entrants {
    entrant = race.entrants[at]
    expect entrant.channel.queues == expected.channel.queues
    expect entrant.channel.delivered == expected.channel.delivered
    expect entrant.samples == expected.samples
  }
}

// In the overloads, some radios run out of leftovers long before others. The second jams the fixed
// rule, and has every radio waiting under the Bayesian one.
test "a long race's scores are the plain version's, wherever in a block its warm-up ends" {
  set_time_limit(120s)
  (radios, load, rush, retry) = each((100, 0.25, 50, 50), (20, 0.6, 0, 6), (3, 1.0, 0, 3))
  pattern = Pattern { radios, load, rush, rush_every: 1000 }
  course = Course { pattern, seed: 1, slots: 9000, warm_up: each(1, 1101, 4096, 4097, 8999) }
  expect_plain_result(course, Odds(retry), run(course, rule.all(Odds(retry))))
}

// Each warm-up ends in a rush's wake: in the first leg, just after another starts, or in the last.
test "after a warm-up, the scores of a relay whose legs meet are the plain version's" {
  set_time_limit(120s)
  warm_up = each(410, 10_010, 31_910)
  var rng = random.new(warm_up)
  pattern = Pattern { radios: 60, load: 0.05, rush: 100, rush_every: 300 }
  sampled = List.filled_by(64, at => 500 * at)
  course = Course { pattern, seed: 1, slots: 32_000, warm_up, sampled }
  finished = run_shuffled(course, 30, relay.leg_ends(course.slots), edit rng)
  expect finished.relay is some(legs) and legs.meetings().size >= 2
  expect_plain_result(course, 30, finished.result(course))
}

test "a generated relay's scores are the plain version's if a leg starts at or by the warm-up's end" (
  radios: u8,
  load: Load,
  rush: Percent,
  seed: Int,
) {
  var rng = random.new(seed)
  pattern = Pattern { radios: radios % 40 + 1, load, rush, rush_every: 70 }
  warm_up = 1 + rng.below(249)
  sampled = Set.of(List.filled_by(12, _ => rng.below(250))).keys().sorted()
  course = Course { pattern, seed, slots: 250, warm_up, sampled }
  leg_ends = (List.filled_by(3, _ => rng.below(251)) + [warm_up - 1 + rng.below(3), 250]).sorted()
  expect_plain_result(course, 8, run_shuffled(course, 8, leg_ends, edit rng).result(course))
}
