import ./chart
import ./plain/race as plain
import ./traffic { Percent }

expect has_seeds(Int.max_value() - 1, 2) and not has_seeds(Int.max_value() - 1, 3)
expect has_seeds(Int.min_value(), 1000)

test "each trial is the plain version's race for its seed" (
  radios: u8,
  load: Load,
  rush: Percent,
  retry: u8,
  seed: i32,
  left_out: u8,
) {
  warm_up = each(0, Int(left_out) % 200)
  pattern = Pattern { radios: Int(radios) + 1, load, rush, rush_every: 70 }
  plan = Plan { pattern, slots: 200, warm_up, retry: u32(retry) + 1, first_seed: seed, trials: 3 }
  trials = run(plan).trials
  expect trials.map(trial => trial.seed - seed) == [0, 1, 2]
  for trial in trials {
    for at, expected in plain.run(pattern, plan.retry, trial.seed, plan.slots, [], warm_up) {
      method = Method.all[at]
      score = trial.score(method)
      expect trial.arrived == expected.arrived
      expect (score.delivered, score.backlog) == (expected.delivered, expected.backlog)
      expect score.carryover == expected.carryover
      expect score.radios_off == if method is :tree { none } else { expected.radios_off }
      expect match score.mean_wait {
        some(wait) => 2 * (i128(wait.units) * trial.arrived - 1000 * expected.slots_waited).abs()
          <= trial.arrived
        none => trial.arrived == 0
      }
    }
  }
}

test "a trial is the same as a charted race, whose blocks and legs are cut elsewhere" {
  pattern = Pattern { radios: 12, load: 0.02, rush: 100, rush_every: 40 }
  (slots, warm_up) = (12_031, each(0, 5025))
  sampled = chart.slots_to_sample(0, each(640, slots))
  charted = Course { pattern, seed: 2, slots, warm_up, sampled }
  expect run(Plan { pattern, slots, warm_up, retry: 8, first_seed: 1, trials: 2 }).trials[1]
    == Trial.new(2, race.run(charted, rule.all(8)))
}
