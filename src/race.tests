import ./belief { Belief, Range }

fn play(pattern: Pattern, rules: [Rule], slots: Int) -> Race {
  var race = Race.new(pattern, rules, 1)
  race.play_until(slots)
  race
}

fn one_rush(radios: Int) -> Pattern {
  Pattern { radios, load: 0.0, rush: 100, rush_every: Int.max_value() }
}

test "a lone radio that always sends never waits" {
  entrant = play(one_rush(1), [:fixed(1)], 200).entrants[0]
  expect (entrant.channel.delivered, entrant.slots_waited) == (1, 0)
}

test "two radios that always send collide for ever" {
  entrant = play(one_rush(2), [:fixed(1)], 200).entrants[0]
  expect (entrant.channel.delivered, entrant.slots_waited) == (0, 200)
}

test "a method's run doesn't depend on its competitors" {
  pattern = Pattern { radios: 20, load: 0.3, rush: 50, rush_every: 200 }
  alone = play(pattern, [:fixed(10)], 1000).entrants[0]
  beside = play(pattern, [:fixed(2), :fixed(10)], 1000).entrants[1]
  expect alone.channel.queues == beside.channel.queues
  expect alone.slots_waited == beside.slots_waited
}

test "a guess is scored against the crowd that it faced" {
  // Nobody waits in slots 0 to 99, and then 3 radios collide in each of 10 slots.
  expect play(one_rush(3), [:fixed(1)], 110).entrants[0].accuracy.radios_off == 100 * 1 + 10 * 2
}

test "a range includes both of its ends" {
  var accuracy = Accuracy {}
  guess = Guess { estimate: 3, range: Range { low: 2, high: 4 } }
  for truth in 0..7 { accuracy.add(guess, truth) }
  expect accuracy == Accuracy { radios_off: 12, slots_in_range: 3 }
}

test "under a steady load, the Bayesian 90% range is about as good as its word" {
  pattern = Pattern { radios: 1000, load: 0.33, rush: 0, rush_every: 1000 }
  accuracy = play(pattern, [:bayes(Belief.new())], 10_000).entrants[0].accuracy
  expect 9000 <= accuracy.slots_in_range <= 9800
}

test "a sample shows the crowd and the belief as the radios decided, and before they heard" {
  var race = play(one_rush(3), [:bayes(Belief.new())], 100)
  race.play_slot(is_sampled: true)
  race.play_until(110)

  guess = Guess { estimate: 0, range: Range { low: 0, high: 0 } }
  expect race.entrants[0].samples == [Sample { slot: 100, truth: 3, guess, outcome: :collision }]
}
