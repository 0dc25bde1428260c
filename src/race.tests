fn play(pattern: Pattern, rules: [Rule], slots: Int) -> Race {
  var race = Race.new(pattern, rules, 1)
  for _ in 0..slots { race.play_slot() }
  race
}

fn one_rush(radios: Int) -> Pattern {
  Pattern { radios, load: 0.0, rush: 100, rush_every: Int.max_value() }
}

test "a lone radio that always sends never waits" {
  entrant = play(one_rush(1), [:fixed(1)], 200).entrants[0]
  expect (entrant.channel.delivered, entrant.slots_waited) == (1, 0)
}

test "two radios that always send collide for ever" {
  entrant = play(one_rush(2), [:fixed(1)], 200).entrants[0]
  expect (entrant.channel.delivered, entrant.slots_waited) == (0, 200)
}

test "a method's run doesn't depend on its competitors" {
  pattern = Pattern { radios: 20, load: 0.3, rush: 50, rush_every: 200 }
  alone = play(pattern, [:fixed(10)], 1000).entrants[0]
  beside = play(pattern, [:fixed(2), :fixed(10)], 1000).entrants[1]
  expect alone.channel.queues == beside.channel.queues
  expect alone.slots_waited == beside.slots_waited
}
