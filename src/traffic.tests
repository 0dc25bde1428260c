import ./plain/traffic as plain

fn Block.is_in_order(self) -> Bool {
  @arrivals.last() == end_mark
    and @messages().all(message => message.slot < @slots)
    and @arrivals.map(arrival => arrival.slot).is_sorted()
}

fn first_slots(pattern: Pattern, slots: Size) -> List<List<Radio>> {
  deal_slots(Traffic.new(pattern, 1), slots)
}

fn deal_slots(take traffic: Traffic, slots: Size) -> List<List<Radio>> {
  var block = Block.new(), dealt = List<List<Radio>>()
  while traffic.slot < slots {
    traffic.deal(edit block, slots)
    dealt.grow_by(block.slots, [])
    expect block.is_in_order()
    for message in block.messages() { dealt[block.first_slot + message.slot].push(message.radio) }
  }

  dealt
}

// This generator's first two draws are 0. That's the most messages that a slot can have, and then a
// draw that can't choose evenly among 7 radios. No seed is likely to give either.
test "the rarest draws are read as the plain version reads them" {
  rng = random.Rng.from_stand_in((1, 0, 1, 12_345)) else panic("it's a valid state")
  pattern = Pattern { radios: 7, load: 1.0, rush: 50, rush_every: 3 }
  var expected = plain.Traffic.new(pattern, rng), arrivals = List<Radio>()
  for dealt in deal_slots(
    Traffic { ..Traffic.new(pattern, 1), arrival_draws: Draws.new(rng) },
    120,
  ) {
    expected.next(edit arrivals)
    expect dealt == arrivals
  }
}

// A relay's legs deal from copies of the traffic, into blocks that other legs have used.
test "a copy of the traffic deals the same slots, wherever the blocks end" (
  pattern: Pattern,
  seed: Int,
  lengths: [u8; 4],
) {
  var traffic = Traffic.new(pattern, seed), used = Block.new()
  traffic.deal(edit used, 95)
  var leg = copy traffic, whole = Block.new()
  traffic.deal(edit whole, 200)

  var arrivals = List<(Int, Radio)>(), keys = List<u32>(), turn = 0
  while leg.slot < traffic.slot {
    leg.deal(edit used, min(leg.slot + lengths[turn % 4] % 50 + 1, traffic.slot))
    arrivals.append(used.messages().map(message => (used.first_slot + message.slot, message.radio)))
    keys.extend(used.keys[..used.slots])
    turn += 1
  }

  expect arrivals == whole.messages().map(message => (95 + Int(message.slot), message.radio))
  expect keys == whole.keys[..whole.slots] and leg.arrived == traffic.arrived
}

test "a rush passes over a biased draw too" {
  var rng = random.Rng.from_stand_in((1, 0, 1, 12_345)) else panic("it's a valid state")
  pattern = Pattern { radios: 50, load: 0.0, rush: 50, rush_every: 3 }
  traffic = Traffic { ..Traffic.new(pattern, 1), arrival_draws: Draws.new(rng), slots_to_rush: 1 }

  _ = rng.next()
  var expected = List<Radio>()
  for radio in 0..50 {
    if rng.below(100) < 50 { expected.push(Radio(radio)) }
  }

  expect deal_slots(traffic, 1) == [expected]
}

test "the trickle follows the Poisson distribution, and is spread evenly over the radios" {
  slots = first_slots(Pattern { radios: 4, load: 0.5, rush: 0, rush_every: 1 }, 20_000)

  // These are 20,000 times the textbook's chances, give or take four standard deviations.
  for size, expected in [12_131, 6065, 1516, 253, 32] {
    expect (slots.count(slot => slot.size == size) - expected).abs() <= 4 * expected.isqrt()
  }

  for radio in 0..4 {
    expect (slots.sum(slot => slot.count(other => other == radio)) - 2500).abs() <= 200
  }
}

test "a rush comes in slot 100, and then at even intervals" {
  slots = first_slots(Pattern { radios: 3, load: 0.0, rush: 100, rush_every: 70 }, 300)
  for slot, arrivals in slots {
    expected: List<Radio> = if slot is 100 | 170 | 240 { [0, 1, 2] } else { [] }
    expect arrivals == expected
  }
}

test "a rush reaches its share of the radios" {
  slots = first_slots(Pattern { radios: 1000, load: 0.0, rush: 30, rush_every: 1 }, 200)
  expect (slots.sum(slot => slot.size) - 30_000).abs() <= 600
}

test "every load has a short table of falling chances" (load: Load) {
  tails = poisson_tails(load)
  expect tails.size < 16 and tails.reversed().is_sorted()
}

// Rounding can leave the last chance a hair below zero.
test "round and tiny loads have a table too" {
  for step in 0..=1000 { expect poisson_tails(F64(step) / 1000.0).size < 16 }
  for power in 0..30 { expect poisson_tails(0.1.powi(power)).size < 16 }
}
