import random
import ./channel { max_radios }
import ./plain/belief as plain

fn Belief.in_order(self) -> List<u32> {
  List.filled_by(cells, cell => @weights[cell % 4][cell / 4])
}

expect crowds[..21] == [0, 1, 2, 3, 4, 5, 6, 7, 8, 9, 10, 11, 12, 13, 14, 15, 16, 17, 18, 20, 22]
expect crowds[cells - 1] == largest_crowd and largest_crowd > max_radios

// Two radios that each send half the time.
expect likelihoods_at(2).map(chances => chances[2]) == [8192, 16_384, 8192]

// The proofs take the table as it is. This works it out another way, by adding a radio at a time.
test "every chance in the table is the binomial one, to the nearest 32,768th" {
  for acting_cell in 0..cells {
    sends = 1.0 / F64(max(crowds[acting_cell], 1))
    var empty = 1.0, success = 0.0, crowd = 0
    for cell in 0..cells {
      while crowd < crowds[cell] {
        (empty, success) = (empty * (1.0 - sends), success * (1.0 - sends) + empty * sends)
        crowd += 1
      }

      for at, chance in [empty, success, 1.0 - empty - success] {
        listed = likelihoods[likelihood_place(acting_cell, Outcome.all[at], cell)]
        expect (F64(listed) - chance * 32_768.0).abs() < 0.500_001
      }
    }
  }
}

test "every crowd is looked up in a cell that's as near to it as any" {
  for crowd, lookup in by_crowd {
    distance = (Int(crowds[lookup.cell]) - crowd).abs()
    expect crowds.all(size => (Int(size) - crowd).abs() >= distance)
  }
}

fn after_hearing(outcome: Outcome, times: Int, take belief: Belief = Belief.new()) -> Belief {
  for _ in 0..times { belief.hear(outcome) }
  belief
}

test "a collision at full blast means at least two radios" {
  expect Belief.new().one_in() == 1
  expect after_hearing(:collision, 1).estimate >= 2
}

test "after a long calm, a run of collisions soon suggests a crowd, and silence dispels it" {
  crowded = after_hearing(:collision, 20, after_hearing(:empty, 500))
  expect crowded.estimate > 100
  expect after_hearing(:empty, 200, crowded).estimate == 0
}

test "no run of outcomes, however unlikely, breaks the weights" (runs: List<(Outcome, u8)>) {
  var belief = Belief.new()
  for (outcome, times) in runs.first_items(4) {
    belief = after_hearing(outcome, times, belief)
    expect belief.in_order().all(weight => weight > 0)
    expect (1 << 29) - cells <= belief.in_order().sum(weight => Int(weight)) <= (1 << 30) + cells
  }
}

test "a likely range leaves out up to 5% on each side, and takes in all of its cells' crowds" {
  // Every cell has to have some weight, so the tails' 5% includes a 1 for each cell beyond.
  percent: u32 = 1 << 23
  middle = [5 * percent - 17, percent, 88 * percent, percent, 5 * percent - 42]
  weights = grid(cell => middle.get(cell - 17) else 1)
  belief = Belief { ..Belief.new(), weights, estimate: exact_estimate(weights) }

  // Those cells are for 17, 18, 20, 22 and 24 radios, and a tie goes to the smaller crowd.
  expect belief.likely_range() == Range { low: 18, high: 23 }
  var sums = Sums.new()
  sums.add_up(belief)
  for crowd in 0..30 { expect sums.finds_likely(crowd) == (18 <= crowd <= 23) }
}

// The textbook filter: floats, a probability for every crowd up to 59, and no tables.
data PlainBelief { chances: List<F64>, slots: Int = 0, successes: Int = 0 }

fn PlainBelief.let_radios_join(edit self) {
  half = F64(@successes + 1) / F64(@slots + 2) / 2.0
  for _ in 0..2 {
    before = copy @chances
    for crowd, edit chance in @chances {
      chance = (1.0 - half) * before[crowd] + half * (before.get(crowd - 1) else 0.0)
    }
  }
}

fn PlainBelief.hear(edit self, outcome: Outcome, one_in: Odds) {
  sends = 1.0 / F64(one_in)
  var empty = 1.0, success = 0.0
  for edit chance in @chances {
    chance *= match outcome {
      :empty => empty
      :success => success
      :collision => 1.0 - empty - success
    }

    (empty, success) = (empty * (1.0 - sends), success * (1.0 - sends) + empty * sends)
  }

  total = @chances.sum()
  for edit chance in @chances { chance /= total }
  if outcome is :success {
    _ = @chances.remove(0)
    @chances.push(0.0)
    @successes += 1
  }

  @slots += 1
  @let_radios_join()
}

test "while the crowd is small, the integer table agrees with the textbook filter" {
  var rng = random.new(each(1, 2, 3)), crowd = 0, belief = Belief.new()
  var textbook = PlainBelief { chances: List.filled_by(60, size => F64(Int(size == 0))) }
  textbook.let_radios_join()

  for _ in 0..1000 {
    crowd += rng.below(8) / 7 + rng.below(8) / 7
    var senders = 0
    for _ in 0..crowd { senders += Int(rng.below(belief.one_in()) == 0) }
    outcome = Outcome.all[min(senders, 2)]
    crowd -= Int(senders == 1)

    textbook.hear(outcome, belief.one_in())
    belief.hear(outcome)

    total = belief.in_order().sum(weight => F64(weight))
    var mean = 0.0
    for size, chance in textbook.chances { mean += F64(size) * chance }
    expect (F64(belief.estimate) - mean).abs() < 0.55
    for size in 0..12 {
      expect (F64(belief.in_order()[size]) / total - textbook.chances[size]).abs() < 0.002
    }
  }
}

fn hear_both(edit belief: Belief, edit expected: plain.Belief, outcome: Outcome) {
  belief.hear(outcome)
  expected.hear(outcome)
  expect belief.in_order() == expected.weights[..]
  expect (belief.estimate, belief.one_in()) == (expected.estimate, expected.one_in())
}

test "after any run of outcomes, the belief is the plain version's" (runs: List<(Outcome, u8)>) {
  var belief = Belief.new(), expected = plain.Belief.new()
  for (outcome, times) in runs.first_items(6) {
    for _ in 0..times { hear_both(edit belief, edit expected, outcome) }
    expect belief.likely_range() == expected.likely_range()
  }
}

// The quick estimate is furthest from the exact one when the crowd is large.
test "the belief is the plain version's while it follows a crowd of any size" {
  crowd = each(3, 30, 100, 400, 1000, 1600)
  var rng = random.new(crowd), belief = Belief.new(), expected = plain.Belief.new()
  for _ in 0..10_000 {
    chances = Outcome.all.map(outcome => {
      F64(likelihoods[likelihood_place(belief.acting_cell(), outcome, nearest_cells[crowd])])
    })

    outcome = Outcome.all[rng.weighted(chances) else panic("something is heard")]
    hear_both(edit belief, edit expected, outcome)
  }
}

test "the belief is the plain version's during a calm" (
  start: List<Outcome>,
  runs: List<(Bool, u8)>,
) {
  var belief = Belief.new(), expected = plain.Belief.new()
  for outcome in start.first_items(20) { hear_both(edit belief, edit expected, outcome) }
  while not belief.always_sends() { hear_both(edit belief, edit expected, :empty) }

  for (is_success, times) in runs.first_items(6) {
    for _ in 0..times {
      calm = belief.calm_after(is_success)
      hear_both(edit belief, edit expected, if is_success { :success } else { :empty })
      expect calm.belief() == belief
      expect calm.finds_likely(false) == (expected.likely_range().low == 0)
      expect calm.finds_likely(true) == (expected.likely_range().high >= 1)
    }
  }
}
