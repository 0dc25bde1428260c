// The belief in exact arithmetic, one cell at a time. It's given nothing but the outcomes. None of
// this is built, and the vector code is proved to give the same weights.
part of belief

// The rate of newcomers is `dividend / divisor`, in the units of a HalfRate.
pub spec data Mind { weights: List<Int>, dividend: Int, divisor: Int }

// Learns from a slot in which each waiting radio sent with a chance of one in `one_in()`.
pub spec fn Mind.after(self, outcome: Outcome) -> Mind {
  opaque

  dividend = @dividend + if outcome is :success { certain / 2 } else { 0 }
  divisor = @divisor + 1
  likelier = rescaled(weighed(@weights, nearest(@estimate()), outcome))
  left = if outcome is :success { one_left(likelier) } else { likelier }
  Mind { weights: some_joined(left, dividend / max(divisor, 1)), dividend, divisor }
}

pub spec fn Mind.estimate(self) -> Int { rounded(@weights) }

pub spec fn Mind.one_in(self) -> Odds { odds_at(nearest(@estimate())) }

// Over 5% of the weight is in this crowd's cell or below, and over 5% is in its cell or above.
pub spec fn Mind.finds_likely(self, crowd: Int) -> Bool { is_likely(@weights, nearest(crowd)) }

// The range has just the crowds that are likely.
pub spec fn Mind.has_range(self, range: Range) -> Bool {
  every crowd in 0..largest_crowd + 1 { (range.low <= crowd <= range.high) == @finds_likely(crowd) }
}

spec fn is_likely(weights: [Int], cell: Cell) -> Bool {
  cell < weights.size and 20 * min(weights[..cell + 1].sum(), weights[cell..].sum()) > weights.sum()
}

spec fn nearest(crowd: Int) -> Cell { by_crowd[min(max(crowd, 0), largest_crowd)].cell }

spec fn crowd_of(cell: Int) -> Int { crowds[min(max(cell, 0), cells - 1)] }

spec fn weight_of(weights: [Int], cell: Int) -> Int { weights.get(cell) else 0 }

// The sum of each weight times its crowd.
spec fn moment_of(weights: [Int]) -> Int { moment_before(weights, cells) }

spec fn moment_before(weights: [Int], end: Int) -> Int {
  decreases end

  if end <= 0 {
    0
  } else {
    moment_before(weights, end - 1) + weight_of(weights, end - 1) * crowd_of(end - 1)
  }
}

// The mean, to the nearest radio.
spec fn rounded(weights: [Int]) -> Int {
  opaque

  (moment_of(weights) + weights.sum() / 2) / max(weights.sum(), 1)
}

spec fn chance_of(acting_cell: Cell, outcome: Outcome, cell: Int) -> Int {
  if 0 <= cell < cells { likelihoods[likelihood_place(acting_cell, outcome, cell)] } else { 0 }
}

// Bayes' rule.
spec fn weighed(weights: [Int], acting_cell: Cell, outcome: Outcome) -> List<Int> {
  opaque

  claim result.size == cells
  claim every cell in 0..cells {
    result[cell] == weight_of(weights, cell) * chance_of(acting_cell, outcome, cell)
  }

  range_list(0, cells).map(cell => weight_of(weights, cell) * chance_of(acting_cell, outcome, cell))
}

// Shifts a weight as far as it takes to make their total 30 bits long.
spec fn rescale(weight: Int, total: Int) -> Int {
  width = u64.wrap(total).bit_width()
  if width <= 30 { weight << (30 - width) } else { weight >> (width - 30) }
}

spec fn rescaled(weights: [Int]) -> List<Int> {
  opaque

  claim result.size == weights.size
  claim every cell in 0..weights.size { result[cell] == rescale(weights[cell], weights.sum()) }

  weights.map(weight => rescale(weight, weights.sum()))
}

// How many more radios the next cell stands for. That's 0 outside the table.
spec fn step_of(cell: Int) -> Int { crowd_of(cell + 1) - crowd_of(cell) }

// The share of a weight that has to take this step for the mean to move by one radio.
spec fn share_of_step(cell: Int) -> Int {
  if step_of(cell) <= 0 { 0 } else { certain / step_of(cell) }
}

spec fn moving_down(weights: [Int], cell: Int) -> Int {
  weight_of(weights, cell) * share_of_step(cell - 1) / certain
}

spec fn one_left(weights: [Int]) -> List<Int> {
  opaque

  claim result.size == cells
  claim every cell in 0..cells {
    result[cell]
      == weight_of(weights, cell) - moving_down(weights, cell) + moving_down(weights, cell + 1)
  }

  range_list(0, cells).map(
    cell => weight_of(weights, cell) - moving_down(weights, cell) + moving_down(weights, cell + 1)
  )
}

spec fn joining_share(cell: Int, half_rate: Int) -> Int {
  share_of_step(cell) * half_rate / certain
}

spec fn moving_up(weights: [Int], cell: Int, half_rate: Int) -> Int {
  weight_of(weights, cell) * joining_share(cell, half_rate) / certain
}

spec fn one_joined(weights: [Int], half_rate: Int) -> List<Int> {
  opaque

  claim result.size == cells
  claim every cell in 0..cells {
    result[cell]
      == weight_of(weights, cell)
        - moving_up(weights, cell, half_rate)
        + moving_up(weights, cell - 1, half_rate)
  }

  range_list(0, cells).map(
    cell => weight_of(weights, cell)
      - moving_up(weights, cell, half_rate)
      + moving_up(weights, cell - 1, half_rate)
  )
}

// Two radios may join, and then no crowd is ruled out.
spec fn some_joined(weights: [Int], half_rate: Int) -> List<Int> {
  opaque

  claim result.size == cells
  claim every cell in 0..cells {
    result[cell] == one_joined(one_joined(weights, half_rate), half_rate)[cell] + 1
  }

  one_joined(one_joined(weights, half_rate), half_rate).map(weight => weight + 1)
}
