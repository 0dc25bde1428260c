// What each step of the ideal belief does to the weights' total, and to their mean.
part of belief

// A crowd for each cell adds up to less than this.
const all_crowds = 17_000

spec fn are_weights(weights: [Int]) -> Bool {
  weights.size == cells and every weight in weights { weight >= 0 }
}

proof fn steps_are_small(cell: Int) {
  claim 0 <= crowd_of(cell) <= largest_crowd and 0 <= share_of_step(cell) <= certain
  claim if 0 <= cell < cells - 1 {
    step_of(cell) == 1 or 2 <= step_of(cell) and 9 * step_of(cell) <= crowd_of(cell)
  } else {
    step_of(cell) == 0
  }

  claim step_of(cell) <= 0
    or certain - step_of(cell) < step_of(cell) * share_of_step(cell) <= certain
}

spec fn crowds_before(end: Int) -> Int {
  if end <= 0 { 0 } else { crowds_before(end - 1) + crowd_of(end - 1) }
}

proof fn bounds_moment(weights: [Int], end: Int) {
  decreases end
  require are_weights(weights) and 0 <= end <= cells
  claim 0 <= moment_before(weights, end) <= largest_crowd * weights[..end].sum()

  if end > 0 { bounds_moment(weights, end - 1) }
}

proof fn leaves_cell(weights: [Int], cell: Int) {
  require are_weights(weights)

  spec weight = weight_of(weights, cell)
  spec moving = moving_down(weights, cell)
  spec step = step_of(cell - 1)
  claim 0 <= moving <= weight
  claim if 0 < cell < cells {
    step * moving <= weight
      and 9 * certain * (weight - step * moving - step) <= weight * crowd_of(cell)
  } else {
    moving == 0
  }

  steps_are_small(cell - 1)
  if 0 < cell < cells {
    share = share_of_step(cell - 1)
    prove weight * (step * share) <= weight * certain
  }
}

proof fn leaves_cells(weights: [Int], end: Int) {
  decreases end
  require are_weights(weights) and weights[0] == 0 and 1 <= end <= cells

  spec after = one_left(weights)
  spec fall = moment_before(weights, end)
    - moment_before(after, end)
    + moving_down(weights, end) * crowd_of(end - 1)
  claim after[..end].sum() == weights[..end].sum() + moving_down(weights, end)
  claim fall <= weights[..end].sum()
  claim 9 * certain * (weights[..end].sum() - fall - crowd_of(end - 1))
    <= moment_before(weights, end)

  leaves_cell(weights, end - 1)
  if end > 1 { leaves_cells(weights, end - 1) }
}

// The mean falls by one radio, or by a hair less.
proof fn leaves(weights: [Int]) {
  require are_weights(weights) and weights[0] == 0

  spec after = one_left(weights)
  spec fall = moment_of(weights) - moment_of(after)
  claim are_weights(after) and after.sum() == weights.sum() and fall <= weights.sum()
  claim 9 * certain * (weights.sum() - fall - largest_crowd) <= moment_of(weights)

  leaves_cells(weights, cells)
  prove every cell in 0..cells { after[cell] >= 0 } by { leaves_cell(weights, cell) }
}

proof fn joins_at(cell: Int, half_rate: HalfRate) {
  spec share = joining_share(cell, half_rate)
  spec step = step_of(cell)
  claim 0 <= share <= half_rate
  claim if 0 <= cell < cells - 1 {
    0 <= 6 * (half_rate - step * share) <= crowd_of(cell)
  } else {
    share == 0
  }

  steps_are_small(cell)
  whole = share_of_step(cell)
  if step >= 2 {
    prove half_rate * (step * whole) <= half_rate * certain
    prove half_rate * (certain - step * whole) <= certain / 2 * step
    prove step * (share * certain) <= step * (whole * half_rate)
    prove step * (whole * half_rate) <= step * (share * certain + certain)
  }
}

proof fn joins_cell(weights: [Int], cell: Int, half_rate: HalfRate) {
  require are_weights(weights)

  spec weight = weight_of(weights, cell)
  spec moving = moving_up(weights, cell, half_rate)
  spec short = weight * half_rate - certain * step_of(cell) * moving
  claim 0 <= 2 * moving <= weight
  claim if 0 <= cell < cells - 1 {
    0 <= short and 6 * (short - certain * step_of(cell)) <= weight * crowd_of(cell)
  } else {
    moving == 0
  }

  steps_are_small(cell)
  joins_at(cell, half_rate)
  (share, step) = (joining_share(cell, half_rate), step_of(cell))
  if 0 <= cell < cells - 1 { prove weight * (step * share) <= weight * half_rate }
}

proof fn joins_cells(weights: [Int], half_rate: HalfRate, end: Int) {
  decreases end
  require are_weights(weights) and 0 <= end < cells

  spec after = one_joined(weights, half_rate)
  spec rise = moment_before(after, end)
    + moving_up(weights, end - 1, half_rate) * crowd_of(end)
    - moment_before(weights, end)
  spec short = weights[..end].sum() * half_rate - certain * rise
  claim after[..end].sum() == weights[..end].sum() - moving_up(weights, end - 1, half_rate)
  claim 0 <= short and 6 * (short - certain * crowd_of(end)) <= moment_before(weights, end)

  joins_cell(weights, end - 1, half_rate)
  if end > 0 {
    joins_cells(weights, half_rate, end - 1)
    prove weights[..end].sum() * half_rate
      == weights[..end - 1].sum() * half_rate + weights[end - 1] * half_rate
    prove after[end - 1] * crowd_of(end - 1)
      == (
        weights[end - 1] - moving_up(weights, end - 1, half_rate)
          + moving_up(weights, end - 2, half_rate)
      ) * crowd_of(end - 1)
  }
}

// The mean rises by half the rate. It falls short by a hair, and by what the last cell can't pass
// on.
proof fn joins(weights: [Int], half_rate: HalfRate) {
  require are_weights(weights)

  spec after = one_joined(weights, half_rate)
  spec short = weights.sum() * half_rate - certain * (moment_of(after) - moment_of(weights))
  claim are_weights(after)
    and after.sum() == weights.sum()
    and after[cells - 1] >= weights[cells - 1]
  claim 0 <= short
  claim 6 * (short - certain * largest_crowd - certain / 2 * weights[cells - 1])
    <= moment_of(weights)

  joins_cells(weights, half_rate, cells - 1)
  prove 0 <= weights[cells - 1] * half_rate <= certain / 2 * weights[cells - 1]
  prove every cell in 0..cells { after[cell] >= 0 } by { joins_cell(weights, cell, half_rate) }
}

proof fn adds_ones(weights: [Int], after: [Int], end: Int) {
  decreases end
  require weights.size == cells and after.size == cells and 0 <= end <= cells
  require every cell in 0..cells { after[cell] == weights[cell] + 1 }
  claim after[..end].sum() == weights[..end].sum() + end
  claim moment_before(after, end) == moment_before(weights, end) + crowds_before(end)

  if end > 0 { adds_ones(weights, after, end - 1) }
}

proof fn some_join(weights: [Int], half_rate: HalfRate) {
  require are_weights(weights)

  spec after = some_joined(weights, half_rate)
  spec short = 2 * weights.sum() * half_rate - certain * (moment_of(after) - moment_of(weights))
  claim after.sum() == weights.sum() + cells and every weight in after { weight >= 1 }
  claim short >= -certain * all_crowds
  claim 3 * (short - 2 * certain * largest_crowd - certain * after[cells - 1])
    <= moment_of(weights) + weights.sum()

  once = one_joined(weights, half_rate)
  joins(weights, half_rate)
  joins(once, half_rate)
  adds_ones(one_joined(once, half_rate), after, cells)
}

// Rounding each weight down loses less than one from each cell.
proof fn divides(whole: [Int], shrunk: [Int], divisor: Int, end: Int) {
  decreases end
  require are_weights(whole) and shrunk.size == cells and divisor > 0 and 0 <= end <= cells
  require every cell in 0..cells { shrunk[cell] == whole[cell] / divisor }
  claim 0 <= whole[..end].sum() - divisor * shrunk[..end].sum() <= (divisor - 1) * end
  claim 0
    <= moment_before(whole, end) - divisor * moment_before(shrunk, end)
    <= divisor * crowds_before(end)

  if end > 0 {
    divides(whole, shrunk, divisor, end - 1)
    steps_are_small(end - 1)
    rest = whole[end - 1] - divisor * shrunk[end - 1]
    prove 0 <= rest < divisor
  }
}

proof fn multiplies(weights: [Int], grown: [Int], factor: Int, end: Int) {
  decreases end
  require weights.size == cells and grown.size == cells and 0 <= end <= cells
  require every cell in 0..cells { grown[cell] == weights[cell] * factor }
  claim grown[..end].sum() == factor * weights[..end].sum()
    and moment_before(grown, end) == factor * moment_before(weights, end)

  if end > 0 { multiplies(weights, grown, factor, end - 1) }
}

// These weights have just been rescaled, and this is their mean to within about two 4,096ths.
spec fn is_near(mean: Int, weights: [Int]) -> Bool {
  are_weights(weights)
    and (1 << 29) - cells < weights.sum() < 1 << 30
    and 0 <= mean <= one_radio * largest_crowd + 1
    and -weights.sum() <= one_radio * moment_of(weights) - mean * weights.sum() <= 2 * weights.sum()
}

proof fn finds_mean(whole: [Int], shrunk: [Int], divisor: Int) {
  require are_weights(whole) and shrunk.size == cells and 128 <= divisor
  require divisor << 29 <= whole.sum() < divisor << 30
  require every cell in 0..cells { shrunk[cell] == whole[cell] / divisor }

  spec mean = moment_of(whole) / (whole.sum() / one_radio)
  claim is_near(mean, shrunk)

  divides(whole, shrunk, divisor, cells)
  bounds_moment(whole, cells)
  (total, moment, unit) = (whole.sum(), moment_of(whole), whole.sum() / one_radio)
  (new_total, new_moment) = (shrunk.sum(), moment_of(shrunk))
  prove are_weights(shrunk) and (1 << 29) - cells < new_total < 1 << 30
  prove 0 <= mean <= one_radio * largest_crowd + 1
  prove mean * (divisor * new_total) <= mean * total
  prove (mean + 1) * (one_radio * unit) <= (mean + 1) * (divisor * (new_total + cells))
}

// The true mean is within the doubt of this one.
spec fn is_within_doubt(mean: Int, weights: [Int]) -> Bool {
  doubt = 6 + (mean >> 16) + (weight_of(weights, cells - 1) >> 17)
  (mean - doubt) * weights.sum() <= one_radio * moment_of(weights) < (mean + doubt) * weights.sum()
}

// No weight is 0, and any sum of them fits in a lane.
spec fn are_settled(weights: [Int]) -> Bool {
  weights.size == cells
    and (every weight in weights { weight >= 1 })
    and 1 << 29 <= weights.sum() <= (1 << 30) + cells
}

proof fn bounds_doubt(likelier: [Int], mean: Int, is_success: Bool, half_rate: HalfRate) {
  require is_near(mean, likelier) and (not is_success or likelier[0] == 0)

  spec left = if is_success { one_left(likelier) } else { likelier }
  spec after = some_joined(left, half_rate)
  spec guess = mean - (if is_success { one_radio } else { 0 }) + half_rate / 4
  claim are_settled(after) and is_within_doubt(guess, after)

  if is_success { leaves(likelier) }
  some_join(left, half_rate)
  bounds_moment(likelier, cells)
  bounds_moment(left, cells)
  (total, last) = (likelier.sum(), after[cells - 1])
  prove (half_rate / 4) * total * 4 <= half_rate * total <= (half_rate / 4) * total * 4 + 3 * total
  prove guess * total
    == mean * total - (if is_success { one_radio * total } else { 0 }) + (half_rate / 4) * total
  prove 0 <= mean * total and 0 <= half_rate * total
  prove (guess >> 16) * (total + cells) * 65_536 >= (guess - 65_535) * (total + cells)
  prove (last >> 17) * (total + cells) >= (last >> 17) << 29
  prove guess * (total + cells) == guess * total + cells * guess
  prove one_radio * moment_of(after) >= (guess - 6 - (guess >> 16) - (last >> 17)) * (total + cells)
  prove one_radio * moment_of(after) < (guess + 6 + (guess >> 16)) * (total + cells)
}
