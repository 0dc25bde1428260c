// Why three weights can stand for the whole belief while a calm lasts.
part of belief

pub spec fn calm_outcome(is_success: Bool) -> Outcome {
  if is_success { :success } else { :empty }
}

spec fn first_three(first: Int, second: Int, third: Int, other: Int) -> List<Int> {
  opaque

  claim result.size == cells and result[0] == first and result[1] == second and result[2] == third
  claim every cell in 3..cells { result[cell] == other }

  [first, second, third] + range_list(3, cells).map(_ => other)
}

proof fn adds_three(first: Int, second: Int, third: Int, other: Int) {
  require other == 0 or other == 1

  spec weights = first_three(first, second, third, other)
  claim weights.sum() == first + second + third + other * (cells - 3)
  claim moment_of(weights) == second + 2 * third + other * other_crowds

  prove moment_before(weights, 3) == second + 2 * third

  prove every end in 3..cells + 1 {
    moment_before(weights, end)
      == second + 2 * third + if other == 0 { 0 } else { crowds_before(end) - 3 }
  }
}

// This mind always sends, and has the same rate and first two weights.
pub spec fn Calm.begins(self, mind: Mind) -> Bool {
  are_settled(mind.weights)
    and 0 <= mind.estimate() <= 1
    and mind.weights[0] == @weights[0]
    and mind.weights[1] == @weights[1]
    and @rate.is_reduced()
    and mind.dividend == @rate.dividend()
    and mind.divisor == @rate.divisor
}

pub proof fn Calm.has_estimate(self) {
  require @is_settled()
  claim @mind().estimate()
    == Int(2 * (@weights[1] + 2 * @weights[2] + other_crowds) >= @mind().weights.sum())
  claim @begins(@mind()) and @mind().one_in() == 1

  adds_three(@weights[0], @weights[1], @weights[2], 1)
}

proof fn is_sure(likely: u64) {
  require 0 < likely < 1 << 31

  spec sure = (likely <<% likely.leading_zeros()) >> 34
  claim 1 << 29 <= sure < 1 << 30 and sure == rescale(likely * certain, likely * certain)
}

// Bayes' rule leaves all the weight in one cell, which is the first once a winner has left.
proof fn leaves_one_cell(weights: [Int], acting_cell: Cell, is_success: Bool, sure: Int) {
  require are_settled(weights) and acting_cell <= 1

  spec product = weights[Int(is_success)] * certain
  spec likelier = rescaled(weighed(weights, acting_cell, calm_outcome(is_success)))

  require sure == rescale(product, product)

  claim (if is_success { one_left(likelier) } else { likelier }) == first_three(sure, 0, 0, 0)

  products = weighed(weights, acting_cell, calm_outcome(is_success))
  (first, second) = if is_success { (0, product) } else { (product, 0) }
  prove every cell in 0..cells { products[cell] == first_three(first, second, 0, 0)[cell] } by {
    looks_up_chance(acting_cell, calm_outcome(is_success), cell)
  }

  prove products == first_three(first, second, 0, 0)
  adds_three(first, second, 0, 0)
  prove every cell in 0..cells {
    likelier[cell] == if cell == Int(is_success) { sure } else { 0 }
  }

  prove share_of_step(0) == certain
  if is_success {
    prove every cell in 0..cells + 1 {
      moving_down(likelier, cell) == if cell == 1 { sure } else { 0 }
    }
  }
}

proof fn joins_first_two(first: Int, second: Int, half_rate: HalfRate) {
  spec up = first * half_rate / certain
  spec further = second * half_rate / certain
  claim one_joined(first_three(first, second, 0, 0), half_rate)
    == first_three(first - up, second - further + up, further, 0)

  prove joining_share(0, half_rate) == half_rate and joining_share(1, half_rate) == half_rate
}

proof fn stays_calm(mind: Mind, is_success: Bool, sure: Int, half_rate: HalfRate) {
  require are_settled(mind.weights) and 0 <= mind.estimate() <= 1 and mind.divisor > 0

  spec product = mind.weights[Int(is_success)] * certain
  spec dividend = mind.dividend + if is_success { certain / 2 } else { 0 }

  require 1 << 29 <= sure < 1 << 30
    and sure == rescale(product, product)
    and half_rate == dividend / (mind.divisor + 1)

  spec first = sure * half_rate / certain
  spec second = (sure - first) * half_rate / certain
  spec both = first * half_rate / certain
  spec weights = first_three(sure - first - second + 1, first - both + second + 1, both + 1, 1)
  claim mind.after(calm_outcome(is_success))
    == Mind { weights, dividend, divisor: mind.divisor + 1 }
  claim 0 <= 2 * first <= sure and 0 <= 2 * second <= sure - first and 0 <= 2 * both <= first
  claim weights.sum() == sure + cells

  unfold mind.after(calm_outcome(is_success))
  leaves_one_cell(mind.weights, nearest(mind.estimate()), is_success, sure)
  joins_first_two(sure, 0, half_rate)
  joins_first_two(sure - first, first, half_rate)
  adds_three(sure - first - second + 1, first - both + second + 1, both + 1, 1)
}
