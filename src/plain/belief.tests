// The plain version of the belief, with a loop over the cells for each step, and exact sums. To see
// Bayes' rule, start at `Belief.hear`.
import ../belief { Range }
import ../channel { Outcome }
import ../coins { Odds }

const cells = 64

type Cell = Int where 0 <= it < cells

// The crowd that each cell stands for: 0 to 18 one by one, and then steps of about a tenth.
const crowds: [u32; cells] = crowd_sizes()

// The nearest cell to each crowd.
const nearest_cells: List<u8> = List.filled_by(crowds[cells - 1] + 1, crowd => nearest_cell(crowd))

// The smallest and largest crowds that are nearest to each cell.
const spans: List<Range> = List.filled_by(cells, cell => span_of(cell))

// Chances are counted in 32,768ths.
const chance_bits = 15
const certain = 1 << chance_bits

type Chance = u16 where it <= certain

// For each cell that the radios may act on, and each outcome, the outcome's chance in each crowd.
const likelihoods: List<[[Chance; cells]; 3]> = List.filled_by(cells, cell => likelihoods_at(cell))

// When a radio joins or leaves, this share of a cell's weight moves to the next cell up or down.
// The wider the step, the less moves, so that the mean changes by one radio.
const shares_up: [Chance; cells] = step_shares(1)
const shares_down: [Chance; cells] = step_shares(-1)

// The weights add up to between 2^29 and a little over 2^30.
type Weights = [u32; cells]

pub type Belief {
  pub readonly weights: Weights,
  total_weight: u64 = 0,
  slots: Int = 0,
  successes: Int = 0,

  // The belief's mean, to the nearest radio.
  pub readonly estimate: Int = 0,
}

// The radios start out sure that nobody is waiting yet.
pub fn Belief.new() -> Belief {
  var belief = Belief { weights: [0; cells] }
  belief.weights[0] = 1 << 29
  belief.begin_slot()
  belief
}

// A lone sender is likeliest when each of n radios sends with a chance of one in n.
pub fn Belief.one_in(self) -> Odds { odds_at(@acting_cell()) }

// Returns a range that the crowd is in with a chance of at least 90%. At most 5% is on either side.
pub fn Belief.likely_range(self) -> Range {
  tail = @total_weight / 20
  var cell = 0, so_far = u64(@weights[0])
  while so_far <= tail {
    cell += 1
    so_far += @weights[cell]
  }

  low = spans[cell].low
  while so_far < @total_weight - tail {
    cell += 1
    so_far += @weights[cell]
  }

  Range { low, high: spans[cell].high }
}

fn Belief.acting_cell(self) -> Cell { nearest_cells[@estimate] }

fn odds_at(cell: Cell) -> Odds { max(crowds[cell], 1) }

// Learns from a slot in which each waiting radio sent with a chance of one in `one_in()`.
pub fn Belief.hear(edit self, outcome: Outcome) {
  apply_bayes_rule(edit @weights, likelihoods[@acting_cell()][Int(outcome)])
  if outcome is :success {
    one_leaves(edit @weights)
    @successes += 1
  }

  @slots += 1
  @begin_slot()
}

// Allows for the radios that have joined. A winner that has another message counts as joining
// again.
inline fn Belief.begin_slot(edit self) {
  // In the long run radios join as often as they succeed, so the rate is learned by Laplace's rule
  // of succession. Two tries at half the rate come close to a Poisson number of newcomers.
  half_rate = Chance((certain / 2) * (@successes + 1) / (@slots + 2))
  one_may_join(edit @weights, half_rate)
  one_may_join(edit @weights, half_rate)

  // No crowd is ever ruled out, or no evidence could bring it back. That lets the belief catch up
  // with a rush in a dozen slots or so.
  var total: u64 = 0, moment: u64 = 0
  for cell in 0..cells {
    @weights[cell] += 1
    total += @weights[cell]
    moment += u64(@weights[cell]) * crowds[cell]
  }

  @total_weight = total
  @estimate = Int((moment + total / 2) / total)
}

// Only the weights' ratios matter, so they're rescaled by a shift and not a division.
inline fn apply_bayes_rule(edit weights: Weights, likelihood: [Chance; cells]) {
  var products = [u64(0); cells], total: u64 = 0
  for cell in 0..cells {
    products[cell] = u64(weights[cell]) * likelihood[cell]
    total += products[cell]
  }

  // No product is above the total, so none loses a high bit.
  spare_bits = total.leading_zeros()
  for cell in 0..cells { weights[cell] = u32((products[cell] <<% spare_bits) >> 34) }
}

inline fn one_leaves(edit weights: Weights) {
  var moving = [u32(0); cells + 1]
  for cell in 0..cells { moving[cell] = share_of(weights[cell], shares_down[cell]) }
  for cell in 0..cells {
    weights[cell] = weights[cell] - moving[cell] + moving[cell + 1]
  }
}

inline fn one_may_join(edit weights: Weights, chance: Chance) {
  var moving = [u32(0); cells + 1]
  for cell in 0..cells {
    moving[cell + 1] = share_of(weights[cell], (u32(shares_up[cell]) * chance) >> chance_bits)
  }

  for cell in 0..cells {
    weights[cell] = weights[cell] - moving[cell + 1] + moving[cell]
  }
}

inline fn share_of(weight: u32, share: u32) -> u32 { u32((u64(weight) * share) >> chance_bits) }

// The rest builds the tables, when the program is compiled.

fn crowd_sizes() -> [u32; cells] {
  var sizes = [u32(0); cells]
  for cell in 1..cells { sizes[cell] = sizes[cell - 1] + max(sizes[cell - 1] / 9, 1) }
  sizes
}

fn nearest_cell(crowd: Int) -> u8 {
  u8(crowds.find_min_by(size => (Int(size) - crowd).abs()) else panic("there are cells"))
}

fn span_of(cell: Cell) -> Range {
  Range {
    low: nearest_cells.partition_point(other => other < cell),
    high: nearest_cells.partition_point(other => other <= cell) - 1,
  }
}

fn likelihoods_at(acting_cell: Cell) -> [[Chance; cells]; 3] {
  sends = 1.0 / F64(odds_at(acting_cell))
  var rows = [[Chance(0); cells]; 3]
  for cell, size in crowds {
    crowd = Int(size)
    empty = (1.0 - sends).powi(crowd)
    success = if crowd == 0 { 0.0 } else { F64(crowd) * sends * (1.0 - sends).powi(crowd - 1) }
    rows[Int(Outcome.empty)][cell] = to_chance(empty)
    rows[Int(Outcome.success)][cell] = to_chance(success)
    rows[Int(Outcome.collision)][cell] = to_chance(1.0 - empty - success)
  }

  rows
}

fn to_chance(probability: F64) -> Chance {
  Chance((probability * F64(certain)).round().to_int(0, certain) else panic("it's from 0 to 1"))
}

fn step_shares(direction: Int) -> [Chance; cells] {
  var shares = [Chance(0); cells]
  for cell, size in crowds {
    if crowds.get(cell + direction) is some(neighbor) {
      shares[cell] = Chance(certain / (Int(neighbor) - Int(size)).abs())
    }
  }

  shares
}
