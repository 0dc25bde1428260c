// A Bayesian belief about how many radios are waiting, kept as 64 integer weights.
//
// It's worked out from the public outcomes alone. Every radio would therefore hold the same one,
// and a single copy serves them all.
import ./channel { Outcome }
import ./coins { Odds }
import ./rows { Pairs, Row, lanes, minus, pairs, plus, row }

const cells = 64

type Cell = Int where 0 <= it < cells

// The crowd that each cell stands for: 0 to 18 one by one, and then steps of about a tenth.
const crowds: [u32; cells] = crowd_sizes()

// The nearest cell to each crowd.
const nearest_cells: List<u8> = List.filled_by(crowds[cells - 1] + 1, crowd => nearest_cell(crowd))

// The smallest and largest crowds that are nearest to each cell.
const spans: List<Range> = List.filled_by(cells, cell => span_of(cell))

// Chances are counted in 32,768ths.
const chance_bits = 15
const certain = 1 << chance_bits

type Chance = u16 where it <= certain

// A number for each cell. Cell c is in row c % 4 and lane c / 4, so that a cell's neighbors are
// mostly in its own lane.
type Grid = [Row; 4]

// For each cell that the radios may act on, and each outcome, the outcome's chance in each crowd.
// Each chance is followed by its product with the crowd, and `likelihood_place` gives the order.
const likelihoods = all_likelihoods()
const likelihoods_size = 3 * cells * 2 * cells + 1  // One is spare, for the last row's load.

// When a radio joins or leaves, this share of a cell's weight moves to the next cell up or down.
// The wider the step, the less moves, so that the mean changes by one radio.
const shares_up = step_shares(1)
const shares_down = step_shares(-1)

// What a slot has to look up about a crowd, whether that's the estimate or the truth.
data Lookup {
  limit: u32,  // the highest flip that comes up, if the radios expect this crowd
  cell: u8 where it < cells,
  row: u8 where it < 4,
  lane: u8 where it < lanes,
}

const largest_crowd = 1662
const by_crowd = all_lookups()

type Estimate = Int where 0 <= it <= largest_crowd

// Crowds from low to high, including both.
pub data Range { low: Int, high: Int }

pub type Belief {
  // These add up to between 2^29 and a little over 2^30, so any sum of them fits in a lane.
  weights: Grid,
  rate: Rate,
  joining: Shares,  // what moves up if a radio joins with a chance of half the rate

  // The belief's mean, to the nearest radio.
  pub readonly estimate: Estimate = 0,
}

// The radios start out sure that nobody is waiting. They may have heard some slots already.
pub fn Belief.new(slots: Int = 0, successes: Int = 0) -> Belief {
  require 0 <= successes <= slots

  rate = Rate.new(slots, successes)
  weights = grid(cell => if cell == 0 { 1 << 29 } else { 0 })
  var belief = Belief { weights, rate, joining: joining_at(rate.half) }
  belief.let_radios_join()
  belief.estimate = exact_estimate(belief.weights)
  belief
}

// The rest of a belief follows from these.
pub type Gist { weights: Grid, rate: Rate }

pub fn Belief.gist(self) -> Gist { Gist { weights: @weights, rate: @rate } }

// A lone sender is likeliest when each of n radios sends with a chance of one in n.
pub inline fn Belief.one_in(self) -> Odds { odds_at(@acting_cell()) }

// The highest flip that comes up at those odds.
pub inline fn Belief.limit(self) -> u32 { by_crowd[@estimate].limit }

inline fn Belief.acting_cell(self) -> Cell { by_crowd[@estimate].cell }

fn odds_at(cell: Cell) -> Odds { max(crowds[cell], 1) }

// Returns a range that the crowd is in with a chance of at least 90%. At most 5% is on either side.
pub fn Belief.likely_range(self) -> Range {
  var sums = Sums.new()
  sums.add_up(self)
  likely = spans.filter(span => sums.finds_likely(span.low))
  Range { low: likely[0].low, high: likely[likely.size - 1].high }
}

// A belief's running totals. A loop keeps one and refills it, which saves clearing it in each slot.
pub type Sums {
  from_row: [Row; 5] = [[0; lanes]; 5],  // the weight in a row and those after it
  to_lane: Row = [0; lanes],             // the weight in a lane and those before it
}

pub inline fn Sums.new() -> Sums { Sums {} }

pub inline fn Sums.add_up(edit self, belief: Belief) {
  @from_row[3] = belief.weights[3]
  for at in reverse 0..3 { @from_row[at] = plus(@from_row[at + 1], belief.weights[at]) }
  @to_lane = rows.running_sums(@from_row[0])
}

// Whether a crowd is in the likely range: over 5% of the weight is in its cell or below, and over
// 5% is in its cell or above. This stalls if it comes right after `add_up`.
pub inline fn Sums.finds_likely(self, crowd: Estimate) -> Bool {
  (at, lane) = (Int(by_crowd[crowd].row), Int(by_crowd[crowd].lane))
  total = Int(@to_lane[lanes - 1])
  up_to = Int(@to_lane[lane]) - @from_row[at + 1][lane]
  down_to = total - @to_lane[lane] + @from_row[at][lane]
  20 * min(up_to, down_to) > total
}

// Learns from a slot in which each waiting radio sent with a chance of one in `one_in()`.
pub fn Belief.hear(edit self, outcome: Outcome) {
  @hear_while(outcome, () => {})
}

// The same, with some other work for the processor to do while it waits for the rule's sums.
pub inline fn Belief.hear_while(edit self, outcome: Outcome, meanwhile: fn()) {
  var mean = apply_bayes_rule(edit @weights, likelihood_place(@acting_cell(), outcome, 0))
  meanwhile()
  if outcome is :success {
    one_leaves(edit @weights)
    mean -= one_radio
    @rate.remainder += certain / 2
  }

  if @rate.count_slot() { @joining = joining_at(@rate.half) }
  @let_radios_join()
  @estimate = rounded_mean(@weights, mean + @rate.half / (certain / 2 / one_radio))
}

// Only the weights' ratios matter, so they're rescaled by a shift and not a division. Returns the
// new mean.
inline fn apply_bayes_rule(edit weights: Grid, place: Size) -> Int {
  likelihood = likelihoods[place..place + 2 * cells + 1]

  // A row's even lanes are multiplied apart from its odd ones. The products add up to less than
  // 2^46, and the moments to less than 2^56.
  var products = [[u64(0); lanes / 2]; 8], moments = [[u64(0); lanes / 2]; 8]
  for half in 0..8 {
    weight = row(k => weights[half / 2][k ^ (half % 2)])
    chances = rows.load(likelihood, lanes * half)
    times_crowd = rows.load(likelihood, lanes * half + 1)
    products[half] = rows.even_products(weight, chances)
    moments[half] = rows.even_products(weight, times_crowd)
  }

  var (total, moment) = rows.both_sums(sum_of_eight(products), sum_of_eight(moments))
  if total < 1 << 36 {
    boost = 45 - total.bit_width()
    for half in 0..8 { products[half] = pairs(k => products[half][k] <<% boost) }
    (total, moment) = (total << boost, moment << boost)
  }

  // The total becomes 30 bits long.
  excess: Excess = total.bit_width() - 30
  for at in 0..4 {
    evens = pairs(k => products[2 * at][k] >> excess)
    odds = pairs(k => (products[2 * at + 1][k] <<% (32 - excess)) & 0xffff_ffff_0000_0000)
    weights[at] = rows.unpair(pairs(k => evens[k] | odds[k]))
  }

  Int(moment / (total / one_radio))
}

type Excess = Int where 0 <= it <= 16

inline fn sum_of_eight(terms: [Pairs; 8]) -> Pairs {
  pairs(k => {
    first_four = (terms[0][k] +% terms[1][k]) +% (terms[2][k] +% terms[3][k])
    first_four +% ((terms[4][k] +% terms[5][k]) +% (terms[6][k] +% terms[7][k]))
  })
}

// Means are counted in 4,096ths of a radio.
const one_radio = 1 << 12

// Returns `exact_estimate(weights)`, given the mean from Bayes' rule, corrected for the radios that
// have left and joined since. That's known long before the weights are, so the next slot can begin.
inline fn rounded_mean(weights: Grid, mean: Int) -> Int {
  // Rounding the mean, the rate and the weights puts it off by less than 4. The shares are rounded
  // down, which loses up to 1.1e-5 of the mean. And nobody can join the last cell's crowd.
  doubt = 6 + (mean >> 16) + (weights[3][lanes - 1] >> 17)
  raised = mean + one_radio / 2
  if ((raised + doubt) & (one_radio - 1)) >= 2 * doubt { return raised >> 12 }

  exact_estimate(weights)
}

const crowd_grid = grid(cell => crowds[cell])

inline fn exact_estimate(weights: Grid) -> Int {
  var totals = [[u64(0); lanes / 2]; 8], moments = [[u64(0); lanes / 2]; 8]
  for half in 0..8 {
    totals[half] = pairs(k => weights[half / 2][2 * k + half % 2])
    moments[half] = pairs(k => totals[half][k] *% u64(crowd_grid[half / 2][2 * k + half % 2]))
  }

  (total, moment) = rows.both_sums(sum_of_eight(totals), sum_of_eight(moments))
  Int((moment + total / 2) / total)
}

// In the long run radios join as often as they succeed, so the rate is learned by Laplace's rule of
// succession, as (successes + 1) / (slots + 2). Keeping the remainder saves nearly every division.
data Rate { half: HalfRate, remainder: Int, divisor: Int }

type HalfRate = Int where 0 <= it < certain / 2

fn Rate.new(slots: Int, successes: Int) -> Rate {
  (dividend, divisor) = (i128(certain / 2) * (successes + 1), slots + 2)
  Rate { half: Int(dividend / divisor), remainder: Int(dividend % divisor), divisor }
}

// Returns whether `half` has changed. A success in the slot has to be in the remainder already.
inline fn Rate.count_slot(edit self) -> Bool {
  @remainder -= @half
  @divisor += 1
  if 0 <= @remainder < @divisor { return false }

  @half += @remainder.floor_div(@divisor)
  @remainder = @remainder.floor_mod(@divisor)
  true
}

// Allows for the radios that have joined. A winner that has another message counts as joining
// again. Two tries at half the rate come close to a Poisson number of newcomers.
inline fn Belief.let_radios_join(edit self) {
  one_may_join(edit @weights, @joining)
  one_may_join(edit @weights, @joining)

  // No crowd is ever ruled out, or no evidence could bring it back. That lets the belief catch up
  // with a rush in a dozen slots or so.
  for at in 0..4 { @weights[at] = plus(@weights[at], [1; lanes]) }
}

// Each cell's share in 65,536ths, where it lines up with a weight's low half, and with its high
// one.
data Shares { of_low: Grid, of_high: Grid }

// Returns those shares of a row's weights, rounded down. A share has to be less than a half.
inline fn Shares.of(self, at: Size, weights: Row) -> Row {
  plus(rows.high_products(weights, @of_low[at]), rows.dot_products(weights, @of_high[at]))
}

inline fn joining_at(half_rate: HalfRate) -> Shares {
  var shares = Shares { of_low: [[0; lanes]; 4], of_high: [[0; lanes]; 4] }
  for at in 0..4 {
    share = row(k => (shares_up[at][k] *% u32(half_rate)) >> chance_bits)
    shares.of_low[at] = row(k => share[k] <<% 1)
    shares.of_high[at] = row(k => share[k] <<% 17)
  }

  shares
}

// Nothing moves up from the last cell or down from the first, so lanes can wrap around.
inline fn one_may_join(edit weights: Grid, shares: Shares) {
  var moving = [[u32(0); lanes]; 5]
  for at in reverse 0..4 { moving[at + 1] = shares.of(at, weights[at]) }
  moving[0] = row(k => moving[4][(k + lanes - 1) % lanes])
  for at in 0..4 {
    weights[at] = plus(minus(weights[at], moving[at + 1]), moving[at])
  }
}

// In 16 bits, a whole share is taken for none, and a half is taken for minus a half of a weight's
// high half. `leaving_bits` picks out what's then missing.
const leaving = Shares {
  of_low: grid(cell => u16.wrap(2 * share_down(cell))),
  of_high: grid(cell => share_down(cell) <<% 17),
}

const leaving_bits = grid(cell => {
  share = share_down(cell)
  if share == certain { 0xffff_ffff } else if share == certain / 2 { 0xffff_0000 } else { 0 }
})

inline fn one_leaves(edit weights: Grid) {
  var moving = [[u32(0); lanes]; 5]
  for at in 0..4 {
    low = rows.high_products(weights[at], leaving.of_low[at])
    mended = row(k => low[k] | (weights[at][k] & leaving_bits[at][k]))
    moving[at] = plus(mended, rows.dot_products(weights[at], leaving.of_high[at]))
  }

  moving[4] = row(k => moving[0][(k + 1) % lanes])
  for at in 0..4 {
    weights[at] = plus(minus(weights[at], moving[at]), moving[at + 1])
  }
}

// Radios that expect a crowd of 0 or 1 always send. If they then hear no collision, Bayes' rule
// leaves just one cell with any weight, and newcomers can only spread that over the first three. So
// while that calm lasts, this takes the belief's place. Every other weight is 1.
pub type Calm { weights: [u32; 3], rate: Rate }

pub inline fn Belief.always_sends(self) -> Bool { @estimate <= 1 }

// Returns the belief after a slot that was empty or a success.
pub inline fn Belief.calm_after(self, is_success: Bool) -> Calm {
  require @always_sends()

  var calm = Calm { weights: [@weights[0][0], @weights[1][0], 1], rate: @rate }
  calm.hear(is_success)
  calm
}

pub inline fn Calm.hear(edit self, is_success: Bool) {
  @rate.remainder += certain / 2 * Int(is_success)
  _ = @rate.count_slot()

  likely = u64(if is_success { @weights[1] } else { @weights[0] })
  sure = Int((likely <<% likely.leading_zeros()) >> 34)
  first_joins = (sure * @rate.half) >> chance_bits
  second_joins = ((sure - first_joins) * @rate.half) >> chance_bits
  both_join = (first_joins * @rate.half) >> chance_bits
  @weights[0] = u32(sure - first_joins - second_joins + 1)
  @weights[1] = u32(first_joins - both_join + second_joins + 1)
  @weights[2] = u32(both_join + 1)
}

inline fn Calm.total(self) -> Int { Int(@weights[0]) + @weights[1] + @weights[2] + (cells - 3) }

const other_crowds = crowds[3..].sum(crowd => Int(crowd))

// Fewer than one radio joins in a slot on average, so this is 0 or 1.
pub inline fn Calm.estimate(self) -> Int {
  Int(2 * (@weights[1] + 2 * Int(@weights[2]) + other_crowds) >= @total())
}

// A crowd of none always has a quarter of the weight, so it's always likely.
pub inline fn Calm.finds_likely(self, is_one: Bool) -> Bool {
  (not is_one) | (20 * (@total() - @weights[0]) > @total())
}

pub inline fn Calm.belief(self) -> Belief {
  var weights = [[u32(1); lanes]; 4]
  for at in 0..3 {
    weights[at] = row(k => if k == 0 { @weights[at] } else { 1 })
  }

  Belief { weights, rate: @rate, joining: joining_at(@rate.half), estimate: @estimate() }
}

// Within an outcome's table, each row's even lanes come before its odd ones.
inline fn likelihood_place(acting_cell: Cell, outcome: Outcome, cell: Cell) -> Size {
  (at, lane) = (cell % 4, cell / 4)
  (3 * acting_cell + Int(outcome)) * 2 * cells + (2 * at + lane % 2) * lanes + lane / 2 * 2
}

// The rest builds the tables, when the program is compiled.

fn grid(value: fn(Cell) -> u32) -> Grid {
  var made = [[u32(0); lanes]; 4]
  for cell in 0..cells { made[cell % 4][cell / 4] = value(cell) }
  made
}

fn crowd_sizes() -> [u32; cells] {
  var sizes = [u32(0); cells]
  for cell in 1..cells { sizes[cell] = sizes[cell - 1] + max(sizes[cell - 1] / 9, 1) }
  sizes
}

fn nearest_cell(crowd: Int) -> u8 {
  u8(crowds.find_min_by(size => (Int(size) - crowd).abs()) else panic("there are cells"))
}

fn span_of(cell: Cell) -> Range {
  Range {
    low: nearest_cells.partition_point(other => other < cell),
    high: nearest_cells.partition_point(other => other <= cell) - 1,
  }
}

fn all_lookups() -> [Lookup; largest_crowd + 1] {
  var all = [Lookup { limit: 0, cell: 0, row: 0, lane: 0 }; largest_crowd + 1]
  for crowd, cell in nearest_cells {
    all[crowd] = Lookup { limit: coins.limit(odds_at(cell)), cell, row: cell % 4, lane: cell / 4 }
  }

  all
}

fn all_likelihoods() -> [u32; likelihoods_size] {
  var all = [u32(0); likelihoods_size]
  for acting_cell in 0..cells {
    for outcome, chances in likelihoods_at(acting_cell) {
      for cell, chance in chances {
        place = likelihood_place(acting_cell, Outcome.all[outcome], cell)
        (all[place], all[place + 1]) = (chance, chance * crowds[cell])
      }
    }
  }

  all
}

fn likelihoods_at(acting_cell: Cell) -> [[Chance; cells]; 3] {
  sends = 1.0 / F64(odds_at(acting_cell))
  var chances = [[Chance(0); cells]; 3]
  for cell, size in crowds {
    crowd = Int(size)
    empty = (1.0 - sends).powi(crowd)
    success = if crowd == 0 { 0.0 } else { F64(crowd) * sends * (1.0 - sends).powi(crowd - 1) }
    chances[Int(Outcome.empty)][cell] = to_chance(empty)
    chances[Int(Outcome.success)][cell] = to_chance(success)
    chances[Int(Outcome.collision)][cell] = to_chance(1.0 - empty - success)
  }

  chances
}

fn to_chance(probability: F64) -> Chance {
  Chance((probability * F64(certain)).round().to_int(0, certain) else panic("it's from 0 to 1"))
}

fn step_shares(direction: Int) -> Grid {
  grid(cell => {
    neighbor = crowds.get(cell + direction) else return 0
    u32(certain / (Int(neighbor) - crowds[cell]).abs())
  })
}

fn share_down(cell: Cell) -> u32 { shares_down[cell % 4][cell / 4] }
