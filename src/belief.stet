// A Bayesian belief about how many radios are waiting, kept as 64 integer weights.
//
// It's worked out from the public outcomes alone. Every radio would therefore hold the same one,
// and a single copy serves them all.
import ./channel { Outcome }
import ./coins { Odds }
import ./rows { Pairs, Row, lanes, minus, pairs, plus, row }

part ideal_belief, proofs/calm, proofs/lanes, proofs/sums, proofs/weights

const cells = 64

type Cell = Int where 0 <= it < cells

// The crowd that each cell stands for: 0 to 18 one by one, and then steps of about a tenth.
const crowds: [u32; cells] = crowd_sizes()

// The nearest cell to each crowd.
const nearest_cells: List<u8> = List.filled_by(crowds[cells - 1] + 1, crowd => nearest_cell(crowd))

// The smallest and largest crowds that are nearest to each cell.
const spans: Spans = List.filled_by(cells, cell => span_of(cell))

type Spans = List<Range> where are_spans(it)

// Chances are counted in 32,768ths.
const chance_bits = 15
const certain = 1 << chance_bits

type Chance = u16 where it <= certain

// A number for each cell. Cell c is in row c % 4 and lane c / 4, so that a cell's neighbors are
// mostly in its own lane.
type Grid = [Row; 4]

// For each cell that the radios may act on, and each outcome, the outcome's chance in each crowd.
// Each chance is followed by its product with the crowd, and `likelihood_place` gives the order.
const likelihoods: Likelihoods = all_likelihoods()
const likelihoods_size = 3 * cells * 2 * cells + 1  // One is spare, for the last row's load.

// When a radio joins or leaves, this share of a cell's weight moves to the next cell up or down.
// The wider the step, the less moves, so that the mean changes by one radio.
const shares_up = step_shares(1)
const shares_down = step_shares(-1)

// What a slot has to look up about a crowd, whether that's the estimate or the truth.
data Lookup {
  limit: u32,  // the highest flip that comes up, if the radios expect this crowd
  cell: u8 where it < cells,
  row: u8 where it < 4,
  lane: u8 where it < lanes,
} where limit == coins.limit(odds_at(cell)) and row == cell % 4 and lane == cell / 4

const largest_crowd = 1662
const by_crowd = all_lookups()

type Estimate = Int where 0 <= it <= largest_crowd

// Crowds from low to high, including both.
pub data Range { low: Int, high: Int }

pub type Belief {
  weights: Grid,
  rate: Rate,
  joining: Shares,  // what moves up if a radio joins with a chance of half the rate

  // The belief's mean, to the nearest radio.
  pub readonly estimate: Estimate = 0,
}
  // No weight is 0, they add up to between 2^29 and 2^30 + 64, and the estimate is their exact
  // mean.
  claim are_settled(cells_of(@weights)) and @estimate == rounded(cells_of(@weights))
  claim @rate.is_reduced() and @joining.are_for(@rate.half)

pub spec fn Belief.mind(self) -> Mind {
  Mind { weights: cells_of(@weights), dividend: @rate.dividend(), divisor: @rate.divisor }
}

// The radios start out sure that nobody is waiting. They may have heard some slots already.
pub fn Belief.new(slots: Int = 0, successes: Int = 0) -> Belief {
  require 0 <= successes <= slots

  rate = Rate.new(slots, successes)
  joining = joining_at(rate.half)
  var weights = [[u32(0); lanes]; 4]
  weights[0][0] = 1 << 29
  proof some_join(cells_of(weights), rate.half)
  let_radios_join(edit weights, joining, proof_only(rate.half))
  Belief { weights, rate, joining, estimate: exact_estimate(weights) }
}

// The rest of a belief follows from these.
pub type Gist { weights: Grid, rate: Rate }

pub spec fn Gist.mind(self) -> Mind {
  Mind { weights: cells_of(@weights), dividend: @rate.dividend(), divisor: @rate.divisor }
}

pub fn Belief.gist(self) -> Gist {
  claim result.mind() == @mind()

  Gist { weights: @weights, rate: @rate }
}

// A lone sender is likeliest when each of n radios sends with a chance of one in n.
pub inline fn Belief.one_in(self) -> Odds {
  claim result == @mind().one_in()

  odds_at(@acting_cell())
}

// The highest flip that comes up at those odds.
pub inline fn Belief.limit(self) -> u32 {
  claim result == coins.limit(@mind().one_in())

  by_crowd[@estimate].limit
}

inline fn Belief.acting_cell(self) -> Cell { by_crowd[@estimate].cell }

fn odds_at(cell: Cell) -> Odds { max(crowds[cell], 1) }

// Returns a range that the crowd is in with a chance of at least 90%. At most 5% is on either side.
pub fn Belief.likely_range(self) -> Range {
  claim @mind().has_range(result)

  var sums = Sums.new()
  sums.add_up(self)
  low = spans.find_where(span => sums.finds_likely(span.low)) else panic("the median is likely")
  high =
    spans.find_last_where(span => sums.finds_likely(span.low)) else panic("the median is likely")
  proof spans_likely_cells(@mind(), low, high)
  Range { low: spans[low].low, high: spans[high].high }
}

// A belief's running totals. A loop keeps one and refills it, which saves clearing it in each slot.
pub type Sums {
  from_row: [Row; 5] = [[0; lanes]; 5],  // the weight in a row and those after it
  to_lane: Row = [0; lanes],  // the weight in a lane and those before it
  pub readonly mind: ProofOnly<Mind?> = proof_only(none),  // the belief that was last added up
}
  claim every k in 0..lanes { @from_row[4][k] == 0 }
  claim if @mind is some(mind) { are_sums(@from_row, @to_lane, mind.weights) }

pub inline fn Sums.new() -> Sums { Sums {} }

pub inline fn Sums.add_up(edit self, belief: Belief) {
  claim @mind == belief.mind()

  spec weights = belief.mind().weights
  @from_row[3] = belief.weights[3]
  for at in reverse 0..3 {
    invariant every each in at..5 {
      every k in 0..lanes { @from_row[each][k] == weights[4 * k + each..4 * k + 4].sum() }
    }

    @from_row[at] = plus(@from_row[at + 1], belief.weights[at])
    prove every k in 0..lanes { @from_row[at][k] == weights[4 * k + at..4 * k + 4].sum() } by {
      adds_to_lane(weights, at, k)
    }
  }

  @to_lane = rows.running_sums(@from_row[0])
  prove every k in 0..lanes { @to_lane[k] == weights[..4 * k + 4].sum() } by {
    adds_lanes(weights, @from_row[0], k + 1)
  }

  @mind = proof_only(belief.mind())
}

// Whether a crowd is in the likely range: over 5% of the weight is in its cell or below, and over
// 5% is in its cell or above. This stalls if it comes right after `add_up`.
pub inline fn Sums.finds_likely(self, crowd: Estimate) -> Bool {
  claim if @mind is some(mind) { result == mind.finds_likely(crowd) }

  (at, lane) = (Int(by_crowd[crowd].row), Int(by_crowd[crowd].lane))
  total = Int(@to_lane[lanes - 1])
  up_to = Int(@to_lane[lane]) - @from_row[at + 1][lane]
  down_to = total - @to_lane[lane] + @from_row[at][lane]
  20 * min(up_to, down_to) > total
}

// Learns from a slot in which each waiting radio sent with a chance of one in `one_in()`.
pub fn Belief.hear(edit self, outcome: Outcome) {
  claim @mind() == (old self).mind().after(outcome)

  @move_on(@weigh(outcome), outcome)
}

// The weights and their mean after Bayes' rule, and before any radio leaves or joins.
pub type Weighed { weights: Grid, mean: Int }

pub spec fn Weighed.is_of(self, mind: Mind, outcome: Outcome) -> Bool {
  cells_of(@weights) == rescaled(weighed(mind.weights, nearest(mind.estimate()), outcome))
    and is_near(@mean, cells_of(@weights))
}

// This is the first half of `hear`. A loop can give the processor other work before the second, to
// do while it waits for the rule's sums.
pub inline fn Belief.weigh(self, outcome: Outcome) -> Weighed {
  claim result.is_of(@mind(), outcome)

  var weights = copy @weights
  mean = apply_bayes_rule(edit weights, @acting_cell(), outcome)
  Weighed { weights, mean }
}

pub inline fn Belief.move_on(edit self, likelier: Weighed, outcome: Outcome) {
  proved require likelier.is_of(@mind(), outcome)
  claim @mind() == (old self).mind().after(outcome)

  proof looks_up_chance(@acting_cell(), outcome, 0)
  var mean = likelier.mean
  @weights = likelier.weights
  if outcome is :success {
    one_leaves(edit @weights)
    proof leaves(cells_of(likelier.weights))
    mean -= one_radio
    @rate.remainder += certain / 2
  }

  if @rate.count_slot() { @joining = joining_at(@rate.half) }
  proof bounds_doubt(cells_of(likelier.weights), likelier.mean, outcome is :success, @rate.half)
  let_radios_join(edit @weights, @joining, proof_only(@rate.half))
  @estimate = rounded_mean(@weights, mean + @rate.half / (certain / 2 / one_radio))
}

// Only the weights' ratios matter, so they're rescaled by a shift and not a division. Returns the
// new mean.
inline fn apply_bayes_rule(edit weights: Grid, acting_cell: Cell, outcome: Outcome) -> Int {
  spec exact = weighed(cells_of(old weights), acting_cell, outcome)
  proved require are_settled(cells_of(weights))
  claim cells_of(weights) == rescaled(exact) and is_near(result, cells_of(weights))

  place = likelihood_place(acting_cell, outcome, 0)
  likelihood = likelihoods[place..place + 2 * cells + 1]
  proof bounds_products(cells_of(weights), acting_cell, outcome)

  // A row's even lanes are multiplied apart from its odd ones. The products add up to less than
  // 2^46, and the moments to less than 2^56.
  var products = [[u64(0); lanes / 2]; 8], moments = [[u64(0); lanes / 2]; 8]
  for half in 0..8 {
    invariant has_halves(products, exact, half) and has_halves(moments, times_crowds(exact), half)

    weight = row(k => weights[half / 2][k ^ (half % 2)])
    chances = rows.load(likelihood, lanes * half)
    times_crowd = rows.load(likelihood, lanes * half + 1)
    products[half] = rows.even_products(weight, chances)
    moments[half] = rows.even_products(weight, times_crowd)
    prove every k in 0..8 {
      products[half][k] == exact[cell_in(half, k)]
        and moments[half][k] == exact[cell_in(half, k)] * crowd_of(cell_in(half, k))
    } by {
      looks_up_chance(acting_cell, outcome, cell_in(half, k))
      prove likelihood_place(acting_cell, outcome, cell_in(half, k)) == place + lanes * half + 2 * k
      prove weight[2 * k] == cells_of(weights)[cell_in(half, k)]
    }
  }

  var (total, moment) = total_and_moment(products, moments, proof_only(exact))
  spec whole = boosted(exact)
  proof rescales(exact)
  if total < 1 << 36 {
    boost = 45 - total.bit_width()
    for half in 0..8 {
      invariant every each in 0..8 {
        every k in 0..8 {
          products[each][k]
            == if each < half { whole[cell_in(each, k)] } else { exact[cell_in(each, k)] }
        }
      }

      products[half] = pairs(k => products[half][k] <<% boost)
    }

    (total, moment) = (total << boost, moment << boost)
  }

  // The total becomes 30 bits long.
  prove total == whole.sum() and moment == moment_of(whole) and has_halves(products, whole, 8)
  excess: Excess = total.bit_width() - 30
  for at in 0..4 {
    invariant has_rows(weights, rescaled(exact), at)

    evens = pairs(k => products[2 * at][k] >> excess)
    odds = pairs(k => (products[2 * at + 1][k] <<% (32 - excess)) & 0xffff_ffff_0000_0000)
    weights[at] = rows.unpair(pairs(k => evens[k] | odds[k]))
    prove every k in 0..lanes { weights[at][k] == rescaled(exact)[4 * k + at] } by {
      prove products[2 * at + k % 2][k / 2] == whole[4 * k + at]
      prove products[2 * at][k / 2] >> excess < 1 << 30
        and products[2 * at + 1][k / 2] >> excess < 1 << 30
      packs_pair(products[2 * at][k / 2], products[2 * at + 1][k / 2], excess)
    }
  }

  proof has_cells(weights, rescaled(exact))
  Int(moment / (total / one_radio))
}

type Excess = Int where 0 <= it <= 16

inline fn total_and_moment(
  terms: [Pairs; 8],
  moments: [Pairs; 8],
  exact: ProofOnly<List<Int>>,
) -> (u64, u64) {
  proved require are_weights(exact) and exact.sum() < 1 << 46
  proved require has_halves(terms, exact, 8) and has_halves(moments, times_crowds(exact), 8)
  claim result.0 == exact.sum() and result.1 == moment_of(exact)

  proof bounds_moment(exact, cells)
  proof adds_halves(terms, exact)
  proof adds_halves(moments, times_crowds(exact))
  rows.both_sums(sum_of_eight(terms), sum_of_eight(moments))
}

inline fn sum_of_eight(terms: [Pairs; 8]) -> Pairs {
  claim every k in 0..8 { result[k] == u64.wrap(column(terms, k)) }

  pairs(k => {
    first_four = (terms[0][k] +% terms[1][k]) +% (terms[2][k] +% terms[3][k])
    first_four +% ((terms[4][k] +% terms[5][k]) +% (terms[6][k] +% terms[7][k]))
  })
}

// Means are counted in 4,096ths of a radio.
const one_radio = 1 << 12

// Returns `exact_estimate(weights)`, given the mean from Bayes' rule, corrected for the radios that
// have left and joined since. That's known long before the weights are, so the next slot can begin.
inline fn rounded_mean(weights: Grid, mean: Int) -> Int {
  proved require are_settled(cells_of(weights))
    and is_within_doubt(mean, cells_of(weights))
    and mean >= -one_radio
  claim result == rounded(cells_of(weights))

  // Rounding the mean, the rate and the weights puts it off by less than 4. The shares are rounded
  // down, which loses up to 1.1e-5 of the mean. And nobody can join the last cell's crowd.
  doubt = 6 + (mean >> 16) + (weights[3][lanes - 1] >> 17)
  raised = mean + one_radio / 2
  proof rounds_alike(cells_of(weights), mean, doubt)
  if ((raised + doubt) & (one_radio - 1)) >= 2 * doubt { return raised >> 12 }

  exact_estimate(weights)
}

const crowd_grid = grid(cell => crowds[cell])

inline fn exact_estimate(weights: Grid) -> Int {
  spec exact = cells_of(weights)
  proved require are_settled(exact)
  claim result == rounded(exact)

  var totals = [[u64(0); lanes / 2]; 8], moments = [[u64(0); lanes / 2]; 8]
  for half in 0..8 {
    invariant has_halves(totals, exact, half) and has_halves(moments, times_crowds(exact), half)

    prove every k in 0..8 {
      crowd_grid[half / 2][2 * k + half % 2] == crowd_of(cell_in(half, k))
        and weights[half / 2][2 * k + half % 2] == exact[cell_in(half, k)]
    } by {
      looks_up_cell(half / 2, 2 * k + half % 2)
    }

    totals[half] = pairs(k => weights[half / 2][2 * k + half % 2])
    moments[half] = pairs(k => totals[half][k] *% u64(crowd_grid[half / 2][2 * k + half % 2]))
  }

  (total, moment) = total_and_moment(totals, moments, proof_only(exact))
  Int((moment + total / 2) / total)
}

// In the long run radios join as often as they succeed, so the rate is learned by Laplace's rule of
// succession, as (successes + 1) / (slots + 2). Keeping the remainder saves nearly every division.
data Rate { half: HalfRate, remainder: Int, divisor: Int }

type HalfRate = Int where 0 <= it < certain / 2

spec fn Rate.dividend(self) -> Int { @half * @divisor + @remainder }

spec fn Rate.is_reduced(self) -> Bool { 0 <= @remainder < @divisor }

fn Rate.new(slots: Int, successes: Int) -> Rate {
  proved require 0 <= successes <= slots
  claim result.is_reduced()
    and result.divisor == slots + 2
    and result.dividend() == certain / 2 * (successes + 1)

  (dividend, divisor) = (i128(certain / 2) * (successes + 1), slots + 2)
  Rate { half: Int(dividend / divisor), remainder: Int(dividend % divisor), divisor }
}

// Returns whether `half` has changed. A success in the slot has to be in the remainder already.
inline fn Rate.count_slot(edit self) -> Bool {
  proved require @divisor > 0
  claim @is_reduced() and @dividend() == (old self).dividend() and @divisor == old @divisor + 1
  claim @half == @dividend() / @divisor and (result or @half == old @half)

  @remainder -= @half
  @divisor += 1
  if 0 <= @remainder < @divisor { return false }

  @half += @remainder.floor_div(@divisor)
  @remainder = @remainder.floor_mod(@divisor)
  true
}

// Allows for the radios that have joined. A winner that has another message counts as joining
// again. Two tries at half the rate come close to a Poisson number of newcomers.
inline fn let_radios_join(edit weights: Grid, joining: Shares, half_rate: ProofOnly<HalfRate>) {
  spec before = cells_of(old weights)
  proved require before.sum() < 1 << 30 and joining.are_for(half_rate)
  claim cells_of(weights) == some_joined(before, half_rate)

  one_may_join(edit weights, joining, half_rate)
  one_may_join(edit weights, joining, half_rate)
  spec joined = weights
  proof fit_in_lanes(cells_of(weights))

  // No crowd is ever ruled out, or no evidence could bring it back. That lets the belief catch up
  // with a rush in a dozen slots or so.
  for at in 0..4 {
    invariant every each in 0..4 {
      every k in 0..lanes { weights[each][k] == joined[each][k] + Int(each < at) }
    }

    weights[at] = plus(weights[at], [1; lanes])
  }
}

// Each cell's share in 65,536ths, where it lines up with a weight's low half, and with its high
// one.
data Shares { of_low: Grid, of_high: Grid }

// Returns those shares of a row's weights, rounded down. A share has to be less than a half.
inline fn Shares.of(self, at: Size, weights: Row) -> Row {
  plus(rows.high_products(weights, @of_low[at]), rows.dot_products(weights, @of_high[at]))
}

inline fn joining_at(half_rate: HalfRate) -> Shares {
  claim result.are_for(half_rate)

  var shares = Shares { of_low: [[0; lanes]; 4], of_high: [[0; lanes]; 4] }
  for at in 0..4 {
    share = row(k => (shares_up[at][k] *% u32(half_rate)) >> chance_bits)
    prove every k in 0..lanes {
      share[k] == joining_share(4 * k + at, half_rate) < certain / 2
    } by {
      looks_up_cell(at, k)
    }

    shares.of_low[at] = row(k => share[k] <<% 1)
    shares.of_high[at] = row(k => share[k] <<% 17)
  }

  shares
}

// Nothing moves up from the last cell or down from the first, so lanes can wrap around.
inline fn one_may_join(edit weights: Grid, shares: Shares, half_rate: ProofOnly<HalfRate>) {
  spec before = cells_of(old weights)
  spec after = one_joined(before, half_rate)
  proved require before.sum() < 1 << 30 and shares.are_for(half_rate)
  claim cells_of(weights) == after and after.sum() == before.sum()

  proof joins(before, half_rate)
  proof fit_in_lanes(before)
  proof fit_in_lanes(after)
  var moving = [[u32(0); lanes]; 5]
  for at in reverse 0..4 {
    invariant every each in at..4 {
      every k in 0..lanes {
        moving[each + 1][k] == moving_up(before, 4 * k + each, half_rate)
      }
    }

    moving[at + 1] = shares.of(at, weights[at])
    prove every k in 0..lanes {
      moving[at + 1][k] == moving_up(before, 4 * k + at, half_rate)
    } by {
      takes_share(weights[at][k], joining_share(4 * k + at, half_rate))
    }
  }

  moving[0] = row(k => moving[4][(k + lanes - 1) % lanes])
  proof joins_cell(before, cells - 1, half_rate)
  prove every k in 0..lanes { moving[0][k] == moving_up(before, 4 * k - 1, half_rate) }

  for at in 0..4 {
    invariant has_rows(weights, after, at)
      and every later in at..4 { weights[later] == (old weights)[later] }

    weights[at] = plus(minus(weights[at], moving[at + 1]), moving[at])
  }
}

// In 16 bits, a whole share is taken for none, and a half is taken for minus a half of a weight's
// high half. `leaving_bits` picks out what's then missing.
const leaving = Shares {
  of_low: grid(cell => u16.wrap(2 * share_down(cell))),
  of_high: grid(cell => share_down(cell) <<% 17),
}

const leaving_bits = grid(cell => {
  share = share_down(cell)
  if share == certain { 0xffff_ffff } else if share == certain / 2 { 0xffff_0000 } else { 0 }
})

inline fn one_leaves(edit weights: Grid) {
  spec before = cells_of(old weights)
  spec after = one_left(before)
  proved require before.sum() < 1 << 30 and before[0] == 0
  claim cells_of(weights) == after

  proof leaves(before)
  proof fit_in_lanes(after)
  var moving = [[u32(0); lanes]; 5]
  for at in 0..4 {
    invariant every each in 0..at {
      every k in 0..lanes { moving[each][k] == moving_down(before, 4 * k + each) }
    }

    low = rows.high_products(weights[at], leaving.of_low[at])
    mended = row(k => low[k] | (weights[at][k] & leaving_bits[at][k]))
    moving[at] = plus(mended, rows.dot_products(weights[at], leaving.of_high[at]))
    prove every k in 0..lanes { moving[at][k] == moving_down(before, 4 * k + at) } by {
      takes_leaving_share(weights[at][k], at, k)
    }
  }

  moving[4] = row(k => moving[0][(k + 1) % lanes])
  prove every at in 0..4 {
    every k in 0..lanes {
      before[4 * k + at] - moving[at][k] + moving[at + 1][k] == after[4 * k + at]
    }
  }

  for at in 0..4 {
    invariant has_rows(weights, after, at)
      and every later in at..4 { weights[later] == (old weights)[later] }

    weights[at] = plus(minus(weights[at], moving[at]), moving[at + 1])
  }
}

// Radios that expect a crowd of 0 or 1 always send. If they then hear no collision, Bayes' rule
// leaves just one cell with any weight, and newcomers can only spread that over the first three. So
// while that calm lasts, this takes the belief's place. Every other weight is 1.
pub type Calm { weights: [u32; 3], rate: Rate }

pub spec fn Calm.mind(self) -> Mind {
  Mind {
    weights: first_three(@weights[0], @weights[1], @weights[2], 1),
    dividend: @rate.dividend(),
    divisor: @rate.divisor,
  }
}

// This is true once it has heard a slot.
pub spec fn Calm.is_settled(self) -> Bool {
  total = @weights[0] + @weights[1] + @weights[2] + (cells - 3)
  @rate.is_reduced()
    and are_settled(@mind().weights)
    and @mind().weights.sum() == total
    and 5 * @weights[0] > total
    and 2 * (@weights[1] + 2 * @weights[2] + other_crowds) < 3 * total
}

pub inline fn Belief.always_sends(self) -> Bool { @estimate <= 1 }

// Returns the belief after a slot that was empty or a success.
pub inline fn Belief.calm_after(self, is_success: Bool) -> Calm {
  require @always_sends()
  claim result.is_settled() and result.mind() == @mind().after(calm_outcome(is_success))

  var calm = Calm { weights: [@weights[0][0], @weights[1][0], 1], rate: @rate }
  calm.hear(is_success, proof_only(@mind()))
  calm
}

// `mind` is the belief that this stands for, which only has to have the same first two weights.
pub inline fn Calm.hear(edit self, is_success: Bool, mind: ProofOnly<Mind>) {
  proved require @begins(mind)
  claim @is_settled() and @mind() == mind.after(calm_outcome(is_success))

  @rate.remainder += certain / 2 * Int(is_success)
  _ = @rate.count_slot()

  likely = u64(if is_success { @weights[1] } else { @weights[0] })
  sure = Int((likely <<% likely.leading_zeros()) >> 34)
  proof is_sure(likely)
  proof stays_calm(mind, is_success, sure, @rate.half)
  first_joins = (sure * @rate.half) >> chance_bits
  second_joins = ((sure - first_joins) * @rate.half) >> chance_bits
  both_join = (first_joins * @rate.half) >> chance_bits
  @weights[0] = u32(sure - first_joins - second_joins + 1)
  @weights[1] = u32(first_joins - both_join + second_joins + 1)
  @weights[2] = u32(both_join + 1)
}

inline fn Calm.total(self) -> Int { Int(@weights[0]) + @weights[1] + @weights[2] + (cells - 3) }

const other_crowds = crowds[3..].sum(crowd => Int(crowd))

// Fewer than one radio joins in a slot on average, so this is 0 or 1.
pub inline fn Calm.estimate(self) -> Int {
  proved require @is_settled()
  claim result == @mind().estimate()

  proof @has_estimate()
  Int(2 * (@weights[1] + 2 * Int(@weights[2]) + other_crowds) >= @total())
}

// A crowd of none always has a quarter of the weight, so it's always likely.
pub inline fn Calm.finds_likely(self, is_one: Bool) -> Bool {
  proved require @is_settled()
  claim result == @mind().finds_likely(Int(is_one))

  (not is_one) | (20 * (@total() - @weights[0]) > @total())
}

pub inline fn Calm.belief(self) -> Belief {
  proved require @is_settled()
  claim result.mind() == @mind()

  var weights = [[u32(1); lanes]; 4]
  for at in 0..3 {
    invariant has_rows(weights, @mind().weights, at) and every k in 0..lanes { weights[3][k] == 1 }

    weights[at] = row(k => if k == 0 { @weights[at] } else { 1 })
  }

  Belief { weights, rate: @rate, joining: joining_at(@rate.half), estimate: @estimate() }
}

// Within an outcome's table, each row's even lanes come before its odd ones.
inline fn likelihood_place(acting_cell: Cell, outcome: Outcome, cell: Cell) -> Size {
  (at, lane) = (cell % 4, cell / 4)
  (3 * acting_cell + Int(outcome)) * 2 * cells + (2 * at + lane % 2) * lanes + lane / 2 * 2
}

// The rest builds the tables, when the program is compiled.

fn grid(value: fn(Cell) -> u32) -> Grid {
  var made = [[u32(0); lanes]; 4]
  for cell in 0..cells { made[cell % 4][cell / 4] = value(cell) }
  made
}

fn crowd_sizes() -> [u32; cells] {
  var sizes = [u32(0); cells]
  for cell in 1..cells { sizes[cell] = sizes[cell - 1] + max(sizes[cell - 1] / 9, 1) }
  sizes
}

fn nearest_cell(crowd: Int) -> u8 {
  u8(crowds.find_min_by(size => (Int(size) - crowd).abs()) else panic("there are cells"))
}

fn span_of(cell: Cell) -> Range {
  Range {
    low: nearest_cells.partition_point(other => other < cell),
    high: nearest_cells.partition_point(other => other <= cell) - 1,
  }
}

// They're in order, and each crowd is in its own cell's. This is checked as they're built.
fn are_spans(ranges: [Range]) -> Bool {
  ranges.size == cells
    and (every cell in 0..cells {
      0 <= ranges[cell].low <= ranges[cell].high <= largest_crowd
        and by_crowd[ranges[cell].low].cell == cell
    })
    and (every later in 0..cells {
      every cell in 0..later { ranges[cell].high < ranges[later].low }
    })
    and every crowd in 0..largest_crowd + 1 {
      ranges[by_crowd[crowd].cell].low <= crowd <= ranges[by_crowd[crowd].cell].high
    }
}

fn all_lookups() -> [Lookup; largest_crowd + 1] {
  var all = [Lookup { limit: coins.limit(1), cell: 0, row: 0, lane: 0 }; largest_crowd + 1]
  for crowd, cell in nearest_cells {
    all[crowd] = Lookup { limit: coins.limit(odds_at(cell)), cell, row: cell % 4, lane: cell / 4 }
  }

  all
}

fn all_likelihoods() -> [u32; likelihoods_size] {
  var all = [u32(0); likelihoods_size]
  for acting_cell in 0..cells {
    for outcome, chances in likelihoods_at(acting_cell) {
      for cell, chance in chances {
        place = likelihood_place(acting_cell, Outcome.all[outcome], cell)
        (all[place], all[place + 1]) = (chance, chance * crowds[cell])
      }
    }
  }

  all
}

// The proofs rely on this much of the table, which is checked as it's built.
type Likelihoods = [u32; likelihoods_size]
  where every acting_cell in 0..cells {
    every cell in 0..cells {
      has_right_chance(it, acting_cell, :empty, cell)
        and has_right_chance(it, acting_cell, :success, cell)
        and has_right_chance(it, acting_cell, :collision, cell)
    }
  }

fn has_right_chance(
  all: [u32; likelihoods_size],
  acting_cell: Cell,
  outcome: Outcome,
  cell: Cell,
) -> Bool {
  place = likelihood_place(acting_cell, outcome, cell)
  chance = Int(all[place])
  is_possible = cell == possible_cell(outcome)
  always_sends = odds_at(acting_cell) == 1
  chance <= certain
    and all[place + 1] == chance * crowds[cell]
    and (chance > 0 or not is_possible)
    and (chance == 0 or cell > 0 or outcome is :empty)
    and (outcome is :collision or not always_sends or chance == certain * Int(is_possible))
}

// A crowd in which an outcome can happen, at any odds.
table possible_cell(outcome: Outcome) -> Cell {
  :empty     => 0
  :success   => 1
  :collision => cells - 1
}

fn likelihoods_at(acting_cell: Cell) -> [[Chance; cells]; 3] {
  sends = 1.0 / F64(odds_at(acting_cell))
  var chances = [[Chance(0); cells]; 3]
  for cell, size in crowds {
    crowd = Int(size)
    empty = (1.0 - sends).powi(crowd)
    success = if crowd == 0 { 0.0 } else { F64(crowd) * sends * (1.0 - sends).powi(crowd - 1) }
    chances[Int(Outcome.empty)][cell] = to_chance(empty)
    chances[Int(Outcome.success)][cell] = to_chance(success)
    chances[Int(Outcome.collision)][cell] = to_chance(1.0 - empty - success)
  }

  chances
}

fn to_chance(probability: F64) -> Chance {
  Chance((probability * F64(certain)).round().to_int(0, certain) else panic("it's from 0 to 1"))
}

fn step_shares(direction: Int) -> Grid {
  grid(cell => {
    neighbor = crowds.get(cell + direction) else return 0
    u32(certain / (Int(neighbor) - crowds[cell]).abs())
  })
}

fn share_down(cell: Cell) -> u32 { shares_down[cell % 4][cell / 4] }
