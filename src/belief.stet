// A Bayesian belief about how many radios are waiting, kept as 64 integer weights.
//
// It's worked out from the public outcomes alone. Every radio would therefore hold the same one,
// and a single copy serves them all.
//
// To see Bayes' rule, read `Belief.hear` in src/plain/belief.tests. It gives the same weights with
// ordinary loops. This module is the fast version, and its steps are in src/belief/.
import ./channel { Outcome }
import ./coins { Odds }
import ./rows { Pairs, Row, lanes, minus, pairs, plus, row }

part belief/calm, belief/rate, belief/sums, belief/tables, belief/update
part ideal_belief, proofs/calm, proofs/lanes, proofs/sums, proofs/weights

const cells = 64

type Cell = Int where 0 <= it < cells

// A number for each cell. Cell c is in row c % 4 and lane c / 4, so that a cell's neighbors are
// mostly in its own lane.
type Grid = [Row; 4]

const largest_crowd = 1662

type Estimate = Int where 0 <= it <= largest_crowd

// Crowds from low to high, including both.
pub data Range { low: Int, high: Int }

pub type Belief {
  weights: Grid,
  rate: Rate,
  joining: Shares,  // what moves up if a radio joins with a chance of half the rate

  // The belief's mean, to the nearest radio.
  pub readonly estimate: Estimate = 0,
}
  // No weight is 0, they add up to between 2^29 and 2^30 + 64, and the estimate is their exact
  // mean.
  claim are_settled(cells_of(@weights)) and @estimate == rounded(cells_of(@weights))
  claim @rate.is_reduced() and @joining.are_for(@rate.half)

pub spec fn Belief.mind(self) -> Mind {
  Mind { weights: cells_of(@weights), dividend: @rate.dividend(), divisor: @rate.divisor }
}

// The radios start out sure that nobody is waiting. They may have heard some slots already.
pub fn Belief.new(slots: Int = 0, successes: Int = 0) -> Belief {
  require 0 <= successes <= slots

  rate = Rate.new(slots, successes)
  joining = joining_at(rate.half)
  var weights = [[u32(0); lanes]; 4]
  weights[0][0] = 1 << 29
  proof some_join(cells_of(weights), rate.half)
  let_radios_join(edit weights, joining, proof_only(rate.half))
  Belief { weights, rate, joining, estimate: exact_estimate(weights) }
}

// The rest of a belief follows from these.
pub type Gist { weights: Grid, rate: Rate }

pub spec fn Gist.mind(self) -> Mind {
  Mind { weights: cells_of(@weights), dividend: @rate.dividend(), divisor: @rate.divisor }
}

pub fn Belief.gist(self) -> Gist {
  claim result.mind() == @mind()

  Gist { weights: @weights, rate: @rate }
}

// A lone sender is likeliest when each of n radios sends with a chance of one in n.
pub inline fn Belief.one_in(self) -> Odds {
  claim result == @mind().one_in()

  odds_at(@acting_cell())
}

// The highest flip that comes up at those odds.
pub inline fn Belief.limit(self) -> u32 {
  claim result == coins.limit(@mind().one_in())

  by_crowd[@estimate].limit
}

inline fn Belief.acting_cell(self) -> Cell { by_crowd[@estimate].cell }

fn odds_at(cell: Cell) -> Odds { max(crowds[cell], 1) }

// Returns a range that the crowd is in with a chance of at least 90%. At most 5% is on either side.
pub fn Belief.likely_range(self) -> Range {
  claim @mind().has_range(result)

  var sums = Sums.new()
  sums.add_up(self)
  low = spans.find_where(span => sums.finds_likely(span.low)) else panic("the median is likely")
  high =
    spans.find_last_where(span => sums.finds_likely(span.low)) else panic("the median is likely")
  proof spans_likely_cells(@mind(), low, high)
  Range { low: spans[low].low, high: spans[high].high }
}

// Learns from a slot in which each waiting radio sent with a chance of one in `one_in()`.
//
// Only tests call this. A race calls its two halves apart, in src/bayes.stet, and uses a `Calm`
// while the radios always send and nothing collides.
pub fn Belief.hear(edit self, outcome: Outcome) {
  claim @mind() == (old self).mind().after(outcome)

  @move_on(@weigh(outcome), outcome)
}
