// Finds whether a crowd is in a belief's 90% range.
part of belief

// A belief's running totals. A loop keeps one and refills it, which saves clearing it in each slot.
pub type Sums {
  from_row: [Row; 5] = [[0; lanes]; 5],  // the weight in a row and those after it
  to_lane: Row = [0; lanes],  // the weight in a lane and those before it
  pub readonly mind: ProofOnly<Mind?> = proof_only(none),  // the belief that was last added up
}
  claim every k in 0..lanes { @from_row[4][k] == 0 }
  claim if @mind is some(mind) { are_sums(@from_row, @to_lane, mind.weights) }

pub inline fn Sums.new() -> Sums { Sums {} }

pub inline fn Sums.add_up(edit self, belief: Belief) {
  claim @mind == belief.mind()

  spec weights = belief.mind().weights
  @from_row[3] = belief.weights[3]
  for at in reverse 0..3 {
    invariant every each in at..5 {
      every k in 0..lanes { @from_row[each][k] == weights[4 * k + each..4 * k + 4].sum() }
    }

    @from_row[at] = plus(@from_row[at + 1], belief.weights[at])
    prove every k in 0..lanes { @from_row[at][k] == weights[4 * k + at..4 * k + 4].sum() } by {
      adds_to_lane(weights, at, k)
    }
  }

  @to_lane = rows.running_sums(@from_row[0])
  prove every k in 0..lanes { @to_lane[k] == weights[..4 * k + 4].sum() } by {
    adds_lanes(weights, @from_row[0], k + 1)
  }

  @mind = proof_only(belief.mind())
}

// Whether a crowd is in the likely range: over 5% of the weight is in its cell or below, and over
// 5% is in its cell or above. This stalls if it comes right after `add_up`.
pub inline fn Sums.finds_likely(self, crowd: Estimate) -> Bool {
  claim if @mind is some(mind) { result == mind.finds_likely(crowd) }

  (at, lane) = (Int(by_crowd[crowd].row), Int(by_crowd[crowd].lane))
  total = Int(@to_lane[lanes - 1])
  up_to = Int(@to_lane[lane]) - @from_row[at + 1][lane]
  down_to = total - @to_lane[lane] + @from_row[at][lane]
  20 * min(up_to, down_to) > total
}
