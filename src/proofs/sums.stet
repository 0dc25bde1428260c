// Why a belief's running totals find its likely range.
part of belief

spec fn are_sums(from_row: [Row; 5], to_lane: Row, weights: [Int]) -> Bool {
  weights.size == cells
    and (every at in 0..5 {
      every k in 0..lanes { from_row[at][k] == weights[4 * k + at..4 * k + 4].sum() }
    })
    and every k in 0..lanes { to_lane[k] == weights[..4 * k + 4].sum() }
}

proof fn adds_to_lane(weights: [Int], at: Int, k: Int) {
  require are_weights(weights) and 0 <= at < 4 and 0 <= k < lanes
  claim weights[4 * k + at..4 * k + 4].sum()
    == weights[4 * k + at] + weights[4 * k + at + 1..4 * k + 4].sum()
  claim 0 <= weights[4 * k + at..4 * k + 4].sum() <= weights.sum()
}

proof fn adds_lanes(weights: [Int], by_lane: Row, end: Int) {
  decreases end
  require are_weights(weights) and 0 <= end <= lanes
  require every k in 0..lanes { by_lane[k] == weights[4 * k..4 * k + 4].sum() }
  claim by_lane[..end].sum() == weights[..4 * end].sum() <= weights.sum()

  if end > 0 { adds_lanes(weights, by_lane, end - 1) }
}

// The cells between two likely ones are likely too.
proof fn spans_likely_cells(mind: Mind, low: Cell, high: Cell) {
  require are_weights(mind.weights)
    and mind.finds_likely(spans[low].low)
    and mind.finds_likely(spans[high].low)
  require every cell in 0..cells {
    low <= cell <= high or not mind.finds_likely(spans[cell].low)
  }

  claim mind.has_range(Range { low: spans[low].low, high: spans[high].high })

  prove are_spans(spans)
  prove every cell in 0..cells { is_likely(mind.weights, cell) == (low <= cell <= high) } by {
    prove nearest(spans[cell].low) == cell
    if low <= cell <= high {
      prove mind.weights[..low + 1].sum() <= mind.weights[..cell + 1].sum()
      prove mind.weights[high..].sum() <= mind.weights[cell..].sum()
    }
  }

  prove every crowd in 0..largest_crowd + 1 {
    (spans[low].low <= crowd <= spans[high].high) == (low <= nearest(crowd) <= high)
  } by {
    spans_crowd(spans, low, high, nearest(crowd), crowd)
  }
}

proof fn spans_crowd(ranges: Spans, low: Cell, high: Cell, cell: Cell, crowd: Estimate) {
  require cell == nearest(crowd)
  claim (ranges[low].low <= crowd <= ranges[high].high) == (low <= cell <= high)
}
