import ./belief { Range }
import ./rule { Guess }

expect slots_to_sample(5, 3) == [5, 6, 7]
expect slots_to_sample(0, 640) == List.filled_by(64, column => 10 * column)

test "the sampled slots are in the window, and fit in a chart" (first: u32, extra: u32) {
  slots = slots_to_sample(first, Int(extra) + 1)
  expect 1 <= slots.size <= max_columns and slots[0] == first
  expect slots.all(slot => slot <= Int(first) + extra)
}

fn doubting(estimate: Int, low: Int, high: Int) -> Guess {
  Guess { estimate, range: Range { low, high } }
}

test "a chart shows the truth, the belief, its range and what was heard" {
  samples = [
    Sample { slot: 7, truth: 0, guess: doubting(0, 0, 1), outcome: :empty },
    Sample { slot: 8, truth: 3, guess: doubting(1, 0, 2), outcome: :collision },
    Sample { slot: 9, truth: 3, guess: doubting(2, 2, 4), outcome: :success },
  ]

  expect draw(samples).lines() == [
    "    4 ┤  ░",
    "    3 ┤ ××",
    "    2 ┤ ░○",
    "    1 ┤░○",
    "    0 ┤⊗░",
    "      └┬──",
    "heard  .!+",
    " slot  7",
  ]
}

test "a range is shaded between the rows nearest its ends, and is cut off at the top" {
  samples = [
    Sample { slot: 0, truth: 120, guess: doubting(50, 24, 76), outcome: :empty },
    Sample { slot: 2, truth: 0, guess: doubting(100, 86, 900), outcome: :empty },
  ]

  expect draw(samples).lines().first_items(13) == [
    "  120 ┤×░",
    "  110 ┤ ░",
    "  100 ┤ ○",
    "   90 ┤ ░",
    "   80 ┤░",
    "   70 ┤░",
    "   60 ┤░",
    "   50 ┤○",
    "   40 ┤░",
    "   30 ┤░",
    "   20 ┤░",
    "   10 ┤",
    "    0 ┤ ×",
  ]
}

test "every truth and belief is drawn once, in the row whose label is nearest" (
  first: (u16, u16, u16),
  others: List<(u16, u16, u16)>,
) {
  points = [first] + others.first_items(max_columns - 1)
  samples = List.filled_by(points.size, at => {
    (truth, estimate, high) = points[at]
    Sample { slot: 2 * at, truth, guess: doubting(estimate, 0, high), outcome: :empty }
  })

  drawing = draw(samples)
  rows = drawing.lines().filter_map(line => {
    (label, marks) = line.cut_text(" ┤")
    (try label.trim().replace(",", "").to_int(), (try marks).char_list())
  })

  expect rows.size <= max_rows_above_zero + 1
  for column, (truth, estimate, _) in points {
    for (value, glyph) in [(truth, '×'), (estimate, '○')] {
      marked = rows.filter(row => row.1.get(column) == glyph or row.1.get(column) == '⊗')
      expect marked.size == 1
      expect rows.all(row => (marked[0].0 - value).abs() <= (row.0 - value).abs())
    }
  }
}

test "slot numbers that are too long for their room don't run together" {
  samples = slots_to_sample(1_000_000_000_000, 64)
    .map(slot => Sample { slot, truth: 0, guess: none, outcome: :empty })
  expect draw(samples).lines().last() == " slot  1,000,000,000,000               1,000,000,000,032"
}

test "every slot number is its own column's, and outcomes are shown just when none is skipped" (
  first: u32,
  extra: u8,
) {
  slots = slots_to_sample(each(0, 10.pow(11), 10.pow(12) - 20, 10.pow(18)) + first, Int(extra) + 1)
  lines = draw(slots.map(slot => Sample { slot, truth: 0, guess: none, outcome: :empty })).lines()
  expect lines.any(line => line.starts_with("heard")) == (extra < 64)

  labels = lines[lines.size - 1].trim_prefix(" slot  ")
  ticks = lines[2].trim_prefix("      └").char_list()
  var column = 0
  for label in labels.split(' ') {
    if not label.is_empty() {
      expect label == slots[column].with_commas() and ticks[column] == '┬'
    }

    column += label.size + 1
  }

  // Only a long number may take the next tick's room.
  ticks_per_label = if slots.all(slot => slot < 10.pow(12)) { 1 } else { 2 }
  expect labels.words().count() * ticks_per_label >= ticks.count(tick => tick == '┬')
}
