// Draws a method's belief against the truth, with one sampled slot in each column.
import ./channel { Outcome }
import ./entrant { Sample }

const max_columns = 64
const max_rows_above_zero = 12
const columns_per_label = 16

pub const legend = "× truth   ○ belief   ⊗ both   ░ the belief's 90% range"
const outcome_legend = "Heard: . empty   + success   ! collision"

// Returns evenly spaced slots that fit in a chart, out of the `count` that begin at `first`.
pub fn slots_to_sample(first: Int, count: Int) -> List<Int> {
  require first >= 0 and count >= 1

  step = count.ceil_div(max_columns)
  List.filled_by(count.ceil_div(step), column => first + column * step)
}

// The distance between neighboring columns, which are evenly spaced.
fn slots_per_column(samples: [Sample]) -> Int {
  if samples is [first, second, ..] { second.slot - first.slot } else { 1 }
}

// Outcomes are only worth showing if no slot is skipped, since they then explain each move.
fn shows_every_slot(samples: [Sample]) -> Bool { slots_per_column(samples) == 1 }

// The line under the legend, which explains the outcomes or else warns of the skipped slots.
pub fn caption(samples: [Sample]) -> Text {
  if shows_every_slot(samples) { return outcome_legend }
  step = slots_per_column(samples).with_commas()
  "Each column is one slot in every {step}, so a peak can fall between columns."
}

pub fn draw(samples: [Sample]) -> Text {
  scale = Scale.fitting(samples)
  margin = max((scale.top_row * scale.radios_per_row).with_commas().size, "heard".size)

  var lines = List<Text>()
  for row in reverse 0..scale.top_row + 1 {
    label = (row * scale.radios_per_row).with_commas()
    marks = samples.map(sample => mark(sample, row, scale)).join("")
    lines.push("{label.pad_start(margin)} ┤{marks}")
  }

  ticks = List.filled_by(samples.size, at => if at % columns_per_label == 0 { "┬" } else { "─" })
  lines.push("{"".pad_start(margin)} └{ticks.join("")}")
  if shows_every_slot(samples) {
    lines.push("{"heard".pad_start(margin)}  {samples.map(each => symbol(each.outcome)).join("")}")
  }

  lines.push("{"slot".pad_start(margin)}  {slot_labels(samples)}")
  lines.map(line => "{line.trim_end()}\n").join("")
}

data Scale { radios_per_row: Int, top_row: Int }

// Returns the row whose label is nearest.
fn Scale.row(self, radios: Int) -> Int { (radios + @radios_per_row / 2) / @radios_per_row }

// A range doesn't set the scale, since one moment of wild doubt would flatten all the rest. It's
// cut off at the top instead.
fn Scale.fitting(samples: [Sample]) -> Scale {
  var peak = 1, highest_range = 0
  for sample in samples {
    peak = max(peak, sample.truth)
    guess = sample.guess else continue
    peak = max(peak, guess.estimate)
    if guess.range is some(range) { highest_range = max(highest_range, range.high) }
  }

  radios_per_row = peak.ceil_div(max_rows_above_zero)
  rows_needed = max(peak, highest_range).ceil_div(radios_per_row)
  Scale { radios_per_row, top_row: min(rows_needed, max_rows_above_zero) }
}

fn mark(sample: Sample, row: Int, scale: Scale) -> Str {
  is_truth = scale.row(sample.truth) == row
  is_belief = sample.guess is some(guess) and scale.row(guess.estimate) == row
  is_in_range = sample.guess is some(guess)
    and guess.range is some(range)
    and scale.row(range.low) <= row <= scale.row(range.high)

  glyph(is_truth, is_belief, is_in_range)
}

table glyph(is_truth: Bool, is_belief: Bool, is_in_range: Bool) -> Str {
  true  | true  | _     => "⊗"
  true  | false | _     => "×"
  false | true  | _     => "○"
  false | false | true  => "░"
  false | false | false => " "
}

table symbol(outcome: Outcome) -> Str {
  :empty     => "."
  :success   => "+"
  :collision => "!"
}

// A tick has no label if the one before is long enough to reach it.
fn slot_labels(samples: [Sample]) -> Text {
  var labels = ""
  for at in 0..samples.size by columns_per_label {
    if labels.size <= at {
      labels = "{labels.pad_end(at)}{samples[at].slot.with_commas()} "
    }
  }

  labels
}
