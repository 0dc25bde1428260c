// The pieces that a report and a study share, and how a printout is put together from pieces.
import unicode
import ./entrant { Carryover }
import ./rounding
import ./traffic { Pattern, first_rush }

const bar_width = 20

// Puts the pieces one under another.
pub fn paragraph(pieces: [Text?]) -> Text { stacked(pieces, "\n") }

// Puts a blank line between one paragraph and the next.
pub fn paragraphs(pieces: [Text?]) -> Text { stacked(pieces, "\n\n") }

// A piece that's none takes no room, and it doesn't matter whether a piece ends its last line.
fn stacked(pieces: [Text?], gap: Str) -> Text {
  pieces.filter_map(piece => "{(try piece).trim_suffix("\n")}").join(gap) + "\n"
}

pub fn warm_up_line(warm_up: Int) -> Text? {
  if warm_up == 0 { return none }
  "The scores leave out a warm-up of {counted(warm_up, "slot")}."
}

// This goes under a table of mean waits.
pub fn backlog_line(backlogs: [Int]) -> Text? {
  if not backlogs.any(backlog => backlog > 0) { return none }
  "A method with a backlog has messages still waiting, so its mean wait is a lower bound."
}

// This has a row for each method.
pub fn carryover_table(titles: [Text], carryovers: [Carryover]) -> Text? {
  if carryovers.all(left => left.queued == 0) { return none }

  var rows: List<List<Text>> = [["Left from the warm-up", "Queued as it ended", "Delivered since"]]
  for at, left in carryovers {
    rows.push([titles[at], left.queued.with_commas(), left.delivered.with_commas()])
  }

  unicode.format_table(rows, [:left, :right, :right])
}

pub fn rushes(pattern: Pattern, slots: Int) -> Text {
  if pattern.rush == 0 or slots <= first_rush {
    "no rushes"
  } else {
    "a rush at {pattern.rush}% of the radios every {counted(pattern.rush_every, "slot")}"
  }
}

// Draws the share of the messages that were delivered, to the nearest cell.
pub fn bar(part: Int, whole: Int) -> Text {
  if whole == 0 { return "-" }
  filled = rounding.nearest(bar_width * part, whole)
  "█".repeat(filled) + "░".repeat(bar_width - filled)
}

// Rounds to one decimal place.
pub fn mean(total: i128, count: Int) -> Text {
  if count == 0 { "-" } else { rounding.to_tenths(total, count).text().with_commas() }
}

pub fn counted(count: Int, noun: Str) -> Text {
  "{count.with_commas()} {noun}{if count == 1 { "" } else { "s" }}"
}
