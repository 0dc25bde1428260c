// Puts a finished race into words and tables.
import unicode
import ./chart
import ./entrant { Entrant, Carryover, Sample }
import ./race { Race }
import ./traffic { Pattern, first_rush }

const bar_width = 20

// A fixed belief of more than this many times the radios would flatten its chart's truth.
const max_charted_ratio = 10

pub fn text(pattern: Pattern, race: Race) -> Text {
  titles = race.entrants.map(entrant => entrant.rule.title())
  carryovers = race.entrants.map(entrant => entrant.carryover())
  [
    introduction(pattern, race),
    charts(race, pattern.radios),
    scoreboard(race) + carryover_table(titles, carryovers),
    accuracy_table(race),
  ].join("\n")
}

fn introduction(pattern: Pattern, race: Race) -> Text {
  messages = if pattern.load == 1.0 { "message" } else { "messages" }
  """
    {counted(pattern.radios, "radio")}, {counted(race.slots, "slot")}.
    A trickle of {pattern.load} {messages} a slot, and {rushes(pattern, race.slots)}.
    {warm_up_line(race.warm_up)}Every method faced the same {counted(race.arrived, "message")}.

    """
}

// This is a whole line, or nothing.
pub fn warm_up_line(warm_up: Int) -> Text {
  if warm_up == 0 {
    ""
  } else {
    "The scores leave out a warm-up of {counted(warm_up, "slot")}.\n"
  }
}

pub fn rushes(pattern: Pattern, slots: Int) -> Text {
  if pattern.rush == 0 or slots <= first_rush {
    "no rushes"
  } else {
    "a rush at {pattern.rush}% of the radios every {counted(pattern.rush_every, "slot")}"
  }
}

fn charts(race: Race, radios: Int) -> Text {
  var text = "Radios waiting:   {chart.legend}\n{chart.caption(race.entrants[0].samples)}\n"
  for entrant in race.entrants { text.add("\n{titled_chart(entrant.value, radios)}") }
  text
}

fn titled_chart(entrant: Entrant, radios: Int) -> Text {
  title = entrant.rule.title()
  if entrant.rule is :fixed(fixed) and fixed.one_in > max_charted_ratio * radios {
    truths = entrant.samples.map(sample => Sample { ..sample, guess: none })
    return "{title}, whose belief is above the chart\n{chart.draw(truths)}"
  }

  remark = if entrant.rule.guess() is none { ", which holds no belief" } else { "" }
  "{title}{remark}\n{chart.draw(entrant.samples)}"
}

fn scoreboard(race: Race) -> Text {
  var rows: List<List<Text>> = [["Method", "Work done", "Delivered", "Backlog", "Mean wait"]]
  for entrant in race.entrants {
    scored = entrant.channel.scored()
    rows.push([
      entrant.rule.title(),
      bar(scored.delivered, scored.arrived),
      scored.delivered.with_commas(),
      scored.backlog.with_commas(),
      mean(entrant.scorecard.slots_waited, scored.arrived),
    ])
  }

  backlogs = race.entrants.map(entrant => entrant.channel.scored().backlog)
  unicode.format_table(rows, [:left, :left, :right, :right, :right]) + backlog_line(backlogs)
}

// This goes under a table of mean waits. It's a whole line, or nothing.
pub fn backlog_line(backlogs: [Int]) -> Text {
  if backlogs.any(backlog => backlog > 0) {
    "A method with a backlog has messages still waiting, so its mean wait is a lower bound.\n"
  } else {
    ""
  }
}

// This is a blank line and a table with a row for each method, or nothing.
pub fn carryover_table(titles: [Text], carryovers: [Carryover]) -> Text {
  if carryovers.all(left => left.queued == 0) { return "" }

  var rows: List<List<Text>> = [["Left from the warm-up", "Queued as it ended", "Delivered since"]]
  for at, left in carryovers {
    rows.push([titles[at], left.queued.with_commas(), left.delivered.with_commas()])
  }

  "\n" + unicode.format_table(rows, [:left, :right, :right])
}

fn accuracy_table(race: Race) -> Text {
  var rows: List<List<Text>> = [["Belief", "Radios off, on average", "Truth in its 90% range"]]
  for entrant in race.entrants {
    guess = entrant.rule.guess() else continue
    in_range = mean(100 * i128(entrant.scorecard.slots_in_range), race.scored_slots())
    rows.push([
      entrant.rule.title(),
      mean(entrant.scorecard.radios_off, race.scored_slots()),
      if guess.range is none { "-" } else { "{in_range}% of slots" },
    ])
  }

  unicode.format_table(rows, [:left, :right, :right])
}

// Draws the share of the messages that were delivered, to the nearest cell.
pub fn bar(part: Int, whole: Int) -> Text {
  if whole == 0 { return "-" }
  filled = (2 * bar_width * part + whole) / (2 * whole)
  "█".repeat(filled) + "░".repeat(bar_width - filled)
}

// Rounds to one decimal place.
pub fn mean(total: i128, count: Int) -> Text {
  if count == 0 { return "-" }
  tenths = Int((20 * total + count) / (2 * i128(count)))
  "{(tenths / 10).with_commas()}.{tenths % 10}"
}

pub fn counted(count: Int, noun: Str) -> Text {
  "{count.with_commas()} {noun}{if count == 1 { "" } else { "s" }}"
}
