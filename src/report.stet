// Puts a finished race into words and tables.
import unicode
import ./chart
import ./entrant { Entrant, Sample }
import ./layout { counted, mean }
import ./race { Race }
import ./traffic { Pattern }

// A fixed belief of more than this many times the radios would flatten its chart's truth.
const max_charted_ratio = 10

// There's a title for each of the race's entrants.
pub fn text(pattern: Pattern, race: Race, titles: [Text]) -> Text {
  carryovers = race.entrants.map(entrant => entrant.carryover())
  layout.paragraphs([
    introduction(pattern, race),
    charts(race, titles, pattern.radios),
    scoreboard(race, titles),
    layout.carryover_table(titles, carryovers),
    accuracy_table(race, titles),
  ])
}

fn introduction(pattern: Pattern, race: Race) -> Text {
  messages = if pattern.load == 1.0 { "message" } else { "messages" }
  layout.paragraph([
    "{counted(pattern.radios, "radio")}, {counted(race.slots, "slot")}.",
    "A trickle of {pattern.load} {messages} a slot, and {layout.rushes(pattern, race.slots)}.",
    layout.warm_up_line(race.warm_up),
    "Every method faced the same {counted(race.arrived, "message")}.",
  ])
}

fn charts(race: Race, titles: [Text], radios: Int) -> Text {
  caption = chart.caption(race.entrants[0].samples)
  var pieces: List<Text?> = [layout.paragraph(["Radios waiting:   {chart.legend}", caption])]
  for at, entrant in race.entrants { pieces.push(titled_chart(titles[at], entrant.value, radios)) }
  layout.paragraphs(pieces)
}

fn titled_chart(title: Str, entrant: Entrant, radios: Int) -> Text {
  if entrant.rule is :fixed(fixed) and fixed.one_in > max_charted_ratio * radios {
    truths = entrant.samples.map(sample => Sample { ..sample, guess: none })
    return "{title}, whose belief is above the chart\n{chart.draw(truths)}"
  }

  remark = if entrant.rule.guess() is none { ", which holds no belief" } else { "" }
  "{title}{remark}\n{chart.draw(entrant.samples)}"
}

fn scoreboard(race: Race, titles: [Text]) -> Text {
  var rows: List<List<Text>> = [["Method", "Work done", "Delivered", "Backlog", "Mean wait"]]
  for at, entrant in race.entrants {
    scored = entrant.channel.scored()
    rows.push([
      titles[at],
      layout.bar(scored.delivered, scored.arrived),
      scored.delivered.with_commas(),
      scored.backlog.with_commas(),
      mean(entrant.scorecard.slots_waited, scored.arrived),
    ])
  }

  backlogs = race.entrants.map(entrant => entrant.channel.scored().backlog)
  layout.paragraph([
    unicode.format_table(rows, [:left, :left, :right, :right, :right]),
    layout.backlog_line(backlogs),
  ])
}

fn accuracy_table(race: Race, titles: [Text]) -> Text {
  var rows: List<List<Text>> = [["Belief", "Radios off, on average", "Truth in its 90% range"]]
  for at, entrant in race.entrants {
    guess = entrant.rule.guess() else continue
    in_range = mean(100 * i128(entrant.scorecard.slots_in_range), race.scored_slots())
    rows.push([
      titles[at],
      mean(entrant.scorecard.radios_off, race.scored_slots()),
      if guess.range is none { "-" } else { "{in_range}% of slots" },
    ])
  }

  unicode.format_table(rows, [:left, :right, :right])
}
