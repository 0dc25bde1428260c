// Puts a study into words and tables.
import unicode
import ./interval { Interval }
import ./layout { counted }
import ./rule { Method }
import ./student { Thousandths }
import ./study { Plan, Results, Trial }
import ./summary { Subject, Total }

// The plans differ only in their loads.
pub fn text(by_load: [Results]) -> Text {
  plan = by_load[0].plan
  t = student.point(plan.trials - 1)
  layout.paragraphs([
    introduction(plan, t),
    layout.paragraphs(by_load.map(results => section(results, t))),
  ])
}

fn introduction(plan: Plan, t: Thousandths) -> Text {
  size = "{counted(plan.pattern.radios, "radio")}, {counted(plan.slots, "slot")}"
  seeds = "seeds {plan.first_seed} to {plan.first_seed + (plan.trials - 1)}"
  margins = "Each ± gives an approximate 95% interval, with t = {t}"
  layout.paragraph([
    "{size}, and {layout.rushes(plan.pattern, plan.slots)}.",
    "{counted(plan.trials, "trial")}, with {seeds}. {margins}.",
    layout.warm_up_line(plan.warm_up),
  ])
}

fn section(results: Results, t: Thousandths) -> Text {
  Results { plan, trials } = results
  messages = counted(trials.sum(trial => trial.arrived), "message")
  titles = rule.titles(plan.retry)
  totals = Method.all.map(method => summary.total(trials, method))
  layout.paragraphs([
    "Load {plan.pattern.load}: every method faced the same {messages} in all.",
    pooled_table(totals, titles, trials.size * plan.scored_slots()),
    layout.carryover_table(titles, totals.map(total => total.carryover)),
    layout.paragraph([
      per_trial_table(trials, titles, t),
      layout.backlog_line(totals.map(total => total.backlog)),
    ]),
  ])
}

fn pooled_table(totals: [Total], titles: [Text], slots: Int) -> Text {
  var rows: List<List<Text>> = [["Method", "Work done", "Delivered", "Backlog", "Radios off"]]
  for at, total in totals {
    rows.push([
      titles[at],
      layout.bar(total.delivered, total.arrived),
      total.delivered.with_commas(),
      total.backlog.with_commas(),
      total.radios_off.map(off => layout.mean(off, slots)) else "-",
    ])
  }

  unicode.format_table(rows, [:left, :left, :right, :right, :right])
}

fn per_trial_table(trials: [Trial], titles: [Text], t: Thousandths) -> Text {
  var rows: List<List<Text>> = [["Per trial", "Delivered", "Mean wait", "Shorter wait"]]
  for method in Method.all {
    rows.push(row(titles[Int(method)], trials, :method(method), t))
  }

  for rival in [Method.fixed, Method.tree] {
    rows.push(row("Bayesian - {rival.name}", trials, :bayesian_minus(rival), t))
  }

  unicode.format_table(rows, [:left, :right, :right, :left])
}

fn row(title: Str, trials: [Trial], subject: Subject, t: Thousandths) -> List<Text> {
  wait = summary.waits(trials, subject, t)
  var cells: List<Text> = [
    title,
    summary.deliveries(trials, subject, t).text(),
    wait?.text() else "-",
  ]
  if subject is :bayesian_minus(rival) { cells.push(shorter_wait(wait, rival)) }
  cells
}

fn shorter_wait(bayesian_minus_rival: Interval?, rival: Method) -> Text {
  difference = bayesian_minus_rival else return "-"
  match difference.sign() {
    -1 => "Bayesian"
    1 => rival.name
    else => "can't tell"
  }
}
