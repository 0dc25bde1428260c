// A study's trials as rows for a spreadsheet. No field can hold a comma or a quote.
import ./study { Method, Plan, Trial }

pub const header = "load,seed,method,arrived,delivered,backlog,mean_wait,radios_off\n"

pub fn rows(plan: Plan, trials: [Trial]) -> Text {
  var text = ""
  for trial in trials {
    for method in Method.all {
      score = trial.score(method)
      wait = score.mean_wait?.text() else ""
      radios_off = score.radios_off.map(off => study.mean(off, plan.slots).text()) else ""
      text.add("{plan.pattern.load},{trial.seed},{method.name},")
      text.add("{trial.arrived},{score.delivered},{score.backlog},{wait},{radios_off}\n")
    }
  }

  text
}
