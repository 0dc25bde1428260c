// A study's trials as rows for a spreadsheet. No field can hold a comma or a quote.
import ./rounding { to_thousandths }
import ./rule { Method }
import ./study { Results }

const header = "load,seed,method,arrived,delivered,backlog,mean_wait,radios_off\n"

pub fn text(by_load: [Results]) -> Text { header + by_load.map(results => rows(results)).join("") }

fn rows(results: Results) -> Text {
  Results { plan, trials } = results
  var lines = ""
  for trial in trials {
    for method in Method.all {
      score = trial.score(method)
      wait = score.mean_wait?.text() else ""
      radios_off =
        score.radios_off.map(off => to_thousandths(off, plan.scored_slots()).text()) else ""
      lines.add("{plan.pattern.load},{trial.seed},{method.name},")
      lines.add("{trial.arrived},{score.delivered},{score.backlog},{wait},{radios_off}\n")
    }
  }

  lines
}
