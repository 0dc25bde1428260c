// These tests ask whether a printout tells a class the whole story, from its text alone.
import server/scenarios { run_command }
import ./channel { RadioCount }
import ./coins { Odds, max_odds }
import ./printed_table { find_table, table_with }
import ./tool { with_tool }
import ./traffic { Percent }

// Returns a report as one section, or a study as one for each load.
fn sections(options: Str) -> List<Text> {
  result = run_command(options)
  expect result.exit_code == 0
  parts: List<Text> = result.stdout.split_text("\nLoad ").map(section => "{section}")
  if parts.size == 1 { parts } else { copy parts[1..] }
}

// Returns each method's figure in a column of the "Work done" table.
fn score(section: Str, heading: Str) -> List<Int> {
  table_with(section, "Work done").integers(heading)
}

// The truth comes from races that have no warm-up: the whole one, and one that stops where it ends.
fn expect_all_work_shown(options: Str, slots: Int, warm_up: Int) {
  whole = sections("{options} --slots {slots}")
  stopped = sections("{options} --slots {warm_up}")
  for at, section in sections("{options} --slots {slots} --warm-up {warm_up}") {
    shown = find_table(section, "Left from the warm-up")
    since = shown?.integers("Delivered since") else [0, 0, 0]
    for method, delivered in score(section, "Delivered") {
      expect delivered + since[method]
        == score(whole[at], "Delivered")[method] - score(stopped[at], "Delivered")[method]
    }

    left = score(stopped[at], "Backlog")
    expect shown?.integers("Queued as it ended") == if left.sum() > 0 { left } else { none }
    expect not whole[at].contains("warm-up")
  }
}

type FewSlots = Int where 1 <= it <= 150

data Lesson { radios: u8, load: Percent, rush: Percent, retry: u8, seed: i32, is_study: Bool }

// A study's second load is light, so that its sections are likely to differ.
fn Lesson.options(self) -> Text {
  load = F64(@load) / 100.0
  "--radios {Int(@radios) + 1} --rush {@rush} --retry {Int(@retry) + 1} --seed {@seed} "
    + if @is_study { "--trials 2 --loads {load},0.01" } else { "--load {load}" }
}

test "a printout shows all that a warm-up left queued, and all that got through after it" (
  lesson: Lesson,
  warm_up: FewSlots,
  scored_slots: FewSlots,
) with scenarios {
  with_tool(() => expect_all_work_shown(lesson.options(), warm_up + scored_slots, warm_up))
}

fn expect_cut_off_waits_marked(options: Str) {
  warning = "A method with a backlog has messages still waiting, so its mean wait is a lower bound."
  for section in sections(options) {
    is_cut_off = score(section, "Backlog").any(backlog => backlog > 0)
    expect section.count(warning) == Int(is_cut_off)
    expect table_with(section, "Mean wait").notes == List.filled(Int(is_cut_off), "{warning}")
  }
}

test "a table of waits has a warning under it just when a scored message is still waiting" (
  lesson: Lesson,
  warm_up: FewSlots,
  scored_slots: FewSlots,
) with scenarios {
  options = "{lesson.options()} --slots {warm_up + scored_slots}"
  with_tool(() => {
    for left_out in [0, Int(warm_up)] {
      expect_cut_off_waits_marked("{options} --warm-up {left_out}")
    }
  })
}

// The first two leave only the warm-up's messages queued. Then only tree splitting has a backlog,
// only the Bayesian rule, and only the fixed rule in some of its trials.
test "a table of waits warns of any method's or trial's backlog, and not of a warm-up's"
    with scenarios {
  options = each(
    "--load 0 --slots 110 --warm-up 101",
    "--load 0 --slots 110 --warm-up 101 --trials 2",
    "--load 0 --radios 3 --rush 100 --retry 2 --slots 105 --seed 3",
    "--load 0 --radios 3 --rush 100 --retry 2 --slots 106 --seed 4",
    "--load 0.05 --slots 20 --trials 4",
  )

  with_tool(() => expect_cut_off_waits_marked(options))
}

// Every radio is waiting in the chart's first column. Its mark mustn't be in the bottom row, and a
// belief has to be either drawn or said to be higher than any row.
fn expect_jam_shown(radios: Int, retry: Int) {
  printed = run_command("--radios {radios} --retry {retry} --rush 100 --slots 120 --chart-from 100")
  chart = printed.stdout.split_text("\n\n").get(2) else panic("the fixed rule's chart is first")
  rows = chart.lines().filter_map(line => {
    (label, marks) = line.cut_text(" ┤")
    (try label.trim().replace(",", "").to_int(), try marks)
  })

  expect rows.any(
    ((label, marks)) => label > 0 and (marks.starts_with("×") or marks.starts_with("⊗"))
  )
  if chart.contains("○") or chart.contains("⊗") {
    expect chart.lines()[0] == "Fixed 1 in {retry}"
  } else {
    expect chart.lines()[0] == "Fixed 1 in {retry}, whose belief is above the chart"
    expect rows.all(((label, _)) => label < retry)
  }
}

test "no fixed odds draw a jammed channel as an empty one" (radios: RadioCount, retry: Odds)
    with scenarios {
  with_tool(() => {
    for odds in [Int(retry), 10 * radios, 10 * radios + 1, max_odds] {
      expect_jam_shown(radios, odds)
    }
  })
}

test "a printout never gives a ± before it has said that they're approximate" (
  lesson: Lesson,
  slots: FewSlots,
) with scenarios {
  with_tool(() => {
    printed = run_command("{lesson.options()} --slots {slots}").stdout
    first = printed.lines().first_where(line => line.contains("±"))
    expect (first is some(line) and line.contains("approximate 95% interval")) == lesson.is_study
    expect printed.count("95% interval") == Int(lesson.is_study)
  })
}
