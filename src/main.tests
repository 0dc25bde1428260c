// These tests run the real main on a simulated machine.
import server/scenarios { CommandResult, run_command }
import ./plain/race as plain
import ./printed_table { table_with }
import ./tool { with_tool }

// Each file has a command on its first line, and then exactly what that prints.
const printouts = embed "../test/printouts/"

test "a command prints just what its file in test/printouts/ shows" with scenarios {
  name = each(printouts.map(((name, _)) => "{name}"))
  (_, saved) = printouts.first_where(((other, _)) => other == name) else panic("it's listed")
  text = saved.utf8_lossy()
  (command, some(stdout)) = text.cut('\n') else panic("the command has a line of its own")
  options = command.strip_prefix("$ crowd") else panic("the command is crowd")
  with_tool(() => { expect run_command(options) == CommandResult { stdout } })
}

test "the same options repeat a report, and another seed changes it" with scenarios {
  with_tool(() => {
    first = run_command("--slots 300 --seed 7")
    expect run_command("--slots 300 --seed 7") == first
    expect run_command("--slots 300 --seed 8").stdout != first.stdout
  })
}

fn expect_mean(printed: Str, total: i128, count: Int) {
  if count == 0 {
    expect printed == "-"
  } else {
    expect printed.replace(",", "").to_float() is some(mean)
      and (mean - F64(Int(total)) / F64(count)).abs() < 0.050_001
  }
}

fn expect_plain_report(
  pattern: Pattern,
  retry: Odds,
  seed: Int,
  chart_from: Int,
  chart_slots: Int,
  warm_up: Int,
) {
  slots = 300
  Pattern { radios, load, rush, rush_every } = pattern
  printed = run_command(
    "--slots {slots} --radios {radios} --load {load} --rush {rush} --rush-every {rush_every} "
      + "--retry {retry} --seed {seed} --chart-from {chart_from} --chart-slots {chart_slots} "
      + "--warm-up {warm_up}"
  ).stdout

  // A chart has the least step that fits its window into 64 columns.
  end = min(chart_from + chart_slots, slots)
  var step = 1, sampled = List<Int>()
  while 64 * step < end - chart_from { step += 1 }
  for slot in chart_from..end by step { sampled.push(slot) }

  titles: List<Text> = ["Fixed 1 in {retry}", "Tree splitting", "Bayesian"]
  (scores, beliefs) = (table_with(printed, "Method"), table_with(printed, "Belief"))
  for at, expected in plain.run(pattern, retry, seed, slots, sampled, warm_up) {
    (arrived, delivered) = (expected.arrived, expected.delivered)
    expect printed.contains("Every method faced the same {arrived.with_commas()} message")

    filled = scores.cell(titles[at], "Work done").count("█")
    expect 2 * (filled * arrived - 20 * delivered).abs() <= arrived
    expect scores.cell(titles[at], "Delivered") == delivered.with_commas()
    expect scores.cell(titles[at], "Backlog") == expected.backlog.with_commas()
    expect_mean(scores.cell(titles[at], "Mean wait"), expected.slots_waited, arrived)

    var remark = if at == 1 { ", which holds no belief" } else { "" }, drawn = copy expected.samples
    if at == 0 and retry > 10 * radios {
      remark = ", whose belief is above the chart"
      for edit sample in drawn { sample.guess = none }
    }

    expect printed.contains("\n{titles[at]}{remark}\n{chart.draw(drawn)}\n")
    if at == 1 { continue }

    radios_off = beliefs.cell(titles[at], "Radios off, on average")
    expect_mean(radios_off, expected.radios_off, slots - warm_up)
    if at == 2 {
      expect_mean(
        beliefs.cell(titles[at], "Truth in its 90% range").trim_suffix("% of slots"),
        100 * i128(expected.slots_in_range),
        slots - warm_up,
      )
    }
  }
}

test "a report prints the plain version's numbers, and charts its slots" with scenarios {
  (radios, load, rush) = each((60, 0.25, 50), (30, 1.0, 100), (5, 0.0, 0))
  (chart_from, chart_slots) = each((0, 640), (90, 64), (40, 129))
  pattern = Pattern { radios, load, rush, rush_every: 150 }
  with_tool(() => expect_plain_report(pattern, 7, 3, chart_from, chart_slots, each(0, 105, 299)))
}

test "a generated race's report prints the plain version's numbers, and charts its slots" (
  radios: u8,
  load: Percent,
  rush: Percent,
  retry: u8,
  seed: u32,
  chart_from: u8,
  extra_slots: u8,
  warm_up: u8,
) with scenarios {
  pattern = Pattern { radios: Int(radios) + 1, load: F64(load) / 100.0, rush, rush_every: 120 }
  with_tool(() => {
    for left_out in [0, warm_up] {
      expect_plain_report(pattern, u32(retry) + 1, seed, chart_from, Int(extra_slots) + 1, left_out)
    }
  })
}

// A chart's slots are read from its own axis, as a student would read them.
fn expect_true_spacing(slots: Int, chart_from: Int, chart_slots: Int) {
  printed = run_command("--slots {slots} --chart-from {chart_from} --chart-slots {chart_slots}")
  lines = printed.stdout.lines()
  charted = min(chart_slots, slots - chart_from)
  step = (charted + 63) / 64

  caption = if charted <= 64 {
    "Heard: . empty   + success   ! collision"
  } else {
    "Each column is one slot in every {step.with_commas()}, so a peak can fall between columns."
  }

  expect lines[4].starts_with("Radios waiting:") and lines[5] == caption
  expect lines.count(line => line.starts_with("Heard:") or line.starts_with("Each column")) == 1

  widths = lines.filter_map(line => line.cut_text("└").1?.char_count())
  expect widths.size == 3
  for columns in widths { expect (columns - 1) * step < charted <= columns * step }

  axes = lines.filter_map(line => line.trim().strip_prefix("slot "))
  expect axes.size == 3
  for axis in axes {
    for tick, label in axis.words().list() {
      expect label == (chart_from + 16 * tick * step).with_commas()
    }
  }
}

type FewSlots = Int where 1 <= it <= 700

test "every report charts each slot and what was heard, or gives its columns' true distance" (
  chart_from: u8,
  slots_left: FewSlots,
  chart_slots: FewSlots,
) with scenarios {
  with_tool(() => expect_true_spacing(chart_from + slots_left, chart_from, chart_slots))
}

test "a chart's spacing is true where it changes, whether the chart or the run ends first"
    with scenarios {
  charted = each(1, 2, 64, 65, 128, 129)
  with_tool(() => {
    expect_true_spacing(300, 7, charted)
    expect_true_spacing(7 + charted, 7, Int.max_value())
  })
}

test "a number that's out of range is refused, with its option's name" with scenarios {
  (option, value) = each(
    ("--slots", "0"),
    ("--radios", "0"),
    ("--radios", "1001"),
    ("--load", "-0.1"),
    ("--load", "1.1"),
    ("--load", "nan"),
    ("--rush", "-1"),
    ("--rush", "101"),
    ("--rush-every", "0"),
    ("--retry", "0"),
    ("--chart-from", "-1"),
    ("--chart-from", "1000000"),
    ("--chart-slots", "0"),
  )

  with_tool(() => {
    result = run_command("{option} {value}")
    expect result.exit_code == 2 and result.stdout == ""
    expect result.stderr.contains(option)
  })
}

test "--retry goes up to a million, as --help says" with scenarios {
  with_tool(() => {
    expect run_command("--retry 1000000 --slots 64").exit_code == 0

    help = run_command("--help").stdout
    expect help.lines().any(line => line.contains("--retry N") and line.contains("(1 to 1000000)"))
  })
}

test "an integer outside --retry's range is refused with that range, even if it's over 64 bits"
    with scenarios {
  retry = each(
    "1000001",
    "4294967295",
    "4294967296",
    "9223372036854775807",
    "9223372036854775808",
    "1000000000000000000000000000000000000000000",
    "0",
    "-1",
    "-9223372036854775809",
  )

  with_tool(() => {
    stderr = "crowd: --retry must be 1 to 1000000 (see --help)\n"
    expect run_command("--retry {retry} --slots 64") == CommandResult { exit_code: 2, stderr }
  })
}

test "a --retry that isn't an integer is told so" with scenarios {
  with_tool(() => {
    stderr = "crowd: --retry has to be an integer (see --help)\n"
    expect run_command("--retry {each("1.5", "many")}") == CommandResult { exit_code: 2, stderr }
  })
}

test "a refusal offers only limits that are accepted, whatever the option" with scenarios {
  with_tool(() => {
    options = run_command("--help").stdout
      .lines()
      .filter(line => line.contains(" N "))
      .filter_map(line => line.cut_text(" N ").0.trim().strip_prefix("--"))
    expect options.has("retry")
    for option in options {
      for value in [-1, 0, 1 << 32] {
        // The chart is out of reach, so that a valid value doesn't start a long race.
        refusal = run_command("--slots 1 --chart-from {1 << 32} --{option} {value}").stderr
        for limit in refusal.words().filter_map(word => word.to_int()) {
          expect run_command("--slots 1 --{option} {limit}").stderr == ""
        }
      }
    }
  })
}

test "a race that ends before the first rush isn't said to have any" with scenarios {
  with_tool(() => {
    expect run_command("--slots 100 --load 0 --rush-every 10").stdout.lines()[1..3] == [
      "A trickle of 0 messages a slot, and no rushes.",
      "Every method faced the same 0 messages.",
    ]
  })
}

test "a study's options are refused by name, even at their default values" with scenarios {
  (options, at_fault) = each(
    ("--trials 1", "--trials"),
    ("--trials 1001", "--trials"),
    ("--trials 9223372036854775808", "--trials"),
    ("--trials 3 --seed 9223372036854775806", "--seed"),
    ("--trials 1000 --seed 9223372036854775807", "--seed"),
    ("--trials 2 --loads 0.1,,0.3", "--loads"),
    ("--trials 2 --loads 0.1,", "--loads"),
    ("--trials 2 --loads=", "--loads"),
    ("--trials 2 --loads 0{",0".repeat(20)}", "--loads"),
    ("--trials 2 --loads 0.25 --load 0.25", "--loads"),
    ("--loads 0.25", "--loads"),
    ("--csv", "--csv"),
    ("--trials 2 --chart-from 0", "--chart-from"),
    ("--trials 2 --chart-slots 640", "--chart-slots"),
  )

  with_tool(() => {
    result = run_command("--slots 500 {options}")
    expect result.exit_code == 2 and result.stdout == ""
    expect result.stderr.starts_with("crowd: {at_fault}")
  })
}

test "a refusal names both of the options that don't go together" with scenarios {
  (options, reason) = each(
    ("--slots 640 --chart-from 640", "--chart-from must be less than --slots"),
    ("--slots 500 --csv", "--csv needs --trials"),
  )

  with_tool(() => {
    stderr = "crowd: {reason} (see --help)\n"
    expect run_command(options) == CommandResult { exit_code: 2, stderr }
  })
}

test "an item of --loads is read, printed and refused as --load is" with scenarios {
  item = each(
    "0.10",
    ".5",
    "1.",
    "+0.5",
    "-0",
    "1e-7",
    "1E0",
    "1e-400",
    "1.00000000000000000001",
    "1.1",
    "-0.1",
    "1e999",
    "nan",
    "inf",
    "0x1",
    "0_1",
    " 0.5",
    "0.5 ",
    "half",
  )

  with_tool(() => {
    single = run_command("--trials 2 --slots 9 --csv '--load={item}'")
    listed = run_command("--trials 2 --slots 9 --csv '--loads={item}'")
    expect (listed.exit_code, listed.stdout) == (single.exit_code, single.stdout)
    expect listed.exit_code == 0 or listed.stderr.starts_with("crowd: --loads")
  })
}

test "a trial's rows don't depend on the rest of its study, which may repeat a load"
    with scenarios {
  with_tool(() => {
    loads = List.filled_by(20, at => "0.{at * 7 % 9}")
    var expected = List<Text>()
    for load in loads {
      rows = run_command("--slots 120 --csv --trials 2 --seed 5 --load {load}").stdout
      expected.append(rows.lines()[1..].map(row => "{row}"))
    }

    all = run_command("--slots 120 --csv --trials 4 --seed 4 --loads {loads.join(",")}").stdout
    expect all.lines().size == 1 + 20 * 4 * 3
    expect all.lines().filter(row => row.split(',').get(1) is some("5" | "6")).join("\n")
      == expected.join("\n")
  })
}

test "--help explains a study's options, and gives the defaults that are used" with scenarios {
  with_tool(() => {
    help = run_command("--help").stdout.lines().map(line => "{line.trim()}")
    for (option, words) in [
      ("--trials N", "2 to 1000"),
      ("--loads LIST", "1 to 20"),
      ("--csv", "rows"),
    ] {
      expect help.any(line => line.starts_with(option) and line.contains(words))
    }

    for (option, value) in [("--load", "0.25"), ("--chart-from", "0"), ("--chart-slots", "640")] {
      expect help.any(
        line => line.starts_with("{option} N") and line.contains("({value} by default)")
      )
      expect run_command("--slots 700 {option} {value}") == run_command("--slots 700")
    }
  })
}

test "a warm-up that isn't a whole number below --slots is refused by name" with scenarios {
  mode = each("", "--trials 2", "--trials 2 --csv")
  warm_up = each("1000", "1001", "-1", "1.5", "many", "", "9223372036854775808")
  with_tool(() => {
    result = run_command("{mode} --slots 1000 --warm-up {warm_up}")
    expect result.exit_code == 2 and result.stdout == ""
    expect result.stderr.starts_with("crowd: --warm-up")
  })
}

test "--help explains the warm-up, and one of 0 changes nothing" with scenarios {
  options = each("--slots 1", "--slots 700", "--slots 700 --trials 2 --csv")
  with_tool(() => {
    help = run_command("--help").stdout.lines().map(line => "{line.trim()}")
    expect help.any(line => line.starts_with("--warm-up N") and line.contains("out of the scores"))
    expect run_command("{options} --warm-up 0") == run_command(options)
  })
}

test "a study of several loads mentions its warm-up once, under its seeds" with scenarios {
  with_tool(() => {
    printed = run_command("--trials 2 --slots 50 --loads 0.1,0.2 --warm-up 1").stdout
    expect printed.lines()[2] == "The scores leave out a warm-up of 1 slot."
    expect printed.replace("\nLeft from the warm-up  ", "").count("warm-up") == 1
  })
}
