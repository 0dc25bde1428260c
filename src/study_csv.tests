// These tests check a study's tables against its rows, as a student would.
import server/scenarios { run_command }
import ./printed_table { table_with }
import ./student
import ./tool { with_tool }
import ./traffic { Percent }

// The wait is in thousandths.
data Row { method: Text, arrived: Int, delivered: Int, backlog: Int, wait: Int? }

fn number(field: Str) -> Int { field.to_int() else panic("the field is an integer") }

fn read_row(line: Str) -> Row {
  [_, _, method, arrived, delivered, backlog, wait, _] =
    line.split(',').list() else panic("a row has eight fields")
  Row {
    method,
    arrived: number(arrived),
    delivered: number(delivered),
    backlog: number(backlog),
    wait: wait.replace(".", "").to_int(),
  }
}

// Returns the mean and the margin, in hundredths, of values that are in thousandths.
fn by_hand(values: [Int]) -> (Int, Int) {
  (n, sum) = (values.size, values.sum())
  mean = sum.sign() * ((sum.abs() + 5 * n) / (10 * n))

  // Each distance from the mean is multiplied by n, to keep it whole.
  var squares: i128 = 0
  for value in values { squares += i128(n * value - sum) * (n * value - sum) }
  t = student.point(n - 1).units
  twice_margin = Int(4 * squares * t * t / (100_000_000 * n * n * n * (n - 1))).isqrt()
  (mean, (twice_margin + 1) / 2)
}

fn figure(hundredths: Int) -> Text {
  size = hundredths.abs()
  "{if hundredths < 0 { "-" } else { "" }}{(size / 100).with_commas()}.{(size % 100).zero_pad(2)}"
}

// The cells after the title, in a line about one method or about it minus a rival.
fn expected_cells(own: [Row], rival: [Row]) -> List<Text> {
  var deliveries = own.map(row => 1000 * row.delivered), waits = own.filter_map(row => row.wait)
  has_waits = waits.size == own.size
  for at, row in rival {
    expect row.arrived == own[at].arrived
    deliveries[at] -= 1000 * row.delivered
    if has_waits and row.wait is some(wait) { waits[at] -= wait }
  }

  (mean, margin) = by_hand(deliveries)
  var cells: List<Text> = ["{figure(mean)} ± {figure(margin)}"]
  if not has_waits {
    return cells + List.filled(if rival.is_empty() { 1 } else { 2 }, "-")
  }

  (wait, wait_margin) = by_hand(waits)
  cells.push("{figure(wait)} ± {figure(wait_margin)}")
  if rival.first() is some(row) {
    winner: Text = if wait < 0 { "Bayesian" } else { row.method }
    cells.push(if wait.abs() > wait_margin { winner } else { "can't tell" })
  }

  cells
}

fn expect_tables_from_rows(options: Str) {
  printed = run_command(options).stdout
  rows = run_command("{options} --csv").stdout.lines()[1..].map(line => read_row(line))
  for row in rows {
    expect row.arrived == row.delivered + row.backlog
    expect (row.wait is none) == (row.arrived == 0)
  }

  names: List<Text> = ["fixed", "tree", "bayesian"]
  by_method = names.map(name => rows.filter(row => row.method == name))
  load_line = printed.split_text("\n\n")[1]
  for own in by_method {
    expect load_line.contains("the same {own.sum(row => row.arrived).with_commas()} message")
  }

  pooled = table_with(printed, "Work done")
  expect pooled.column("Delivered")
    == by_method.map(own => own.sum(row => row.delivered).with_commas())
  expect pooled.column("Backlog") == by_method.map(own => own.sum(row => row.backlog).with_commas())

  methods = by_method.map(own => expected_cells(own, []))
  differences = by_method[..2].map(rival => expected_cells(by_method[2], rival))
  expect table_with(printed, "Per trial").rows.map(cells => copy cells[1..])
    == methods + differences
}

type FewTrials = Int where 2 <= it <= 8

test "a student gets every total, ± figure and verdict from the rows" (
  trials: FewTrials,
  slots: u8,
  radios: u8,
  load: Percent,
  rush: Percent,
  retry: u8,
  seed: i32,
) with scenarios {
  options = "--trials {trials} --slots {Int(slots) + 1} --radios {Int(radios) + 1} "
    + "--load {F64(load) / 100.0} --rush {rush} --retry {Int(retry) + 1} --seed {seed}"
  with_tool(() => expect_tables_from_rows(options))
}

test "a study's figures come from its rows if trials have thousands of messages, or sometimes none"
    with scenarios {
  options = each("--trials 3 --slots 5000 --load 1", "--trials 4 --slots 20 --load 0.05")
  with_tool(() => expect_tables_from_rows(options))
}

// The first warm-up leaves a backlog, and the second leaves only some trials with messages.
test "a study's figures come from its rows after a warm-up" with scenarios {
  options = each("--slots 900 --warm-up 110", "--slots 120 --warm-up 101 --load 0.05")
  with_tool(() => expect_tables_from_rows("--trials 4 {options}"))
}
