fn printed(values: [Thousandths]) -> Text { of(values, student.point(values.size - 1)).text() }

expect printed([1, 0, 0, 0]) == "0.25 ± 0.80"
expect printed([-1234.5, -1234.5, -1234.5]) == "-1,234.50 ± 0.00"

test "a mean that's exactly between two figures goes away from zero" {
  expect printed([1.005, 1.005]) == "1.01 ± 0.00"
  expect printed([-1.005, -1.005]) == "-1.01 ± 0.00"
  expect printed([1.004, 1.005]) == "1.00 ± 0.01"
}

// 12.706 × 12.5 is 158.825.
test "a margin that's exactly between two figures goes away from zero" {
  expect printed([144, 169]) == "156.50 ± 158.83"
}

test "a mean that's just below zero has no minus sign" {
  expect printed([-0.004, -0.004]) == "0.00 ± 0.00"
}

test "huge values lose no digits" {
  expect printed([9_000_000_000_000_144, 9_000_000_000_000_169])
    == "9,000,000,000,000,156.50 ± 158.83"
  expect printed([-1_000_000_000_000_000, 1_000_000_000_000_000])
    == "0.00 ± 12,706,000,000,000,000.00"
}

test "an interval is the textbook's" (first: i32, second: i32, others: List<i32>) {
  values = ([first, second] + others).map(units => Thousandths.units(units))
  (n, t) = (F64(values.size), student.point(values.size - 1))
  mean = F64(values.sum()) / n
  var squares = 0.0
  for value in values { squares += (F64(value) - mean).powi(2) }
  margin = F64(t) * (squares / (n - 1.0)).sqrt() / n.sqrt()

  interval = of(values, t)
  expect (F64(interval.mean) - mean).abs() < 0.005_001
  expect (F64(interval.margin) - margin).abs() < 0.005_001
}

test "an interval that only touches zero has no sign" {
  expect Interval { mean: each(0.25, 0, -0.25), margin: 0.25 }.sign() == 0
  expect Interval { mean: 0, margin: 0 }.sign() == 0
  expect Interval { mean: 0.26, margin: 0.25 }.sign() == 1
  expect Interval { mean: -0.26, margin: 0.25 }.sign() == -1
}
