test "the points are those of a printed table" {
  (freedom, printed) = each(
    (1, "12.706"),
    (2, "4.303"),
    (3, "3.182"),
    (4, "2.776"),
    (5, "2.571"),
    (9, "2.262"),
    (20, "2.086"),
    (30, "2.042"),
    (60, "2.000"),
    (120, "1.980"),
    (999, "1.962"),
  )

  expect point(freedom).text() == printed
}

// The area under the density from 0 to t, by Simpson's rule. `peak` is the density at 0.
fn area_up_to(t: F64, freedom: Int, peak: F64) -> F64 {
  (n, steps) = (F64(freedom), 400)
  var sum = 0.0
  for step in 0..=steps {
    x = t * F64(step) / F64(steps)
    weight = if step == 0 or step == steps { 1.0 } else if step % 2 == 1 { 4.0 } else { 2.0 }
    sum += weight * (1.0 + x * x / n).pow(-(n + 1.0) / 2.0)
  }

  peak * sum * t / F64(3 * steps)
}

test "every point that a study can need is within half a thousandth of the true one" {
  var gamma_ratio = 1.0 / pi.sqrt()  // Γ((n + 1) / 2) / Γ(n / 2)
  for freedom in 1..1000 {
    peak = gamma_ratio / (F64(freedom) * pi).sqrt()
    t = F64(point(freedom))
    expect area_up_to(t - 0.0005, freedom, peak) < 0.475
    expect area_up_to(t + 0.0005, freedom, peak) > 0.475
    gamma_ratio = F64(freedom) / 2.0 / gamma_ratio
  }
}
