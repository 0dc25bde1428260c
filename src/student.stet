// Student's t distribution, as far as a 95% interval needs it.
import math { pi }

pub type Thousandths = Decimal(3)

// Returns the 97.5% point, rounded to three decimals as in a printed table.
pub fn point(freedom: Int) -> Thousandths {
  require freedom >= 1

  // No t has a lower point than the normal distribution's.
  var t: Thousandths = 1.96
  while chance_within(F64(t) + 0.0005, freedom) < 0.95 { t += 0.001 }
  t
}

// The chance of falling between -t and t. This is Abramowitz and Stegun's 26.7.3 and 26.7.4.
fn chance_within(t: F64, freedom: Int) -> F64 {
  angle = (t / F64(freedom).sqrt()).atan()
  cosine = angle.cos()
  is_odd = freedom % 2 == 1
  var sum = 0.0, term = if is_odd { cosine } else { 1.0 }
  for power in freedom % 2..freedom - 1 by 2 {
    sum += term
    term *= cosine * cosine * F64(power + 1) / F64(power + 2)
  }

  if is_odd { (angle + angle.sin() * sum) * 2.0 / pi } else { angle.sin() * sum }
}
