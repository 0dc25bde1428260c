// A mean and its 95% margin. The arithmetic is exact, since floats can round a half the wrong way.
import big { Integer }
import ./rounding { is_nearest, nearest }
import ./student { Thousandths }

pub type Hundredths = Decimal(2)

pub data Interval { mean: Hundredths, margin: Hundredths } where margin >= 0

// Returns the values' mean, and the margin t × s / √N.
pub fn of(values: [Thousandths], t: Thousandths) -> Interval {
  spec n = values.size
  require values.size >= 2
  claim is_nearest(result.mean.units, values.sum(value => value.units), 10 * n)

  // In hundredths, the margin's square is t² × s² / N / 10^8, if t and s are in thousandths.
  claim is_nearest_root(
    result.margin.units,
    t.units * t.units * scatter(values),
    100_000_000 * n * n * (n - 1),
  )

  count = values.size
  var sum: i128 = 0, squares = Integer.from_int(0)
  for at, value in values {
    invariant sum == values[..at].sum(each => each.units)
    invariant squares.value() == values[..at].sum(each => each.units * each.units)

    sum += value.units
    squares = squares.add(Integer.from_int(value.units).mul_int(value.units))
  }

  total = Integer.from_i128(sum)
  margin = nearest_root(
    squares.mul_int(count).sub(total.mul(total)).mul_int(t.units).mul_int(t.units),
    Integer.from_int(100_000_000).mul_int(count).mul_int(count).mul_int(count - 1),
  )

  Interval { mean: Hundredths.units(nearest(sum, 10 * count)), margin: Hundredths.units(margin) }
}

// N × (N − 1) × s², where s is the sample standard deviation.
spec fn scatter(values: [Thousandths]) -> Int {
  total = values.sum(value => value.units)
  values.size * values.sum(value => value.units * value.units) - total * total
}

// Whether this is the square root of top / bottom to the nearest integer, with a half going up.
spec fn is_nearest_root(root: Int, top: Int, bottom: Int) -> Bool {
  (root == 0 or root > 0 and reaches(root, top, bottom)) and not reaches(root + 1, top, bottom)
}

// Whether that square root is at least `root` − ½.
spec fn reaches(root: Int, top: Int, bottom: Int) -> Bool {
  4 * top >= bottom * (2 * root - 1) * (2 * root - 1)
}

fn nearest_root(top: Integer, bottom: Integer) -> Int {
  claim is_nearest_root(result, top.value(), bottom.value())

  var low = 0, high = 1
  while rounds_to_at_least(high, top, bottom) {
    invariant 0 <= low < high and (low == 0 or reaches(low, top.value(), bottom.value()))

    (low, high) = (high, 2 * high)
  }

  while high - low > 1 {
    invariant 0 <= low < high and (low == 0 or reaches(low, top.value(), bottom.value()))
    invariant not reaches(high, top.value(), bottom.value())

    middle = low + (high - low) / 2
    if rounds_to_at_least(middle, top, bottom) { low = middle } else { high = middle }
  }

  low
}

fn rounds_to_at_least(root: Int, top: Integer, bottom: Integer) -> Bool {
  claim result == reaches(root, top.value(), bottom.value())

  top.mul_int(4).compare(bottom.mul_int(2 * root - 1).mul_int(2 * root - 1)) >= 0
}

// Returns -1 if the whole interval is below 0, and 1 if it's above. Otherwise it can't tell.
pub fn Interval.sign(self) -> Int {
  claim (result != 0) == (max(@mean.units, -@mean.units) > @margin.units)
  claim if result != 0 { result == @mean.units.sign() }

  if @mean < -@margin { -1 } else if @mean > @margin { 1 } else { 0 }
}

pub fn Interval.text(self) -> Text {
  "{@mean.text().with_commas()} ± {@margin.text().with_commas()}"
}
