// Exact division to the nearest, with a half going away from zero.
import ./student { Thousandths }

pub type Tenths = Decimal(1)

// Whether this is top / bottom to the nearest integer.
pub spec fn is_nearest(rounded: Int, top: Int, bottom: Int) -> Bool {
  twice_error = 2 * (rounded * bottom - top)
  if top >= 0 { -bottom < twice_error <= bottom } else { -bottom <= twice_error < bottom }
}

pub fn nearest(top: i128, bottom: Int) -> Int {
  require bottom >= 1
  claim is_nearest(result, top, bottom)

  Int(top.div_round(bottom, :half_up) else never)
}

pub fn to_tenths(top: i128, bottom: Int) -> Tenths {
  require bottom >= 1
  claim is_nearest(result.units, 10 * top, bottom)

  Tenths.units(nearest(10 * top, bottom))
}

pub fn to_thousandths(top: i128, bottom: Int) -> Thousandths {
  require bottom >= 1
  claim is_nearest(result.units, 1000 * top, bottom)

  Thousandths.units(nearest(1000 * top, bottom))
}
