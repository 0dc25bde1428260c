// Vectors of 64 bytes. In a `simd fn`, most of these functions become one instruction.
//
// Their arithmetic wraps, as the instructions' does, so a caller has to know why its numbers fit.
import masks { Lane16 }

pub const lanes = 16

pub type Row = [u32; lanes]

// A Row's lanes two by two, with the even one in the low half.
pub type Pairs = [u64; lanes / 2]
pub type Pair = Int where 0 <= it < lanes / 2

pub inline fn row(lane: fn(Lane16) -> u32) -> Row {
  var made = [u32(0); lanes]
  for k in 0..lanes { made[k] = lane(k) }
  made
}

pub inline fn pairs(pair: fn(Pair) -> u64) -> Pairs {
  var made = [u64(0); lanes / 2]
  for k in 0..lanes / 2 { made[k] = pair(k) }
  made
}

pub inline fn unpair(both: Pairs) -> Row { row(k => u32.wrap(both[k / 2] >> (32 * (k % 2)))) }

pub inline fn load(items: [u32], at: Size) -> Row {
  require at + lanes <= items.size

  row(k => items[at + k])
}

pub inline fn store(edit items: [u32], at: Size, stored: Row) {
  require at + lanes <= items.size

  for k in 0..lanes { items[at + k] = stored[k] }
}

pub inline fn plus(a: Row, b: Row) -> Row { row(k => a[k] +% b[k]) }

pub inline fn minus(a: Row, b: Row) -> Row { row(k => a[k] -% b[k]) }

pub inline fn sum(a: Row) -> u32 {
  claim result == u32.wrap(a.sum())

  var total: u32 = 0
  for k in 0..lanes { total +%= a[k] }
  total
}

// Keeps the lanes from `first` on, and clears the rest.
pub inline fn from_lane(a: Row, first: Size) -> Row {
  claim every k in 0..lanes {
    result[k] == if k >= first { a[k] } else { 0 }
  }

  row(k => a[k] & lane_masks[first][k])
}

const lane_masks = all_lane_masks()

fn all_lane_masks() -> [Row; lanes + 1] {
  var all = [[u32(0); lanes]; lanes + 1]
  for first, edit mask in all { mask[first..].fill(u32.max_value()) }
  all
}

// Moves each lane up by `count`, and fills the bottom with zeros.
pub inline fn slid_up(a: Row, count: Lane16) -> Row {
  row(k => if k < count { 0 } else { a[k - count] })
}

// Returns in each lane the sum of the lanes up to it, including itself.
pub inline fn running_sums(a: Row) -> Row {
  claim every k in 0..lanes { result[k] == u32.wrap(a[..k + 1].sum()) }

  twos = plus(a, slid_up(a, 1))
  fours = plus(twos, slid_up(twos, 2))
  proof doubles_sums(a, twos, fours, 2)
  eights = plus(fours, slid_up(fours, 4))
  proof doubles_sums(a, fours, eights, 4)
  all = plus(eights, slid_up(eights, 8))
  proof doubles_sums(a, eights, all, 8)
  all
}

// Each lane has the sum of up to this many that end with it.
spec fn has_sums(a: Row, sums: Row, width: Size) -> Bool {
  every k in 0..lanes { sums[k] == u32.wrap(a[max(k + 1 - width, 0)..k + 1].sum()) }
}

proof fn doubles_sums(a: Row, sums: Row, doubled: Row, width: Lane16) {
  require has_sums(a, sums, width)
  require every k in 0..lanes {
    doubled[k] == sums[k] +% if k < width { 0 } else { sums[k - width] }
  }

  claim has_sums(a, doubled, 2 * width)
}

// Returns the sum of each, for little more than the cost of one.
pub inline fn both_sums(a: Pairs, b: Pairs) -> (u64, u64) {
  claim result.0 == u64.wrap(a.sum()) and result.1 == u64.wrap(b.sum())

  proof adds_eight(a)
  proof adds_eight(b)
  firsts = pairs(k => if k % 2 == 0 { a[k] } else { b[k - 1] })
  seconds = pairs(k => if k % 2 == 0 { a[k + 1] } else { b[k] })
  twos = pairs(k => firsts[k] +% seconds[k])
  fours = pairs(k => twos[k] +% twos[k ^ 4])
  eights = pairs(k => fours[k] +% fours[k ^ 2])
  (eights[0], eights[1])
}

proof fn adds_eight(a: Pairs) {
  claim a.sum() == a[0] + a[1] + a[2] + a[3] + a[4] + a[5] + a[6] + a[7]
}

// Multiplies the even lanes, in full.
pub inline fn even_products(a: Row, b: Row) -> Pairs { pairs(k => u64(a[2 * k]) * u64(b[2 * k])) }

// Multiplies unsigned 16-bit halves, and keeps the top half of each product.
pub inline fn high_products(a: Row, b: Row) -> Row {
  claim every k in 0..lanes { result[k] == high_product(a[k], b[k]) }

  (left, right) = (halves(a), halves(b))
  var tops = [u16(0); 2 * lanes]
  for k in 0..2 * lanes { tops[k] = u16((u32(left[k]) * u32(right[k])) >> 16) }
  row(k => u32(tops[2 * k]) | (u32(tops[2 * k + 1]) << 16))
}

pub spec fn high_product(a: u32, b: u32) -> Int {
  (a % 65_536) * (b % 65_536) / 65_536 + (a / 65_536) * (b / 65_536) / 65_536 * 65_536
}

pub spec fn dot_product(a: u32, b: u32) -> u32 {
  u32.wrap(i16.wrap(a) * i16.wrap(b) + i16.wrap(a >> 16) * i16.wrap(b >> 16))
}

// Multiplies signed 16-bit halves, and adds each lane's two products.
pub inline fn dot_products(a: Row, b: Row) -> Row {
  claim every k in 0..lanes { result[k] == dot_product(a[k], b[k]) }

  row(k => {
    low = i32(i16.wrap(a[k])) * i32(i16.wrap(b[k]))
    high = i32(i16.wrap(a[k] >> 16)) * i32(i16.wrap(b[k] >> 16))
    u32.wrap(low +% high)
  })
}

inline fn halves(a: Row) -> [u16; 2 * lanes] {
  claim every k in 0..lanes {
    result[2 * k] == a[k] % 65_536 and result[2 * k + 1] == a[k] / 65_536
  }

  var made = [u16(0); 2 * lanes]
  for k in 0..2 * lanes { made[k] = u16.wrap(a[k / 2] >> (16 * (k % 2))) }
  made
}
