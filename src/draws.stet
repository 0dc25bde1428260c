// The numbers that a `random.Rng` gives, in the same order, but made eight at a time.
//
// That generator is xoshiro256**. Each of eight lanes runs a copy of it, to make its own eighth of
// a batch, and then jumps ahead to its part of the next batch.
import random
import cpu/simd512
import ./rows { Pairs, pairs }

const per_lane = 256
pub const batch_size = 8 * per_lane

// A step is linear in the state's 256 bits, so the state a batch later is the XOR of some of the
// next 256 states. These bits say which. They're x^2048 modulo the step's characteristic
// polynomial.
const jump: [u64; 4] = [
  0x876c_2301_125a_85c0, 0x15fe_8226_28b1_6f04, 0x3c8c_a36e_c9a7_4fa7, 0x51ed_ef31_819e_01ff,
]

pub type Draws {
  batch: [u64; batch_size] = [0; batch_size],
  states: [Pairs; 4],
  used: Used = batch_size,
}

type Used = Int where 0 <= it <= batch_size

pub fn Draws.new(start: random.Rng) -> Draws {
  var rng = copy start, states = [[u64(0); 8]; 4]
  for lane in 0..8 {
    (states[0][lane], states[1][lane], states[2][lane], states[3][lane]) = rng.stand_in()
    for _ in 0..per_lane { _ = rng.next() }
  }

  Draws { states }
}

// Returns the next numbers. There's at least one, and no more than `most`.
pub inline fn Draws.next(edit self, most: Size) -> edit [u64] {
  count = @peek(most).size
  @skip(count)
  @batch[@used - count..@used]
}

// The same, without using them up.
pub inline fn Draws.peek(edit self, most: Size) -> edit [u64] {
  require most >= 1

  if @used == batch_size { @refill() }
  @batch[@used..min(@used + most, batch_size)]
}

pub inline fn Draws.skip(edit self, count: Size) { @used += count }

simd fn Draws.refill(edit self) {
  simd512.enable()
  var state = copy @states, jumped = [[u64(0); 8]; 4]
  for first in 0..per_lane by 8 {
    var made = [[u64(0); 8]; 8]
    jump_bits = jump[first / 64] >> (first % 64)
    for step in 0..8 {
      is_in_jump = 0 -% ((jump_bits >> step) & 1)
      for at in 0..4 {
        jumped[at] = pairs(k => jumped[at][k] ^ (state[at][k] & is_in_jump))
      }

      (a, b, c, d) = (state[0], state[1], state[2], state[3])
      rotated = pairs(k => (b[k] +% (b[k] <<% 2)).rotate_left(7))
      made[step] = pairs(k => rotated[k] +% (rotated[k] <<% 3))
      state[0] = pairs(k => a[k] ^ d[k] ^ b[k])
      state[1] = pairs(k => b[k] ^ c[k] ^ a[k])
      state[2] = pairs(k => c[k] ^ a[k] ^ (b[k] <<% 17))
      state[3] = pairs(k => (d[k] ^ b[k]).rotate_left(45))
    }

    by_lane = swap_blocks(swap_blocks(swap_blocks(made, 1), 2), 4)
    for lane in 0..8 {
      for k in 0..8 { @batch[lane * per_lane + first + k] = by_lane[lane][k] }
    }
  }

  @states = jumped
  @used = 0
}

// This is a third of a transposition. It exchanges one bit of the row's number with the column's.
inline fn swap_blocks(square: [Pairs; 8], bit: Size) -> [Pairs; 8] {
  var swapped = [[u64(0); 8]; 8]
  for at in 0..8 {
    swapped[at] =
      pairs(k => if (at ^ k) & bit == 0 { square[at][k] } else { square[at ^ bit][k ^ bit] })
  }

  swapped
}
