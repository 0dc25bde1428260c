// When a fixed chance is jammed, nearly every slot is a collision. Finding two senders settles such
// a slot, which usually takes the coins of only a small part of the crowd.
import masks
import cpu/simd512
import ./coins { Odds }
import ./rows { Row, lanes, row }
import ./traffic { Slot }

// This many slots are sifted together.
pub const max_slots = 1024

// The slots that may not be collisions, in order.
pub type Sieve {
  keys: [u32; max_slots + lanes] = [0; max_slots + lanes],
  // its slot, plus `sender` for each found
  counts: [u32; max_slots + lanes] = [0; max_slots + lanes],
  pub readonly size: Count = 0,
}

type Count = Int where 0 <= it <= max_slots

const sender = 1 << 16

pub inline fn Sieve.new() -> Sieve { Sieve {} }

pub inline fn Sieve.slot(self, at: Size) -> Slot { @counts[at] % sender }

// Numbers these keys' slots from 0, and keeps every one in which fewer than two of these radios
// send. It may keep a few others.
pub simd fn Sieve.sift(edit self, keys: [u32], salts: [u32], one_in: Odds) {
  simd512.enable()
  @keys[..keys.size].copy_from(keys)
  for slot, edit count in @counts[..keys.size] { count = u32(slot) }
  @size = keys.size

  // Each batch of radios settles about half of the slots that are left.
  var tried = 0, batch = Int(one_in) * 8 / 5 + 1
  while tried < salts.size and @size > 0 {
    @try_radios(salts[tried..].first_items(batch), coins.limit(one_in))
    tried += batch
    batch = one_in
  }
}

inline fn Sieve.try_radios(edit self, salts: [u32], limit: u32) {
  surely_below = limit & 0xffff_0000
  var kept: Count = 0
  for start in 0..@size by lanes {
    keys = rows.load(@keys, start)
    var counts = rows.load(@counts, start)
    for salt in salts {
      counts = row(k => {
        if coins.rough_flip(keys[k], salt) < surely_below { counts[k] +% sender } else { counts[k] }
      })
    }

    is_slot = (1 << min(@size - start, lanes)) - 1
    unsettled = is_slot & masks.bitmask_x16(k => counts[k] < 2 * sender)
    for half in 0..2 {
      chosen = (unsettled >> (8 * half)) & 0xff
      pack(edit @keys, kept, keys, half, chosen)
      pack(edit @counts, kept, counts, half, chosen)
      kept += chosen.count_ones()
    }
  }

  @size = kept
}

// Stores the chosen lanes of half a row next to each other, and then junk, to make 8 items.
inline fn pack(edit items: [u32], at: Size, from: Row, half: Size, chosen: Size) {
  require at + 8 <= items.size

  var eight = [u32(0); 8], packed = [u32(0); 8]
  for k in 0..8 { eight[k] = from[8 * half + k] }
  for k in 0..8 { packed[k] = eight[(set_bits[chosen] >> (4 * k)) & 7] }
  for k in 0..8 { items[at + k] = packed[k] }
}

// For each byte, the positions of its set bits, 4 bits apiece.
const set_bits: List<u32> = List.filled_by(256, byte => {
  var positions: u32 = 0
  for bit in reverse 0..8 {
    if (byte >> bit) & 1 == 1 { positions = (positions << 4) | u32(bit) }
  }

  positions
})
