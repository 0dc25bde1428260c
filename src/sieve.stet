// When a fixed chance is jammed, nearly every slot is a collision. Finding two senders settles such
// a slot, which usually takes the coins of only a small part of the crowd.
import masks
import cpu/simd512
import ./channel { max_radios }
import ./coins { Odds }
import ./proofs/bits { ones_below }
import ./rows { Row, lanes, row }
import ./traffic { Slot }

part proofs/sieve

// This many slots are sifted together.
pub const max_slots = 1024

// The slots that may not be collisions, in order.
pub type Sieve {
  keys: [u32; max_slots + lanes] = [0; max_slots + lanes],
  // its slot, plus `sender` for each found
  counts: [u32; max_slots + lanes] = [0; max_slots + lanes],
  pub readonly size: Count = 0,
}

type Count = Int where 0 <= it <= max_slots

const sender = 1 << 16

pub inline fn Sieve.new() -> Sieve { Sieve {} }

pub inline fn Sieve.slot(self, at: Size) -> Slot { @counts[at] % sender }

// How many of these radios' coins come up in a slot.
pub spec fn lucky(salts: [u32], key: u32, limit: u32) -> Int {
  salts.count(salt => coins.flip(key, salt) <= limit)
}

pub spec fn Sieve.kept(self) -> List<Int> {
  opaque

  claim result.size == @size
  claim every at in 0..@size { result[at] == @slot_at(at) }

  range_list(0, @size).map(at => @slot_at(at))
}

spec fn Sieve.slot_at(self, at: Int) -> Int { (@counts.get(at) else 0) % sender }

// The kept slots are in order, and every other is a collision.
pub spec fn Sieve.skips_collisions(self, keys: [u32], salts: [u32], limit: u32) -> Bool {
  kept = @kept()
  (every at in 0..@size { 0 <= kept[at] < keys.size })
    and (every later in 0..@size {
      every at in 0..later { kept[at] < kept[later] }
    })
    and every slot in 0..keys.size { kept.has(slot) or lucky(salts, keys[slot], limit) >= 2 }
}

// Numbers these keys' slots from 0, and keeps every one in which fewer than two of these radios
// send. It may keep a few others.
pub simd fn Sieve.sift(edit self, keys: [u32], salts: [u32], one_in: Odds) {
  require salts.size <= max_radios
  claim @skips_collisions(keys, salts, coins.limit(one_in))

  simd512.enable()
  @keys[..keys.size].copy_from(keys)
  for slot, edit count in @counts[..keys.size] { count = u32(slot) }
  @size = keys.size

  // Each batch of radios settles about half of the slots that are left.
  var tried = 0, batch = Int(one_in) * 8 / 5 + 1
  while tried < salts.size and @size > 0 {
    // A slot's count is never more than its true senders, so only collisions have been dropped.
    invariant @has_counted(keys, salts[..min(tried, salts.size)], coins.limit(one_in))
    invariant @skips_collisions(keys, salts, coins.limit(one_in))

    spec before = self
    @try_radios(salts[tried..].first_items(batch), coins.limit(one_in))
    proof keeps_sifting(
      before,
      self,
      keys,
      salts,
      tried,
      min(tried + batch, salts.size),
      coins.limit(one_in),
    )
    tried += batch
    batch = one_in
  }
}

inline fn Sieve.try_radios(edit self, salts: [u32], limit: u32) {
  spec recounted = (old self).recounted(salts, limit)
  proved require salts.size <= max_radios and every at in 0..@size { @counts[at] < 2 * sender }
  claim @size == unsettled_before(recounted, old @size)
  claim has_packed(@keys, @counts, old @keys, recounted, old @size)

  surely_below = limit & 0xffff_0000
  var kept: Count = 0
  for at in 0..@size.ceil_div(lanes) {
    spec done = min(lanes * at, @size)

    invariant kept == unsettled_before(recounted, done)
    invariant every later in done..@size {
      @keys[later] == (old @keys)[later] and @counts[later] == (old @counts)[later]
    }

    start = lanes * at
    keys = rows.load(@keys, start)
    var counts = rows.load(@counts, start)
    for tried, salt in salts {
      invariant every k in 0..lanes {
        if start + k < @size {
          counts[k] == @counts[start + k] + sender * surely_lucky(salts[..tried], keys[k], limit)
        }
      }

      counts = row(k => {
        if coins.rough_flip(keys[k], salt) < surely_below { counts[k] +% sender } else { counts[k] }
      })
    }

    is_slot = (1 << min(@size - start, lanes)) - 1
    unsettled = is_slot & masks.bitmask_x16(k => counts[k] < 2 * sender)
    prove every k in 0..lanes {
      if start + k < @size { counts[k] == recounted[start + k] }
    }

    prove every k in 0..lanes {
      ((unsettled >> k) & 1 == 1) == (start + k < @size and counts[k] < 2 * sender)
    }

    for half in 0..2 {
      spec first = start + 8 * half

      invariant kept == unsettled_before(recounted, min(first, @size))
      invariant has_packed(@keys, @counts, old @keys, recounted, min(first, @size))

      chosen = (unsettled >> (8 * half)) & 0xff
      prove every k in 0..8 {
        has_bit32(u32(chosen), k) == ((unsettled >> (8 * half + k)) & 1 == 1)
      }

      proof bits.counts_a_byte(chosen)
      proof ranks_add_up(recounted, first, u32(chosen))
      pack(edit @keys, kept, keys, half, chosen)
      pack(edit @counts, kept, counts, half, chosen)
      kept += chosen.count_ones()
    }
  }

  @size = kept
}

// Stores the chosen lanes of half a row next to each other, and then junk, to make 8 items.
inline fn pack(edit items: [u32], at: Size, from: Row, half: Size, chosen: Size) {
  require at + 8 <= items.size
  claim every k in 0..8 {
    if chosen < 256 and has_bit32(u32(chosen), k) {
      items[at + ones_below(u32(chosen), k)] == from[8 * half + k]
    }
  }

  claim every other in 0..items.size { at <= other < at + 8 or items[other] == (old items)[other] }

  proof set_bits_are_right(chosen)
  var eight = [u32(0); 8], packed = [u32(0); 8]
  for k in 0..8 { eight[k] = from[8 * half + k] }
  for k in 0..8 { packed[k] = eight[(set_bits[chosen] >> (4 * k)) & 7] }
  for k in 0..8 { items[at + k] = packed[k] }
}

// For each byte, the positions of its set bits, 4 bits apiece.
const set_bits: List<u32> = List.filled_by(256, byte => {
  var positions: u32 = 0
  for bit in reverse 0..8 {
    if (byte >> bit) & 1 == 1 { positions = (positions << 4) | u32(bit) }
  }

  positions
})
