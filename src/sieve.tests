import random
import ./channel { Radio }
import ./coins { Coins }

test "the sieve keeps every slot that isn't a collision, and hardly any that is" (
  radios: u8,
  odds: u8,
  slots: u8,
  seed: Int,
) {
  one_in = u32(odds) + 1
  var rng = random.new(seed), sieve = Sieve.new()
  keys = List.filled_by(slots, _ => u32.wrap(rng.next()))
  waiting = List.filled_by(radios, number => Radio(number))
  sieve.sift(keys, waiting.map(radio => coins.salt(radio)), one_in)

  kept = List.filled_by(sieve.size, at => sieve.slot(at))
  expect kept.is_sorted()
  var collisions_kept = 0
  for slot, key in keys {
    collides = waiting.count(radio => Coins { key }.comes_up(radio, one_in)) >= 2
    expect collides or kept.has(slot)
    collisions_kept += Int(collides and kept.has(slot))
  }

  expect collisions_kept <= 8
}
