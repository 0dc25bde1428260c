// Each radio's private luck in one slot.
import ./channel { Radio, max_radios }

// A radio's flip is a hash of the slot's key and its own number. So it doesn't depend on which
// other radios flip, and many radios or many slots can be flipped side by side in vector lanes.
pub data Coins { key: u32 }

// A flip has only 32 bits, so much longer odds would be rounded too far.
pub const max_odds = 1_000_000

// A chance of one in this many.
pub type Odds = u32 where 1 <= it <= max_odds

pub inline fn Coins.comes_up(self, radio: Radio, one_in: Odds) -> Bool {
  flip(@key, salt(radio)) <= limit(one_in)
}

// A radio's number, as the hash takes it.
pub inline fn salt(radio: Radio) -> u32 { u32(radio) *% 0x9e37_79b9 }

// The highest flip that comes up.
pub inline fn limit(one_in: Odds) -> u32 { u32.max_value() / one_in }

// The ideal run uses `limit` too, so only this says that the chance is the one asked for. It's one
// in n, rounded up to a whole number of the 2^32 flips, which makes it at most 1.0003 times as
// high.
pub proof fn limit_gives_the_odds(one_in: Odds) {
  claim Int(limit(one_in)) * one_in < 1 << 32 <= (Int(limit(one_in)) + 1) * one_in
  claim 10_000 * (Int(limit(one_in)) + 1) * one_in <= 10_003 * (1 << 32)
}

// This is Chris Wellons's lowbias32 hash.
pub inline fn flip(key: u32, radio_salt: u32) -> u32 {
  bits = rough_flip(key, radio_salt)
  bits ^ (bits >> 16)
}

// A radio's own coin.
pub spec fn flip_of(key: u32, radio: Int) -> Int {
  opaque

  claim 0 <= result <= u32.max_value()

  if 0 <= radio < max_radios { flip(key, salt(Radio(radio))) } else { 0 }
}

// Whether the flip is above a limit.
pub inline fn is_above(key: u32, radio_salt: u32, highest: u32) -> Bool {
  claim result == (flip(key, radio_salt) > highest)

  rough_is_above(rough_flip(key, radio_salt), highest)
}

// A flip's low bits only matter when its top ones are the limit's.
inline fn rough_is_above(bits: u32, highest: u32) -> Bool {
  claim result == (bits ^ (bits >> 16) > highest) by bits

  bits ^ (highest >> 16) > highest
}

// This has the flip's top 16 bits.
pub inline fn rough_flip(key: u32, radio_salt: u32) -> u32 {
  var bits = key +% radio_salt
  bits = (bits ^ (bits >> 16)) *% 0x7feb_352d
  (bits ^ (bits >> 15)) *% 0x846c_a68b
}

// Returns the radio that made a flip. Each step of the hash can be undone.
pub inline fn flipper(key: u32, flipped: u32) -> Radio {
  var bits = (flipped ^ (flipped >> 16)) *% 0x4302_1123
  bits = (bits ^ (bits >> 15) ^ (bits >> 30)) *% 0x1d69_e2a5
  Radio(((bits ^ (bits >> 16)) -% key) *% 0x144c_bc89)
}

pub proof fn finds_flipper(key: u32, radio: Radio) {
  claim if flipper(key, flip(key, salt(radio))) returns found { found == radio }

  first = key +% salt(radio)
  second = (first ^ (first >> 16)) *% 0x7feb_352d
  third = (second ^ (second >> 15)) *% 0x846c_a68b
  undoes_steps(first)
  undoes_steps(first ^ (first >> 16))
  undoes_steps(second)
  undoes_steps(second ^ (second >> 15))
  undoes_steps(third)
  undoes_steps(u32(radio))
}

proof fn undoes_steps(bits: u32) {
  claim (bits ^ (bits >> 16)) ^ ((bits ^ (bits >> 16)) >> 16) == bits
  claim (bits ^ (bits >> 15)) ^ ((bits ^ (bits >> 15)) >> 15) ^ ((bits ^ (bits >> 15)) >> 30)
    == bits
  claim bits *% 0x846c_a68b *% 0x4302_1123 == bits
  claim bits *% 0x7feb_352d *% 0x1d69_e2a5 == bits
  claim bits *% 0x9e37_79b9 *% 0x144c_bc89 == bits
}
