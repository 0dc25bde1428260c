// Lemmas about masks, which have a bit for each lane of a row.

pub proof fn lowest_is_set(mask: u32) {
  claim (mask.count_ones() == 0) == (mask == 0)
  claim if mask != 0 { has_bit32(mask, mask.trailing_zeros()) }
  claim every k in 0..32 {
    if has_bit32(mask, k) { mask.trailing_zeros() <= k }
  }
}

// A mask with a bit for each item that passes a test has as many ones as there are such items.
pub proof fn counts_items<T: Exact>(mask: u32, items: [T], passes: fn(T) -> Bool) {
  require items.size <= 16
  require every k in 0..32 { has_bit32(mask, k) == (k < items.size and passes(items[k])) }
  claim mask.count_ones() == items.count(passes)

  counts_low_bits(mask)
  prove every n in 0..items.size + 1 { ones_below(mask, n) == items[..n].count(passes) }
  prove every n in items.size..33 { ones_below(mask, n) == items.count(passes) }
}

pub spec fn ones_below(mask: u32, end: Int) -> Int {
  claim 0 <= result <= max(end, 0)

  if end <= 0 { 0 } else { ones_below(mask, end - 1) + Int(has_bit32(mask, end - 1)) }
}

pub proof fn counts_a_byte(byte: Size) {
  require byte < 256
  claim byte.count_ones() == ones_below(u32(byte), 8)
}

pub proof fn counts_low_bits(mask: u32) { claim mask.count_ones() == ones_below(mask, 32) }
