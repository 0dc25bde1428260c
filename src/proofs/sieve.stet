// Why the sieve only drops collisions.
part of sieve

// How many of these radios the rough flip shows to send.
spec fn surely_lucky(salts: [u32], key: u32, limit: u32) -> Int {
  claim 0 <= result <= salts.size

  salts.count(salt => coins.rough_flip(key, salt) < limit & 0xffff_0000)
}

proof fn is_surely_lucky(salts: [u32], key: u32, limit: u32) {
  claim surely_lucky(salts, key, limit) <= lucky(salts, key, limit)

  prove every salt in salts {
    if coins.rough_flip(key, salt) < limit & 0xffff_0000 { coins.flip(key, salt) <= limit }
  } by {
    top_bits_decide(coins.rough_flip(key, salt), limit)
  }
}

proof fn top_bits_decide(rough: u32, limit: u32) {
  claim if rough < limit & 0xffff_0000 { rough ^ (rough >> 16) <= limit }
}

// Each slot that's kept has its own key, and no more senders than it has among these radios.
spec fn Sieve.has_counted(self, keys: [u32], salts: [u32], limit: u32) -> Bool {
  every at in 0..@size {
    @counts[at] < 2 * sender
      and keys.get(@counts[at] % sender) == @keys[at]
      and @counts[at] / sender <= lucky(salts, @keys[at], limit)
  }
}

// The counts, once these radios have been tried too.
spec fn Sieve.recounted(self, salts: [u32], limit: u32) -> List<Int> {
  opaque

  claim result.size == @size
  claim every at in 0..@size {
    result[at] == @counts[at] + sender * surely_lucky(salts, @keys[at], limit)
  }

  range_list(0, @size).map(at => @counts[at] + sender * surely_lucky(salts, @keys[at], limit))
}

spec fn is_unsettled(counts: [Int], at: Int) -> Bool {
  0 <= at < counts.size and counts[at] < 2 * sender
}

spec fn unsettled_before(counts: [Int], end: Int) -> Int {
  claim 0 <= result <= max(end, 0)
  claim every at in 0..end {
    unsettled_before(counts, at) + Int(is_unsettled(counts, at)) <= result
  }

  if end <= 0 {
    0
  } else {
    unsettled_before(counts, end - 1) + Int(is_unsettled(counts, end - 1))
  }
}

// Each unsettled slot before the end has moved down over the settled ones.
spec fn has_packed(
  keys: [u32],
  counts: [u32],
  old_keys: [u32],
  recounted: [Int],
  end: Int,
) -> Bool {
  every at in 0..end {
    if is_unsettled(recounted, at) {
      keys.get(unsettled_before(recounted, at)) == old_keys.get(at)
        and counts.get(unsettled_before(recounted, at)) == recounted[at]
    }
  }
}

proof fn ranks_add_up(counts: [Int], first: Int, chosen: u32) {
  require first >= 0, every k in 0..8 { has_bit32(chosen, k) == is_unsettled(counts, first + k) }
  claim every at in first..first + 9 {
    unsettled_before(counts, min(at, counts.size))
      == unsettled_before(counts, min(first, counts.size)) + ones_below(chosen, at - first)
  }
}

proof fn set_bits_are_right(byte: Size) {
  claim every k in 0..8 {
    if byte < 256 and has_bit32(u32(byte), k) {
      (set_bits[byte] >> (4 * ones_below(u32(byte), k))) & 7 == k
    }
  }
}

// Where the slot that's packed at this place came from.
spec fn origin(counts: [Int], place: Int, end: Int) -> Int {
  claim if 0 <= place < unsettled_before(counts, end) {
    result < end and is_unsettled(counts, result) and unsettled_before(counts, result) == place
  }

  if end <= 0 { return -1 }
  if place < unsettled_before(counts, end - 1) { origin(counts, place, end - 1) } else { end - 1 }
}

proof fn keeps_sifting(
  before: Sieve,
  after: Sieve,
  keys: [u32],
  salts: [u32],
  from: Int,
  to: Int,
  limit: u32,
) {
  require 0 <= from <= to <= salts.size
  require before.skips_collisions(keys, salts, limit),
    before.has_counted(keys, salts[..from], limit)

  spec recounted = before.recounted(salts[from..to], limit)

  require after.size == unsettled_before(recounted, before.size)
  require has_packed(after.keys, after.counts, before.keys, recounted, before.size)

  claim after.skips_collisions(keys, salts, limit), after.has_counted(keys, salts[..to], limit)

  prove every at in 0..before.size {
    recounted[at] % sender == before.counts[at] % sender
      and recounted[at] / sender <= lucky(salts[..to], before.keys[at], limit)
  } by {
    is_surely_lucky(salts[from..to], before.keys[at], limit)
  }

  prove every place in 0..after.size {
    0 <= origin(recounted, place, before.size) < before.size
      and after.keys[place] == before.keys[origin(recounted, place, before.size)]
      and after.counts[place] == recounted[origin(recounted, place, before.size)]
  }

  prove every at in 0..before.size {
    lucky(salts[..to], before.keys[at], limit) <= lucky(salts, before.keys[at], limit)
      and keys[before.kept()[at]] == before.keys[at]
  }

  prove every place in 0..after.size {
    after.kept()[place] == before.kept()[origin(recounted, place, before.size)]
  }

  prove every at in 0..before.size {
    if is_unsettled(recounted, at) {
      after.kept()[unsettled_before(recounted, at)] == before.kept()[at]
    } else {
      lucky(salts, keys[before.kept()[at]], limit) >= 2
    }
  }
}
