// Lemmas about a tree's groups, which it keeps as lists of radios or as masks over a row of them.
import ../channel { Radio, max_radios }
import ../ideal { Round, is_heads, senders }
import ./bits { ones_below }

pub spec fn times(radios: [Radio], radio: Int) -> Int { radios.count(other => other == radio) }

// These are the radios that have this group's number, each once.
pub spec fn is_group(radios: [Radio], round: Round, group: Int) -> Bool {
  round.group_of.size == max_radios
    and every radio in 0..max_radios { times(radios, radio) == Int(round.group_of[radio] == group) }
}

pub proof fn counts_senders(radios: [Radio], round: Round) {
  require is_group(radios, round, round.groups)
  claim senders(round.sending()) == radios.size

  counts_flags(radios, round.sending())
}

proof fn counts_flags(radios: [Radio], flags: [Bool]) {
  decreases radios.size
  require flags.size == max_radios,
    every radio in 0..max_radios { times(radios, radio) == Int(flags[radio]) }
  claim senders(flags) == radios.size

  if radios.size > 0 {
    last = radios.size - 1

    counts_flags(radios[..last], flags.with_item_at(radios[last], false))
  }
}

pub proof fn splits_group(group: [Radio], sorted: [Radio], tails: Int, round: Round, key: u32) {
  require is_group(group, round, round.groups),
    every number in round.group_of { number <= round.groups }
  require is_permutation(sorted, group) and 0 <= tails <= sorted.size
  require every at in 0..sorted.size { is_heads(key, sorted[at]) == (at >= tails) }

  spec later = round.after(:collision, key)
  claim is_group(sorted[..tails], later, round.groups)
    and is_group(sorted[tails..], later, round.groups + 1)
}

// The radios in the lanes before the end that have a bit in the mask.
pub spec fn picked(row: [Radio], mask: u32, end: Int) -> List<Radio> {
  decreases end
  claim if end <= row.size { result.size == ones_below(mask, end) }

  if end <= 0 or end > row.size { return [] }
  picked(row, mask, end - 1) + if has_bit32(mask, end - 1) { [row[end - 1]] } else { [] }
}

pub spec fn part_of(row: [Radio], mask: u32) -> List<Radio> {
  opaque

  picked(row, mask, 16)
}

pub proof fn has_size(row: [Radio], mask: u32) {
  require row.size == 16 and mask < 1 << 16
  claim part_of(row, mask).size == mask.count_ones()
  claim (part_of(row, mask).size == 0) == (mask == 0)
  claim (part_of(row, mask).size > 1) == (mask & (mask -% 1) != 0)
}

pub proof fn picks_first(row: [Radio], size: Int, mask: u32) {
  require row.size == 16 and 0 <= size <= 16 and mask == (1 << size) - 1
  claim part_of(row, mask) == row[..size]

  prove every k in 0..16 { has_bit32(mask, k) == (k < size) } by bits
  prove every end in 0..17 { picked(row, mask, end) == row[..min(end, size)] }
}

// A mask that's made of two others has the radios of both.
pub proof fn adds_parts(row: [Radio], whole: u32, first: u32, second: u32) {
  require row.size == 16
  require every k in 0..16 {
    Int(has_bit32(whole, k)) == Int(has_bit32(first, k)) + Int(has_bit32(second, k))
  }

  claim part_of(row, whole).size == part_of(row, first).size + part_of(row, second).size
  claim every radio in 0..max_radios {
    times(part_of(row, whole), radio)
      == times(part_of(row, first), radio) + times(part_of(row, second), radio)
  } by {
    prove every end in 0..17 {
      times(picked(row, whole, end), radio)
        == times(picked(row, first, end), radio) + times(picked(row, second, end), radio)
    }
  }
}

pub proof fn has_lanes(row: [Radio], mask: u32, radio: Int) {
  require row.size == 16
  claim (times(part_of(row, mask), radio) > 0)
    == any k in 0..16 { has_bit32(mask, k) and row[k] == radio }

  picks_lanes(row, mask, radio, 16)
}

proof fn picks_lanes(row: [Radio], mask: u32, radio: Int, end: Int) {
  decreases end
  require 0 <= end <= row.size
  claim (times(picked(row, mask, end), radio) > 0)
    == any k in 0..end { has_bit32(mask, k) and row[k] == radio }

  if end > 0 { picks_lanes(row, mask, radio, end - 1) }
}

pub proof fn splits_part(row: [Radio], part: u32, tails: u32, round: Round, key: u32) {
  require row.size == 16 and is_group(part_of(row, part), round, round.groups)
  require every number in round.group_of { number <= round.groups }
  require every k in 0..16 { has_bit32(tails, k) != is_heads(key, row[k]) }

  spec later = round.after(:collision, key)
  claim is_group(part_of(row, part & tails), later, round.groups)
  claim is_group(part_of(row, part & ~tails), later, round.groups + 1)

  adds_parts(row, part, part & tails, part & ~tails)
  prove every radio in 0..max_radios {
    if is_heads(key, radio) {
      times(part_of(row, part & tails), radio) == 0
    } else {
      times(part_of(row, part & ~tails), radio) == 0
    }
  } by {
    has_lanes(row, part & tails, radio)
  }
}

pub proof fn joins_parts(row: [Radio], first: u32, second: u32) {
  require row.size == 16
  require every radio in 0..max_radios {
    times(part_of(row, first), radio) == 0 or times(part_of(row, second), radio) == 0
  }

  claim part_of(row, first | second).size == part_of(row, first).size + part_of(row, second).size
  claim every radio in 0..max_radios {
    times(part_of(row, first | second), radio)
      == times(part_of(row, first), radio) + times(part_of(row, second), radio)
  }

  prove every k in 0..16 { not (has_bit32(first, k) and has_bit32(second, k)) } by {
    has_lanes(row, first, row[k])
    has_lanes(row, second, row[k])
  }

  adds_parts(row, first | second, first, second)
}

pub proof fn takes_lowest(row: [Radio], mask: u32) {
  require row.size == 16 and 0 < mask < 1 << 16
  claim mask.trailing_zeros() < 16 and mask & (mask - 1) < mask
  claim part_of(row, mask).size == part_of(row, mask & (mask - 1)).size + 1
  claim every radio in 0..max_radios {
    times(part_of(row, mask), radio)
      == times(part_of(row, mask & (mask - 1)), radio)
        + Int(row.get(mask.trailing_zeros()) == radio)
  }

  lowest = mask ^ (mask & (mask - 1))
  lane = mask.trailing_zeros()

  adds_parts(row, mask, mask & (mask - 1), lowest)
  prove every end in 0..17 {
    picked(row, lowest, end) == if end > lane { [row[lane]] } else { [] }
  }
}
