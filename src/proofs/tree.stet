// Why the tree's stacks follow its ideal run, in which each radio keeps its own group's number.
part of tree

spec fn Tree.groups(self) -> Int { @starts.size + @part_count }

spec fn Roster.listed(self) -> [Radio] { @radios[..@size] }

spec fn Roster.row_past_end(self) -> [Radio] { @radios[@size..@size + lanes] }

spec fn end_of(members: Roster, starts: [CrowdSize], at: Int) -> Int {
  starts.get(at + 1) else members.size
}

spec fn has_stack(members: Roster, starts: [CrowdSize], round: Round) -> Bool {
  (every later in 0..starts.size {
    every at in 0..later { starts[at] <= starts[later] }
  })
    and every at in 0..starts.size {
      starts[at] <= end_of(members, starts, at) <= members.size
        and is_group(members.radios[starts[at]..end_of(members, starts, at)], round, at + 1)
    }
}

// The first of these parts are the groups that come after those below them.
spec fn has_parts(row: [Radio], parts: [u16], count: Int, below: Int, round: Round) -> Bool {
  every at in 1..count + 1 {
    at < parts.size and is_group(part_of(row, parts[at]), round, below + at)
  }
}

spec fn is_proper(round: Round) -> Bool {
  round.groups >= 0
    and round.group_of.size == max_radios
    and every number in round.group_of { 0 <= number <= round.groups }
}

// Every radio in the round has a message, and each other that has one is in one of these lists.
spec fn has_rest(next_round: [Radio], through: [Radio], round: Round, queues: [Int]) -> Bool {
  queues.size <= max_radios and round.group_of.size == max_radios and every radio in 0..max_radios {
    times(next_round, radio) + times(through, radio) + Int(round.group_of[radio] > 0)
      == Int(radio < queues.size and queues[radio] > 0)
  }
}

spec fn Tree.has_groups(self, round: Round) -> Bool {
  is_proper(round)
    and round.groups == @groups()
    and has_stack(@members, @starts, round)
    and has_parts(@members.row_past_end(), @parts, @part_count, @starts.size, round)
}

// The round as the radios decide in a slot.
spec fn deciding(race: TreeRace, slot: Int) -> Round {
  race.before(slot).round.joined(race.before(slot).run.held(race.block, slot))
}

// A tree that has no groups has yet to begin this slot's round.
spec fn round_at(race: TreeRace, slot: Int, groups: Int) -> Round {
  if groups > 0 { deciding(race, slot) } else { race.before(slot).round }
}

spec fn net_before(race: TreeRace, slot: Int) -> Net {
  ideal_net(race.before(slot).run, race.block, slot)
}

// A round is only begun for a slot that will be played, and messages are never queued early.
spec fn is_timely(race: TreeRace, slot: Int, message: Int, groups: Int) -> Bool {
  slot <= race.block.slots
    and if race.before(slot).round.groups == groups {
      is_behind(race.block, message, slot)
    } else {
      groups > 0 and slot < race.block.slots and is_behind(race.block, message, slot + 1)
    }
}

spec fn Tree.is_level(self, race: TreeRace, channel: Channel, block: Block, tally: Tally) -> Bool {
  round = round_at(race, tally.slot, @groups())
  race.block == block
    and block.radios == channel.queues.size
    and is_timely(race, tally.slot, tally.message, @groups())
    and net(channel, block.arrivals, tally.message) == net_before(race, tally.slot)
    and tally.delivery_slots == race.before(tally.slot).run.delivery_slots
    and @has_groups(round)
    and has_rest(@next_round.listed(), [], round, channel.queues)
}

// The net once each of these radios has sent a message.
spec fn all_sent(net: Net, radios: [Radio]) -> Net {
  opaque

  claim result.queues.size == net.queues.size and result.delivered == net.delivered + radios.size
  claim every radio in 0..net.queues.size {
    result.queues[radio] == net.queues[radio] - times(radios, radio)
  }

  claim result.leftovers.size == net.leftovers.size and every radio in 0..net.leftovers.size {
    result.leftovers[radio] == max(net.leftovers[radio] - times(radios, radio), 0)
  }

  Net {
    queues: range_list(0, net.queues.size).map(radio => net.queues[radio] - times(radios, radio)),
    leftovers: range_list(0, net.leftovers.size)
      .map(radio => max(net.leftovers[radio] - times(radios, radio), 0)),
    delivered: net.delivered + radios.size,
  }
}

// Plays a slot in which this group sends.
proof fn plays_slot(race: TreeRace, slot: Int, group: [Radio]) {
  spec round = deciding(race, slot)
  spec later = race.before(slot + 1)

  require slot >= 0
    and is_proper(round)
    and round.groups > 0
    and is_group(group, round, round.groups)
  require race.start.queues.size <= max_radios

  claim later.round == round.after(
    if group.size > 1 { :collision } else if group.size == 1 { :success } else { :empty },
    key_of(race.block, slot),
  )
  claim is_proper(later.round) and round_at(race, slot + 1, later.round.groups) == later.round
  claim later.run.delivery_slots
    == race.before(slot).run.delivery_slots
      + if group.size == 1 {
        progress.scored_slot(net_before(race, slot).leftovers, group[0], slot)
      } else {
        0
      }

  claim net_before(race, slot + 1)
    == if group.size == 1 {
      all_sent(net_before(race, slot), group)
    } else {
      net_before(race, slot)
    }

  groups.counts_senders(group, round)
  progress.takes_slot(race.before(slot).run, race.block, slot, round.sending())
}

// A slot only changes the highest group.
spec fn keeps_groups(before: Round, after: Round, groups: Int) -> Bool {
  before.group_of.size == max_radios
    and after.group_of.size == max_radios
    and every radio in 0..max_radios {
      if 1 <= before.group_of[radio] <= groups or 1 <= after.group_of[radio] <= groups {
        before.group_of[radio] == after.group_of[radio]
      }
    }
}

proof fn keeps_stack(members: Roster, starts: [CrowdSize], before: Round, after: Round) {
  require has_stack(members, starts, before) and keeps_groups(before, after, starts.size)
  claim has_stack(members, starts, after)
}

proof fn splits_stack(
  members_before: Roster,
  starts: [CrowdSize],
  members: Roster,
  tails: CrowdSize,
  round: Round,
  key: u32,
) {
  require starts.size == round.groups > 0
    and is_proper(round)
    and has_stack(members_before, starts, round)

  spec start = starts[starts.size - 1]

  require members.size == members_before.size
    and members.radios[..start] == members_before.radios[..start]
  require start <= tails <= members.size
  require is_permutation(
    members.radios[start..members.size],
    members_before.radios[start..members.size],
  )
  require every at in start..members.size { is_heads(key, members.radios[at]) == (at >= tails) }

  claim has_stack(members, starts + [tails], round.after(:collision, key))

  groups.splits_group(
    members_before.radios[start..members.size],
    members.radios[start..members.size],
    tails - start,
    round,
    key,
  )
}

// The mask has a bit for each radio of the row that has no leftovers.
spec fn marks_scored(mask: u32, row: [Radio], leftovers: [Int]) -> Bool {
  every k in 0..lanes {
    k >= row.size or has_bit32(mask, k) != has_leftover(leftovers, row[k])
  }
}

// How a small group stands while it's split. Its highest part is kept apart from the others.
spec data Splitting { race: TreeRace, row: List<Radio>, below: Int, first: Round, net: Net }

spec fn Splitting.is_at(
  self,
  slot: Int,
  parts: [u16],
  count: Int,
  part: u32,
  through: u32,
) -> Bool {
  round = round_at(@race, slot, @below + count)
  slot >= 0
    and count >= 0
    and @below >= 0
    and @row.size == lanes
    and @race.start.queues.size <= max_radios
    and is_proper(round)
    and round.groups == @below + count
    and keeps_groups(@first, round, @below)
    and has_parts(@row, parts, count - 1, @below, round)
    and part < 1 << lanes
    and through < 1 << lanes
    and (count == 0 or is_group(part_of(@row, part), round, @below + count))
    and (every radio in 0..max_radios {
      times(part_of(@row, through), radio) + Int(round.group_of[radio] > 0)
        == Int(@first.group_of[radio] > 0)
    })
    and net_before(@race, slot) == all_sent(@net, part_of(@row, through))
}

proof fn Splitting.collides(
  self,
  slot: Int,
  parts: [u16],
  count: Int,
  part: u32,
  through: u32,
  tails: u32,
) {
  require @is_at(slot, parts, count, part, through)
    and 0 < count < parts.size
    and part & (part -% 1) != 0
  require every k in 0..lanes {
    has_bit32(tails, k) != is_heads(key_of(@race.block, slot), @row[k])
  }

  claim @is_at(
    slot + 1,
    parts.with_item_at(count, u16.wrap(part & tails)),
    count + 1,
    part & ~tails,
    through,
  )
  claim @race.before(slot + 1).round.groups == @below + count + 1
  claim @race.before(slot + 1).run.delivery_slots == @race.before(slot).run.delivery_slots

  groups.has_size(@row, part)
  plays_slot(@race, slot, part_of(@row, part))
  groups.splits_part(@row, part, tails, deciding(@race, slot), key_of(@race.block, slot))
}

proof fn Splitting.pops(
  self,
  slot: Int,
  parts: [u16],
  count: Int,
  part: u32,
  through: u32,
  junk: u16,
  scored: u32,
) {
  require @is_at(slot, parts, count, part, through)
    and 0 < count < parts.size
    and part & (part -% 1) == 0
  require marks_scored(scored, @row, @net.leftovers)
  claim @is_at(
    slot + 1,
    parts.with_item_at(count, junk),
    count - 1,
    parts[count - 1],
    through | part,
  )
  claim @race.before(slot + 1).round.groups == @below + count - 1
  claim @race.before(slot + 1).run.delivery_slots
    == @race.before(slot).run.delivery_slots + if part & scored == 0 { 0 } else { slot }

  groups.has_size(@row, part)
  plays_slot(@race, slot, part_of(@row, part))
  groups.joins_parts(@row, through, part)
  if part != 0 {
    lane = part.trailing_zeros()
    groups.takes_lowest(@row, part)
    groups.has_size(@row, 0)
    prove part_of(@row, part)[0] == @row[lane]
    prove times(part_of(@row, through), @row[lane]) == 0
    prove (part & scored != 0) == has_bit32(scored, lane) by bits
  }

  prove net_before(@race, slot + 1) == all_sent(@net, part_of(@row, through | part))
}

// Nobody is waiting before this slot, and no round is under way.
spec fn is_calm(race: TreeRace, slot: Int, run: Run) -> Bool {
  slot >= 0
    and race.before(slot).run == run
    and is_proper(race.before(slot).round)
    and race.before(slot).round.groups == 0
    and run.queues.size == race.block.radios
    and progress.are_empty(run.queues)
    and progress.are_empty(run.leftovers)
}

proof fn stays_calm(race: TreeRace, slot: Int, next: Int, run: Run) {
  require is_calm(race, slot, run) and slot < race.block.slots and is_at(race.block, next, slot)

  spec arrives = Int(race.block.arrivals[next].slot == slot)

  require race.block.arrivals[next + arrives].slot > slot

  claim is_calm(race, slot + 1, Run {
    ..run,
    delivered: run.delivered + arrives,
    delivery_slots: run.delivery_slots + arrives * slot,
  })

  unfold race.before(slot + 1)
  progress.passes_through(run, race.block, slot, next, deciding(race, slot).sending())
}

proof fn waits_calmly(race: TreeRace, from: Int, to: Int, next: Int, run: Run) {
  decreases to - from
  require is_calm(race, from, run) and from <= to <= race.block.slots
  require is_behind(race.block, next, from) and race.block.arrivals[next].slot >= to
  claim is_calm(race, to, run)

  if from < to {
    waits_calmly(race, from, to - 1, next, run)
    stays_calm(race, to - 1, next, run)
  }
}

// A rough flip's top bit is the coin.
proof fn reads_coin(key: u32, radio: Radio) {
  claim (i32.wrap(coins.rough_flip(key, coins.salt(radio))) < 0) != is_heads(key, radio)

  rough = coins.rough_flip(key, coins.salt(radio))
  top_bit_decides(rough)
}

proof fn top_bit_decides(rough: u32) {
  claim (i32.wrap(rough) < 0) == (rough ^ (rough >> 16) > 0x7fff_ffff)
}

proof fn Tree.counts_next_group(self) {
  require @has_groups(@round())

  spec senders = ideal.senders(@round().sending())
  claim if @part_count > 0 {
    senders == @parts[@part_count].count_ones()
  } else if @starts.last() is some(start) {
    senders == @members.size - start
  }

  if @part_count > 0 {
    groups.counts_senders(part_of(@members.row_past_end(), @parts[@part_count]), @round())
  } else {
    if @starts.last() is some(start) {
      groups.counts_senders(@members.radios[start..@members.size], @round())
    }
  }
}
