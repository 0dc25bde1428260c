// Tree splitting (Capetanakis, and Tsybakov and Mikhailov), with newcomers blocked.
//
// A round begins with every waiting radio sending. When a group collides, its members flip coins.
// Heads go next, and tails wait until all the heads are through. The round ends when no group is
// left, and until then other radios keep quiet.
//
// A real radio would just count the groups ahead of its own. Keeping the groups on a stack gives
// the same turns, without visiting the radios that are keeping quiet.
import masks
import cpu/simd512
import ./channel { Channel, Radio, max_radios }
import ./coins { Coins }
import ./crowd { CrowdSize }
import ./ideal { Round, Run, TreeRace, is_heads, key_of }
import ./proofs/groups { is_group, part_of, times }
import ./proofs/progress { Net, has_leftover, ideal_net, is_at, is_behind, net }
import ./rows { lanes, row }
import ./tally { Tally }
import ./traffic { Block }

part proofs/tree

pub type Tree {
  members: Roster = Roster {},   // the groups end to end, with the one whose turn it is last
  starts: List<CrowdSize> = [],  // where each group begins

  // A group of up to 16 leaves that stack when its turn comes, and stays just past the members' end
  // while it's split. Its parts are a stack of their own, each with a bit for each of its radios.
  parts: List<u16> = [],
  part_count: Size = 0,

  next_round: Roster = Roster {},  // the other radios that are waiting
  latest_round: ProofOnly<Round> = proof_only(Round.over()),
}

// The round, as the radios themselves would keep it.
pub spec fn Tree.round(self) -> Round {
  if @groups() == 0 { Round.over() } else { @latest_round }
}

// Each radio that holds a message is listed once, in its own group or for the next round.
pub spec fn Tree.lists(self, queues: [Int]) -> Bool {
  @has_groups(@round()) and has_rest(@next_round.listed(), [], @round(), queues)
}

// There's room to load a row from any place, and to store a radio that then isn't counted.
data Roster { radios: [Radio; max_radios + lanes] = [0; max_radios + lanes], size: CrowdSize = 0 }

inline fn Roster.add_if(edit self, is_added: Bool, radio: Radio) {
  claim @listed() == if is_added { (old self).listed() + [radio] } else { (old self).listed() }

  @radios[@size] = radio
  @size += Int(is_added)
}

pub fn Tree.new() -> Tree { Tree {} }

pub fn Tree.is_idle(self) -> Bool {
  @starts.is_empty() and @part_count == 0 and @next_round.size == 0
}

// This is none between rounds.
pub fn Tree.next_group_size(self) -> Size? {
  claim if @has_groups(@round()) {
    if @round().groups == 0 { result is none } else { result == ideal.senders(@round().sending()) }
  }

  proof if @has_groups(@round()) { @counts_next_group() }
  if @part_count > 0 { return @parts[@part_count].count_ones() }
  @members.size - try @starts.last()
}

// Newcomers keep quiet during a round, so their messages are only queued once it's over.
pub simd fn Tree.play(edit self, edit channel: Channel, block: Block) -> Tally {
  spec wanted = TreeRace { start: Run.of(old channel), block, round: (old self).round() }
  proved require @lists(channel.queues) and block.radios == channel.queues.size
  claim wanted.before(block.slots).run.is_reached(channel, result)
  claim wanted.before(block.slots).round == @round()
  claim result.radios_off == 0 and result.slots_in_range == 0
  claim channel.arrived == old channel.arrived + block.messages().size
  claim @lists(channel.queues)

  simd512.enable()
  var tally = Tally {}
  race: ProofOnly<TreeRace> = proof_only(wanted)
  proof progress.starts_level(channel, block)
  proof unfold wanted.before(0)
  while tally.slot < block.slots {
    invariant @is_level(race, channel, block, tally)

    if @part_count > 0 {
      @play_parts(edit channel, block, edit tally, race)
    } else if @starts.last() is some(start) {
      @take_turn(start, block, edit tally, race, proof_only(channel))
    } else {
      @begin_round(edit channel, block, edit tally, race)
    }
  }

  @latest_round = proof_only(wanted.before(block.slots).round)
  @admit_through(edit channel, block, edit tally.message, block.slots, proof_only(@latest_round))
  proof progress.ends_level(channel, block, tally.message, wanted.before(block.slots).run)
  tally
}

inline fn Tree.admit_through(
  edit self,
  edit channel: Channel,
  block: Block,
  edit next: Size,
  slot: Int,
  round: ProofOnly<Round>,
) {
  proved require slot <= block.slots and is_behind(block, next, slot + 1)
  proved require has_rest(@next_round.listed(), [], round, channel.queues)
  claim is_at(block, next, slot + 1) and has_rest(@next_round.listed(), [], round, channel.queues)
  claim net(channel, block.arrivals, next) == net(old channel, block.arrivals, old next)
  claim channel.arrived - next == old channel.arrived - old next

  while block.arrivals[next].slot <= slot {
    radio = block.arrivals[next].radio
    @next_round.add_if(channel.arrive(radio), radio)
    next += 1
  }
}

inline fn Tree.begin_round(
  edit self,
  edit channel: Channel,
  block: Block,
  edit tally: Tally,
  race: ProofOnly<TreeRace>,
) {
  proved require @is_level(race, channel, block, tally)
    and tally.slot < block.slots
    and @groups() == 0
  claim @is_level(race, channel, block, tally)
  claim channel.arrived - tally.message == old channel.arrived - old tally.message

  if (@next_round.size == 0) & (block.arrivals[tally.message].slot >= tally.slot) {
    proof progress.is_same_net(
      channel,
      block,
      tally.message,
      race.before(tally.slot).run,
      tally.slot,
    )
    play_calm(edit channel, block, edit tally, race)
    proof progress.is_same_net(
      channel,
      block,
      tally.message,
      race.before(tally.slot).run,
      tally.slot,
    )
    if tally.slot == block.slots { return }
  }

  @admit_through(
    edit channel,
    block,
    edit tally.message,
    tally.slot,
    proof_only(race.before(tally.slot).round),
  )
  proof progress.channel_holds(channel, block, tally.message, tally.slot)
  proof progress.run_holds(race.before(tally.slot).run, block, tally.slot)
  prove is_group(@next_round.listed(), deciding(race, tally.slot), 1)
  for at in 0..@next_round.size.ceil_div(lanes) {
    for k in 0..lanes {
      @members.radios[lanes * at + k] = @next_round.radios[lanes * at + k]
    }
  }

  prove @members.radios[..@next_round.size] == @next_round.listed()
  @members.size = replace(edit @next_round.size, 0)
  @starts.push(0)
}

// With nobody waiting, each message gets through as it arrives, until two arrive at once.
inline fn play_calm(
  edit channel: Channel,
  block: Block,
  edit tally: Tally,
  race: ProofOnly<TreeRace>,
) {
  proved require race.block == block
    and tally.slot <= block.slots
    and is_at(block, tally.message, tally.slot)
  proved require is_calm(race, tally.slot, Run {
    ..Run.of(channel),
    delivery_slots: tally.delivery_slots,
  })

  claim tally.slot <= block.slots and is_at(block, tally.message, tally.slot)
  claim is_calm(race, tally.slot, Run { ..Run.of(channel), delivery_slots: tally.delivery_slots })
  claim channel.queues == old channel.queues
  claim channel.arrived - tally.message == old channel.arrived - old tally.message

  arrivals = block.arrivals[tally.message..]
  var alone = 0
  spec var run = Run { ..Run.of(channel), delivery_slots: tally.delivery_slots }
  proof waits_calmly(race, tally.slot, min(arrivals[0].slot, block.slots), tally.message, run)
  while alone + 1 < arrivals.size and arrivals[alone].slot != arrivals[alone + 1].slot {
    invariant run == Run {
      queues: channel.queues,
      leftovers: channel.leftovers,
      delivered: channel.delivered + alone,
      delivery_slots: tally.delivery_slots,
    }

    invariant is_calm(race, min(arrivals[alone].slot, block.slots), run)

    proof stays_calm(race, arrivals[alone].slot, tally.message + alone, run)
    tally.delivery_slots += arrivals[alone].slot
    alone += 1
    spec run = Run { ..run, delivered: run.delivered + 1, delivery_slots: tally.delivery_slots }
    proof waits_calmly(
      race,
      arrivals[alone - 1].slot + 1,
      min(arrivals[alone].slot, block.slots),
      tally.message + alone,
      run,
    )
  }

  channel.pass_through(alone)
  tally.message += alone
  tally.slot = min(arrivals[alone].slot, block.slots)
}

// A large group collides and is split, and a small one becomes the first part.
inline fn Tree.take_turn(
  edit self,
  start: CrowdSize,
  block: Block,
  edit tally: Tally,
  race: ProofOnly<TreeRace>,
  channel: ProofOnly<Channel>,
) {
  proved require @is_level(race, channel, block, tally) and tally.slot < block.slots
  proved require @part_count == 0 and @starts.last() == start
  claim @is_level(race, channel, block, tally)

  spec round = deciding(race, tally.slot)
  prove is_group(@members.radios[start..@members.size], round, round.groups)
  proof plays_slot(race, tally.slot, @members.radios[start..@members.size])
  edit group = @members.radios[start..@members.size]
  if group.size > lanes {
    heads = start + put_tails_first(edit group, Coins { key: block.keys[tally.slot] })
    @starts.push(heads)
    proof splits_stack(old @members, old @starts, @members, heads, round, block.keys[tally.slot])
    tally.slot += 1
    return
  }

  @parts.grow_to(2, 0)
  @parts[1] = u16((1 << group.size) - 1)
  @part_count = 1
  @members.size = start
  _ = @starts.pop()
  proof groups.picks_first(@members.row_past_end(), old @members.size - start, @parts[1])
  prove part_of(@members.row_past_end(), @parts[1]) == @members.radios[start..old @members.size]
  prove has_stack(@members, @starts, round)
}

// The stack of parts is given room for this many slots at a time.
const parts_stride = 128

// Outcomes can't be predicted, so this flips the whole small group's coins in every slot, and keeps
// the split only after a collision. The stack begins at index 1, so that there's always one to pop.
inline fn Tree.play_parts(
  edit self,
  edit channel: Channel,
  block: Block,
  edit tally: Tally,
  race: ProofOnly<TreeRace>,
) {
  proved require @is_level(race, channel, block, tally)
    and tally.slot < block.slots
    and @part_count > 0
  claim @is_level(race, channel, block, tally)
  claim channel.arrived == old channel.arrived

  spec small = Splitting {
    race,
    row: @members.row_past_end(),
    below: @starts.size,
    first: deciding(race, tally.slot),
    net: net_before(race, tally.slot),
  }

  start = @members.size
  salts = row(k => coins.salt(@members.radios[start + k]))
  scored = scored_lanes(channel, @members.radios[start..start + lanes])
  end = min(tally.slot + parts_stride, block.slots)
  @parts.grow_to(@part_count + parts_stride + 1, 0)
  edit parts = @parts[..]

  var count = @part_count, part = u32(parts[count]), through: u32 = 0
  var slot = tally.slot, delivery_slots = 0
  while count > 0 and slot < end {
    invariant small.is_at(slot, parts, count, part, through)
    invariant is_timely(race, slot, tally.message, small.below + count)
    invariant tally.delivery_slots + delivery_slots == race.before(slot).run.delivery_slots

    key = block.keys[slot]
    flips = row(k => coins.rough_flip(key, salts[k]))
    tails = u32(masks.bitmask_x16(k => i32.wrap(flips[k]) < 0))
    collides = part & (part -% 1) != 0
    prove every k in 0..lanes { has_bit32(tails, k) != is_heads(key, small.row[k]) } by {
      reads_coin(key, small.row[k])
    }

    proof if collides {
      small.collides(slot, parts, count, part, through, tails)
    } else {
      small.pops(slot, parts, count, part, through, u16.wrap(part & tails), scored)
    }

    alone = if collides { 0 } else { part }
    through |= alone
    delivery_slots += if alone & scored == 0 { 0 } else { slot }

    (heads, popped) = (part & ~tails, u32(parts[count - 1]))
    parts[count] = u16(part & tails)
    part = if collides { heads } else { popped }
    count += 2 * Int(collides) - 1
    slot += 1
  }

  parts[count] = u16(part)
  @part_count = count
  tally.slot = slot
  tally.delivery_slots += delivery_slots
  spec round = round_at(race, slot, @groups())
  proof keeps_stack(@members, @starts, small.first, round)
  prove @has_groups(round)
  while through != 0 {
    invariant through < 1 << lanes
      and channel.arrived == old channel.arrived
      and channel.queues.size == block.radios
    invariant has_rest(@next_round.listed(), part_of(small.row, through), round, channel.queues)
    invariant all_sent(net(channel, block.arrivals, tally.message), part_of(small.row, through))
      == net_before(race, slot)

    proof groups.takes_lowest(small.row, through)
    radio = @members.radios[start + through.trailing_zeros()]
    spec before = channel
    @next_round.add_if(not channel.deliver(radio), radio)
    proof progress.has_delivered(before, channel, block.arrivals, tally.message, radio)
    through &= through - 1
  }
}

// Returns a bit for each of these radios whose next message is scored.
inline fn scored_lanes(channel: Channel, radios: [Radio]) -> u32 {
  claim marks_scored(result, radios, channel.leftovers)

  if channel.leftover_count == 0 { return (1 << lanes) - 1 }

  var scored: u32 = 0
  for k in 0..lanes {
    invariant every lane in 0..lanes {
      has_bit32(scored, lane) == (lane < k and not has_leftover(channel.leftovers, radios[lane]))
    }

    scored |= u32(channel.leftovers[radios[k]] == 0) << k
  }

  scored
}

// Returns how many flipped tails. It always swaps, since a branch on a coin can't be predicted.
fn put_tails_first(edit group: [Radio], coins: Coins) -> Size {
  claim is_permutation(group, old group) and result <= group.size
  claim every at in 0..group.size { is_heads(coins.key, group[at]) == (at >= result) }

  var tails = 0
  for at in 0..group.size {
    invariant is_permutation(group, old group) and 0 <= tails <= at
    invariant every done in 0..at { is_heads(coins.key, group[done]) == (done >= tails) }

    comes_up = coins.comes_up(group[at], 2)
    group.swap(tails, at)
    tails += Int(not comes_up)
  }

  tails
}
