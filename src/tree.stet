// Tree splitting (Capetanakis, and Tsybakov and Mikhailov), with newcomers blocked.
//
// A round begins with every waiting radio sending. When a group collides, its members flip coins.
// Heads go next, and tails wait until all the heads are through. The round ends when no group is
// left, and until then other radios keep quiet.
//
// A real radio would just count the groups ahead of its own. Keeping the groups on a stack gives
// the same turns, without visiting the radios that are keeping quiet.
import masks
import cpu/simd512
import ./channel { Channel, Radio, max_radios }
import ./coins { Coins }
import ./crowd { CrowdSize }
import ./rows { lanes, row }
import ./tally { Tally }
import ./traffic { Block }

pub type Tree {
  members: Roster = Roster {},   // the groups end to end, with the one whose turn it is last
  starts: List<CrowdSize> = [],  // where each group begins

  // A group of up to 16 leaves that stack when its turn comes, and stays just past the members' end
  // while it's split. Its parts are a stack of their own, each with a bit for each of its radios.
  parts: List<u16> = [],
  part_count: Size = 0,

  next_round: Roster = Roster {},  // the other radios that are waiting
}

// There's room to load a row from any place, and to store a radio that then isn't counted.
data Roster { radios: [Radio; max_radios + lanes] = [0; max_radios + lanes], size: CrowdSize = 0 }

inline fn Roster.add_if(edit self, is_added: Bool, radio: Radio) {
  @radios[@size] = radio
  @size += Int(is_added)
}

pub fn Tree.new() -> Tree { Tree {} }

// This is none between rounds.
pub fn Tree.next_group_size(self) -> Size? {
  if @part_count > 0 { return @parts[@part_count].count_ones() }
  @members.size - try @starts.last()
}

// Newcomers keep quiet during a round, so their messages are only queued once it's over.
pub simd fn Tree.play(edit self, edit channel: Channel, block: Block) -> Tally {
  simd512.enable()
  var tally = Tally {}
  while tally.slot < block.slots {
    if @part_count > 0 {
      @play_parts(edit channel, block, edit tally)
    } else if @starts.last() is some(start) {
      @take_turn(start, block, edit tally)
    } else {
      @begin_round(edit channel, block, edit tally)
    }
  }

  @admit_through(edit channel, block, edit tally.message, block.slots)
  tally
}

inline fn Tree.admit_through(
  edit self,
  edit channel: Channel,
  block: Block,
  edit next: Size,
  slot: Int,
) {
  while block.arrivals[next].slot <= slot {
    radio = block.arrivals[next].radio
    @next_round.add_if(channel.arrive(radio), radio)
    next += 1
  }
}

inline fn Tree.begin_round(edit self, edit channel: Channel, block: Block, edit tally: Tally) {
  if (@next_round.size == 0) & (block.arrivals[tally.message].slot >= tally.slot) {
    play_calm(edit channel, block, edit tally)
    if tally.slot == block.slots { return }
  }

  @admit_through(edit channel, block, edit tally.message, tally.slot)
  for start in 0..@next_round.size by lanes {
    for k in 0..lanes { @members.radios[start + k] = @next_round.radios[start + k] }
  }

  @members.size = replace(edit @next_round.size, 0)
  @starts.push(0)
}

// With nobody waiting, each message gets through as it arrives, until two arrive at once.
inline fn play_calm(edit channel: Channel, block: Block, edit tally: Tally) {
  arrivals = block.arrivals[tally.message..]
  var alone = 0
  while alone + 1 < arrivals.size and arrivals[alone].slot != arrivals[alone + 1].slot {
    tally.delivery_slots += arrivals[alone].slot
    alone += 1
  }

  channel.pass_through(alone)
  tally.message += alone
  tally.slot = min(arrivals[alone].slot, block.slots)
}

// A large group collides and is split, and a small one becomes the first part.
inline fn Tree.take_turn(edit self, start: CrowdSize, block: Block, edit tally: Tally) {
  edit group = @members.radios[start..@members.size]
  if group.size > lanes {
    @starts.push(start + put_tails_first(edit group, Coins { key: block.keys[tally.slot] }))
    tally.slot += 1
    return
  }

  @parts.grow_to(2, 0)
  @parts[1] = u16((1 << group.size) - 1)
  @part_count = 1
  @members.size = start
  _ = @starts.pop()
}

// The stack of parts is given room for this many slots at a time.
const parts_stride = 128

// Outcomes can't be predicted, so this flips the whole small group's coins in every slot, and keeps
// the split only after a collision. The stack begins at index 1, so that there's always one to pop.
inline fn Tree.play_parts(edit self, edit channel: Channel, block: Block, edit tally: Tally) {
  start = @members.size
  salts = row(k => coins.salt(@members.radios[start + k]))
  end = min(tally.slot + parts_stride, block.slots)
  @parts.grow_to(@part_count + parts_stride + 1, 0)
  edit parts = @parts[..]

  var count = @part_count, part = u32(parts[count]), through: u32 = 0
  var slot = tally.slot, delivery_slots = 0
  while count > 0 and slot < end {
    key = block.keys[slot]
    flips = row(k => coins.rough_flip(key, salts[k]))
    tails = u32(masks.bitmask_x16(k => i32.wrap(flips[k]) < 0))
    collides = part & (part -% 1) != 0
    alone = if collides { 0 } else { part }
    through |= alone
    delivery_slots += if alone == 0 { 0 } else { slot }

    (heads, popped) = (part & ~tails, u32(parts[count - 1]))
    parts[count] = u16(part & tails)
    part = if collides { heads } else { popped }
    count += 2 * Int(collides) - 1
    slot += 1
  }

  parts[count] = u16(part)
  @part_count = count
  tally.slot = slot
  tally.delivery_slots += delivery_slots
  while through != 0 {
    radio = @members.radios[start + through.trailing_zeros()]
    @next_round.add_if(not channel.deliver(radio), radio)
    through &= through - 1
  }
}

// Returns how many flipped tails. It always swaps, since a branch on a coin can't be predicted.
fn put_tails_first(edit group: [Radio], coins: Coins) -> Size {
  var tails = 0
  for at in 0..group.size {
    is_heads = coins.comes_up(group[at], 2)
    group.swap(tails, at)
    tails += Int(not is_heads)
  }

  tails
}
