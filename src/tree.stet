// Tree splitting (Capetanakis, and Tsybakov and Mikhailov), with newcomers blocked.
//
// A round begins with every waiting radio sending. When a group collides, its members flip coins.
// Heads go next, and tails wait until all the heads are through. The round ends when no group is
// left, and until then other radios keep quiet.
//
// A real radio would just count the groups ahead of its own. Keeping the groups on a stack gives
// the same turns, without visiting the radios that are keeping quiet.
import ./channel { Channel, Radio }
import ./coins { Coins }
import ./tally { Tally }
import ./traffic { Block }

pub type Tree {
  members: List<Radio> = [],     // the groups end to end, with the one whose turn it is last
  starts: List<Size> = [],       // where each group begins
  next_round: List<Radio> = [],  // the other radios that are waiting
}

pub fn Tree.new() -> Tree { Tree {} }

// This is none between rounds.
pub fn Tree.next_group_size(self) -> Size? { @members.size - try @starts.last() }

pub fn Tree.play(edit self, edit channel: Channel, block: Block) -> Tally {
  var tally = Tally {}, next = 0
  for slot, key in block.keys[..block.slots] {
    while block.arrivals[next].slot == slot {
      radio = block.arrivals[next].radio
      if channel.arrive(radio) { @next_round.push(radio) }
      next += 1
    }

    if @starts.is_empty() {
      @starts.push(0)
      swap(edit @members, edit @next_round)
    }

    start = @starts[@starts.size - 1]
    if @members.size > start + 1 {
      @starts.push(start + put_tails_first(edit @members[start..], Coins { key }))
      continue
    }

    if @members[start..] is [radio] {
      if not channel.deliver(radio) { @next_round.push(radio) }
      tally.delivery_slots += slot
    }

    @members.truncate(start)
    _ = @starts.pop()
  }

  tally
}

// Returns how many flipped tails. It always swaps, since a branch on a coin can't be predicted.
fn put_tails_first(edit group: [Radio], coins: Coins) -> Size {
  var tails = 0
  for at in 0..group.size {
    is_heads = coins.comes_up(group[at], 2)
    group.swap(tails, at)
    tails += Int(not is_heads)
  }

  tails
}
