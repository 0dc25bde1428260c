// Tree splitting (Capetanakis, and Tsybakov and Mikhailov), with newcomers blocked.
//
// A round begins with every waiting radio sending. When a group collides, its members flip coins.
// Heads go next, and tails wait until all the heads are through. The round ends when no group is
// left, and until then other radios keep quiet.
//
// A real radio would just count the groups ahead of its own. Keeping the groups on a stack gives
// the same turns, without visiting the radios that are keeping quiet.
import ./channel { Outcome, Radio, Senders }
import ./coins { Coins }

pub type Tree {
  members: List<Radio> = [],  // the groups end to end, with the one whose turn it is last
  starts: List<Size> = [],    // where each group begins
}

pub fn Tree.new() -> Tree { Tree {} }

pub fn Tree.senders(edit self, waiting: [Radio]) -> Senders {
  if @starts.is_empty() {
    @starts.push(0)
    @members.extend(waiting)
  }

  match @members[@current_start()..] {
    [] => :nobody
    [radio] => :one(radio)
    else => :several
  }
}

pub fn Tree.hear(edit self, outcome: Outcome, coins: Coins) {
  start = @current_start()
  match outcome {
    :collision => @starts.push(start + put_tails_first(edit @members[start..], coins))
    :empty | :success => {
      @members.truncate(start)
      _ = @starts.pop()
    }
  }
}

fn Tree.current_start(self) -> Size { @starts.last() else panic("a round has begun") }

// Returns how many flipped tails. It always swaps, since a branch on a coin can't be predicted.
fn put_tails_first(edit group: [Radio], coins: Coins) -> Size {
  var tails = 0
  for at in 0..group.size {
    is_heads = coins.comes_up(group[at], 2)
    group.swap(tails, at)
    tails += Int(not is_heads)
  }

  tails
}
