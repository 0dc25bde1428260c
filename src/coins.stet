// Each radio's private luck in one slot.
import ./channel { Radio, Senders }

// A radio's flip is a hash of the slot's key and its own number. So it doesn't depend on which
// other radios flip, and a whole crowd can flip side by side in vector lanes.
pub data Coins { key: u32 }

// A chance of one in this many.
pub type Odds = u32 where it >= 1

pub inline fn Coins.comes_up(self, radio: Radio, one_in: Odds) -> Bool {
  // This is Chris Wellons's lowbias32 hash.
  var bits = @key +% u32(radio) *% 0x9e37_79b9
  bits = (bits ^ (bits >> 16)) *% 0x7feb_352d
  bits = (bits ^ (bits >> 15)) *% 0x846c_a68b
  (bits ^ (bits >> 16)) <= u32.max_value() / one_in
}

// Returns who transmits, if every waiting radio does so when its own coin comes up.
pub simd fn Coins.senders(self, waiting: [Radio], one_in: Odds) -> Senders {
  spec lucky = waiting.count(radio => @comes_up(radio, one_in))
  claim (result is :nobody) == (lucky == 0)
  claim (result is :several) == (lucky > 1)
  claim if result is :one(radio) { waiting.has(radio) and @comes_up(radio, one_in) }

  // The highest sender is the only one whenever that matters, and finding it takes no branch.
  var count: u32 = 0, highest: u32 = 0
  for at, radio in waiting {
    invariant if count == 0 {
      highest == 0
    } else {
      any sender in waiting[..at] { sender == highest and @comes_up(sender, one_in) }
    }

    sends = @comes_up(radio, one_in)
    count += u32(sends)
    highest = max(highest, if sends { u32(radio) } else { 0 })
  }

  match count {
    0 => :nobody
    1 => :one(Radio(highest))
    else => :several
  }
}
