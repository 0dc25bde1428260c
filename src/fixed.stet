// The fixed rule: a waiting radio sends with the same chance in every slot.
import cpu/simd512
import ./channel { Channel }
import ./coins { Odds }
import ./crowd { Crowd }
import ./tally { Tally }
import ./traffic { Block }

pub type Fixed { pub readonly one_in: Odds, pub readonly crowd: Box<Crowd> }

pub fn Fixed.new(one_in: Odds) -> Fixed { Fixed { one_in, crowd: Box.of(Crowd.new()) } }

pub simd fn Fixed.play(edit self, edit channel: Channel, block: Block) -> Tally {
  simd512.enable()
  edit crowd = @crowd.value
  limit = coins.limit(@one_in)
  var tally = Tally {}, next: Size = 0
  for slot in 0..block.slots {
    crowd.admit_through(edit channel, block.arrivals, edit next, slot)
    crowd.flip(block.keys[slot])
    tally.radios_off += (crowd.size - @one_in).abs()
    senders = crowd.senders(limit)
    if senders.count == 1 {
      _ = crowd.deliver(edit channel, crowd.radios[senders.place])
      tally.delivery_slots += slot
    }
  }

  tally
}
