// The fixed rule: a waiting radio sends with the same chance in every slot.
import cpu/simd512
import ./channel { Channel }
import ./coins { Odds }
import ./crowd { Crowd }
import ./tally { Tally }
import ./traffic { Block }

pub type Fixed { pub readonly one_in: Odds, pub readonly crowd: Box<Crowd> }

pub fn Fixed.new(one_in: Odds) -> Fixed { Fixed { one_in, crowd: Box.of(Crowd.new()) } }

pub simd fn Fixed.play(edit self, edit channel: Channel, block: Block) -> Tally {
  simd512.enable()
  edit crowd = @crowd.value
  limit = coins.limit(@one_in)
  var tally = Tally {}
  for slot, key in block.keys {
    crowd.admit_all(edit channel, block.arrivals_in(slot))
    tally.radios_off += (crowd.size - @one_in).abs()
    senders = crowd.senders(key, limit)
    if senders.count == 1 {
      _ = crowd.deliver(edit channel, crowd.radios[senders.place])
      tally.delivery_slots += slot
    }
  }

  tally
}
