// The Bayesian rule: radios that expect a crowd of n each send one time in n.
import cpu/simd512
import ./belief { Belief, Sums }
import ./channel { Channel, outcome_of }
import ./crowd { Crowd }
import ./tally { Tally }
import ./traffic { Block, Slot }

pub type Bayes { pub readonly belief: Belief, pub readonly crowd: Box<Crowd> }

pub fn Bayes.new() -> Bayes { Bayes { belief: Belief.new(), crowd: Box.of(Crowd.new()) } }

pub simd fn Bayes.play(edit self, edit channel: Channel, block: Block) -> Tally {
  simd512.enable()
  edit crowd = @crowd.value
  var belief = @belief, tally = Tally {}, sums = Sums.new(), next: Size = 0, slot: Slot = 0
  crowd.admit_through(edit channel, block.arrivals, edit next, slot)
  crowd.flip(block.keys[slot])
  while slot < block.slots {
    senders = crowd.senders(belief.limit())
    tally.radios_off += (crowd.size - belief.estimate).abs()
    tally.slots_in_range += Int(belief.finds_likely(crowd.size, edit sums))
    if senders.count == 1 {
      _ = crowd.deliver(edit channel, crowd.radios[senders.place])
      tally.delivery_slots += slot
    }

    // The next slot's flips don't depend on the belief, so they needn't wait for it.
    slot += 1
    crowd.admit_through(edit channel, block.arrivals, edit next, slot)
    belief.hear_while(outcome_of(senders.count), () => crowd.flip(block.keys[slot]))
  }

  @belief = belief
  tally
}
