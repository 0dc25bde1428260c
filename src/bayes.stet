// The Bayesian rule: radios that expect a crowd of n each send one time in n.
import cpu/simd512
import ./belief { Belief }
import ./channel { Channel, outcome_of }
import ./crowd { Crowd }
import ./tally { Tally }
import ./traffic { Block }

pub type Bayes { pub readonly belief: Belief, pub readonly crowd: Box<Crowd> }

pub fn Bayes.new() -> Bayes { Bayes { belief: Belief.new(), crowd: Box.of(Crowd.new()) } }

pub simd fn Bayes.play(edit self, edit channel: Channel, block: Block) -> Tally {
  simd512.enable()
  edit crowd = @crowd.value
  var belief = @belief, tally = Tally {}
  for slot, key in block.keys {
    crowd.admit_all(edit channel, block.arrivals_in(slot))
    senders = crowd.senders(key, belief.limit())
    tally.radios_off += (crowd.size - belief.estimate).abs()
    tally.slots_in_range += Int(belief.finds_likely(crowd.size))
    belief.hear(outcome_of(senders.count))
    if senders.count == 1 {
      _ = crowd.deliver(edit channel, crowd.radios[senders.place])
      tally.delivery_slots += slot
    }
  }

  @belief = belief
  tally
}
