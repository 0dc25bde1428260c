// The Bayesian rule: radios that expect a crowd of n each send one time in n.
import cpu/simd512
import ./belief { Belief, Sums }
import ./channel { Channel, outcome_of }
import ./coins
import ./crowd { Crowd }
import ./rows { lanes }
import ./tally { Tally }
import ./traffic { Block }

pub type Bayes { pub readonly belief: Belief, pub readonly crowd: Crowd }

pub fn Bayes.new(belief: Belief = Belief.new()) -> Bayes { Bayes { belief, crowd: Crowd.new() } }

pub fn Bayes.play(edit self, edit channel: Channel, block: Block) -> Tally {
  var tally = Tally {}
  if @can_use_ranks(channel) and not block.lowest_flips.is_empty() {
    play_full(edit @belief, edit @crowd, edit channel, block, edit tally)
  }

  while tally.slot < block.slots {
    was_success = play_busy(edit @belief, edit @crowd, edit channel, block, edit tally) else break
    play_calm(edit @belief, was_success, edit channel, block, edit tally)
  }

  tally
}

// Whether every radio is waiting, and there are too many to flip in one row.
pub fn Bayes.can_use_ranks(self, channel: Channel) -> Bool {
  @crowd.size == channel.queues.size and @crowd.size > lanes
}

// Plays for as long as every radio is waiting. New messages can't change who is, so they're queued
// only when a radio would otherwise run out.
simd fn play_full(
  edit belief: Belief,
  edit crowd: Crowd,
  edit channel: Channel,
  block: Block,
  edit tally: Tally,
) {
  simd512.enable()
  everyone = crowd.size
  var sums = Sums.new()
  while tally.slot < block.slots and crowd.size == everyone {
    slot = tally.slot
    lowest = block.lowest_flips[slot / lanes].first[slot % lanes]
    second = block.lowest_flips[slot / lanes].second[slot % lanes]
    senders = Int(lowest <= belief.limit()) + Int(second <= belief.limit())
    tally.radios_off += (everyone - belief.estimate).abs()
    sums.add_up(belief)
    tally.slot += 1
    belief.hear_while(outcome_of(senders), () => {
      if senders != 1 { return }

      radio = coins.flipper(block.keys[slot], lowest)
      if channel.queues[radio] == 1 {
        crowd.admit_through(edit channel, block.arrivals, edit tally.message, slot)
      }

      if channel.deliver(radio) { crowd.remove_if(true, radio) }
      tally.delivery_slots += slot
    })

    tally.slots_in_range += Int(sums.finds_likely(everyone))
  }

  while block.arrivals[tally.message].slot < tally.slot {
    _ = channel.arrive(block.arrivals[tally.message].radio)
    tally.message += 1
  }
}

// Plays to the block's end, or until a slot leaves everyone sure that nobody is waiting. In that
// case it returns whether that slot was a success, which the belief has yet to hear.
simd fn play_busy(
  edit belief: Belief,
  edit crowd: Crowd,
  edit channel: Channel,
  block: Block,
  edit tally: Tally,
) -> Bool? {
  simd512.enable()
  var sums = Sums.new()
  crowd.admit_through(edit channel, block.arrivals, edit tally.message, tally.slot)
  crowd.flip(block.keys[tally.slot])
  while tally.slot < block.slots {
    senders = crowd.senders(belief.limit())
    truth = crowd.size
    tally.radios_off += (truth - belief.estimate).abs()
    sums.add_up(belief)
    if senders.count == 1 {
      crowd.deliver(edit channel, crowd.radios[senders.place])
      tally.delivery_slots += tally.slot
    }

    tally.slot += 1
    if (crowd.size == 0) & belief.always_sends() {
      tally.slots_in_range += Int(sums.finds_likely(truth))
      return senders.count == 1
    }

    // The next slot's flips don't depend on the belief, so they needn't wait for it.
    crowd.admit_through(edit channel, block.arrivals, edit tally.message, tally.slot)
    belief.hear_while(outcome_of(senders.count), () => crowd.flip(block.keys[tally.slot]))
    tally.slots_in_range += Int(sums.finds_likely(truth))
  }

  none
}

// Plays until two messages arrive at once. Until then, each is sent as it arrives, and gets
// through.
simd fn play_calm(
  edit belief: Belief,
  was_success: Bool,
  edit channel: Channel,
  block: Block,
  edit tally: Tally,
) {
  simd512.enable()
  var calm = belief.calm_after(was_success), slot = tally.slot, message = tally.message
  var delivery_slots = 0, radios_off = 0, slots_in_range = 0
  while slot < block.slots {
    invariant calm.is_settled()

    arrives = block.arrivals[message].slot == slot
    if block.arrivals[message + Int(arrives)].slot == slot { break }

    radios_off += calm.estimate() ^ Int(arrives)
    slots_in_range += Int(calm.finds_likely(arrives))
    delivery_slots += slot * Int(arrives)
    proof calm.has_estimate()
    calm.hear(arrives, proof_only(calm.mind()))
    message += Int(arrives)
    slot += 1
  }

  belief = calm.belief()
  channel.pass_through(message - tally.message)
  (tally.slot, tally.message) = (slot, message)
  tally.delivery_slots += delivery_slots
  tally.radios_off += radios_off
  tally.slots_in_range += slots_in_range
}
