// The Bayesian rule: radios that expect a crowd of n each send one time in n.
import cpu/simd512
import ./belief { Belief, Mind, Sums, calm_outcome }
import ./channel { Channel, Radio, max_radios, outcome_of }
import ./coins
import ./crowd { Crowd }
import ./ideal { BayesRace, BayesRun, Run, key_of, retrying, waiting }
import ./proofs/progress { ideal_net, is_at, is_behind, net }
import ./rows { lanes }
import ./tally { Tally }
import ./traffic { Block }

part proofs/bayes

pub type Bayes { pub readonly belief: Belief, pub readonly crowd: Crowd }

pub fn Bayes.new(belief: Belief = Belief.new()) -> Bayes { Bayes { belief, crowd: Crowd.new() } }

pub fn Bayes.play(edit self, edit channel: Channel, block: Block) -> Tally {
  spec wanted = BayesRace { start: Run.of(old channel), block, mind: (old @belief).mind() }
  spec end = wanted.before(block.slots)
  proved require @crowd.lists(channel.queues) and block.radios == channel.queues.size
  claim end.run.is_reached(channel, result) and end.mind == @belief.mind()
  claim end.radios_off == result.radios_off and end.slots_in_range == result.slots_in_range
  claim channel.arrived == old channel.arrived + block.messages().size
  claim @crowd.lists(channel.queues)

  var tally = Tally {}
  race: ProofOnly<BayesRace> = proof_only(wanted)
  proof progress.starts_level(channel, block)
  if @can_use_ranks(channel) and not block.lowest_flips.is_empty() {
    play_full(edit @belief, edit @crowd, edit channel, block, edit tally, race)
  }

  while tally.slot < block.slots {
    invariant is_level(race, @belief.mind(), channel, block, tally) and @crowd.lists(channel.queues)
    invariant channel.arrived - tally.message == old channel.arrived

    was_success =
      play_busy(edit @belief, edit @crowd, edit channel, block, edit tally, race) else break
    play_calm(edit @belief, was_success, edit channel, block, edit tally, race)
  }

  proof progress.ends_level(channel, block, tally.message, end.run)
  tally
}

// Whether every radio is waiting, and there are too many to flip in one row.
pub fn Bayes.can_use_ranks(self, channel: Channel) -> Bool {
  @crowd.size == channel.queues.size and @crowd.size > lanes
}

// Plays for as long as every radio is waiting. New messages can't change who is, so they're queued
// only when a radio would otherwise run out.
simd fn play_full(
  edit belief: Belief,
  edit crowd: Crowd,
  edit channel: Channel,
  block: Block,
  edit tally: Tally,
  race: ProofOnly<BayesRace>,
) {
  proved require is_level(race, belief.mind(), channel, block, tally)
    and crowd.lists(channel.queues)
  proved require crowd.size == block.radios >= 2 and not block.lowest_flips.is_empty()
  claim is_level(race, belief.mind(), channel, block, tally) and crowd.lists(channel.queues)
  claim channel.arrived - tally.message == old channel.arrived - old tally.message

  simd512.enable()
  everyone = crowd.size
  var sums = Sums.new()
  while tally.slot < block.slots and crowd.size == everyone {
    invariant has_played(race, channel, block, tally)
      and belief.mind() == race.before(tally.slot).mind
    invariant is_behind(block, tally.message, tally.slot) and crowd.lists(channel.queues)
    invariant crowd.size == everyone or is_at(block, tally.message, tally.slot)

    slot = tally.slot
    lowest = block.lowest_flips[slot / lanes].first[slot % lanes]
    second = block.lowest_flips[slot / lanes].second[slot % lanes]
    senders = Int(lowest <= belief.limit()) + Int(second <= belief.limit())
    spec held = net(channel, block.arrivals, tally.message).held(block, slot)
    proof progress.channel_holds(channel, block, tally.message, slot)
    proof ranks_decide(held, block.keys[slot], belief.limit(), lowest, second)
    proof plays_slot(race, slot)
    tally.radios_off += (everyone - belief.estimate).abs()
    sums.add_up(belief)
    tally.slot += 1
    outcome = outcome_of(senders)
    weighed = belief.weigh(outcome)
    if senders == 1 {
      radio = coins.flipper(block.keys[slot], lowest)
      if channel.queues[radio] == 1 {
        crowd.admit_through(edit channel, block.arrivals, edit tally.message, slot)
      }

      tally.delivery_slots += slot * Int(channel.is_next_scored(radio))
      spec before = channel
      if channel.deliver(radio) { crowd.remove_if(true, radio) }
      prove channel.queues == before.queues.with_item_at(radio, before.queues[radio] - 1)
      proof progress.has_delivered(before, channel, block.arrivals, tally.message, radio)
    }

    belief.move_on(weighed, outcome)
    tally.slots_in_range += Int(sums.finds_likely(everyone))
  }

  while block.arrivals[tally.message].slot < tally.slot {
    invariant is_behind(block, tally.message, tally.slot) and crowd.lists(channel.queues)
    invariant channel.arrived - tally.message == old channel.arrived - old tally.message

    spec before = channel
    proof all_wait(channel.queues)
    _ = channel.arrive(block.arrivals[tally.message].radio)
    proof progress.has_queued(before, channel, block.arrivals, tally.message)
    tally.message += 1
  }
}

// Plays to the block's end, or until a slot leaves everyone sure that nobody is waiting. In that
// case it returns whether that slot was a success, which the belief has yet to hear.
simd fn play_busy(
  edit belief: Belief,
  edit crowd: Crowd,
  edit channel: Channel,
  block: Block,
  edit tally: Tally,
  race: ProofOnly<BayesRace>,
) -> Bool? {
  proved require is_level(race, belief.mind(), channel, block, tally)
    and crowd.lists(channel.queues)
  claim crowd.lists(channel.queues)
  claim channel.arrived - tally.message == old channel.arrived - old tally.message
  claim match result {
    none => is_level(race, belief.mind(), channel, block, tally) and tally.slot == block.slots
    some(was_success) => crowd.size == 0
      and is_level(race, belief.mind().after(calm_outcome(was_success)), channel, block, tally)
  }

  simd512.enable()
  var sums = Sums.new()
  crowd.admit_through(edit channel, block.arrivals, edit tally.message, tally.slot)
  crowd.flip(block.keys[tally.slot])
  while tally.slot < block.slots {
    invariant has_played(race, channel, block, tally)
      and belief.mind() == race.before(tally.slot).mind

    // This slot's messages are queued, and its coins are flipped, before it begins.
    invariant is_at(block, tally.message, tally.slot + 1)
    invariant crowd.lists(channel.queues) and crowd.has_flipped(block.keys[tally.slot])

    senders = crowd.senders(belief.limit())
    proof crowd.finds_senders(senders, channel.queues, block.keys[tally.slot], belief.limit())
    proof progress.channel_holds(channel, block, tally.message, tally.slot)
    proof plays_slot(race, tally.slot)
    truth = crowd.size
    tally.radios_off += (truth - belief.estimate).abs()
    sums.add_up(belief)
    if senders.count == 1 {
      spec before = channel
      radio = crowd.radios[senders.place]
      tally.delivery_slots += tally.slot * Int(channel.is_next_scored(radio))
      crowd.deliver(edit channel, radio)
      proof progress.has_delivered(before, channel, block.arrivals, tally.message, radio)
    }

    tally.slot += 1
    if (crowd.size == 0) & belief.always_sends() {
      tally.slots_in_range += Int(sums.finds_likely(truth))
      return senders.count == 1
    }

    // The next slot's flips don't depend on the belief, so they needn't wait for it.
    crowd.admit_through(edit channel, block.arrivals, edit tally.message, tally.slot)
    outcome = outcome_of(senders.count)
    weighed = belief.weigh(outcome)
    crowd.flip(block.keys[tally.slot])
    belief.move_on(weighed, outcome)
    tally.slots_in_range += Int(sums.finds_likely(truth))
  }

  none
}

// Plays until two messages arrive at once. Until then, each is sent as it arrives, and gets
// through.
simd fn play_calm(
  edit belief: Belief,
  was_success: Bool,
  edit channel: Channel,
  block: Block,
  edit tally: Tally,
  race: ProofOnly<BayesRace>,
) {
  proved require is_level(
    race,
    belief.mind().after(calm_outcome(was_success)),
    channel,
    block,
    tally,
  )
  proved require waiting(channel.queues) == 0
  claim is_level(race, belief.mind(), channel, block, tally)
    and channel.queues == old channel.queues
  claim channel.arrived - tally.message == old channel.arrived - old tally.message

  simd512.enable()
  proof progress.is_same_net(channel, block, tally.message, race.before(tally.slot).run, tally.slot)
  var calm = belief.calm_after(was_success), slot = tally.slot, message = tally.message
  var delivery_slots = 0, radios_off = 0, slots_in_range = 0
  while slot < block.slots {
    invariant calm.is_settled() and 0 <= slot <= block.slots and is_at(block, message, slot)
    invariant race.before(slot) == BayesRun {
      run: Run {
        queues: channel.queues,
        leftovers: channel.leftovers,
        delivered: channel.delivered + message - tally.message,
        delivery_slots: tally.delivery_slots + delivery_slots,
      },
      mind: calm.mind(),
      radios_off: tally.radios_off + radios_off,
      slots_in_range: tally.slots_in_range + slots_in_range,
    }

    arrives = block.arrivals[message].slot == slot
    if block.arrivals[message + Int(arrives)].slot == slot { break }

    proof calm.has_estimate()
    proof stays_calm(race, slot, message)
    radios_off += calm.estimate() ^ Int(arrives)
    slots_in_range += Int(calm.finds_likely(arrives))
    delivery_slots += slot * Int(arrives)
    calm.hear(arrives, proof_only(calm.mind()))
    message += Int(arrives)
    slot += 1
  }

  belief = calm.belief()
  channel.pass_through(message - tally.message)
  (tally.slot, tally.message) = (slot, message)
  tally.delivery_slots += delivery_slots
  tally.radios_off += radios_off
  tally.slots_in_range += slots_in_range
  proof progress.is_same_net(channel, block, message, race.before(slot).run, slot)
}
