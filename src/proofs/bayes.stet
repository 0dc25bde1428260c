// Why the Bayesian rule's three loops follow its ideal run.
part of bayes

// The channel has delivered what the ideal run has before the tally's slot, with the same scores.
spec fn has_played(race: BayesRace, channel: Channel, block: Block, tally: Tally) -> Bool {
  so_far = race.before(tally.slot)
  race.block == block
    and block.radios == channel.queues.size
    and tally.slot <= block.slots
    and tally.message < block.arrivals.size
    and net(channel, block.arrivals, tally.message) == ideal_net(so_far.run, block, tally.slot)
    and tally.delivery_slots == so_far.run.delivery_slots
    and tally.radios_off == so_far.radios_off
    and tally.slots_in_range == so_far.slots_in_range
}

// Everything is as the ideal run has it, before the tally's slot.
spec fn is_level(
  race: BayesRace,
  mind: Mind,
  channel: Channel,
  block: Block,
  tally: Tally,
) -> Bool {
  has_played(race, channel, block, tally)
    and is_at(block, tally.message, tally.slot)
    and mind == race.before(tally.slot).mind
}

proof fn plays_slot(race: BayesRace, slot: Int) {
  require slot >= 0

  spec last = race.before(slot)
  spec next = race.before(slot + 1)
  spec now = ideal_net(last.run, race.block, slot)
  spec later = ideal_net(next.run, race.block, slot + 1)
  spec held = now.held(race.block, slot)
  spec sending = retrying(held, key_of(race.block, slot), coins.limit(last.mind.one_in()))
  claim next.mind == last.mind.after(ideal.heard(sending))
  claim next.radios_off == last.radios_off + (waiting(held) - last.mind.estimate()).abs()
  claim next.slots_in_range == last.slots_in_range + Int(last.mind.finds_likely(waiting(held)))
  spec added = next.run.delivery_slots - last.run.delivery_slots
  claim if ideal.senders(sending) != 1 { later == now and added == 0 }
  claim every radio in 0..sending.size {
    if ideal.senders(sending) == 1 and sending[radio] {
      later == now.sent(radio) and added == progress.scored_slot(now.leftovers, radio, slot)
    }
  }

  progress.run_holds(last.run, race.block, slot)
  progress.takes_slot(last.run, race.block, slot, sending)
}

proof fn counts_lucky(held: [Int], key: u32, limit: u32, radios: Int) {
  decreases radios
  require 0 <= radios <= held.size, every queue in held { queue > 0 }
  claim ideal.senders(retrying(held, key, limit)[..radios]) == traffic.lucky(key, radios, limit)
  claim if limit == u32.max_value() { traffic.lucky(key, radios, limit) == radios }

  if radios > 0 { counts_lucky(held, key, limit, radios - 1) }
}

// When every radio is waiting, the two lowest flips say what's heard, and who gets through.
proof fn ranks_decide(held: [Int], key: u32, limit: u32, first: u32, second: u32) {
  require 2 <= held.size <= max_radios, every queue in held { queue > 0 }
  require traffic.are_lowest(first, second, key, held.size)

  spec sending = retrying(held, key, limit)
  claim min(ideal.senders(sending), 2) == Int(first <= limit) + Int(second <= limit)
  claim waiting(held) == held.size
  claim if ideal.senders(sending) == 1 and coins.flipper(key, first) returns radio {
    sending.get(radio) == true
  }

  counts_lucky(held, key, limit, held.size)
  if range_list(0, held.size).first_where(radio => coins.flip_of(key, radio) == first)
      is some(lowest) {
    unfold coins.flip_of(key, lowest)
    coins.finds_flipper(key, Radio(lowest))
  }
}

proof fn all_wait(queues: [Int]) {
  claim (waiting(queues) == queues.size) == every queue in queues { queue > 0 }
  claim (waiting(queues) == 0) == every queue in queues { queue <= 0 }
}

// With nobody waiting and everyone ready to send, a message that arrives alone gets through.
proof fn stays_calm(race: BayesRace, slot: Int, next: Int) {
  spec last = race.before(slot)

  require last.run.queues.size == race.block.radios, every queue in last.run.queues { queue == 0 }
  require progress.are_empty(last.run.leftovers)
  require 0 <= slot < race.block.slots and is_at(race.block, next, slot) and last.mind.one_in() == 1

  spec arrives = Int(race.block.arrivals[next].slot == slot)

  require race.block.arrivals[next + arrives].slot > slot

  claim race.before(slot + 1) == BayesRun {
    run: Run {
      ..last.run,
      delivered: last.run.delivered + arrives,
      delivery_slots: last.run.delivery_slots + arrives * slot,
    },
    mind: last.mind.after(calm_outcome(arrives == 1)),
    radios_off: last.radios_off + (arrives - last.mind.estimate()).abs(),
    slots_in_range: last.slots_in_range + Int(last.mind.finds_likely(arrives)),
  }

  sending = retrying(last.run.held(race.block, slot), key_of(race.block, slot), coins.limit(1))
  progress.passes_through(last.run, race.block, slot, next, sending)
}
