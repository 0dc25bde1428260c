// Why the fixed rule's loops follow its ideal run.
part of fixed

// The channel has delivered what the ideal run has before this slot.
spec fn has_sent(race: FixedRace, channel: Channel, tally: Tally, slot: Int) -> Bool {
  tally.message < race.block.arrivals.size
    and net(channel, race.block.arrivals, tally.message)
      == ideal_net(race.before(slot), race.block, slot)
    and tally.delivery_slots == race.before(slot).delivery_slots
}

// Everything is as the ideal run has it, before the tally's slot.
spec fn Fixed.is_level(
  self,
  race: FixedRace,
  channel: Channel,
  block: Block,
  tally: Tally,
) -> Bool {
  race.block == block
    and race.one_in == @one_in
    and tally.slot <= block.slots
    and is_at(block, tally.message, tally.slot)
    and has_sent(race, channel, tally, tally.slot)
    and tally.radios_off == race.radios_off(tally.slot)
    and @crowd.lists(channel.queues)
}

spec fn sending(race: FixedRace, queues: [Int], slot: Int) -> List<Bool> {
  retrying(queues, key_of(race.block, slot), coins.limit(race.one_in))
}

proof fn plays_slot(race: FixedRace, slot: Int) {
  require slot >= 0

  spec now = ideal_net(race.before(slot), race.block, slot)
  spec later = ideal_net(race.before(slot + 1), race.block, slot + 1)
  spec sent = sending(race, now.held(race.block, slot), slot)
  claim race.truth(slot) == waiting(now.held(race.block, slot))
  spec added = race.before(slot + 1).delivery_slots - race.before(slot).delivery_slots
  claim if ideal.senders(sent) != 1 { later == now and added == 0 }
  claim every radio in 0..sent.size {
    if ideal.senders(sent) == 1 and sent[radio] {
      later == now.sent(radio) and added == progress.scored_slot(now.leftovers, radio, slot)
    }
  }

  progress.run_holds(race.before(slot), race.block, slot)
  progress.takes_slot(race.before(slot), race.block, slot, sent)
}

// Slots in which nobody gets through leave the net as it is.
proof fn idles(race: FixedRace, from: Int, to: Int) {
  decreases to - from

  spec began = ideal_net(race.before(from), race.block, from)

  require 0 <= from <= to
  require every slot in from..to {
    ideal.senders(sending(race, began.held(race.block, slot), slot)) != 1
  }

  claim ideal_net(race.before(to), race.block, to) == began
  claim race.before(to).delivery_slots == race.before(from).delivery_slots
  claim every slot in from..to + 1 { race.truth(slot) == waiting(began.held(race.block, slot)) }

  if from < to {
    idles(race, from, to - 1)
    plays_slot(race, to - 1)
  }
}

spec fn still_wait(before: [Int], after: [Int]) -> Bool {
  before.size == after.size
    and every radio in 0..before.size { before[radio] <= 0 or after[radio] > 0 }
}

// A slot that the sieve kept, or one that's just outside those that it sifted.
spec fn kept_slot(sieve: Sieve, at: Int, slots: Int) -> Int {
  if at < 0 { -1 } else { sieve.kept().get(at) else slots }
}

proof fn skips_collisions(
  unsettled: Sieve,
  crowd: Crowd,
  queues: [Int],
  race: FixedRace,
  start: Int,
  end: Int,
) {
  require 0 <= start <= end <= race.block.slots and crowd.lists(queues)
  require unsettled.skips_collisions(
    race.block.keys[start..end],
    crowd.salts[..crowd.size],
    coins.limit(race.one_in),
  )
  claim every at in 0..unsettled.size + 1 {
    -1
        <= kept_slot(unsettled, at - 1, end - start)
        < kept_slot(unsettled, at, end - start)
        <= end - start
      and every slot in start + kept_slot(unsettled, at - 1, end - start) + 1
          ..start + kept_slot(unsettled, at, end - start) {
            ideal.senders(sending(race, queues, slot)) >= 2
          }
  }

  prove every slot in start..end {
    unsettled.kept().has(slot - start) or ideal.senders(sending(race, queues, slot)) >= 2
  } by {
    crowd.has_lucky_salts(queues, key_of(race.block, slot), coins.limit(race.one_in))
  }
}

proof fn stays_jammed(race: FixedRace, sifted: [Int], channel: Channel, tally: Tally, to: Int) {
  require tally.slot <= to
    and is_at(race.block, tally.message, tally.slot)
    and has_sent(race, channel, tally, tally.slot)
  require still_wait(sifted, channel.queues)
  require every slot in tally.slot..to { ideal.senders(sending(race, sifted, slot)) >= 2 }

  spec began = net(channel, race.block.arrivals, tally.message)
  claim has_sent(race, channel, tally, to)
  claim every slot in tally.slot..to + 1 {
    race.truth(slot) == waiting(began.held(race.block, slot))
  }

  prove every slot in tally.slot..to {
    ideal.senders(sending(race, began.held(race.block, slot), slot)) >= 2
  } by {
    progress.channel_holds(channel, race.block, tally.message, slot)
    progress.more_radios_send_more(
      sifted,
      began.held(race.block, slot),
      key_of(race.block, slot),
      coins.limit(race.one_in),
    )
  }

  idles(race, tally.slot, to)
}

// While nothing arrives or gets through, the guess is off by the same in each slot.
proof fn stays_level(race: FixedRace, channel: Channel, next: Int, from: Int, to: Int) {
  decreases to - from
  require 0 <= from <= to
    and is_behind(race.block, next, from + 1)
    and race.block.arrivals[next].slot >= to
  require waiting(channel.queues) >= race.one_in
  require every slot in from..to {
    race.truth(slot) == waiting(net(channel, race.block.arrivals, next).held(race.block, slot))
  }

  claim race.radios_off(to)
    == race.radios_off(from) + (waiting(channel.queues) - race.one_in) * (to - from)

  if from < to {
    stays_level(race, channel, next, from, to - 1)
    progress.channel_holds(channel, race.block, next, to - 1)
  }
}
