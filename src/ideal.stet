// The race as SPEC.md describes it: one slot at a time, with each radio deciding for itself. None
// of this is built. Each method's fast loop is proved to come out as its ideal run does.
import ./belief { Mind }
import ./channel { Channel, Outcome, max_radios }
import ./coins { Odds, flip_of }
import ./tally { Tally }
import ./traffic { Block }

// How things stand between two slots of a block.
pub spec data Run {
  queues: List<Int>,
  leftovers: List<Int>,  // how many at the front of each queue arrived in the warm-up
  delivered: Int,
  delivery_slots: Int = 0,  // the sum of the block's slots in which a scored message got through
}

pub spec fn Run.of(channel: Channel) -> Run {
  Run { queues: channel.queues, leftovers: channel.leftovers, delivered: channel.delivered }
}

pub spec fn Run.scored_backlog(self) -> Int { @queues.sum() - @leftovers.sum() }

// How many messages a radio gets in a slot. This is the same whatever the method.
pub spec fn arriving(block: Block, slot: Int, radio: Int) -> Int {
  block.arrivals.count(message => message.slot == slot and message.radio == radio)
}

// The queues as the radios decide, after the slot's arrivals.
pub spec fn Run.held(self, block: Block, slot: Int) -> List<Int> {
  opaque

  claim result.size == @queues.size
  claim every radio in 0..result.size {
    result[radio] == @queues[radio] + arriving(block, slot, radio)
  }

  range_list(0, @queues.size).map(radio => @queues[radio] + arriving(block, slot, radio))
}

// The truth that the charts show.
pub spec fn waiting(queues: [Int]) -> Int { queues.count(queue => queue > 0) }

// `sending` says for each radio whether it transmits.
pub spec fn senders(sending: [Bool]) -> Int { sending.count(sends => sends) }

pub spec fn heard(sending: [Bool]) -> Outcome {
  if senders(sending) == 0 { :empty } else if senders(sending) == 1 { :success } else { :collision }
}

// A message gets through just when it's alone in its slot, and it leaves the front of its own
// radio's queue.
pub spec fn Run.after(self, block: Block, slot: Int, sending: [Bool]) -> Run {
  opaque

  claim result.queues.size == @queues.size and result.leftovers.size == @leftovers.size

  held = @held(block, slot)
  if senders(sending) != 1 { return Run { ..self, queues: held } }

  is_leftover = any radio in 0..@leftovers.size {
    sending.get(radio) == true and @leftovers[radio] > 0
  }

  Run {
    queues: range_list(0, held.size).map(radio => held[radio] - Int(sending.get(radio) == true)),
    leftovers: range_list(0, @leftovers.size)
      .map(radio => max(@leftovers[radio] - Int(sending.get(radio) == true), 0)),
    delivered: @delivered + 1,
    delivery_slots: @delivery_slots + if is_leftover { 0 } else { slot },
  }
}

// Whether a method that has played a whole block has ended up here.
pub spec fn Run.is_reached(self, channel: Channel, tally: Tally) -> Bool {
  @queues == channel.queues
    and @leftovers == channel.leftovers
    and @delivered == channel.delivered
    and @delivery_slots == tally.delivery_slots
}

pub spec fn key_of(block: Block, slot: Int) -> u32 { block.keys.get(slot) else 0 }

// Under a retry rule, a radio sends if it has a message and its flip is at most the limit.
pub spec fn retrying(queues: [Int], key: u32, limit: u32) -> List<Bool> {
  opaque

  claim result.size == queues.size
  claim every radio in 0..result.size {
    result[radio] == (queues[radio] > 0 and flip_of(key, radio) <= limit)
  }

  range_list(0, queues.size).map(radio => queues[radio] > 0 and flip_of(key, radio) <= limit)
}

// A block under the fixed rule.
pub spec data FixedRace { start: Run, block: Block, one_in: Odds }

pub spec fn FixedRace.before(self, slot: Int) -> Run {
  opaque

  decreases slot
  claim result.queues.size == @start.queues.size

  if slot <= 0 { return @start }
  run = @before(slot - 1)
  sending = retrying(run.held(@block, slot - 1), key_of(@block, slot - 1), coins.limit(@one_in))
  run.after(@block, slot - 1, sending)
}

pub spec fn FixedRace.truth(self, slot: Int) -> Int { waiting(@before(slot).held(@block, slot)) }

pub spec fn FixedRace.radios_off(self, slots: Int) -> Int {
  decreases slots

  if slots <= 0 { 0 } else { @radios_off(slots - 1) + (@truth(slots - 1) - @one_in).abs() }
}

// A round of tree splitting. Every radio can count the groups that are left from the outcomes, and
// knows the number of its own group, which is 0 if it's in none. The highest group sends.
pub spec data Round { groups: Int, group_of: List<Int> }

pub spec fn Round.over() -> Round {
  Round { groups: 0, group_of: range_list(0, max_radios).map(_ => 0) }
}

// If the last round is over, the radios that have a message begin another.
pub spec fn Round.joined(self, queues: [Int]) -> Round {
  opaque

  claim if @groups > 0 {
    result == self
  } else {
    result.groups == 1 and result.group_of.size == max_radios and every radio in 0..max_radios {
      result.group_of[radio] == Int(radio < queues.size and queues[radio] > 0)
    }
  }

  if @groups > 0 { return self }
  Round {
    groups: 1,
    group_of: range_list(0, max_radios).map(radio => Int((queues.get(radio) else 0) > 0)),
  }
}

pub spec fn Round.sending(self) -> List<Bool> {
  opaque

  claim result.size == @group_of.size
  claim every radio in 0..result.size { result[radio] == (@group_of[radio] == @groups) }

  @group_of.map(group => group == @groups)
}

pub spec fn is_heads(key: u32, radio: Int) -> Bool { flip_of(key, radio) <= coins.limit(2) }

// After a collision, a sender that flips heads goes ahead of those that flip tails. After any other
// outcome, the group that sent is through.
pub spec fn next_group(group: Int, groups: Int, outcome: Outcome, flips_heads: Bool) -> Int {
  if group != groups { group } else if outcome is :collision { group + Int(flips_heads) } else { 0 }
}

pub spec fn Round.after(self, outcome: Outcome, key: u32) -> Round {
  opaque

  claim result.groups == @groups + if outcome is :collision { 1 } else { -1 }
  claim result.group_of.size == @group_of.size
  claim every radio in 0..@group_of.size {
    result.group_of[radio] == next_group(@group_of[radio], @groups, outcome, is_heads(key, radio))
  }

  Round {
    groups: @groups + if outcome is :collision { 1 } else { -1 },
    group_of: range_list(0, @group_of.size)
      .map(radio => next_group(@group_of[radio], @groups, outcome, is_heads(key, radio))),
  }
}

// A block under tree splitting.
pub spec data TreeRace { start: Run, block: Block, round: Round }
pub spec data TreeRun { run: Run, round: Round }

pub spec fn TreeRace.before(self, slot: Int) -> TreeRun {
  opaque

  decreases slot
  claim result.run.queues.size == @start.queues.size

  if slot <= 0 { return TreeRun { run: @start, round: @round } }
  last = @before(slot - 1)
  round = last.round.joined(last.run.held(@block, slot - 1))
  TreeRun {
    run: last.run.after(@block, slot - 1, round.sending()),
    round: round.after(heard(round.sending()), key_of(@block, slot - 1)),
  }
}

// A block under the Bayesian rule. The radios' mind is told nothing but what they hear.
pub spec data BayesRace { start: Run, block: Block, mind: Mind }
pub spec data BayesRun { run: Run, mind: Mind, radios_off: Int = 0, slots_in_range: Int = 0 }

pub spec fn BayesRace.before(self, slot: Int) -> BayesRun {
  opaque

  decreases slot
  claim result.run.queues.size == @start.queues.size

  if slot <= 0 { return BayesRun { run: @start, mind: @mind } }
  last = @before(slot - 1)
  held = last.run.held(@block, slot - 1)
  sending = retrying(held, key_of(@block, slot - 1), coins.limit(last.mind.one_in()))
  BayesRun {
    run: last.run.after(@block, slot - 1, sending),
    mind: last.mind.after(heard(sending)),
    radios_off: last.radios_off + (waiting(held) - last.mind.estimate()).abs(),
    slots_in_range: last.slots_in_range + Int(last.mind.finds_likely(waiting(held))),
  }
}
