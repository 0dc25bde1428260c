// Ties a fast loop to an ideal run. The loops queue messages earlier or later than they arrive, so
// the two are compared with the block's messages taken out of both.
import ../channel { Channel }
import ../ideal { Run, retrying, senders, waiting }
import ../traffic { Arrival, Block }

// Each queue less the block's messages that it has been given, which only a delivery changes.
pub spec data Net { queues: List<Int>, leftovers: List<Int>, delivered: Int }

pub spec fn arrived_before(block: Block, slot: Int, radio: Int) -> Int {
  block.arrivals.count(message => message.slot < slot and message.radio == radio)
}

pub spec fn messages_of(messages: [Arrival], radio: Int) -> Int {
  messages.count(message => message.radio == radio)
}

// The net of a channel that has queued the messages before the `next`.
pub spec fn net(channel: Channel, arrivals: [Arrival], next: Int) -> Net {
  opaque

  require 0 <= next <= arrivals.size
  claim result.queues.size == channel.queues.size and result.delivered == channel.delivered
  claim result.leftovers == channel.leftovers
  claim every radio in 0..channel.queues.size {
    result.queues[radio] == channel.queues[radio] - messages_of(arrivals[..next], radio)
  }

  Net {
    queues: range_list(0, channel.queues.size)
      .map(radio => channel.queues[radio] - messages_of(arrivals[..next], radio)),
    leftovers: channel.leftovers,
    delivered: channel.delivered,
  }
}

// The net of an ideal run that's about to play this slot.
pub spec fn ideal_net(run: Run, block: Block, slot: Int) -> Net {
  opaque

  claim result.queues.size == run.queues.size and result.delivered == run.delivered
  claim result.leftovers == run.leftovers
  claim every radio in 0..run.queues.size {
    result.queues[radio] == run.queues[radio] - arrived_before(block, slot, radio)
  }

  Net {
    queues: range_list(0, run.queues.size)
      .map(radio => run.queues[radio] - arrived_before(block, slot, radio)),
    leftovers: run.leftovers,
    delivered: run.delivered,
  }
}

// The queues as the radios will decide in a slot, if nothing gets through until then.
pub spec fn Net.held(self, block: Block, slot: Int) -> List<Int> {
  opaque

  claim result.size == @queues.size
  claim every radio in 0..result.size {
    result[radio] == @queues[radio] + arrived_before(block, slot + 1, radio)
  }

  range_list(0, @queues.size).map(radio => @queues[radio] + arrived_before(block, slot + 1, radio))
}

pub spec fn Net.sent(self, sender: Int) -> Net {
  opaque

  claim result.queues.size == @queues.size and result.delivered == @delivered + 1
  claim every radio in 0..@queues.size {
    result.queues[radio] == @queues[radio] - Int(radio == sender)
  }

  claim has_taken(@leftovers, result.leftovers, sender)

  Net {
    queues: range_list(0, @queues.size).map(radio => @queues[radio] - Int(radio == sender)),
    leftovers: range_list(0, @leftovers.size)
      .map(radio => max(@leftovers[radio] - Int(radio == sender), 0)),
    delivered: @delivered + 1,
  }
}

// The sender has one leftover fewer, if it had any.
pub spec fn has_taken(before: [Int], after: [Int], sender: Int) -> Bool {
  after.size == before.size and every radio in 0..before.size {
    after[radio] == max(before[radio] - Int(radio == sender), 0)
  }
}

pub spec fn has_leftover(leftovers: [Int], radio: Int) -> Bool {
  0 <= radio < leftovers.size and leftovers[radio] > 0
}

// What a radio's delivery adds to the sum of the scored messages' slots.
pub spec fn scored_slot(leftovers: [Int], sender: Int, slot: Int) -> Int {
  if has_leftover(leftovers, sender) { 0 } else { slot }
}

pub spec fn are_empty(queues: [Int]) -> Bool {
  every queue in queues { queue == 0 }
}

// No message that has been queued arrives in this slot or later.
pub spec fn is_behind(block: Block, next: Int, slot: Int) -> Bool {
  0 <= next < block.arrivals.size and (next == 0 or block.arrivals[next - 1].slot < slot)
}

// The messages that have been queued are just those that arrive before this slot.
pub spec fn is_at(block: Block, next: Int, slot: Int) -> Bool {
  is_behind(block, next, slot) and block.arrivals[next].slot >= slot
}

pub proof fn counts_agree(block: Block, next: Int, slot: Int, radio: Int) {
  require is_behind(block, next, slot)
  claim messages_of(block.arrivals[..next], radio) <= arrived_before(block, slot, radio)
  claim if is_at(block, next, slot) {
    messages_of(block.arrivals[..next], radio) == arrived_before(block, slot, radio)
  }

  (queued, rest) = (block.arrivals[..next], block.arrivals[next..])
  prove every message in queued { message.slot < slot }
}

pub proof fn starts_level(channel: Channel, block: Block) {
  claim net(channel, block.arrivals, 0) == ideal_net(Run.of(channel), block, 0)
}

pub proof fn ends_level(channel: Channel, block: Block, next: Int, run: Run) {
  require is_at(block, next, block.slots) or next == block.arrivals.size - 1
  require net(channel, block.arrivals, next) == ideal_net(run, block, block.slots)
  claim channel.queues == run.queues and channel.delivered == run.delivered
  claim channel.leftovers == run.leftovers
  claim next == block.arrivals.size - 1
}

// A channel's queues are the true ones, or shorter if it has messages still to queue.
pub proof fn channel_holds(channel: Channel, block: Block, next: Int, slot: Int) {
  require is_behind(block, next, slot + 1)

  spec held = net(channel, block.arrivals, next).held(block, slot)
  claim every radio in 0..held.size { channel.queues[radio] <= held[radio] }
  claim if is_at(block, next, slot + 1) { channel.queues == held }

  prove every radio in 0..held.size {
    channel.queues[radio] <= held[radio]
      and (not is_at(block, next, slot + 1) or channel.queues[radio] == held[radio])
  } by {
    counts_agree(block, next, slot + 1, radio)
  }
}

pub proof fn run_holds(run: Run, block: Block, slot: Int) {
  claim run.held(block, slot) == ideal_net(run, block, slot).held(block, slot)
}

pub proof fn takes_slot(run: Run, block: Block, slot: Int, sending: [Bool]) {
  spec later = run.after(block, slot, sending)
  claim if senders(sending) != 1 {
    ideal_net(later, block, slot + 1) == ideal_net(run, block, slot)
      and later.delivery_slots == run.delivery_slots
  }

  claim every radio in 0..sending.size {
    if senders(sending) == 1 and sending[radio] {
      ideal_net(later, block, slot + 1) == ideal_net(run, block, slot).sent(radio)
        and later.delivery_slots == run.delivery_slots + scored_slot(run.leftovers, radio, slot)
    }
  } by {
    if sending[radio] { is_alone(sending, radio) }
  }
}

pub proof fn is_alone(sending: [Bool], sender: Int) {
  require sending.get(sender) == true
  claim (senders(sending) == 1)
    == every radio in 0..sending.size { sending[radio] == (radio == sender) }
}

pub proof fn has_queued(before: Channel, after: Channel, arrivals: [Arrival], next: Int) {
  require 0 <= next < arrivals.size
  require after.queues.size == before.queues.size and after.delivered == before.delivered
  require after.leftovers == before.leftovers
  require every radio in 0..after.queues.size {
    after.queues[radio] == before.queues[radio] + Int(radio == arrivals[next].radio)
  }

  claim net(after, arrivals, next + 1) == net(before, arrivals, next)
}

pub proof fn has_delivered(
  before: Channel,
  after: Channel,
  arrivals: [Arrival],
  next: Int,
  sender: Int,
) {
  require 0 <= next <= arrivals.size
  require after.queues.size == before.queues.size and after.delivered == before.delivered + 1
  require has_taken(before.leftovers, after.leftovers, sender)
  require every radio in 0..after.queues.size {
    after.queues[radio] == before.queues[radio] - Int(radio == sender)
  }

  claim net(after, arrivals, next) == net(before, arrivals, next).sent(sender)
}

// Newcomers can't undo a collision.
pub proof fn more_radios_send_more(fewer: [Int], more: [Int], key: u32, limit: u32) {
  decreases more.size
  require fewer.size == more.size,
    every radio in 0..more.size { fewer[radio] <= 0 or more[radio] > 0 }
  claim senders(retrying(fewer, key, limit)) <= senders(retrying(more, key, limit))
}

// A channel that has queued just the messages before a slot can be compared with a run directly.
pub proof fn is_same_net(channel: Channel, block: Block, next: Int, run: Run, slot: Int) {
  require is_at(block, next, slot)
  claim (net(channel, block.arrivals, next) == ideal_net(run, block, slot))
    == (channel.queues == run.queues
      and channel.leftovers == run.leftovers
      and channel.delivered == run.delivered)

  prove every radio in 0..run.queues.size {
    messages_of(block.arrivals[..next], radio) == arrived_before(block, slot, radio)
  } by {
    counts_agree(block, next, slot, radio)
  }
}

// If nobody is waiting, and all who have a message send it, one that arrives alone gets through.
pub proof fn passes_through(run: Run, block: Block, slot: Int, next: Int, sending: [Bool]) {
  require run.queues.size == block.radios, are_empty(run.queues), are_empty(run.leftovers)
  require slot < block.slots and is_at(block, next, slot)

  spec arrives = Int(block.arrivals[next].slot == slot)
  spec held = run.held(block, slot)

  require block.arrivals[next + arrives].slot > slot
  require sending.size >= held.size,
    every radio in 0..sending.size { sending[radio] == (radio < held.size and held[radio] > 0) }

  claim waiting(held) == arrives and senders(sending) == arrives
  claim run.after(block, slot, sending) == Run {
    ..run,
    delivered: run.delivered + arrives,
    delivery_slots: run.delivery_slots + arrives * slot,
  }

  sender = block.arrivals[next].radio

  prove held == run.queues.with_item_at(sender, arrives)
}
