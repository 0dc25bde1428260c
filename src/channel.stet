// The shared channel, and the truth that no radio can see: how many messages each one holds.

// This is as large a crowd as the Bayesian rule's table can describe.
pub const max_radios = 1000

pub type RadioCount = Int where 1 <= it <= max_radios

// A radio's number, from 0.
pub type Radio = u16 where it < max_radios

// All that the radios hear of a slot.
pub type Outcome = empty | success | collision

pub inline fn outcome_of(senders: Size) -> Outcome {
  claim (result is :empty) == (senders == 0)
  claim (result is :success) == (senders == 1)

  if senders == 0 { :empty } else if senders == 1 { :success } else { :collision }
}

pub type Channel {
  pub readonly queues: List<Int>,  // how many messages each radio holds
  pub readonly arrived: Int = 0,
  pub readonly delivered: Int = 0,

  // How many messages arrived in the warm-up, once that's over. This is the method's own count, and
  // `Entrant.has_faced` checks it against the traffic's.
  pub readonly unscored: Int = 0,

  // Those of them that are still queued are the leftovers. A radio sends its oldest message first,
  // so they're at the front of their queues. Keeping their sum lets the loops skip the list.
  pub readonly leftovers: List<Int>,  // by radio
  pub readonly leftover_count: Int = 0,
}
  // No message is lost or made up.
  claim @arrived == @delivered + @queues.sum()
  claim every queue in @queues { queue >= 0 }

  // Each of the warm-up's messages is either in a queue or among the deliveries.
  claim @leftovers.size == @queues.size and @leftover_count == @leftovers.sum()
  claim every radio in 0..@queues.size { 0 <= @leftovers[radio] <= @queues[radio] }
  claim 0 <= @unscored - @leftover_count <= @delivered

pub fn Channel.new(radios: RadioCount) -> Channel {
  claim result.queues.size == radios and result.arrived == 0 and result.delivered == 0
  claim every queue in result.queues { queue == 0 }
  claim result.unscored == 0

  Channel { queues: List.filled(radios, 0), leftovers: List.filled(radios, 0) }
}

// Returns how many messages are still queued.
pub fn Channel.backlog(self) -> Int {
  claim result == @queues.sum()

  @arrived - @delivered
}

// Leaves every message so far out of the scores.
pub fn Channel.end_warm_up(edit self) {
  claim @queues == old @queues and @arrived == old @arrived and @delivered == old @delivered
  claim @unscored == @arrived and @leftovers == @queues

  @leftover_count = @backlog()
  @leftovers = @queues
  @unscored = @arrived
}

// What has become of the messages that are scored.
pub data Account { arrived: Int, delivered: Int, backlog: Int }

pub fn Channel.scored(self) -> Account {
  claim result.arrived == @arrived - @unscored
  claim result.backlog == @queues.sum() - @leftovers.sum()
  claim result.arrived == result.delivered + result.backlog

  // A method is never credited with more than it was given, or than it got through.
  claim 0 <= result.delivered <= min(result.arrived, @delivered)

  Account {
    arrived: @arrived - @unscored,
    delivered: @delivered - (@unscored - @leftover_count),
    backlog: @backlog() - @leftover_count,
  }
}

// Whether the message at the front of a radio's queue is scored.
pub inline fn Channel.is_next_scored(self, radio: Radio) -> Bool {
  require radio < @queues.size
  claim result == (@leftovers[radio] == 0)

  @leftover_count == 0 or @leftovers[radio] == 0
}

// Adds a message to a radio's queue, and returns whether it had none.
pub inline fn Channel.arrive(edit self, radio: Radio) -> Bool {
  require radio < @queues.size
  claim result == ((old @queues)[radio] == 0)
  claim @arrived == old @arrived + 1 and @delivered == old @delivered
  claim @queues.size == old @queues.size
  claim every other in 0..@queues.size {
    @queues[other] == (old @queues)[other] + Int(other == radio)
  }

  had = @queues[radio]
  @queues[radio] = had + 1
  @arrived += 1
  had == 0
}

// Takes a message from a radio that was alone in its slot, and returns whether that was its last.
pub inline fn Channel.deliver(edit self, radio: Radio) -> Bool {
  require radio < @queues.size and @queues[radio] > 0
  claim result == (@queues[radio] == 0)
  claim @arrived == old @arrived and @delivered == old @delivered + 1
  claim @queues.size == old @queues.size
  claim every other in 0..@queues.size {
    @queues[other] == (old @queues)[other] - Int(other == radio)
  }

  claim every other in 0..@queues.size {
    @leftovers[other] == max((old @leftovers)[other] - Int(other == radio), 0)
  }

  if @leftover_count > 0 {
    taken = Int(@leftovers[radio] > 0)
    @leftovers[radio] -= taken
    @leftover_count -= taken
  }

  had = @queues[radio]
  @queues[radio] = had - 1
  @delivered += 1
  had == 1
}

// Counts messages that were each alone in the slot in which they arrived, and so never waited.
pub inline fn Channel.pass_through(edit self, messages: Size) {
  claim @arrived == old @arrived + messages and @delivered == old @delivered + messages
  claim @queues == old @queues

  @arrived += messages
  @delivered += messages
}
