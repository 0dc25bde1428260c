// The shared channel, and the truth that no radio can see: who is waiting, and with how much.

// This is as large a crowd as the Bayesian rule's table can describe.
pub const max_radios = 1000

pub type RadioCount = Int where 1 <= it <= max_radios

// A radio's number, from 0.
pub type Radio = u16

// Who transmitted in a slot.
pub type Senders = nobody | one(Radio) | several

// All that the radios hear of a slot.
pub type Outcome = empty | success | collision

pub type Channel {
  pub readonly queues: List<Int>,          // how many messages each radio holds
  pub readonly waiting: List<Radio> = [],  // the radios that hold any, in no particular order
  pub readonly arrived: Int = 0,
  pub readonly delivered: Int = 0,
}
  // No message is lost or made up.
  claim @arrived == @delivered + @queues.sum()
  claim every queue in @queues { queue >= 0 }

  // A radio is listed once if it holds a message, and otherwise isn't listed.
  claim every radio: Radio {
    @waiting.count(other => other == radio) == Int(radio < @queues.size and @queues[radio] > 0)
  }

pub fn Channel.new(radios: RadioCount) -> Channel {
  claim result.queues.size == radios and result.arrived == 0 and result.delivered == 0
  claim every queue in result.queues { queue == 0 }

  Channel { queues: List.filled(radios, 0) }
}

// Returns how many messages are still queued.
pub fn Channel.backlog(self) -> Int {
  claim result == @queues.sum()

  @arrived - @delivered
}

// Adds a message to a radio's queue.
pub fn Channel.arrive(edit self, radio: Radio) {
  require radio < @queues.size
  claim @arrived == old @arrived + 1 and @delivered == old @delivered
  claim @queues.size == old @queues.size
  claim every other in 0..@queues.size {
    @queues[other] == (old @queues)[other] + Int(other == radio)
  }

  if @queues[radio] == 0 { @waiting.push(radio) }
  @queues[radio] += 1
  @arrived += 1
}

// Plays one slot, and returns what everyone hears.
pub fn Channel.transmit(edit self, senders: Senders) -> Outcome {
  require if senders is :one(radio) { radio < @queues.size and @queues[radio] > 0 }
  claim (result is :empty) == (senders is :nobody)
  claim (result is :success) == (senders is :one(_))

  // A message leaves only the queue of a radio that was alone in the slot.
  claim @arrived == old @arrived and @delivered == old @delivered + Int(senders is :one(_))
  claim @queues.size == old @queues.size
  claim every other in 0..@queues.size {
    @queues[other] == (old @queues)[other] - Int(senders is :one(radio) and radio == other)
  }

  match senders {
    :nobody => :empty
    :several => :collision
    :one(radio) => {
      @queues[radio] -= 1
      @delivered += 1
      if @queues[radio] == 0 {
        at = @waiting.find(radio) else panic("a radio with a message is listed as waiting")
        _ = @waiting.swap_remove(at)
      }

      :success
    }
  }
}
