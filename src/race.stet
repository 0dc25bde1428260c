// Runs several rules side by side, each on its own channel, with the same arrivals.
import random
import ./channel { Channel, Radio }
import ./coins { Coins }
import ./rule { Guess, Rule }
import ./traffic { Pattern, Traffic }

pub type Entrant {
  pub readonly rule: Rule,
  pub readonly channel: Channel,
  pub readonly slots_waited: i128 = 0,  // by all messages, including those that are still queued
  pub readonly accuracy: Accuracy = Accuracy {},
}

// How a rule's guesses compared with the truth, added up over the slots.
pub data Accuracy { radios_off: i128 = 0, slots_in_range: Int = 0 }

pub type Race {
  pub readonly entrants: List<Entrant>,
  pub readonly slots: Int = 0,
  pub readonly arrived: Int = 0,
  traffic: Traffic,
  coin_rng: random.Rng,
  arrivals: List<Radio> = [],  // the latest slot's
}
  // Every method accounts for the same messages.
  claim every entrant in @entrants {
    @arrived == entrant.channel.delivered + entrant.channel.queues.sum()
  }

pub fn Race.new(pattern: Pattern, rules: [Rule], seed: Int) -> Race {
  Race {
    entrants: rules.map(rule => Entrant { rule, channel: Channel.new(pattern.radios) }),
    traffic: Traffic.new(pattern, random.stream(seed, 0)),
    coin_rng: random.stream(seed, 1),
  }
}

// A message can be sent in the slot in which it arrives.
pub fn Race.play_slot(edit self) {
  @admit_arrivals()
  coins = Coins { key: u32.wrap(@coin_rng.next()) }
  for edit entrant in @entrants { entrant.play_slot(coins) }
  @slots += 1
}

fn Race.admit_arrivals(edit self) {
  // Under every method, each radio gets the same new messages.
  claim @entrants.size == old @entrants.size
  claim every at, entrant in @entrants {
    has_gained((old @entrants)[at].channel, entrant.channel, @arrivals)
  }

  @traffic.next(edit @arrivals)
  for edit entrant in @entrants { admit(edit entrant.channel, @arrivals) }
  @arrived += @arrivals.size
}

fn admit(edit channel: Channel, arrivals: [Radio]) {
  claim has_gained(old channel, channel, arrivals)

  for radio in arrivals { channel.arrive(radio) }
}

spec fn has_gained(before: Channel, after: Channel, arrivals: [Radio]) -> Bool {
  after.arrived == before.arrived + arrivals.size
    and after.queues.size == before.queues.size
    and every radio, queue in after.queues {
      queue == before.queues[radio] + arrivals.count(other => other == radio)
    }
}

fn Entrant.play_slot(edit self, coins: Coins) {
  claim @channel.arrived == old @channel.arrived

  if @rule.guess() is some(guess) { @accuracy.add(guess, @channel.waiting.size) }
  outcome = @channel.transmit(@rule.senders(@channel.waiting, coins))
  @rule.hear(outcome, coins)
  @slots_waited += @channel.backlog()
}

fn Accuracy.add(edit self, guess: Guess, truth: Size) {
  @radios_off += (guess.estimate - truth).abs()
  if guess.range is some(range) { @slots_in_range += Int(range.low <= truth <= range.high) }
}
