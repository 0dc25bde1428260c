// Runs several rules side by side, each on its own channel, with the same arrivals.
import random
import ./channel { Channel, Outcome, Radio }
import ./coins { Coins, Odds }
import ./rule { Guess, Rule }
import ./traffic { Pattern, Traffic }

pub type Entrant {
  pub readonly rule: Rule,
  pub readonly channel: Channel,
  pub readonly slots_waited: i128 = 0,  // by all messages, including those that are still queued
  pub readonly accuracy: Accuracy = Accuracy {},
  pub readonly samples: List<Sample> = [],
}

// One slot: how many radios were waiting as they decided, what they believed, and what came of it.
pub data Sample { slot: Int, truth: Size, guess: Guess?, outcome: Outcome }

// How a rule's guesses compared with the truth, added up over the slots.
pub data Accuracy { radios_off: i128 = 0, slots_in_range: Int = 0 }

pub type Race {
  pub readonly entrants: List<Entrant>,
  pub readonly slots: Int = 0,
  pub readonly arrived: Int = 0,
  traffic: Traffic,
  coin_rng: random.Rng,
  arrivals: List<Radio> = [],  // the latest slot's
}
  // Every method accounts for the same messages.
  claim every entrant in @entrants {
    @arrived == entrant.channel.delivered + entrant.channel.queues.sum()
  }

  // No method is credited with more than a message a slot.
  claim every entrant in @entrants { entrant.channel.delivered <= @slots }

pub fn Race.new(pattern: Pattern, rules: [Rule], seed: Int) -> Race {
  Race {
    entrants: rules.map(rule => Entrant { rule, channel: Channel.new(pattern.radios) }),
    traffic: Traffic.new(pattern, random.stream(seed, 0)),
    coin_rng: random.stream(seed, 1),
  }
}

// Plays on until this many slots have been played in all.
pub fn Race.play_until(edit self, slots: Int) {
  while @slots < slots { @play_slot() }
}

// A message can be sent in the slot in which it arrives.
pub fn Race.play_slot(edit self, is_sampled: Bool = false) {
  @admit_arrivals()
  coins = Coins { key: u32.wrap(@coin_rng.next()) }
  for edit entrant in @entrants { entrant.play_slot(@slots, coins, is_sampled) }
  @slots += 1
}

fn Race.admit_arrivals(edit self) {
  // Under every method, each radio gets the same new messages.
  claim @entrants.size == old @entrants.size
  claim every at, entrant in @entrants {
    has_gained((old @entrants)[at].channel, entrant.channel, @arrivals)
  }

  @traffic.next(edit @arrivals)
  for edit entrant in @entrants { admit(edit entrant.channel, @arrivals) }
  @arrived += @arrivals.size
}

fn admit(edit channel: Channel, arrivals: [Radio]) {
  claim has_gained(old channel, channel, arrivals)

  for radio in arrivals { channel.arrive(radio) }
}

spec fn has_gained(before: Channel, after: Channel, arrivals: [Radio]) -> Bool {
  after.arrived == before.arrived + arrivals.size
    and after.queues.size == before.queues.size
    and every radio, queue in after.queues {
      queue == before.queues[radio] + arrivals.count(other => other == radio)
    }
}

fn Entrant.play_slot(edit self, slot: Int, coins: Coins, is_sampled: Bool) {
  claim @channel.arrived == old @channel.arrived
  claim old @channel.delivered <= @channel.delivered <= old @channel.delivered + 1

  // Under a retry rule, a message gets through just when one waiting radio's coin comes up.
  claim if old @rule is :fixed(one_in) {
    (@channel.delivered > old @channel.delivered) == has_lone_sender(old @channel, coins, one_in)
  }

  claim if old @rule is :bayes(belief) {
    (@channel.delivered > old @channel.delivered)
      == has_lone_sender(old @channel, coins, belief.one_in())
  }

  truth = @channel.waiting.size
  guess = @rule.guess()
  outcome = @channel.transmit(@rule.senders(@channel.waiting, coins))
  @rule.hear(outcome, coins)

  @slots_waited += @channel.backlog()
  if guess is some(made) { @accuracy.add(made, truth) }
  if is_sampled { @samples.push(Sample { slot, truth, guess, outcome }) }
}

spec fn has_lone_sender(channel: Channel, coins: Coins, one_in: Odds) -> Bool {
  channel.waiting.count(radio => coins.comes_up(radio, one_in)) == 1
}

fn Accuracy.add(edit self, guess: Guess, truth: Size) {
  @radios_off += (guess.estimate - truth).abs()
  if guess.range is some(range) { @slots_in_range += Int(range.low <= truth <= range.high) }
}
