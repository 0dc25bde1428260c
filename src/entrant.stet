// A rule on a channel of its own, and the record of how it has done.
import ./channel { Channel, Outcome, RadioCount }
import ./coins { Coins, Odds }
import ./rule { Guess, Rule }
import ./traffic { Block }

pub type Entrant {
  pub readonly rule: Rule,
  pub readonly channel: Channel,
  pub readonly slots_waited: i128 = 0,  // by all messages, including those that are still queued
  pub readonly accuracy: Accuracy = Accuracy {},
  pub readonly samples: List<Sample> = [],
}

// One slot: how many radios were waiting as they decided, what they believed, and what came of it.
pub data Sample { slot: Int, truth: Size, guess: Guess?, outcome: Outcome }

// How a rule's guesses compared with the truth, added up over the slots.
pub data Accuracy { radios_off: i128 = 0, slots_in_range: Int = 0 }

pub fn Entrant.new(take rule: Rule, radios: RadioCount) -> Entrant {
  Entrant { rule, channel: Channel.new(radios) }
}

// Plays a block, and takes a sample of its first slot if asked to. A message can be sent in the
// slot in which it arrives.
pub fn Entrant.play(edit self, block: Block, is_sampled: Bool = false) {
  // Every message is accounted for, and at most one gets through in a slot.
  tested claim @channel.arrived == old @channel.arrived + block.arrivals.size
  tested claim @channel.delivered <= old @channel.delivered + block.slots()

  for slot, key in block.keys {
    for arrival in block.arrivals_in(slot) { @channel.arrive(arrival.radio) }
    @play_slot(block.first_slot + slot, Coins { key }, is_sampled and slot == 0)
  }
}

simd fn Entrant.play_slot(edit self, slot: Int, coins: Coins, is_sampled: Bool) {
  claim @channel.arrived == old @channel.arrived
  claim old @channel.delivered <= @channel.delivered <= old @channel.delivered + 1

  // Under a retry rule, a message gets through just when one waiting radio's coin comes up.
  claim if old @rule is :fixed(one_in) {
    (@channel.delivered > old @channel.delivered) == has_lone_sender(old @channel, coins, one_in)
  }

  claim if old @rule is :bayes(belief) {
    (@channel.delivered > old @channel.delivered)
      == has_lone_sender(old @channel, coins, belief.one_in())
  }

  truth = @channel.waiting.size
  guess = if is_sampled { @rule.guess() } else { none }
  @accuracy.add(@rule, truth)
  outcome = @channel.transmit(@rule.senders(@channel.waiting, coins))
  @rule.hear(outcome, coins)

  @slots_waited += @channel.backlog()
  if is_sampled { @samples.push(Sample { slot, truth, guess, outcome }) }
}

spec fn has_lone_sender(channel: Channel, coins: Coins, one_in: Odds) -> Bool {
  channel.waiting.count(radio => coins.comes_up(radio, one_in)) == 1
}

inline fn Accuracy.add(edit self, rule: Rule, truth: Size) {
  match rule {
    :fixed(one_in) => @radios_off += (Int(one_in) - truth).abs()
    :tree(_) => {}
    :bayes(belief) => {
      @radios_off += (belief.estimate - truth).abs()
      @slots_in_range += Int(belief.finds_likely(truth))
    }
  }
}
