// A rule on a channel of its own, and the record of how it has done.
import ./channel { Channel, Outcome, Radio, RadioCount, outcome_of }
import ./coins { Coins }
import ./ideal { Run }
import ./proofs/listing
import ./rule { Guess, Ideal, Rule }
import ./scorecard { Scorecard }
import ./traffic { Block, Traffic }

part checkpoint

pub type Entrant {
  pub readonly rule: Rule,
  pub readonly channel: Channel,
  pub readonly slot: Int = 0,  // the next to be played
  pub readonly scorecard: Scorecard = Scorecard {},
  pub readonly samples: List<Sample> = [],
}
  // A radio is listed as waiting just when it holds a message.
  claim @rule.lists(@channel.queues)

// One slot: how many radios were waiting as they decided, what they believed, and what came of it.
pub data Sample { slot: Int, truth: Size, guess: Guess?, outcome: Outcome }

// Whether it shows a block's first slot as it's played.
pub spec fn Sample.shows(self, played: Ideal) -> Bool {
  @slot == played.block.first_slot
    and @truth == ideal.waiting(played.held(0))
    and played.rule.believes(@guess)
    and @outcome == ideal.heard(played.sending(0))
}

// What the warm-up left to the scored slots: "Queued as it ended" and "Delivered since".
pub data Carryover { queued: Int = 0, delivered: Int = 0 }

// Each message that the warm-up left is either through by now, or still one of the leftovers.
pub fn Entrant.carryover(self) -> Carryover {
  delivered = @scorecard.leftovers_delivered
  Carryover { queued: delivered + @channel.leftover_count, delivered }
}

// Its Delivered plus its "Delivered since".
spec fn Entrant.work_shown(self) -> Int { @channel.scored().delivered + @carryover().delivered }

pub fn Entrant.new(take rule: Rule, radios: RadioCount) -> Entrant {
  require rule.is_idle()

  Entrant { rule, channel: Channel.new(radios) }
}

// Plays a block, and takes a sample of its first slot if asked to. A message can be sent in the
// slot in which it arrives. The race's first `warm_up` slots aren't scored.
pub fn Entrant.play(edit self, block: Block, is_sampled: Bool = false, warm_up: Int = 0) {
  spec wanted = Ideal { rule: old @rule, start: Run.of(old @channel), block }
  require block.radios == @channel.queues.size and block.first_slot == @slot
  require warm_up <= @slot or warm_up >= @slot + block.slots
  require warm_up <= @slot or (@channel.unscored == 0 and @scorecard == Scorecard {})
  claim @slot == old @slot + block.slots

  // No radio peeks: the block comes out as it would among separate radios.
  claim @channel.queues == wanted.before(block.slots).queues and wanted.leaves(@rule)
  claim @channel.delivered == wanted.before(block.slots).delivered

  // Under any method, a queue gains its radio's messages, and loses one whenever it alone sends.
  claim every radio in 0..block.radios {
    @channel.queues[radio]
      == (old @channel.queues)[radio]
        + block.messages().count(message => message.radio == radio)
        - wanted.successes(radio, block.slots)
  }

  // The messages that are left out are those that have come by the warm-up's end, and they're the
  // first that their radios get through.
  claim if @slot == warm_up and block.slots > 0 {
    @channel.unscored == @channel.arrived and @channel.leftovers == @channel.queues
  } else {
    @channel.unscored == old @channel.unscored and every radio in 0..block.radios {
      @channel.leftovers[radio]
        == max((old @channel.leftovers)[radio] - wanted.successes(radio, block.slots), 0)
    }
  }

  // What's left from the warm-up is the backlog as it ends. From then on, each message that gets
  // through counts just once: as a scored one, or as one of those.
  claim if @slot == warm_up and block.slots > 0 {
    @carryover() == Carryover { queued: @channel.backlog() } and @channel.scored().delivered == 0
  } else {
    @carryover().queued == (old self).carryover().queued
      and @work_shown() - (old self).work_shown() == @channel.delivered - old @channel.delivered
  }

  // Every message is accounted for, and at most one gets through in a slot.
  claim @channel.arrived == old @channel.arrived + block.messages().size
  claim old @channel.delivered <= @channel.delivered <= old @channel.delivered + block.slots

  // The scores are those of the real beliefs, the real crowd and the real waits, in every slot
  // after the warm-up.
  claim if block.first_slot >= warm_up {
    @scorecard.radios_off == old @scorecard.radios_off + wanted.scores().0
      and @scorecard.slots_in_range == old @scorecard.slots_in_range + wanted.scores().1
      and @scorecard.slots_waited == old @scorecard.slots_waited + wanted.slots_waited(block.slots)
  } else {
    @scorecard == old @scorecard
  }

  // A sample shows the real belief, the real crowd and what's really heard.
  claim if is_sampled {
    @samples.last() is some(sample) and @samples == old @samples + [sample] and sample.shows(wanted)
  } else {
    @samples == old @samples
  }

  proof wanted.ends()
  if is_sampled { @samples.push(@sample(block)) }
  had_leftovers = @channel.leftover_count
  tally = @rule.play(edit @channel, block)
  @slot += block.slots
  if block.first_slot < warm_up {
    // There are no leftovers yet, so this block leaves the carryover as it was.
    prove every left in @channel.leftovers { left >= 0 }
    prove @channel.leftover_count == 0 and had_leftovers == 0
    if @slot == warm_up { @channel.end_warm_up() }
    return
  }

  // A message waits from its arrival or the block's start, to its delivery or the block's end.
  ends = tally.delivery_slots + i128(@channel.scored().backlog) * block.slots
  @scorecard.slots_waited += ends - block.arrival_slots
  @scorecard.radios_off += tally.radios_off
  @scorecard.slots_in_range += tally.slots_in_range
  @scorecard.leftovers_delivered += had_leftovers - @channel.leftover_count
}

// Works out a block's first slot, without playing it.
fn Entrant.sample(self, block: Block) -> Sample {
  spec wanted = Ideal { rule: @rule, start: Run.of(@channel), block }
  claim result.shows(wanted)

  var is_waiting = @channel.queues.map(queue => queue > 0), waiting = List<Radio>()
  for at, message in block.messages() {
    invariant every radio in 0..is_waiting.size {
      gained = block.arrivals[..at].count(each => each.slot == 0 and each.radio == radio)
      is_waiting[radio] == (@channel.queues[radio] + gained > 0)
    }

    if message.slot == 0 { is_waiting[message.radio] = true }
  }

  proof wanted.begins()
  for radio, waits in is_waiting {
    invariant listing.names_waiting(waiting, wanted.held(0)[..radio])

    if waits { waiting.push(Radio(radio)) }
  }

  proof listing.counts_waiting(waiting, wanted.held(0))
  Sample {
    slot: block.first_slot,
    truth: waiting.size,
    guess: @rule.guess(),
    outcome: outcome_of(
      @rule.count_senders(waiting, Coins { key: block.keys[0] }, proof_only(wanted))
    ),
  }
}

// Whether it has played every slot that this traffic has dealt, and counted every message.
pub fn Entrant.has_faced(self, traffic: Traffic) -> Bool {
  @slot == traffic.slot
    and @channel.arrived == traffic.arrived
    and @channel.unscored == traffic.unscored
}

// Whether it would now play faster if blocks had their flips ranked.
pub fn Entrant.wants_ranks(self) -> Bool {
  @rule is :bayes(bayes) and bayes.can_use_ranks(@channel)
}
