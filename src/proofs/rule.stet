// What's true of every method's ideal run.
part of rule

proof fn Ideal.takes_step(self, slot: Int) {
  require slot >= 0
  claim @before(slot + 1) == @before(slot).after(@block, slot, @sending(slot))
}

pub proof fn Ideal.begins(self) {
  claim @before(0) == @start
  claim if @rule is :tree(tree) { @tree_race(tree).before(0).round == tree.round() }
  claim if @rule is :bayes(bayes) { @bayes_race(bayes).before(0).mind == bayes.belief.mind() }
}

pub spec fn Ideal.is_valid(self) -> Bool {
  @rule.lists(@start.queues)
    and @start.queues.size == @block.radios
    and @start.delivery_slots == 0
    and @start.leftovers.size == @block.radios
    and (every left in @start.leftovers { left >= 0 })
    and every queue in @start.queues { queue >= 0 }
}

// Only radios that have a message are in a group.
spec fn have_messages(round: Round, queues: [Int]) -> Bool {
  round.groups >= 0 and round.group_of.size == max_radios and every radio in 0..max_radios {
    round.group_of[radio] <= 0 or (radio < queues.size and queues[radio] > 0)
  }
}

proof fn Ideal.stays_valid(self, slot: Int) {
  decreases slot
  require @is_valid() and slot >= 0
  claim every queue in @before(slot).queues { queue >= 0 }
  claim @before(slot).leftovers.size == @block.radios
  claim every left in @before(slot).leftovers { left >= 0 }
  claim if @rule is :tree(tree) {
    have_messages(@tree_race(tree).before(slot).round, @before(slot).queues)
  }

  claim are_held(@sending(slot), @held(slot))

  if slot == 0 {} else {
    @stays_valid(slot - 1)
    @takes_step(slot - 1)
  }
}

spec fn are_held(sending: [Bool], held: [Int]) -> Bool {
  every radio in 0..sending.size {
    not sending[radio] or (radio < held.size and held[radio] > 0)
  }
}

// How many of these messages arrive in a slot, for the radios before this one.
spec fn arriving_below(messages: [Arrival], slot: Int, radios: Int) -> Int {
  messages.count(message => message.slot == slot and message.radio < radios)
}

proof fn adds_arrivals(run: Run, block: Block, slot: Int, radios: Int) {
  decreases radios
  require 0 <= radios <= run.queues.size
  claim run.held(block, slot)[..radios].sum()
    == run.queues[..radios].sum() + arriving_below(block.arrivals, slot, radios)

  if radios > 0 { adds_arrivals(run, block, slot, radios - 1) }
}

proof fn changes_backlog(run: Run, block: Block, slot: Int, sending: [Bool]) {
  spec later = run.after(block, slot, sending)
  spec through = later.delivered - run.delivered
  spec scored = through - (run.leftovers.sum() - later.leftovers.sum())

  require run.queues.size == block.radios and are_held(sending, run.held(block, slot))
  require run.leftovers.size == block.radios, every left in run.leftovers { left >= 0 }

  claim 0 <= scored <= through <= 1 and later.delivery_slots == run.delivery_slots + scored * slot
  claim later.queues.sum() + through
    == run.queues.sum() + block.arrivals.count(message => message.slot == slot)

  adds_arrivals(run, block, slot, block.radios)
  if ideal.senders(sending) == 1 and sending.find_where(sends => sends) is some(sender) {
    progress.is_alone(sending, sender)
    prove later.queues
      == run.held(block, slot).with_item_at(sender, run.held(block, slot)[sender] - 1)
    prove later.leftovers == run.leftovers.with_item_at(sender, max(run.leftovers[sender] - 1, 0))
  }
}

// The sum of the slots of the messages that arrive before this one.
spec fn slots_before(messages: [Arrival], slot: Int) -> Int {
  messages.sum(message => if message.slot < slot { message.slot } else { 0 })
}

proof fn adds_slots(messages: [Arrival], slot: Int) {
  decreases messages.size
  claim slots_before(messages, slot + 1)
    == slots_before(messages, slot) + slot * messages.count(message => message.slot == slot)

  if messages.size > 0 { adds_slots(messages[..messages.size - 1], slot) }
}

proof fn Ideal.adds_up(self, slots: Int) {
  decreases slots
  require @is_valid() and slots >= 0

  spec end = @before(slots)
  claim 0 <= end.delivered - @start.delivered <= slots
  claim @slots_waited(slots)
    == end.delivery_slots + end.scored_backlog() * slots - slots_before(@block.arrivals, slots)

  if slots == 0 {} else {
    @adds_up(slots - 1)
    @stays_valid(slots - 1)
    @takes_step(slots - 1)
    changes_backlog(@before(slots - 1), @block, slots - 1, @sending(slots - 1))
    adds_slots(@block.arrivals, slots - 1)
  }
}

proof fn changes_queue(run: Run, block: Block, slot: Int, sending: [Bool], radio: Int) {
  require 0 <= radio < run.queues.size == run.leftovers.size and run.leftovers[radio] >= 0

  spec later = run.after(block, slot, sending)
  spec sent = Int(
    radio < sending.size and every other in 0..sending.size { sending[other] == (other == radio) }
  )
  claim later.queues[radio] == run.queues[radio] + ideal.arriving(block, slot, radio) - sent
  claim later.leftovers[radio] == max(run.leftovers[radio] - sent, 0)
}

proof fn Ideal.counts_radio(self, slots: Int, radio: Int) {
  decreases slots
  require 0 <= radio < @start.queues.size and slots >= 0
  require @start.leftovers.size == @start.queues.size and @start.leftovers[radio] >= 0
  claim @before(slots).leftovers.size == @start.leftovers.size
    and @before(slots).leftovers[radio]
      == max(@start.leftovers[radio] - @successes(radio, slots), 0)
  claim @before(slots).queues[radio] + @successes(radio, slots)
    == @start.queues[radio] + progress.arrived_before(@block, slots, radio)

  if slots == 0 {} else {
    @counts_radio(slots - 1, radio)
    @takes_step(slots - 1)
    changes_queue(@before(slots - 1), @block, slots - 1, @sending(slots - 1), radio)
  }
}

pub proof fn Ideal.ends(self) {
  require @is_valid()

  spec end = @before(@block.slots)
  claim 0 <= end.delivered - @start.delivered <= @block.slots
  claim @slots_waited(@block.slots)
    == end.delivery_slots + end.scored_backlog() * @block.slots - @block.arrival_slots
  claim every radio in 0..@block.radios {
    end.queues[radio] + @successes(radio, @block.slots)
        == @start.queues[radio] + @block.messages().count(message => message.radio == radio)
      and end.leftovers.get(radio)
        == max(@start.leftovers[radio] - @successes(radio, @block.slots), 0)
  } by {
    @counts_radio(@block.slots, radio)
    progress.counts_agree(@block, @block.arrivals.size - 1, @block.slots, radio)
  }

  @adds_up(@block.slots)
}

// A warm-up changes only what's scored. Whichever messages are left out, the same radios wait and
// send in every slot, and they end up with the same round or belief.
pub proof fn Ideal.ignores_warm_up(self, leftovers: List<Int>, slot: Int) {
  decreases slot
  require slot >= 0

  spec other = Ideal { ..self, start: Run { ..@start, leftovers } }
  claim other.before(slot).queues == @before(slot).queues
  claim other.before(slot).delivered == @before(slot).delivered
  claim other.held(slot) == @held(slot) and other.sending(slot) == @sending(slot)
  claim if @rule is :tree(tree) {
    other.tree_race(tree).before(slot).round == @tree_race(tree).before(slot).round
  }

  claim if @rule is :bayes(bayes) {
    other.bayes_race(bayes).before(slot).mind == @bayes_race(bayes).before(slot).mind
  }

  if slot == 0 {
    @begins()
    other.begins()
  } else {
    @ignores_warm_up(leftovers, slot - 1)
    @takes_step(slot - 1)
    other.takes_step(slot - 1)
  }
}

proof fn counts_retrying(waiting: [Radio], held: [Int], key: u32, one_in: Odds) {
  require listing.names_waiting(waiting, held)
  claim waiting.count(radio => Coins { key }.comes_up(radio, one_in))
    == ideal.senders(retrying(held, key, coins.limit(one_in)))

  by_place = waiting.map(radio => Coins { key }.comes_up(radio, one_in))

  listing.counts_agree(waiting, by_place, retrying(held, key, coins.limit(one_in)))
}

proof fn Ideal.counts_first_senders(self, waiting: [Radio]) {
  require @rule.lists(@start.queues) and listing.names_waiting(waiting, @held(0))

  spec flips = Coins { key: key_of(@block, 0) }
  spec senders = ideal.senders(@sending(0))
  claim match @rule {
    :fixed(fixed) => senders == waiting.count(radio => flips.comes_up(radio, fixed.one_in))
    :tree(tree) => senders
      == if tree.round().groups == 0 { waiting.size } else { ideal.senders(tree.round().sending()) }
    :bayes(bayes) =>
      senders == waiting.count(radio => flips.comes_up(radio, bayes.belief.mind().one_in()))
  }

  @begins()
  if @rule is :fixed(fixed) { counts_retrying(waiting, @held(0), flips.key, fixed.one_in) }

  if @rule is :tree(tree) and tree.round().groups == 0 {
    listing.counts_agree(waiting, waiting.map(_ => true), @sending(0))
  }
}
