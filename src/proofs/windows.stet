// Why a window's sums of marks say what happens in each of its slots.
part of fixed

spec fn mark_of(place: Int, flip: Int, limit: u32) -> Int {
  if flip > limit { waits } else { waits + sends + place }
}

spec fn radio_mark(crowd: Crowd, radio: Int, key: u32, limit: u32) -> Int {
  mark_of(crowd.place_of(radio), flip_of(key, radio), limit)
}

// Each radio's mark in a slot.
spec fn all_marks(crowd: Crowd, held: [Int], key: u32, limit: u32) -> List<Int> {
  opaque

  claim result.size == held.size
  claim every radio in 0..held.size {
    result[radio] == if held[radio] > 0 { radio_mark(crowd, radio, key, limit) } else { 0 }
  }

  range_list(0, held.size)
    .map(radio => if held[radio] > 0 { radio_mark(crowd, radio, key, limit) } else { 0 })
}

spec fn is_success(sum: u32) -> Bool { sum & (waits - sends) == sends }

// No part of a sum runs into the next.
proof fn splits_marks(crowd: Crowd, held: [Int], key: u32, limit: u32, radios: Int) {
  decreases radios
  require 0 <= radios <= held.size
  require every radio in 0..held.size { held[radio] <= 0 or crowd.has(radio) }

  spec sent = retrying(held, key, limit)
  spec count = ideal.senders(sent[..radios])
  spec places = all_marks(crowd, held, key, limit)[..radios].sum()
    - waits * waiting(held[..radios])
    - sends * count
  claim 0 <= places <= (max_radios - 1) * count
  claim if count == 1 {
    places < crowd.size and sent.get(crowd.radios[places]) == true
  }

  if radios > 0 { splits_marks(crowd, held, key, limit, radios - 1) }
}

proof fn reads_marks(crowd: Crowd, held: [Int], key: u32, limit: u32) {
  require held.size <= max_radios,
    every radio in 0..held.size { held[radio] <= 0 or crowd.has(radio) }

  spec sent = retrying(held, key, limit)
  spec sum = all_marks(crowd, held, key, limit).sum()
  claim 0 <= sum <= u32.max_value() and sum / waits == waiting(held)
  claim (sum % waits / sends == 1) == (ideal.senders(sent) == 1)
  claim if ideal.senders(sent) == 1 {
    sum % sends < crowd.size and sent.get(crowd.radios[sum % sends]) == true
  }

  splits_marks(crowd, held, key, limit, held.size)
}

proof fn one_mark_differs(before: [Int], after: [Int], radio: Int) {
  require before.size == after.size and 0 <= radio < after.size
  require every other in 0..after.size { other == radio or before[other] == after[other] }
  claim after.sum() == before.sum() - before[radio] + after[radio]
}

// How many of a radio's messages arrive after a slot.
spec fn late(messages: [Arrival], slot: Int, radio: Int) -> Int {
  messages.count(message => message.slot > slot and message.radio == radio)
}

proof fn late_falls(messages: [Arrival], slot: Int, radio: Int) {
  claim late(messages, slot, radio) <= progress.messages_of(messages, radio) <= messages.size
  claim every later in slot..slot + 1 + lanes {
    late(messages, later, radio) <= late(messages, slot, radio)
  }
}

proof fn splits_late(messages: [Arrival], at: Int, radio: Int) {
  require traffic.in_order(messages, 0, traffic.max_block_slots) and 0 <= at <= messages.size

  spec rest = progress.messages_of(messages[at..], radio)
  claim every slot: Int {
    (if at == 0 or messages[at - 1].slot <= slot { late(messages, slot, radio) <= rest })
      and if at == messages.size or messages[at].slot > slot { late(messages, slot, radio) >= rest }
  }
}

// The queues without the messages that were queued early for this slot.
spec fn as_of(queues: [Int], messages: [Arrival], slot: Int) -> List<Int> {
  opaque

  claim result.size == queues.size
  claim every radio in 0..queues.size {
    result[radio] == queues[radio] - late(messages, slot, radio)
  }

  range_list(0, queues.size).map(radio => queues[radio] - late(messages, slot, radio))
}

// Each lane from this one on has the sum of its slot's marks, if nothing gets through until then.
spec fn are_marked(
  sums: Row,
  from: Int,
  crowd: Crowd,
  queues: [Int],
  messages: [Arrival],
  block: Block,
  start: Int,
  limit: u32,
) -> Bool {
  every k in 0..lanes {
    k < from
      or sums[k]
        == all_marks(crowd, as_of(queues, messages, start + k), key_of(block, start + k), limit)
          .sum()
  }
}

spec fn has_noted(latest_arrival: [u16], messages: [Arrival], end: Int) -> Bool {
  every message in messages {
    message.radio < latest_arrival.size and message.slot <= latest_arrival[message.radio] < end
  }
}

spec fn has_queued(queues: [Int], messages: [Arrival]) -> Bool {
  every radio in 0..queues.size { progress.messages_of(messages, radio) <= queues[radio] }
}

// What the radios before a place add to a sum, beyond `waits`.
spec fn sent_marks(crowd: Crowd, places: Int, key: u32, limit: u32) -> Int {
  claim 0 <= result <= 2 * sends * max(places, 0)

  if places <= 0 or places > crowd.size { return 0 }
  mark = mark_of(places - 1, coins.flip(key, crowd.salts[places - 1]), limit)
  sent_marks(crowd, places - 1, key, limit) + mark - waits
}

proof fn marks_crowd(sums: Row, crowd: Crowd, queues: [Int], block: Block, start: Int, limit: u32) {
  require crowd.lists(queues)
  require every k in 0..lanes {
    sums[k] == waits * crowd.size + sent_marks(crowd, crowd.size, key_of(block, start + k), limit)
  }

  claim are_marked(sums, 0, crowd, queues, [], block, start, limit)

  prove every k in 0..lanes {
    sums[k] == all_marks(crowd, as_of(queues, [], start + k), key_of(block, start + k), limit).sum()
  } by {
    prove as_of(queues, [], start + k) == queues
    marks_by_place(crowd, queues, key_of(block, start + k), limit)
  }
}

proof fn marks_by_place(crowd: Crowd, queues: [Int], key: u32, limit: u32) {
  require crowd.lists(queues)
  claim all_marks(crowd, queues, key, limit).sum()
    == waits * crowd.size + sent_marks(crowd, crowd.size, key, limit)

  by_place = crowd.radios[..crowd.size].map(radio => radio_mark(crowd, radio, key, limit))
  prove every place in 0..crowd.size {
    by_place[place] == mark_of(place, coins.flip(key, crowd.salts[place]), limit)
  }

  prove every places in 0..crowd.size + 1 {
    by_place[..places].sum() == waits * places + sent_marks(crowd, places, key, limit)
  }

  listing.sums_agree(crowd.radios[..crowd.size], by_place, all_marks(crowd, queues, key, limit))
}

// A newcomer's marks are added from its message's slot on, and every other radio keeps its place.
spec fn gains_marks(
  sums_before: Row,
  crowd_before: Crowd,
  sums: Row,
  crowd: Crowd,
  queues_before: [Int],
  message: Arrival,
  block: Block,
  start: Int,
  limit: u32,
) -> Bool {
  is_new = queues_before.get(message.radio) == 0
  (every radio in 0..queues_before.size {
    queues_before[radio] <= 0 or crowd.place_of(radio) == crowd_before.place_of(radio)
  })
    and (every radio in 0..queues_before.size {
      (queues_before[radio] <= 0 and radio != message.radio) or crowd.has(radio)
    })
    and every k in 0..lanes {
      sums[k]
        == if is_new and start + k >= message.slot {
          (sums_before[k] + radio_mark(crowd, message.radio, key_of(block, start + k), limit))
            % (1 << 32)
        } else {
          sums_before[k]
        }
    }
}

proof fn marks_message(
  sums_before: Row,
  crowd_before: Crowd,
  queues_before: [Int],
  earlier: [Arrival],
  sums: Row,
  crowd: Crowd,
  queues: [Int],
  message: Arrival,
  block: Block,
  start: Int,
  limit: u32,
) {
  require message.radio < queues.size <= max_radios and queues.size == queues_before.size
  require every radio in 0..queues.size {
    queues[radio] == queues_before[radio] + Int(radio == message.radio)
  }

  require has_queued(queues_before, earlier), every other in earlier { other.slot <= message.slot }
  require are_marked(sums_before, 0, crowd_before, queues_before, earlier, block, start, limit)
  claim has_queued(queues, earlier + [message])
  claim if gains_marks(
    sums_before, crowd_before, sums, crowd, queues_before, message, block, start, limit,
  ) {
    are_marked(sums, 0, crowd, queues, earlier + [message], block, start, limit)
  } by {
    prove every k in 0..lanes {
      sums[k]
        == all_marks(
          crowd,
          as_of(queues, earlier + [message], start + k),
          key_of(block, start + k),
          limit,
        ).sum()
    } by {
      key = key_of(block, start + k)
      was = as_of(queues_before, earlier, start + k)
      now = as_of(queues, earlier + [message], start + k)
      prove every radio in 0..queues.size {
        now[radio] == was[radio] + Int(radio == message.radio and start + k >= message.slot)
      }

      one_mark_differs(
        all_marks(crowd_before, was, key, limit),
        all_marks(crowd, now, key, limit),
        message.radio,
      )
      reads_marks(crowd, now, key, limit)
    }
  }
}

// 16 slots whose messages have all been queued.
spec data Window { race: FixedRace, crowd: Crowd, start: Int, first_message: Int, end_message: Int }

spec fn Window.messages(self) -> [Arrival] {
  if 0 <= @first_message <= @end_message <= @race.block.arrivals.size {
    @race.block.arrivals[@first_message..@end_message]
  } else {
    []
  }
}

spec fn Window.held(self, channel: Channel, lane: Int) -> List<Int> {
  as_of(channel.queues, @messages(), @start + lane)
}

spec fn Window.is_played_to(self, lane: Int, channel: Channel, tally: Tally, sums: Row) -> Bool {
  @start >= 0
    and @crowd.is_sound()
    and channel.queues.size <= max_radios
    and (every radio in 0..channel.queues.size { channel.queues[radio] <= 0 or @crowd.has(radio) })
    and is_at(@race.block, @first_message, @start)
    and is_at(@race.block, @end_message, @start + lanes)
    and @first_message <= @end_message
    and tally.message == @end_message
    and has_sent(@race, channel, tally, @start + lane)
    and (every k in 0..lanes {
      k >= lane or sums[k] / waits == @race.truth(@start + k) <= max_radios
    })
    and are_marked(
      sums,
      lane,
      @crowd,
      channel.queues,
      @messages(),
      @race.block,
      @start,
      coins.limit(@race.one_in),
    )
}

proof fn Window.reads_lane(
  self,
  played: Int,
  lane: Int,
  channel: Channel,
  tally: Tally,
  sums: Row,
) {
  require 0 <= played <= lane < lanes and @is_played_to(played, channel, tally, sums)

  spec held = net(channel, @race.block.arrivals, tally.message).held(@race.block, @start + lane)
  spec sent = sending(@race, held, @start + lane)
  claim held == @held(channel, lane) and sums[lane] / waits == waiting(held) <= max_radios
  claim is_success(sums[lane]) == (ideal.senders(sent) == 1)
  claim if is_success(sums[lane]) {
    sums[lane] % sends < @crowd.size and sent.get(@crowd.radios[sums[lane] % sends]) == true
  }

  prove every radio in 0..held.size { held[radio] == @held(channel, lane)[radio] } by {
    were_queued_early(@race.block, @first_message, @end_message, @start + lane, radio)
  }

  reads_marks(@crowd, held, key_of(@race.block, @start + lane), coins.limit(@race.one_in))
}

proof fn were_queued_early(block: Block, first: Int, end: Int, slot: Int, radio: Int) {
  require first <= end < block.arrivals.size
    and is_behind(block, first, slot + 1)
    and block.arrivals[end].slot > slot
  claim progress.messages_of(block.arrivals[..end], radio)
    == progress.arrived_before(block, slot + 1, radio)
      + late(block.arrivals[first..end], slot, radio)

  (early, middle, rest) =
    (block.arrivals[..first], block.arrivals[first..end], block.arrivals[end..])
  prove rest.count(message => message.slot < slot + 1 and message.radio == radio) == 0
  prove middle.count(message => message.slot < slot + 1 and message.radio == radio)
      + late(middle, slot, radio)
    == progress.messages_of(middle, radio)
}

proof fn Window.idles_to(self, played: Int, lane: Int, channel: Channel, tally: Tally, sums: Row) {
  decreases lane - played
  require 0 <= played <= lane <= lanes and @is_played_to(played, channel, tally, sums)
  require every k in played..lane { not is_success(sums[k]) }
  claim @is_played_to(lane, channel, tally, sums)

  if played < lane {
    @idles_to(played, lane - 1, channel, tally, sums)
    @reads_lane(lane - 1, lane - 1, channel, tally, sums)
    plays_slot(@race, @start + lane - 1)
  }
}

proof fn Window.has_winner(self, lane: Int, channel: Channel, tally: Tally, sums: Row) {
  require 0 <= lane < lanes and @is_played_to(lane, channel, tally, sums) and is_success(sums[lane])

  spec radio = @crowd.radios[sums[lane] % sends % max_radios]
  claim sums[lane] % sends < @crowd.size
  claim radio < channel.queues.size
    and late(@messages(), @start + lane, radio) < channel.queues[radio]
  claim traffic.in_order(@messages(), 0, traffic.max_block_slots)

  @reads_lane(lane, lane, channel, tally, sums)
}

// After its delivery in a lane, a radio has nothing to send until a later one.
spec fn Window.is_quiet(self, radio: Int, queue: Int, lane: Int, until: Int) -> Bool {
  every k in lane + 1..lanes {
    (k < until) == (late(@messages(), @start + k, radio) >= queue)
  }
}

proof fn Window.plays_success(
  self,
  lane: Int,
  quiet_until: Int,
  marks: Row,
  channel_before: Channel,
  tally_before: Tally,
  sums_before: Row,
  channel: Channel,
  tally: Tally,
  sums: Row,
) {
  require 0 <= lane < lanes
    and @is_played_to(lane, channel_before, tally_before, sums_before)
    and is_success(sums_before[lane])

  spec place = sums_before[lane] % sends % max_radios
  spec radio = @crowd.radios[place]
  spec limit = coins.limit(@race.one_in)

  require channel.queues.size == channel_before.queues.size
    and channel.delivered == channel_before.delivered + 1
    and progress.has_taken(channel_before.leftovers, channel.leftovers, radio)
  require every other in 0..channel.queues.size {
    channel.queues[other] == channel_before.queues[other] - Int(other == radio)
  }

  require tally.message == tally_before.message
    and tally.delivery_slots
      == tally_before.delivery_slots
        + progress.scored_slot(channel_before.leftovers, radio, @start + lane)
  require radio < channel.queues.size and @is_quiet(radio, channel.queues[radio], lane, quiet_until)
  require every k in 0..lanes {
    marks[k]
      == mark_of(place, coins.flip(key_of(@race.block, @start + k), @crowd.salts[place]), limit)
  }

  require every k in 0..lanes {
    sums[k] == if lane < k < quiet_until { sums_before[k] -% marks[k] } else { sums_before[k] }
  }

  claim @is_played_to(lane + 1, channel, tally, sums)

  @reads_lane(lane, lane, channel_before, tally_before, sums_before)
  @has_winner(lane, channel_before, tally_before, sums_before)
  plays_slot(@race, @start + lane)
  progress.has_delivered(channel_before, channel, @race.block.arrivals, tally.message, radio)
  prove has_sent(@race, channel, tally, @start + lane + 1)
  @crowd.is_listing()
  late_falls(@messages(), @start + lane, radio)
  prove every k in lane + 1..lanes {
    sums[k] == all_marks(@crowd, @held(channel, k), key_of(@race.block, @start + k), limit).sum()
  } by {
    key = key_of(@race.block, @start + k)
    prove marks[k] == radio_mark(@crowd, radio, key, limit)
    prove @held(channel_before, k)[radio] > 0
    one_mark_differs(
      all_marks(@crowd, @held(channel_before, k), key, limit),
      all_marks(@crowd, @held(channel, k), key, limit),
      radio,
    )
    reads_marks(@crowd, @held(channel, k), key, limit)
  }
}

proof fn next_success(to_play: Int, successes: Int, played: Int, width: Int) {
  require 0 <= played <= width <= lanes and to_play == (1 << width) - (1 << played)
  require 0 < successes < 1 << lanes and successes & to_play == successes

  spec lane = successes.trailing_zeros()
  claim played <= lane < width and (successes >> lane) & 1 == 1
  claim every k in 0..lanes { k >= lane or (successes >> k) & 1 == 0 }
  claim to_play & (-2 << lane) == (1 << width) - (1 << (lane + 1))
}

// These are the radios that were listed, and have since sent their last message.
spec fn are_done(done: [Radio], listed: [Int], queues: [Int]) -> Bool {
  listed.size == queues.size
    and listing.are_distinct(done)
    and waiting(listed) == waiting(queues) + done.size
    and (every at in 0..done.size {
      done[at] < queues.size and listed[done[at]] > 0 and queues[done[at]] == 0
    })
    and every radio in 0..queues.size {
      0 <= queues[radio] <= listed[radio]
        and (queues[radio] > 0
          or listed[radio] == 0
          or any at in 0..done.size { done[at] == radio })
    }
}

proof fn one_is_done(
  done_before: [Radio],
  done: [Radio],
  listed: [Int],
  queues_before: [Int],
  queues: [Int],
  radio: Radio,
) {
  require are_done(done_before, listed, queues_before) and queues.size == queues_before.size
  require radio < queues.size and queues[radio] >= 0
  require every other in 0..queues.size {
    queues[other] == queues_before[other] - Int(other == radio)
  }

  require done == if queues[radio] == 0 { done_before + [radio] } else { done_before }
  claim are_done(done, listed, queues)
}

// How far a guess is from the truths in a window's first lanes.
spec fn off_in(sums: Row, width: Int, guess: Int) -> Int {
  if width <= 0 or width > lanes {
    0
  } else {
    off_in(sums, width - 1, guess) + (sums[width - 1] / waits - guess).abs()
  }
}

proof fn adds_up_off(race: FixedRace, start: Int, sums: Row, width: Int) {
  decreases width
  require start >= 0 and 0 <= width <= lanes,
    every k in 0..width { sums[k] / waits == race.truth(start + k) }
  claim race.radios_off(start + width) == race.radios_off(start) + off_in(sums, width, race.one_in)

  if width > 0 { adds_up_off(race, start, sums, width - 1) }
}

proof fn adds_up_row(counted: Row, sums: Row, width: Int, guess: Int, end: Int) {
  decreases end

  spec nearest = min(guess, max_radios)

  require 0 <= width <= lanes and 0 <= end <= lanes and guess >= 0,
    every k in 0..width { sums[k] / waits <= max_radios }
  require every k in 0..lanes {
    counted[k] == if k < width { (sums[k] / waits - nearest).abs() } else { 0 }
  }

  claim counted[..end].sum() <= max_radios * end
  claim counted[..end].sum() + min(end, width) * (guess - nearest)
    == off_in(sums, min(end, width), guess)

  if end > 0 { adds_up_row(counted, sums, width, guess, end - 1) }
}
