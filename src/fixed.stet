// The fixed rule: a waiting radio sends with the same chance in every slot.
//
// No outcome changes that chance, so a radio's coins can be flipped for a window of 16 slots at
// once, one in each lane.
import masks
import cpu/simd512
import ./channel { Channel, Radio, max_radios }
import ./coins { Odds, flip_of }
import ./crowd { Crowd }
import ./ideal { FixedRace, Run, key_of, retrying, waiting }
import ./proofs/listing
import ./proofs/progress { Net, ideal_net, is_at, is_behind, net }
import ./rows { Row, lanes, minus, plus, row }
import ./sieve { Sieve }
import ./tally { Tally }
import ./traffic { Arrival, Block }

part proofs/fixed, proofs/windows

pub type Fixed {
  pub readonly crowd: Crowd = Crowd.new(),
  pub readonly one_in: Odds,

  // The slot of each radio's latest message, though that may have been in an earlier block.
  latest_arrival: [u16; max_radios] = [0; max_radios],
}

pub fn Fixed.new(one_in: Odds) -> Fixed { Fixed { one_in } }

pub fn Fixed.play(edit self, edit channel: Channel, block: Block) -> Tally {
  spec wanted = FixedRace { start: Run.of(old channel), block, one_in: old @one_in }
  proved require @crowd.lists(channel.queues)
  claim wanted.before(block.slots).is_reached(channel, result)
  claim result.radios_off == wanted.radios_off(block.slots) and result.slots_in_range == 0
  claim channel.arrived == old channel.arrived + block.messages().size
  claim @crowd.lists(channel.queues)

  var tally = Tally {}
  race: ProofOnly<FixedRace> = proof_only(wanted)
  is_jammed = @crowd.size >= 3 * Int(@one_in) and channel.backlog() >= 4 * @crowd.size
  if is_jammed { @play_jammed(edit channel, block, edit tally, race) }
  @play_windows(edit channel, block, edit tally, race)
  proof progress.ends_level(channel, block, tally.message, wanted.before(block.slots))
  tally
}

// Plays only the slots that the sieve keeps. Newcomers can't undo a collision, but a radio that's
// done can, so this stops as soon as one is.
simd fn Fixed.play_jammed(
  edit self,
  edit channel: Channel,
  block: Block,
  edit tally: Tally,
  race: ProofOnly<FixedRace>,
) {
  proved require @is_level(race, channel, block, tally) and @crowd.size >= @one_in
  claim @is_level(race, channel, block, tally)
  claim channel.arrived - tally.message == old channel.arrived - old tally.message

  simd512.enable()
  var unsettled = Sieve.new()
  while tally.slot < block.slots {
    invariant channel.arrived - tally.message == old channel.arrived - old tally.message

    start = tally.slot
    end = min(start + sieve.max_slots, block.slots)
    unsettled.sift(block.keys[start..end], @crowd.salts[..@crowd.size], @one_in)
    spec sifted = channel.queues
    proof skips_collisions(unsettled, @crowd, sifted, race, start, end)
    for at in 0..unsettled.size {
      invariant @is_level(race, channel, block, tally) and @crowd.size >= @one_in
      invariant tally.slot == start + kept_slot(unsettled, at - 1, end - start) + 1

      slot = start + unsettled.slot(at)
      prove slot == start + kept_slot(unsettled, at, end - start)
      proof stays_jammed(race, sifted, channel, tally, slot)
      @grow_through(slot, edit channel, block, edit tally, race)
      @crowd.flip(block.keys[slot])
      senders = @crowd.senders(coins.limit(@one_in))
      proof @crowd.finds_senders(senders, channel.queues, block.keys[slot], coins.limit(@one_in))
      proof progress.channel_holds(channel, block, tally.message, slot)
      proof plays_slot(race, slot)
      if senders.count != 1 { continue }

      radio = @crowd.radios[senders.place]
      tally.delivery_slots += slot * Int(channel.is_next_scored(radio))
      spec before = channel
      @crowd.deliver(edit channel, radio)
      proof progress.has_delivered(before, channel, block.arrivals, tally.message, radio)
      prove @is_level(race, channel, block, tally)
      if channel.queues[radio] == 0 { return }
    }

    proof stays_jammed(race, sifted, channel, tally, end)
    @grow_through(end - 1, edit channel, block, edit tally, race)
  }
}

// Queues and scores the slots up to and including this one, while the crowd is above the guess.
inline fn Fixed.grow_through(
  edit self,
  slot: Int,
  edit channel: Channel,
  block: Block,
  edit tally: Tally,
  race: ProofOnly<FixedRace>,
) {
  spec began = net(old channel, block.arrivals, old tally.message)
  proved require is_at(block, tally.message, tally.slot) and tally.slot <= slot + 1 <= block.slots
  proved require race.block == block and race.one_in == @one_in
  proved require @crowd.lists(channel.queues) and @crowd.size >= @one_in
  proved require tally.radios_off == race.radios_off(tally.slot)
  proved require every each in tally.slot..slot + 1 {
    race.truth(each) == waiting(began.held(block, each))
  }

  claim tally.slot == slot + 1 and is_at(block, tally.message, tally.slot)
  claim tally.radios_off == race.radios_off(tally.slot)
  claim @crowd.lists(channel.queues)
    and @crowd.size >= @one_in
    and still_wait(old channel.queues, channel.queues)
  claim net(channel, block.arrivals, tally.message) == began
  claim channel.arrived - tally.message == old channel.arrived - old tally.message

  var radios_off = (@crowd.size - @one_in) * (slot + 1 - tally.slot), next = tally.message
  spec var latest = tally.slot
  while block.arrivals[next].slot <= slot {
    invariant tally.slot <= latest <= slot + 1 and is_behind(block, next, min(latest, slot) + 1)
    invariant tally.radios_off + radios_off
      == race.radios_off(latest) + (@crowd.size - @one_in) * (slot + 1 - latest)
    invariant @crowd.lists(channel.queues)
      and @crowd.size >= @one_in
      and still_wait(old channel.queues, channel.queues)
    invariant net(channel, block.arrivals, next) == began

    arrival = block.arrivals[next]
    proof stays_level(race, channel, next, latest, arrival.slot)
    spec latest = arrival.slot
    spec before = channel
    is_new = channel.arrive(arrival.radio)
    proof progress.has_queued(before, channel, block.arrivals, next)
    next += 1
    if is_new {
      @crowd.add_if(true, arrival.radio)
      radios_off += slot + 1 - arrival.slot
    }
  }

  proof stays_level(race, channel, next, latest, slot + 1)
  (tally.slot, tally.message) = (slot + 1, next)
  tally.radios_off += radios_off
}

// A radio's mark in a slot is `waits` if it's waiting, plus `sends` and its place if it transmits.
// So the sum of a slot's marks says how many wait, whether just one sends, and which one that is.
const sends = 1 << 10
const waits = 1 << 21

// Loading these is cheaper than working them out.
const sending_marks = all_sending_marks()

fn all_sending_marks() -> [u32; max_radios] {
  var marks = [u32(0); max_radios]
  for place, edit mark in marks { mark = u32(sends + place) }
  marks
}

inline fn marks_of(place: Size, salt: u32, keys: Row, limit: u32) -> Row {
  claim every k in 0..lanes {
    result[k] == mark_of(place, coins.flip(keys[k], salt), limit)
  }

  mark = u32(waits + sends + place)
  row(k => if coins.is_above(keys[k], salt, limit) { waits } else { mark })
}

simd fn Fixed.play_windows(
  edit self,
  edit channel: Channel,
  block: Block,
  edit tally: Tally,
  race: ProofOnly<FixedRace>,
) {
  proved require @is_level(race, channel, block, tally)
  claim @is_level(race, channel, block, tally) and tally.slot == block.slots
  claim channel.arrived - tally.message == old channel.arrived - old tally.message

  simd512.enable()
  limit = coins.limit(@one_in)
  var done = [Radio(0); lanes + 1]
  while tally.slot < block.slots {
    invariant @is_level(race, channel, block, tally)
    invariant channel.arrived - tally.message == old channel.arrived - old tally.message

    (start, first_message) = (tally.slot, tally.message)
    width = min(block.slots - start, lanes)
    keys = rows.load(block.keys, start)
    var sums = @mark_window(edit channel, block, edit tally, limit)
    spec window = Window { race, crowd: @crowd, start, first_message, end_message: tally.message }
    spec listed = channel.queues
    spec var played = 0

    // A radio that's done stops sending, which may let another through later in the window.
    var to_play = (1 << width) - 1, done_count = 0
    loop {
      invariant 0 <= played <= width and to_play == (1 << width) - (1 << played)
      invariant window.is_played_to(played, channel, tally, sums)
      invariant 0 <= done_count <= played and are_done(done[..done_count], listed, channel.queues)
      invariant channel.arrived - tally.message == old channel.arrived - old tally.message

      successes = to_play & masks.bitmask_x16(k => sums[k] & (waits - sends) == sends)
      prove every k in 0..lanes {
        ((successes >> k) & 1 == 1) == (played <= k < width and is_success(sums[k]))
      }

      if successes == 0 { break }

      lane = successes.trailing_zeros()
      proof next_success(to_play, successes, played, width)
      proof window.idles_to(played, lane, channel, tally, sums)
      proof window.has_winner(lane, channel, tally, sums)
      spec (channel_before, tally_before, sums_before) = (channel, tally, sums)
      spec done_before = done[..done_count]
      to_play &= -2 << lane
      slot = start + lane
      place = Int(sums[lane] % sends)
      radio = @crowd.radios[place]
      tally.delivery_slots += slot * Int(channel.is_next_scored(radio))
      is_done = channel.deliver(radio)
      done[done_count] = radio
      done_count += Int(is_done)
      proof one_is_done(
        done_before,
        done[..done_count],
        listed,
        channel_before.queues,
        channel.queues,
        radio,
      )

      marks = marks_of(place, @crowd.salts[place], keys, limit)
      sums = minus(sums, rows.from_lane(marks, if is_done { lane + 1 } else { lanes }))
      spec var quiet_until = if is_done { lanes } else { lane + 1 }

      // It may also be done only until its next message comes.
      if u16.wrap(@latest_arrival[radio] - (slot + 1)) < lanes {
        queued = block.arrivals[first_message..tally.message]
        back = next_turn(radio, channel.queues[radio], queued, slot) - start
        sums = minus(sums, minus(rows.from_lane(marks, lane + 1), rows.from_lane(marks, back)))
        spec quiet_until = max(quiet_until, back)
        prove window.is_quiet(radio, channel.queues[radio], lane, quiet_until)
      } else {
        prove every message in window.messages() { message.slot <= slot or message.radio != radio }
        prove every later in lane + 1..lanes { late(window.messages(), start + later, radio) == 0 }
        prove window.is_quiet(radio, channel.queues[radio], lane, quiet_until)
      }

      prove every k in 0..lanes {
        sums[k] == if lane < k < quiet_until { sums_before[k] -% marks[k] } else { sums_before[k] }
      }

      proof window.plays_success(
        lane, quiet_until, marks, channel_before, tally_before, sums_before, channel, tally, sums,
      )
      spec played = lane + 1
    }

    proof window.idles_to(played, width, channel, tally, sums)
    for at, radio in done[..done_count] {
      invariant @crowd.is_sound() and @crowd.size == waiting(channel.queues) + done_count - at
      invariant every other in 0..max_radios {
        @crowd.has(other)
          == (other < listed.size and channel.queues[other] > 0
            or any later in at..done_count { done[later] == other })
      }

      @crowd.remove_if(true, radio)
    }

    proof adds_up_off(race, start, sums, width)
    tally.radios_off += radios_off(sums, width, @one_in)
    tally.slot += width
  }
}

// Queues all of the window's messages, and returns its sums as they'd be if nobody got through.
inline fn Fixed.mark_window(
  edit self,
  edit channel: Channel,
  block: Block,
  edit tally: Tally,
  limit: u32,
) -> Row {
  spec start = old tally.slot
  spec first_message = old tally.message
  proved require tally.slot < block.slots and is_at(block, tally.message, tally.slot)
  proved require @crowd.lists(channel.queues)
  claim first_message <= tally.message and is_at(block, tally.message, start + lanes)
  claim @crowd.lists(channel.queues)
  claim net(channel, block.arrivals, tally.message)
    == net(old channel, block.arrivals, first_message)
  claim channel.arrived - tally.message == old channel.arrived - first_message
  claim are_marked(
    result,
    0,
    @crowd,
    channel.queues,
    block.arrivals[first_message..tally.message],
    block,
    start,
    limit,
  )
  claim has_noted(@latest_arrival, block.arrivals[first_message..tally.message], start + lanes)

  keys = rows.load(block.keys, tally.slot)
  var sums = [u32(waits * @crowd.size); lanes]
  for place in 0..@crowd.size {
    invariant every k in 0..lanes {
      sums[k] == waits * @crowd.size + sent_marks(@crowd, place, keys[k], limit)
    }

    (salt, mark) = (@crowd.salts[place], sending_marks[place])
    prove mark == sends + place
    sums = row(k => if coins.is_above(keys[k], salt, limit) { sums[k] } else { sums[k] +% mark })
  }

  // Most messages are a newcomer's, so it's quickest to flip for them all, unless there's a flood.
  proof marks_crowd(sums, @crowd, channel.queues, block, start, limit)
  end = tally.slot + lanes
  is_flood = block.arrivals.get(tally.message + 4 * lanes) is some(later) and later.slot < end
  while block.arrivals[tally.message].slot < end {
    invariant first_message <= tally.message and is_behind(block, tally.message, end)

    // Each lane has the marks of the radios that have a message by its slot, of those queued so
    // far.
    invariant are_marked(
      sums,
      0,
      @crowd,
      channel.queues,
      block.arrivals[first_message..tally.message],
      block,
      start,
      limit,
    )
    invariant @crowd.lists(channel.queues)
    invariant net(channel, block.arrivals, tally.message)
      == net(old channel, block.arrivals, first_message)

    spec (channel_before, crowd_before, sums_before) = (channel, @crowd, sums)
    spec earlier = block.arrivals[first_message..tally.message]
    spec message = block.arrivals[tally.message]
    Arrival { slot, radio } = block.arrivals[tally.message]
    tally.message += 1
    @latest_arrival[radio] = slot
    is_new = channel.arrive(radio)
    proof progress.has_queued(channel_before, channel, block.arrivals, tally.message - 1)
    proof marks_message(
      sums_before, crowd_before, channel_before.queues, earlier, sums, @crowd, channel.queues,
      message, block, start, limit,
    )
    if is_flood and not is_new { continue }

    place = @crowd.size
    @crowd.add_if(is_new, radio)
    lane = slot - tally.slot
    marks = marks_of(place, coins.salt(radio), keys, limit)
    sums = plus(sums, rows.from_lane(marks, lanes - (lanes - lane) * Int(is_new)))
    prove if is_new { @crowd.place_of(radio) == place } by { @crowd.is_listing() }
    prove every k in 0..lanes {
      if is_new {
        marks[k] == radio_mark(@crowd, radio, key_of(block, start + k), limit)
      }
    }

    prove every k in 0..lanes {
      sums[k]
        == if is_new and start + k >= slot { sums_before[k] +% marks[k] } else { sums_before[k] }
    }

    prove gains_marks(
      sums_before, crowd_before, sums, @crowd, channel_before.queues, message, block, start, limit,
    )
    proof marks_message(
      sums_before, crowd_before, channel_before.queues, earlier, sums, @crowd, channel.queues,
      message, block, start, limit,
    )
  }

  sums
}

// Returns the slot after this one, unless all of a radio's queue is still to arrive. Then it
// returns the first of those messages' slots.
inline fn next_turn(radio: Radio, queue: Int, queued: [Arrival], slot: Int) -> Int {
  proved require traffic.in_order(queued, 0, traffic.max_block_slots)
    and late(queued, slot, radio) <= queue
  claim result == slot + 1 or any arrival in queued { arrival.slot == result and result > slot }
  claim every later in slot + 1..slot + 1 + lanes {
    (later < result) == (queue > 0 and late(queued, later, radio) == queue)
  }

  if queue > queued.size { return slot + 1 }

  var left = queue
  for at, arrival in reverse queued {
    invariant left == queue - progress.messages_of(queued[at..], radio) and (left > 0 or queue == 0)

    proof splits_late(queued, at, radio)
    proof splits_late(queued, at + 1, radio)
    if arrival.slot <= slot or left == 0 { break }
    left -= Int(arrival.radio == radio)
    if left == 0 { return arrival.slot }
  }

  slot + 1
}

inline fn radios_off(sums: Row, width: Size, guess: Odds) -> Int {
  proved require width <= lanes and every k in 0..width { sums[k] / waits <= max_radios }
  claim result == off_in(sums, width, guess)

  nearest = min(guess, max_radios)
  off = row(k => max(sums[k] / waits, nearest) -% min(sums[k] / waits, nearest))
  counted = minus(off, rows.from_lane(off, width))

  proof adds_up_row(counted, sums, width, guess, lanes)
  rows.sum(counted) + width * (guess - nearest)
}
