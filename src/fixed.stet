// The fixed rule: a waiting radio sends with the same chance in every slot.
//
// No outcome changes that chance, so a radio's coins can be flipped for a window of 16 slots at
// once, one in each lane.
import masks
import cpu/simd512
import ./channel { Channel, Radio, max_radios }
import ./coins { Odds }
import ./crowd { Crowd }
import ./rows { Row, lanes, minus, plus, row }
import ./sieve { Sieve }
import ./tally { Tally }
import ./traffic { Arrival, Block }

pub type Fixed {
  crowd: Crowd = Crowd.new(),
  pub readonly one_in: Odds,

  // The slot of each radio's latest message, though that may have been in an earlier block.
  latest_arrival: [u16; max_radios] = [0; max_radios],
}

pub fn Fixed.new(one_in: Odds) -> Fixed { Fixed { one_in } }

pub fn Fixed.play(edit self, edit channel: Channel, block: Block) -> Tally {
  var tally = Tally {}
  is_jammed = @crowd.size >= 3 * Int(@one_in) and channel.backlog() >= 4 * @crowd.size
  if is_jammed { @play_jammed(edit channel, block, edit tally) }
  @play_windows(edit channel, block, edit tally)
  tally
}

// Plays only the slots that the sieve keeps. Newcomers can't undo a collision, but a radio that's
// done can, so this stops as soon as one is.
simd fn Fixed.play_jammed(edit self, edit channel: Channel, block: Block, edit tally: Tally) {
  simd512.enable()
  var unsettled = Sieve.new()
  while tally.slot < block.slots {
    start = tally.slot
    end = min(start + sieve.max_slots, block.slots)
    unsettled.sift(block.keys[start..end], @crowd.salts[..@crowd.size], @one_in)
    for at in 0..unsettled.size {
      slot = start + unsettled.slot(at)
      @grow_through(slot, edit channel, block, edit tally)
      @crowd.flip(block.keys[slot])
      senders = @crowd.senders(coins.limit(@one_in))
      if senders.count != 1 { continue }

      radio = @crowd.radios[senders.place]
      @crowd.deliver(edit channel, radio)
      tally.delivery_slots += slot
      if channel.queues[radio] == 0 { return }
    }

    @grow_through(end - 1, edit channel, block, edit tally)
  }
}

// Queues and scores the slots up to and including this one, while the crowd is above the guess.
inline fn Fixed.grow_through(
  edit self,
  slot: Int,
  edit channel: Channel,
  block: Block,
  edit tally: Tally,
) {
  var radios_off = (@crowd.size - @one_in) * (slot + 1 - tally.slot), next = tally.message
  while block.arrivals[next].slot <= slot {
    arrival = block.arrivals[next]
    next += 1
    if channel.arrive(arrival.radio) {
      @crowd.add_if(true, arrival.radio)
      radios_off += slot + 1 - arrival.slot
    }
  }

  (tally.slot, tally.message) = (slot + 1, next)
  tally.radios_off += radios_off
}

// A radio's mark in a slot is `waits` if it's waiting, plus `sends` and its place if it transmits.
// So the sum of a slot's marks says how many wait, whether just one sends, and which one that is.
const sends = 1 << 10
const waits = 1 << 21

// Loading these is cheaper than working them out.
const sending_marks = all_sending_marks()

fn all_sending_marks() -> [u32; max_radios] {
  var marks = [u32(0); max_radios]
  for place, edit mark in marks { mark = u32(sends + place) }
  marks
}

inline fn marks_of(place: Size, salt: u32, keys: Row, limit: u32) -> Row {
  mark = u32(waits + sends + place)
  row(k => if coins.is_above(keys[k], salt, limit) { waits } else { mark })
}

simd fn Fixed.play_windows(edit self, edit channel: Channel, block: Block, edit tally: Tally) {
  simd512.enable()
  limit = coins.limit(@one_in)
  var done = [Radio(0); lanes + 1]
  while tally.slot < block.slots {
    (start, first_message) = (tally.slot, tally.message)
    width = min(block.slots - start, lanes)
    keys = rows.load(block.keys, start)
    var sums = @mark_window(edit channel, block, edit tally, limit)

    // A radio that's done stops sending, which may let another through later in the window.
    var to_play = (1 << width) - 1, done_count = 0
    loop {
      successes = to_play & masks.bitmask_x16(k => sums[k] & (waits - sends) == sends)
      if successes == 0 { break }

      lane = successes.trailing_zeros()
      to_play &= -2 << lane
      slot = start + lane
      tally.delivery_slots += slot
      place = Int(sums[lane] % sends)
      radio = @crowd.radios[place]
      is_done = channel.deliver(radio)
      done[done_count] = radio
      done_count += Int(is_done)

      marks = marks_of(place, @crowd.salts[place], keys, limit)
      sums = minus(sums, rows.from_lane(marks, if is_done { lane + 1 } else { lanes }))

      // It may also be done only until its next message comes.
      if u16.wrap(@latest_arrival[radio] - (slot + 1)) < lanes {
        queued = block.arrivals[first_message..tally.message]
        back = next_turn(radio, channel.queues[radio], queued, slot) - start
        sums = minus(sums, minus(rows.from_lane(marks, lane + 1), rows.from_lane(marks, back)))
      }
    }

    for radio in done[..done_count] { @crowd.remove_if(true, radio) }
    tally.radios_off += radios_off(sums, width, @one_in)
    tally.slot += width
  }
}

// Queues all of the window's messages, and returns its sums as they'd be if nobody got through.
inline fn Fixed.mark_window(
  edit self,
  edit channel: Channel,
  block: Block,
  edit tally: Tally,
  limit: u32,
) -> Row {
  keys = rows.load(block.keys, tally.slot)
  var sums = [u32(waits * @crowd.size); lanes]
  for place in 0..@crowd.size {
    (salt, mark) = (@crowd.salts[place], sending_marks[place])
    sums = row(k => if coins.is_above(keys[k], salt, limit) { sums[k] } else { sums[k] +% mark })
  }

  // Most messages are a newcomer's, so it's quickest to flip for them all, unless there's a flood.
  end = tally.slot + lanes
  is_flood = block.arrivals.get(tally.message + 4 * lanes) is some(later) and later.slot < end
  while block.arrivals[tally.message].slot < end {
    Arrival { slot, radio } = block.arrivals[tally.message]
    tally.message += 1
    @latest_arrival[radio] = slot
    is_new = channel.arrive(radio)
    if is_flood and not is_new { continue }

    place = @crowd.size
    @crowd.add_if(is_new, radio)
    lane = slot - tally.slot
    marks = marks_of(place, coins.salt(radio), keys, limit)
    sums = plus(sums, rows.from_lane(marks, lanes - (lanes - lane) * Int(is_new)))
  }

  sums
}

// Returns the slot after this one, unless all of a radio's queue is still to arrive. Then it
// returns the first of those messages' slots.
inline fn next_turn(radio: Radio, queue: Int, queued: [Arrival], slot: Int) -> Int {
  if queue > queued.size { return slot + 1 }

  var left = queue
  for arrival in reverse queued {
    if arrival.slot <= slot or left == 0 { break }
    left -= Int(arrival.radio == radio)
    if left == 0 { return arrival.slot }
  }

  slot + 1
}

inline fn radios_off(sums: Row, width: Size, guess: Odds) -> Int {
  nearest = min(guess, max_radios)
  off = row(k => max(sums[k] / waits, nearest) -% min(sums[k] / waits, nearest))
  rows.sum(minus(off, rows.from_lane(off, width))) + width * (guess - nearest)
}
