// The radios that are waiting under a retry rule, laid out so that 16 can flip at once.
import masks
import ./channel { Channel, Radio, max_radios }
import ./ideal { retrying }
import ./proofs/bits
import ./proofs/listing
import ./proofs/progress { net }
import ./sieve
import ./coins { flip_of }
import ./rows { lanes, row }
import ./traffic { Arrival }

part proofs/crowd

const room = (max_radios / lanes + 1) * lanes

pub type CrowdSize = Int where 0 <= it <= max_radios

// A radio's index in a Crowd's first three arrays. They're in no particular order.
type Place = u16 where it <= max_radios

pub type Crowd {
  flips: [u32; room] = [0; room],
  pub readonly salts: [u32; room] = [0; room],
  pub readonly radios: [Radio; room] = [0; room],
  places: [Place; room] = [0; room],  // by radio
  pub readonly size: CrowdSize = 0,
}

// No radio is listed twice, and each has its own salt.
pub spec fn Crowd.is_sound(self) -> Bool {
  every place in 0..@size {
    @places[@radios[place]] == place and @salts[place] == coins.salt(@radios[place])
  }
}

pub spec fn Crowd.place_of(self, radio: Int) -> Int {
  if 0 <= radio < max_radios { @places[radio] } else { 0 }
}

pub spec fn Crowd.has(self, radio: Int) -> Bool {
  0 <= radio < max_radios and @places[radio] < @size and @radios[@places[radio]] == radio
}

// A radio is listed just when it holds a message.
pub spec fn Crowd.lists(self, queues: [Int]) -> Bool {
  @is_sound()
    and queues.size <= max_radios
    and @size == queues.count(queue => queue > 0)
    and every radio in 0..max_radios { @has(radio) == (radio < queues.size and queues[radio] > 0) }
}

pub fn Crowd.new() -> Crowd {
  claim result.size == 0

  Crowd {}
}

// Queues a message, and adds its radio if that wasn't waiting.
pub inline fn Crowd.admit(edit self, edit channel: Channel, radio: Radio) {
  claim if (old self).lists(old channel.queues) { @lists(channel.queues) }

  @add_if(channel.arrive(radio), radio)
}

// To save a branch, the radio is stored past the end either way.
pub inline fn Crowd.add_if(edit self, is_new: Bool, radio: Radio) {
  claim @size == old @size + Int(is_new)
  claim @radios[..old @size] == (old @radios)[..old @size] and @radios[old @size] == radio
  claim if (old self).is_sound() and not (is_new and (old self).has(radio)) {
    @is_sound() and every other in 0..max_radios {
      @has(other) == ((old self).has(other) or (is_new and other == radio))
    }
  }

  place = @size
  @salts[place] = coins.salt(radio)
  @radios[place] = radio
  @places[if is_new { radio } else { max_radios }] = u16(place)
  @size = place + Int(is_new)
}

// Admits a block's messages from the `next` on, as long as they arrive by this slot.
pub inline fn Crowd.admit_through(
  edit self,
  edit channel: Channel,
  arrivals: [Arrival],
  edit next: Size,
  slot: Int,
) {
  claim if (old self).lists(old channel.queues) { @lists(channel.queues) }
  claim old next <= next < arrivals.size and arrivals[next].slot > slot
  claim next == old next or arrivals[next - 1].slot <= slot
  claim net(channel, arrivals, next) == net(old channel, arrivals, old next)
  claim channel.arrived - next == old channel.arrived - old next

  while arrivals[next].slot <= slot {
    invariant if old next < arrivals.size {
      net(channel, arrivals, next) == net(old channel, arrivals, old next)
    }

    invariant channel.arrived - next == old channel.arrived - old next

    @admit(edit channel, arrivals[next].radio)
    next += 1
  }
}

// Delivers a radio's message, and removes the radio if that was its last.
pub inline fn Crowd.deliver(edit self, edit channel: Channel, radio: Radio) {
  claim channel.arrived == old channel.arrived and channel.delivered == old channel.delivered + 1
  claim channel.queues == (old channel.queues).with_item_at(radio, (old channel.queues)[radio] - 1)
  claim progress.has_taken(old channel.leftovers, channel.leftovers, radio)
  claim if (old self).lists(old channel.queues) { @lists(channel.queues) }

  @remove_if(channel.deliver(radio), radio)
}

// The last radio takes its place. To save a branch, if it stays, the last radio moves onto itself.
pub inline fn Crowd.remove_if(edit self, is_done: Bool, radio: Radio) {
  claim @size == old @size - Int(is_done)
  claim if (old self).is_sound() and (old self).has(radio) {
    @is_sound() and every other in 0..max_radios {
      @has(other) == ((old self).has(other) and not (is_done and other == radio))
    }
  }

  last = @size - 1
  vacant = Int(@places[radio])
  place = if is_done { vacant } else { last }
  moved = @radios[last]
  @salts[place] = @salts[last]
  @radios[place] = moved
  @places[moved] = u16(place)
  @size = last + Int(not is_done)
}

pub spec fn Crowd.has_flipped(self, key: u32) -> Bool {
  every place in 0..@size { @flips[place] == coins.flip(key, @salts[place]) }
}

// Has every waiting radio flip its coin for a slot.
pub inline fn Crowd.flip(edit self, key: u32) {
  claim @has_flipped(key)

  // One row is flipped even if nobody's waiting, which saves a branch that's hard to predict.
  var start: CrowdSize = 0
  loop {
    salts = rows.load(@salts, start)
    rows.store(edit @flips, start, row(k => coins.flip(key, salts[k])))
    if start + lanes >= @size { return }
    start += lanes
  }
}

// How many radios transmit in a slot, and if just one does, its place.
pub data Senders { count: Size, place: Size }

pub spec fn Crowd.has_senders(self, senders: Senders, limit: u32) -> Bool {
  senders.count == @flips[..@size].count(flip => flip <= limit)
    and if senders.count == 1 { senders.place < @size and @flips[senders.place] <= limit }
}

// Returns who transmits, if every waiting radio does so when its own flip is at most `limit`.
pub inline fn Crowd.senders(self, limit: u32) -> Senders {
  claim @has_senders(result, limit)

  last_row = max(@size - 1, 0) / lanes * lanes
  var seen = @lucky_lanes(last_row, limit) & ((1 << (@size - last_row)) - 1)
  var count = seen.count_ones(), lucky_row = last_row
  prove every k in 0..32 {
    has_bit32(seen, k) == (k < @size - last_row and @flips[last_row + k] <= limit)
  }

  proof bits.counts_items(seen, @flips[last_row..@size], flip => flip <= limit)
  proof bits.lowest_is_set(seen)
  for at in 0..last_row / lanes {
    spec done = lanes * at

    invariant count
      == @flips[..done].count(flip => flip <= limit)
        + @flips[last_row..@size].count(flip => flip <= limit)
    invariant (count == 0) == (seen == 0)
    invariant if count == 0 { lucky_row == last_row }
    invariant if count == 1 {
      lucky_row + seen.trailing_zeros() < @size
        and @flips[lucky_row + seen.trailing_zeros()] <= limit
    }

    start = lanes * at
    lucky = @lucky_lanes(start, limit)
    proof bits.counts_items(lucky, @flips[start..start + lanes], flip => flip <= limit)
    proof bits.lowest_is_set(lucky)
    count += lucky.count_ones()
    seen |= lucky
    lucky_row = if lucky == 0 { lucky_row } else { start }
  }

  Senders { count, place: lucky_row + seen.trailing_zeros() }
}

inline fn Crowd.lucky_lanes(self, start: CrowdSize, limit: u32) -> u32 {
  claim every k in 0..32 {
    has_bit32(result, k) == (k < lanes and @flips[start + k] <= limit)
  }

  flips = rows.load(@flips, start)
  ~masks.bitmask_x16(k => flips[k] > limit)
}
