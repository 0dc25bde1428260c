// The radios that are waiting under a retry rule, laid out so that 16 can flip at once.
import masks
import ./channel { Channel, Radio, max_radios }
import ./coins
import ./rows { lanes, row }
import ./traffic { Arrival }

const room = (max_radios / lanes + 1) * lanes

// A radio's place is its index in the first two arrays. They're in no particular order.
pub type Crowd {
  pub readonly salts: [u32; room] = [0; room],
  pub readonly radios: [Radio; room] = [0; room],
  places: [u16; room] = [0; room],  // by radio
  pub readonly size: Int = 0,
} where 0 <= size <= max_radios

pub fn Crowd.new() -> Crowd { Crowd {} }

// Queues a message, and adds its radio if that wasn't waiting. Whether it was can't be predicted,
// so it's stored past the end either way.
pub inline fn Crowd.admit(edit self, edit channel: Channel, radio: Radio) {
  is_new = channel.arrive(radio)
  place = @size
  @salts[place] = coins.salt(radio)
  @radios[place] = radio
  @places[if is_new { radio } else { max_radios }] = u16(place)
  @size = place + Int(is_new)
}

pub inline fn Crowd.admit_all(edit self, edit channel: Channel, arrivals: [Arrival]) {
  for arrival in arrivals { @admit(edit channel, arrival.radio) }
}

// Delivers a radio's message. If that was its last, the last radio takes its place, and this
// returns true.
pub inline fn Crowd.deliver(edit self, edit channel: Channel, radio: Radio) -> Bool {
  is_done = channel.deliver(radio)
  last = @size - 1
  vacant = Int(@places[radio])
  place = if is_done { vacant } else { last }
  moved = @radios[last]
  @salts[place] = @salts[last]
  @radios[place] = moved
  @places[moved] = u16(place)
  @size = last + Int(not is_done)
  is_done
}

// How many radios transmit in a slot, and if just one does, its place.
pub data Senders { count: Int, place: Int }

// Returns who transmits, if every waiting radio does so when its own flip is at most `limit`.
pub inline fn Crowd.senders(self, key: u32, limit: u32) -> Senders {
  tested claim result.count == @salts[..@size].count(salt => coins.flip(key, salt) <= limit)
  tested claim if result.count == 1 {
    result.place < @size and coins.flip(key, @salts[result.place]) <= limit
  }

  last_row = max(@size - 1, 0) & -lanes
  var seen = @lucky_lanes(last_row, key, limit) & ((1 << (@size - last_row)) - 1)
  var count = seen.count_ones(), lucky_row = last_row
  for start in 0..last_row by lanes {
    lucky = @lucky_lanes(start, key, limit)
    count += lucky.count_ones()
    seen |= lucky
    lucky_row = if lucky == 0 { lucky_row } else { start }
  }

  Senders { count, place: lucky_row + seen.trailing_zeros() }
}

inline fn Crowd.lucky_lanes(self, start: Size, key: u32, limit: u32) -> u32 {
  salts = rows.load(@salts, start)
  flips = row(k => coins.flip(key, salts[k]))
  ~masks.bitmask_x16(k => flips[k] > limit)
}
