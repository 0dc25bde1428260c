// The messages that arrive, which are a steady Poisson trickle and now and then a rush, and the
// keys to the radios' coins. Both are dealt a block of slots at a time.
import random
import cpu/simd512
import ./channel { Radio, RadioCount, max_radios }
import ./coins { flip_of }
import ./draws { Draws }
import ./rows { Row, lanes, row }

// Messages per slot. No channel can carry more than 1.
pub type Load = F64 where 0.0 <= it <= 1.0, "must be from 0 to 1"
pub type Percent = Int where 0 <= it <= 100
pub type SlotCount = Int where it >= 1

// This lets a chart begin with some calm.
pub const first_rush = 100

pub data Pattern {
  radios: RadioCount,
  load: Load,
  rush: Percent,  // each radio's chance of getting a message in a rush
  rush_every: SlotCount,
}

// A block is long enough to be worth handing to another core, and short enough to stay in its
// cache.
pub const max_block_slots = 4096

// A block also ends early, at a rush that takes it past this many messages.
const crowded_block = 8192

// A message, and the slot of its block in which it arrives.
pub data Arrival { slot: u16, radio: Radio }

// A slot of a block, counting from 0, or the block's end.
pub type Slot = Int where 0 <= it <= max_block_slots

// This arrives in no slot, so it stops a loop over a block's arrivals.
const end_mark = Arrival { slot: u16.max_value(), radio: 0 }

// All that chance decides in a run of slots.
pub type Block {
  // Each slot's key to the radios' coins. Those past the end can be loaded, and mean nothing.
  pub readonly keys: [u32; max_block_slots + lanes] = [0; max_block_slots + lanes],
  pub readonly radios: RadioCount = 1,
  pub readonly first_slot: Int = 0,
  pub readonly slots: Slot = 0,
  pub readonly arrivals: List<Arrival> = [end_mark],  // in order, and then the end mark
  pub readonly arrival_slots: Int = 0,                // the sum of the messages' slots

  // This is empty, unless `rank_flips` has been called since the block was dealt.
  pub readonly lowest_flips: List<LowestFlips> = [],
}
  claim @arrivals.size >= 1 and @arrivals[@arrivals.size - 1] == end_mark
  claim in_order(@arrivals[..@arrivals.size - 1], 0, @slots)
  claim are_for(@arrivals, @radios)
  claim @arrival_slots == @arrivals[..@arrivals.size - 1].sum(message => message.slot)
  claim @lowest_flips.is_empty() or are_ranked(@lowest_flips, @keys[..@slots], @radios)

spec fn are_for(messages: [Arrival], radios: Int) -> Bool {
  every at in 0..messages.size { messages[at].radio < radios }
}

// These arrive in order, from one slot until just before another.
pub spec fn in_order(messages: [Arrival], from: Int, to: Int) -> Bool {
  (every at in 0..messages.size { from <= messages[at].slot < to })
    and every later in 0..messages.size {
      every at in 0..later { messages[at].slot <= messages[later].slot }
    }
}

// The lowest and the second lowest of all the radios' flips, for each of 16 slots.
pub data LowestFlips { first: Row, second: Row }

// How many of all the radios' flips are at most a limit.
pub spec fn lucky(key: u32, radios: Int, limit: Int) -> Int {
  decreases radios
  claim 0 <= result <= max(radios, 0)

  if radios <= 0 {
    0
  } else {
    lucky(key, radios - 1, limit) + Int(flip_of(key, radios - 1) <= limit)
  }
}

// These are a slot's two lowest flips, where one that's missing counts as the highest there is.
pub spec fn are_lowest(first: u32, second: u32, key: u32, radios: Int) -> Bool {
  opaque

  first <= second
    and (if radios == 0 {
      first == u32.max_value()
    } else {
      any radio in 0..radios { flip_of(key, radio) == first }
    })
    and every limit in 0..u32.max_value() {
      min(lucky(key, radios, limit), 2) == Int(first <= limit) + Int(second <= limit)
    }
}

proof fn ranks_one_more(first: u32, second: u32, key: u32, radio: Int, flipped: u32) {
  require radio >= 0
    and flipped == flip_of(key, radio)
    and (radio == 0 and first == second == u32.max_value() or are_lowest(first, second, key, radio))
  claim are_lowest(min(first, flipped), min(second, max(first, flipped)), key, radio + 1)
}

pub spec fn are_ranked(ranks: [LowestFlips], keys: [u32], radios: Int) -> Bool {
  keys.size <= lanes * ranks.size and every slot in 0..keys.size {
    are_lowest(
      ranks[slot / lanes].first[slot % lanes],
      ranks[slot / lanes].second[slot % lanes],
      keys[slot],
      radios,
    )
  }
}

// When every radio is waiting, those two flips decide a slot at any odds. Finding them here takes
// that work off the core that updates the belief.
pub simd fn Block.rank_flips(edit self) {
  require @radios >= 2

  simd512.enable()
  salts = List.filled_by(@radios, radio => coins.salt(Radio(radio)))
  @lowest_flips.clear()
  @lowest_flips.reserve(max_block_slots / lanes)
  for at in 0..@slots.ceil_div(lanes) {
    invariant @lowest_flips.size == at and are_ranked(@lowest_flips, @keys[..lanes * at], @radios)

    keys = rows.load(@keys, lanes * at)
    var first = [u32.max_value(); lanes], second = [u32.max_value(); lanes]
    for radio, salt in salts {
      invariant every k in 0..lanes {
        if radio == 0 {
          first[k] == second[k] == u32.max_value()
        } else {
          are_lowest(first[k], second[k], keys[k], radio)
        }
      }

      flips = row(k => coins.flip(keys[k], salt))
      prove every k in 0..lanes {
        are_lowest(
          min(first[k], flips[k]),
          min(second[k], max(first[k], flips[k])),
          keys[k],
          radio + 1,
        )
      } by {
        ranks_one_more(first[k], second[k], keys[k], radio, flips[k])
      }

      second = row(k => min(second[k], max(first[k], flips[k])))
      first = row(k => min(first[k], flips[k]))
    }

    @lowest_flips.push(LowestFlips { first, second })
  }
}

pub fn Block.new() -> Block { Block {} }

pub fn Block.messages(self) -> [Arrival] { @arrivals[..@arrivals.size - 1] }

// A copy goes on to deal the same blocks as the original.
pub type Traffic {
  pub readonly slot: Int = 0,     // the next one to be dealt
  pub readonly arrived: Int = 0,  // before that slot

  // How many messages arrived in the warm-up, once that's over. Each channel counts those that it
  // got, but this count depends on no method. So the channels are checked against it, and a leg of
  // the relay that starts after the warm-up begins from it.
  pub readonly unscored: Int = 0,

  pub readonly pattern: Pattern,
  poisson: Poisson,
  arrival_draws: Draws,
  key_draws: Draws,
  slots_to_rush: SlotCount = first_rush + 1,  // including the rush's own
}

pub fn Traffic.new(pattern: Pattern, seed: Int) -> Traffic {
  Traffic {
    pattern,
    poisson: Poisson.new(pattern.load),
    arrival_draws: Draws.new(random.stream(seed, 0)),
    key_draws: Draws.new(random.stream(seed, 1)),
  }
}

pub fn Traffic.end_warm_up(edit self) { @unscored = @arrived }

// Refills a block with the next slots. There's at least one, and all are before `end`.
pub fn Traffic.deal(edit self, edit block: Block, end: Int) {
  require @slot < end
  claim block.first_slot == old @slot and @slot == old @slot + block.slots
  claim old @slot < @slot <= end and block.radios == @pattern.radios
  claim @arrived == old @arrived + block.messages().size

  most = min(end - @slot, max_block_slots)
  block.radios = @pattern.radios
  block.first_slot = @slot
  block.arrivals.clear()
  block.lowest_flips.clear()

  var slots = 0
  while slots < most and block.arrivals.size < crowded_block {
    invariant 0 <= slots <= most and in_order(block.arrivals, 0, slots)

    stretch = min(most - slots, @slots_to_rush)
    @trickle(edit block.arrivals, slots, slots + stretch)
    slots += stretch
    if stretch < @slots_to_rush {
      @slots_to_rush -= stretch
    } else {
      @rush(edit block.arrivals, slots - 1)
      @slots_to_rush = @pattern.rush_every
    }
  }

  @slot += slots
  @arrived += block.arrivals.size
  draw_keys(edit block.keys[..slots], edit @key_draws)
  block.slots = slots
  block.arrival_slots = sum_of_slots(block.arrivals)
  block.arrivals.push(end_mark)
}

simd fn sum_of_slots(arrivals: [Arrival]) -> Int {
  claim result == arrivals.sum(message => message.slot)

  var sum = 0
  for arrival in arrivals { sum += arrival.slot }
  sum
}

simd fn draw_keys(edit keys: [u32], edit source: Draws) {
  var drawn = 0
  while drawn < keys.size {
    numbers = source.next(keys.size - drawn)
    for at, edit key in keys[drawn..drawn + numbers.size] { key = u32.wrap(numbers[at]) }
    drawn += numbers.size
  }
}

// A slot's first draw says how many messages arrive, and each of those takes a draw to choose its
// radio.
fn Traffic.trickle(edit self, edit arrivals: List<Arrival>, from: Slot, to: Slot) {
  proved require from <= to and in_order(arrivals, 0, from)
  proved require are_for(arrivals, @pattern.radios)
  claim in_order(arrivals, 0, to) and are_for(arrivals, @pattern.radios)

  var slot = from - 1, pending: Pending = 0
  while slot < to - 1 or pending > 0 {
    invariant Int(pending > 0) - 1 <= slot < to and in_order(arrivals, 0, slot + 1)

    numbers = @arrival_draws.peek(to - 1 - slot + pending)
    if pending > 0 and is_biased(numbers[0], u64(@pattern.radios)) {
      @arrival_draws.skip(1)
      continue
    }

    had = arrivals.size
    arrivals.grow_by(numbers.size, Arrival { slot: 0, radio: 0 })
    reading = read_draws(numbers, @poisson, @pattern.radios, slot, pending, edit arrivals[had..])
    arrivals.truncate(had + reading.placed)
    @arrival_draws.skip(reading.used)
    slot += reading.used - reading.placed
    pending = reading.pending
  }
}

// How many of the latest slot's messages have no radio yet.
type Pending = Int where 0 <= it < 16

data Reading { used: Size, placed: Size, pending: Pending }

// Which kind of draw comes next can't be predicted, so each is read both ways, with no branch, and
// what's stored for the wrong kind is overwritten. This stops before a draw that may be biased,
// unless that's the first.
simd fn read_draws(
  numbers: [u64],
  poisson: Poisson,
  radios: RadioCount,
  latest_slot: Int,
  had_pending: Pending,
  edit arrivals: [Arrival],
) -> Reading {
  require arrivals.size == numbers.size
  proved require Int(had_pending > 0) - 1 <= latest_slot < max_block_slots
  proved require latest_slot + numbers.size - had_pending < max_block_slots
  claim min(result.used, had_pending) <= result.placed <= result.used <= numbers.size
  claim if result.pending > 0 { latest_slot + result.used - result.placed >= 0 }
  claim are_for(arrivals[..result.placed], radios)
  claim in_order(
    arrivals[..result.placed],
    latest_slot,
    latest_slot + result.used - result.placed + 1,
  )

  var slot = u16.wrap(latest_slot), pending: Pending = had_pending, placed = 0
  for used, draw in numbers {
    invariant slot == u16.wrap(latest_slot + used - placed) and are_for(arrivals[..placed], radios)

    if draw *% u64(radios) < max_radios and used > 0 { return Reading { used, placed, pending } }

    arrivals[placed] = Arrival { slot, radio: Radio(draw.mul_high(u64(radios))) }
    begins_slot = (pending - 1) >> 63  // This is -1 or 0.
    slot -%= u16.wrap(begins_slot)
    placed += 1 + begins_slot
    pending += ((poisson.count(draw) + 1) & begins_slot) - 1
  }

  Reading { used: numbers.size, placed, pending }
}

// Whether `Rng.below(n)` would pass over this draw, to keep its choices even.
inline fn is_biased(draw: u64, n: u64) -> Bool { draw *% n < n and draw *% n < (0 -% n) % n }

simd fn Traffic.rush(edit self, edit arrivals: List<Arrival>, slot: Slot) {
  proved require in_order(arrivals, 0, slot + 1) and are_for(arrivals, @pattern.radios)
  claim in_order(arrivals, 0, slot + 1) and are_for(arrivals, @pattern.radios)

  (radios, percent) = (@pattern.radios, @pattern.rush)
  var placed = arrivals.size, radio = 0
  arrivals.grow_by(radios, Arrival { slot: 0, radio: 0 })
  edit room = arrivals[..]
  while radio < radios {
    for draw in @arrival_draws.next(radios - radio) {
      if is_biased(draw, 100) { continue }

      room[placed] = Arrival { slot: u16(slot), radio: Radio(radio) }
      placed += Int(draw.mul_high(100) < percent)
      radio += 1
    }
  }

  arrivals.truncate(placed)
}

// Turns a draw into a number of messages.
type Poisson {
  more_than: [u64; 16],   // the chance, out of 2^64, of more than 0, 1, 2… The last is 0.
  at_least: [Few; 2048],  // the fewest that a draw can mean, by its top 11 bits
}

type Few = u8 where it < 16

fn Poisson.new(mean: Load) -> Poisson {
  var poisson = Poisson { more_than: [0; 16], at_least: [0; 2048] }
  for count, chance in poisson_tails(mean) {
    poisson.more_than[count] = chance
    poisson.at_least[..Int(chance >> 53)].fill(u8(count + 1))
  }

  poisson
}

inline fn Poisson.count(self, draw: u64) -> Pending {
  var count: Pending = @at_least[Int(draw >> 53)]
  while draw < @more_than[count] { count += 1 }

  count
}

// The table ends where the chances fall below 2^-40.
fn poisson_tails(mean: Load) -> List<u64> {
  var tails = List<u64>(), exactly = (-mean).exp(), more = 1.0 - exactly
  loop {
    scaled = (more * F64(1 << 40)).to_int(0, 1 << 40) else panic("a chance is from 0 to 1")
    if scaled == 0 { return tails }
    tails.push(u64(scaled) << 24)
    exactly *= mean / F64(tails.size)
    more -= exactly
  }
}
