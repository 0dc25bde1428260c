// The plain version of the traffic, a slot at a time.
import random
import ../channel { Radio }
import ../traffic { Load, Pattern }

const first_rush = 100

pub type Traffic {
  pattern: Pattern,
  rng: random.Rng,
  more_than: List<u64>,  // the chance, out of 2^64, that more than 0, 1, 2… messages trickle in
  slots_to_rush: Int = first_rush,
}

pub fn Traffic.new(pattern: Pattern, take rng: random.Rng) -> Traffic {
  Traffic { pattern, rng, more_than: poisson_tails(pattern.load) }
}

// Replaces `arrivals` with the next slot's. A radio is listed once for each message that it gets.
pub fn Traffic.next(edit self, edit arrivals: List<Radio>) {
  arrivals.clear()

  draw = @rng.next()
  for chance in @more_than {
    if draw >= chance { break }
    arrivals.push(Radio(@rng.below(@pattern.radios)))
  }

  if @slots_to_rush == 0 {
    @slots_to_rush = @pattern.rush_every
    for radio in 0..@pattern.radios {
      if @rng.below(100) < @pattern.rush { arrivals.push(Radio(radio)) }
    }
  }

  @slots_to_rush -= 1
}

// The table ends where the chances fall below 2^-40.
fn poisson_tails(mean: Load) -> List<u64> {
  var tails = List<u64>(), exactly = (-mean).exp(), more = 1.0 - exactly
  loop {
    scaled = (more * F64(1 << 40)).to_int(0, 1 << 40) else panic("a chance is from 0 to 1")
    if scaled == 0 { return tails }
    tails.push(u64(scaled) << 24)
    exactly *= mean / F64(tails.size)
    more -= exactly
  }
}
