// The running totals behind a method's scores. Each is a sum over the scored slots, so what it
// gains in a stretch of the race doesn't depend on what it was before.

pub data Scorecard {
  slots_waited: i128 = 0,        // by scored messages, including those still queued
  radios_off: i128 = 0,          // how far its guesses were from the truth
  slots_in_range: Int = 0,       // how often the truth was in its range
  leftovers_delivered: Int = 0,  // how many of the warm-up's messages got through
}

// How much each total has grown.
pub spec fn Scorecard.gains_since(self, earlier: Scorecard) -> (Int, Int, Int, Int) {
  (
    @slots_waited - earlier.slots_waited,
    @radios_off - earlier.radios_off,
    @slots_in_range - earlier.slots_in_range,
    @leftovers_delivered - earlier.leftovers_delivered,
  )
}

// Adds what another scorecard gained between two slots.
pub fn Scorecard.add_gains(edit self, from: Scorecard, to: Scorecard) {
  claim @gains_since(old self) == to.gains_since(from)

  @slots_waited += to.slots_waited - from.slots_waited
  @radios_off += to.radios_off - from.radios_off
  @slots_in_range += to.slots_in_range - from.slots_in_range
  @leftovers_delivered += to.leftovers_delivered - from.leftovers_delivered
}
