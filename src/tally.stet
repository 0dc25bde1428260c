// What a method adds up as it plays a block, for the scores.

pub data Tally {
  delivery_slots: Int = 0,  // the sum of the block's slots in which a message got through
  radios_off: Int = 0,      // how far its guesses were from the truth
  slots_in_range: Int = 0,  // how often the truth was in its range
}
