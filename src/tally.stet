// How far a method has got through a block, and what it has added up for the scores.
import ./traffic { Slot }

pub data Tally {
  slot: Slot = 0,           // the next to be played
  message: Size = 0,        // the next to be queued
  delivery_slots: Int = 0,  // the sum of the slots in which a scored message got through
  radios_off: Int = 0,      // how far its guesses were from the truth
  slots_in_range: Int = 0,  // how often the truth was in its range
}
