// Runs several rules side by side, each on its own channel, with the same arrivals.
import ./entrant { Entrant }
import ./rule { Rule }
import ./traffic { Block, Pattern, SlotCount, Traffic }

// What every method faces, and which slots to take samples of, in order.
pub data Course { pattern: Pattern, seed: Int, slots: SlotCount, sampled: List<Int> = [] }

// Each sampled slot begins a block.
pub fn Course.deal(self, edit traffic: Traffic, edit block: Block) {
  slot = traffic.slot
  traffic.deal(edit block, @sampled.first_where(sampled => sampled > slot) else @slots)
}

// A finished race.
pub data Race { entrants: List<Entrant>, slots: Int, arrived: Int }

pub fn run(course: Course, rules: [Rule]) -> Race {
  var entrants = rules.map(rule => Entrant.new(rule, course.pattern.radios))
  var traffic = Traffic.new(course.pattern, course.seed), block = Block.new()
  while traffic.slot < course.slots {
    course.deal(edit traffic, edit block)
    for edit entrant in entrants { entrant.play(block, course.sampled.has(block.first_slot)) }
  }

  Race { entrants, slots: course.slots, arrived: traffic.arrived }
}
