// What every method faces, and how that's cut into blocks.
import ./traffic { Block, Pattern, SlotCount, Traffic }

pub data Course {
  pattern: Pattern,
  seed: Int,
  slots: SlotCount,
  warm_up: Int = 0,         // how many of the first slots are left out of the scores
  sampled: List<Int> = [],  // the slots to take samples of, in order
} where 0 <= warm_up < slots and sampled.is_sorted() and sampled.all(slot => 0 <= slot < slots)

pub fn Course.deal(self, edit traffic: Traffic, edit block: Block) {
  claim block.first_slot == old traffic.slot and block.radios == traffic.pattern.radios
  claim traffic.slot == old traffic.slot + block.slots <= @slots
  claim traffic.arrived == old traffic.arrived + block.messages().size

  // Each sampled slot begins a block.
  claim every sampled in @sampled { sampled <= block.first_slot or sampled >= traffic.slot }

  // So does the first scored slot, and the messages before it are the ones that are left out.
  claim @warm_up <= block.first_slot or @warm_up >= traffic.slot
  claim traffic.unscored
    == if traffic.slot == @warm_up { traffic.arrived } else { old traffic.unscored }

  slot = traffic.slot
  end = @sampled.first_where(sampled => sampled > slot) else @slots
  traffic.deal(edit block, if slot < @warm_up { min(end, @warm_up) } else { end })
  if traffic.slot == @warm_up { traffic.end_warm_up() }
}

pub fn Course.is_sampled(self, block: Block) -> Bool { @sampled.has(block.first_slot) }
