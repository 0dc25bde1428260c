// What every method faces, and how that's cut into blocks.
import ./traffic { Block, Pattern, SlotCount, Traffic }

// `sampled` has the slots to take samples of, in order.
pub data Course { pattern: Pattern, seed: Int, slots: SlotCount, sampled: List<Int> = [] }
  where sampled.is_sorted() and sampled.all(slot => 0 <= slot < slots)

pub fn Course.deal(self, edit traffic: Traffic, edit block: Block) {
  claim block.first_slot == old traffic.slot and block.radios == traffic.pattern.radios
  claim traffic.slot == old traffic.slot + block.slots <= @slots
  claim traffic.arrived == old traffic.arrived + block.messages().size

  // Each sampled slot begins a block.
  claim every sampled in @sampled { sampled <= block.first_slot or sampled >= traffic.slot }

  slot = traffic.slot
  traffic.deal(edit block, @sampled.first_where(sampled => sampled > slot) else @slots)
}

pub fn Course.is_sampled(self, block: Block) -> Bool { @sampled.has(block.first_slot) }
