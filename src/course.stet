// What every method faces, and how that's cut into blocks.
import ./traffic { Block, Pattern, SlotCount, Traffic }

// `sampled` has the slots to take samples of, in order.
pub data Course { pattern: Pattern, seed: Int, slots: SlotCount, sampled: List<Int> = [] }

// Each sampled slot begins a block.
pub fn Course.deal(self, edit traffic: Traffic, edit block: Block) {
  slot = traffic.slot
  traffic.deal(edit block, @sampled.first_where(sampled => sampled > slot) else @slots)
}

pub fn Course.is_sampled(self, block: Block) -> Bool { @sampled.has(block.first_slot) }
