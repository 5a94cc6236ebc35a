// Puts a long reply back together. Other modules can't get its bytes until every block is there.
must only panic explicitly

import ./fault { Fault }

pub const max_reply_size = 16 << 20
pub const max_blocks = 100_000

pub data Block { number: u32, is_last: Bool, bytes: List<u8> }

pub type Reassembly { blocks: List<Block> = [], size: Size = 0 }
  // The blocks are numbered from 1, with none left out, and nothing follows the last one.
  claim every index, block in @blocks { block.number == index + 1 }
  claim every index, block in @blocks { not block.is_last or index == @blocks.size - 1 }
  claim @size == @blocks.sum(block => block.bytes.size)

pub spec fn Reassembly.received(self) -> [Block] { @blocks }

pub fn Reassembly.new() -> Reassembly {
  claim result.blocks.is_empty()

  Reassembly {}
}

fn Reassembly.is_complete(self) -> Bool { @blocks.last() is some(block) and block.is_last }

pub fn Reassembly.add(edit self, take block: Block) fails Fault {
  // The next block is always taken if it fits, and no other ever is.
  spec is_next = not (old self).is_complete() and old block.number == old @blocks.size + 1
  spec fits = old block.number <= max_blocks and old @size + old block.bytes.size <= max_reply_size
  claim succeeds == (is_next and fits)
  claim @blocks == if succeeds { old @blocks + [old block] } else { old @blocks }

  expected = @blocks.size + 1
  if @is_complete() or block.number != expected { fail Fault.wrong_block(expected, block.number) }

  if expected > max_blocks or block.bytes.size > max_reply_size - @size { fail Fault.too_long }
  @size += block.bytes.size
  @blocks.push(block)
}

// Returns none until the block that's marked as the last has arrived.
pub fn Reassembly.whole(self) -> List<u8>? {
  claim (result is not none) == @blocks.any(block => block.is_last)
  claim if result is some(reply) { reply == @blocks.flat_map(block => block.bytes) }

  if not @is_complete() { return none }
  @blocks.flat_map(block => copy block.bytes)
}
