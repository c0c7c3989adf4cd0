// Uses every block size of a 16 GiB memory, whose offsets don't fit in 32 bits. To try another
// size, pass its number of bits. The largest, 39, needs 16 GiB for the allocator's tables.

import buddy { Allocator, Block, smallest_block }

fn main() {
  bits = if Env.args() is [arg] { arg.to_int() else panic("expected a number") } else { 34 }
  capacity = 1 << bits
  var allocator = Allocator.new(capacity), blocks = List<Block>()

  // Each block is half of what's left, and the last one ends at the top of the memory.
  while allocator.free_bytes > 0 {
    left = allocator.free_bytes
    block = allocator.allocate(max(left / 2, smallest_block))
    if block.offset != capacity - left { panic("a block is in the wrong place") }
    blocks.push(block)
  }

  if allocator.largest_free() != 0 { panic("a full memory has a free block") }
  for block in take blocks { allocator.free(block) }
  if allocator.allocate(capacity).offset != 0 { panic("the memory isn't whole") }
}
