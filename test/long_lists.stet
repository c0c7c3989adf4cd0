// No call may take longer because a free list is long. Here each kind of call is made about a
// million times beside a list of up to two million blocks. That takes a fraction of a second, and
// would take hours if one of them walked the list.

import buddy { Allocator, Block, smallest_block }
import random

const capacity = 1 << 30
const time_limit = 30s

// Calls `work` with each number below `count`, and gives up as soon as that has taken too long.
fn repeat<E>(count: Size, work: fn(Int) fails E) fails E {
  start = Clock.monotonic()
  for index in 0..count {
    work(index)
    if index % 256 == 0 and Clock.monotonic() - start > time_limit {
      panic("calls are slow beside a long list")
    }
  }
}

// Fills the memory with blocks of one size, and frees the lower of each pair. Returns the others.
fn list_lower_halves(edit allocator: Allocator, size: Size) -> List<Block?> {
  count = capacity / size / 2
  var lower = List<Block?>(), upper = List<Block?>()
  repeat(count, _ => {
    lower.push(allocator.allocate(size))
    upper.push(allocator.allocate(size))
  })

  repeat(count, index => allocator.free(lower[index].take() else panic("a slot is empty")))
  upper
}

fn main() {
  // The long list is of the size that's asked for, and then of the size that has to be halved.
  for size in [smallest_block, 2 * smallest_block] {
    var allocator = Allocator.new(capacity)
    var blocks = list_lower_halves(edit allocator, size)
    repeat(blocks.size, _ => {
      block = allocator.allocate(1)
      allocator.free(block)
      if allocator.largest_free() != size { panic("the lower halves merged") }
      _ = allocator.allocate(2 * size) catch _ { return }
      panic("a block was found where there's none")
    })

    // A refused swap looks at the buddy, wherever that is in the list.
    repeat(blocks.size, index => {
      edit block = blocks[index] else panic("a slot is empty")
      allocator.swap(edit block, 4 * size) catch _ { return }
      panic("a swap found a block where there's none")
    })

    // In a scattered order, the buddies leave from all over the list.
    var rng = random.new(1)
    rng.shuffle(edit blocks)
    repeat(blocks.size, index => {
      edit block = blocks[index] else panic("a slot is empty")
      is_last = block.offset + size == capacity
      reach = allocator.reach(block)
      if reach != if is_last { size } else { 2 * size } { panic("a block's reach is wrong") }
      allocator.resize(edit block, reach)

      // Half of them stay grown, and go back in pieces.
      if index % 2 == 0 { allocator.resize(edit block, size) }
    })

    repeat(blocks.size, index => allocator.free(blocks[index].take() else panic("a slot is empty")))
    if allocator.largest_free() != capacity { panic("the memory isn't whole") }
  }
}
