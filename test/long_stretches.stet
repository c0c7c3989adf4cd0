// No call may take longer because many bytes change hands. Here nearly all of 64 MiB does, millions
// of times. That takes about a second, and would take hours at a step for each smallest block.

import buddy { Allocator, Block, smallest_block }

const capacity = 64 << 20
const longest = capacity - 2 * smallest_block
const time_limit = 10s

// Calls `work` a million times, and gives up as soon as that has taken too long.
fn repeat<E>(name: Str, work: fn() fails E) fails E {
  start = Clock.monotonic()
  for _ in 0..1000 {
    for _ in 0..1000 { work() }
    if Clock.monotonic() - start > time_limit { panic("it's slow to {name} a long stretch") }
  }

  Console.print("{name}: {Clock.monotonic() - start}")
}

fn grow(edit allocator: Allocator, edit block: Block) {
  if allocator.reach(block) != capacity - smallest_block { panic("the reach is wrong") }
  allocator.resize(edit block, longest)
  if allocator.largest_free() != smallest_block { panic("growth left the wrong room") }
}

// The only sound takes all of the memory and the least of it by turns.
fn swap_back_and_forth() {
  var allocator = Allocator.new(capacity), block = allocator.allocate(smallest_block)
  repeat("swap", () => {
    for (size, largest) in [(33 << 20, 0), (smallest_block, 32 << 20)] {
      allocator.swap(edit block, size)
      if block.offset != 0 { panic("a swap gave the wrong block") }
      if allocator.largest_free() != largest { panic("a swap left the wrong room") }
    }
  })
}

fn main() {
  var allocator = Allocator.new(capacity)
  _ = allocator.allocate(smallest_block)

  var block = allocator.allocate(smallest_block)
  repeat("grow and trim", () => {
    grow(edit allocator, edit block)
    allocator.resize(edit block, smallest_block)
    if allocator.largest_free() != capacity / 2 { panic("a trim left the wrong room") }
  })

  allocator.free(block)
  repeat("grow and drop", () => {
    var next = allocator.allocate(smallest_block)
    grow(edit allocator, edit next)
    allocator.free(next)
    if allocator.largest_free() != capacity / 2 { panic("a drop left the wrong room") }
  })

  var pad = allocator.allocate(smallest_block)
  repeat("grow and swap", () => {
    grow(edit allocator, edit pad)
    allocator.swap(edit pad, smallest_block)
    if allocator.largest_free() != capacity / 2 { panic("a swap left the wrong room") }
  })

  swap_back_and_forth()
}
