// A memory of 512 GiB is too large for a Trial, so it's compared with just the plain allocator.

import random
import ./buddy { Block, OutOfReach, largest_allocator, max_capacity, smallest_block }
import ./helpers { span_of }
import ./plain { PlainAllocator }

test "the largest memory gives the same blocks as the plain allocator" (seed: u32) {
  var allocator = largest_allocator(), plain = PlainAllocator.new(max_capacity)
  var rng = random.new(seed)

  // Each block is half of what's left, so the last one has the highest link that there is.
  var blocks = List<Block>()
  while allocator.free_bytes > 0 {
    size = max(allocator.free_bytes / 2, smallest_block)
    blocks.push(allocator.allocate(size))
    _ = plain.allocate(size)
  }

  expect blocks[blocks.size - 1].offset == max_capacity - smallest_block

  for _ in 0..200 {
    if rng.chance(0.5) {
      size = 1 << rng.below(40)
      block = allocator.allocate(size) catch _ {
        expect plain.allocate(size) is none
        continue
      }

      expect plain.allocate(size) == span_of(block)
      blocks.push(block)
    } else if blocks.size > 0 {
      block = blocks.swap_remove(rng.below(blocks.size))
      plain.free(span_of(block))
      allocator.free(block)
    }
  }

  for block in take blocks { allocator.free(block) }
  expect allocator.allocate(max_capacity).offset == 0
}

test "the largest memory resizes blocks as the plain allocator does" (seed: u32) {
  var allocator = largest_allocator(), plain = PlainAllocator.new(max_capacity)
  var rng = random.new(seed), blocks = List<Block>()
  for _ in 0..40 {
    size = 1 << rng.below(40)
    var block = allocator.allocate(size) catch _ {
      expect plain.allocate(size) is none
      continue
    }

    var span = span_of(block)
    expect plain.allocate(size) == span

    reach = allocator.reach(block)
    expect plain.resize(span, reach + 1) is none
    expect allocator.resize(edit block, reach + 1) fails OutOfReach { .. }
    for new_size in [reach, rng.below(reach)] {
      allocator.resize(edit block, new_size)
      span = plain.resize(span, new_size) else panic("the plain allocator refused")
      expect span == span_of(block)
    }

    blocks.push(block)
    if rng.chance(0.4) {
      dropped = blocks.swap_remove(rng.below(blocks.size))
      plain.free(span_of(dropped))
      allocator.free(dropped)
    }
  }

  for block in take blocks { allocator.free(block) }
  expect allocator.allocate(max_capacity).offset == 0
}

test "the largest memory swaps blocks as the plain allocator does" (seed: u32) {
  var allocator = largest_allocator(), plain = PlainAllocator.new(max_capacity)
  var rng = random.new(seed), blocks = List.filled_by(1 + rng.below(4), _ => allocator.allocate(1))
  for _ in blocks { _ = plain.allocate(1) }

  for _ in 0..40 {
    edit block = blocks[rng.below(blocks.size)]
    var span = span_of(block)
    if rng.chance(0.5) {
      new_size = rng.below(allocator.reach(block))
      allocator.resize(edit block, new_size)
      span = plain.resize(span, new_size) else panic("the plain allocator refused")
    }

    size = 1 << (if rng.chance(0.5) { rng.below(36) } else { 36 + rng.below(5) })
    allocator.swap(edit block, size) catch refusal {
      expect plain.swap(span, size) is none and plain.swap(span, refusal.largest + 1) is none
      allocator.swap(edit block, refusal.largest)
      expect plain.swap(span, refusal.largest) == span_of(block)
      continue
    }

    expect plain.swap(span, size) == span_of(block)
  }

  for block in take blocks { allocator.free(block) }
  expect allocator.allocate(max_capacity).offset == 0
}
