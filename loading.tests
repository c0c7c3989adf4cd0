// Examples of loading and dropping sounds.

import ./buddy { Allocator, BadCapacity, Block, NoRoom, listed_blocks }
import ./helpers { panics }
import ./model { Span }

test "a new memory is one whole block" {
  capacity = each(256, 512, 1 << 16, 1 << 26)
  var allocator = Allocator.new(capacity)
  expect allocator.largest_free() == capacity and allocator.free_bytes == capacity

  block = allocator.allocate(capacity)
  expect block.offset == 0 and block.size == capacity
  expect allocator.largest_free() == 0 and allocator.free_bytes == 0
}

test "a memory that couldn't be one block is refused" {
  bad = each(Int.min_value(), -256, 0, 128, 255, 257, 48 << 20, 1 << 40, Int.max_value())
  expect Allocator.new(bad) fails BadCapacity { .. }
}

fn size_given(size: Int) -> Int {
  var allocator = Allocator.new(1 << 20)
  allocator.allocate(size).size
}

test size_given {
  0       => 256
  1       => 256
  256     => 256
  257     => 512
  512     => 512
  88_200  => 131_072
  524_289 => 1_048_576
}

test "a request keeps the lower half, and the upper halves stay free" {
  var allocator = Allocator.new(2048)
  for (size, offset) in [(256, 0), (1024, 1024), (512, 512), (256, 256)] {
    expect allocator.allocate(size).offset == offset
  }

  expect allocator.allocate(0) fails NoRoom { requested: 0, largest_free: 0 }
}

test "a large block isn't halved while a smaller one would do" {
  var allocator = Allocator.new(4096)
  _ = allocator.allocate(512)
  expect allocator.allocate(256).offset == 512
  expect allocator.largest_free() == 2048
}

test "a request that's too large is refused, however large it is" {
  var allocator = Allocator.new(4096)
  _ = allocator.allocate(1)
  size = each(2049, 4096, 4097, 1 << 39, (1 << 39) + 1, Int.max_value())
  expect allocator.allocate(size) fails NoRoom { largest_free: 2048, .. }
  expect allocator.free_bytes == 3840 and allocator.allocate(2048).offset == 2048
}

test "loading a negative size panics, even when the memory is full" {
  is_full = each(false, true)
  expect panics(() => {
    var allocator = Allocator.new(1024)
    if is_full { _ = allocator.allocate(1024) }
    _ = allocator.allocate(-1)
  })
}

test "two buddies merge, whichever comes back first" {
  var allocator = Allocator.new(512)
  var blocks: List<Block> = [allocator.allocate(256), allocator.allocate(256)]
  allocator.free(blocks.remove(each(0, 1)))
  expect allocator.largest_free() == 256
  allocator.free(blocks.remove(0))
  expect allocator.largest_free() == 512 and allocator.free_bytes == 512
}

test "free neighbors that aren't buddies stay apart" {
  var allocator = Allocator.new(1024)
  var blocks = List.filled_by(4, _ => allocator.allocate(256))
  allocator.free(blocks.remove(2))
  allocator.free(blocks.remove(1))
  expect allocator.free_bytes == 512
  expect allocator.allocate(512) fails NoRoom { largest_free: 256, .. }

  // The block that became free last is used first.
  expect allocator.allocate(256).offset == 256
}

test "a block doesn't merge with a buddy that's only partly free" {
  var allocator = Allocator.new(1024)
  loop_block = allocator.allocate(512)
  first_hit = allocator.allocate(256)
  second_hit = allocator.allocate(256)
  allocator.free(first_hit)
  allocator.free(loop_block)
  expect allocator.largest_free() == 512 and allocator.free_bytes == 768

  allocator.free(second_hit)
  expect allocator.largest_free() == 1024
}

test "one small block merges all the way back up" {
  capacity = each(256, 512, 1 << 14, 1 << 15, 1 << 26)
  var allocator = Allocator.new(capacity)
  for size in [1, capacity, 1] {
    block = allocator.allocate(size)
    allocator.free(block)
    expect allocator.largest_free() == capacity and allocator.free_bytes == capacity
  }
}

test "the whole memory comes back, whatever was listed before" {
  var allocator = Allocator.new(each(256, 1024))
  for size in [allocator.capacity, each(1, allocator.capacity), allocator.capacity] {
    block = allocator.allocate(size)
    allocator.free(block)
    expect listed_blocks(allocator) == [Span { offset: 0, size: allocator.capacity }]
  }
}

test "a block reaches to the next live one, or else to the end of the memory" {
  var allocator = Allocator.new(4096)
  (first, second) = (allocator.allocate(256), allocator.allocate(256))
  expect allocator.reach(first) == 256 and allocator.reach(second) == 3840

  // The free blocks between them get larger, and then smaller.
  var rest = List.filled_by(14, _ => allocator.allocate(256))
  last = rest.remove(13)
  for block in take rest { allocator.free(block) }
  expect allocator.reach(second) == 3584 and allocator.reach(last) == 256
}

expect "{NoRoom { requested: 600, largest_free: 512 }}"
  == "no room for 600 bytes: the largest free block has 512"

expect "{BadCapacity { capacity: 300 }}"
  == "a memory's size has to be a power of two from 256 to 549755813888 bytes, and 300 isn't"
