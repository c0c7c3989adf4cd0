// Examples of swapping one sound for another, through the calls that an importer has.

import ./buddy { Allocator, NoRoomToSwap, OutOfReach }
import ./helpers { panics, room }

test "the old sound's room counts for the new one, in a memory that's full" {
  var allocator = Allocator.new(4096), block = allocator.allocate(4096)
  allocator.swap(edit block, 3000)
  expect block.offset == 0 and block.size == 4096 and allocator.free_bytes == 0

  allocator.swap(edit block, 0)
  expect block.offset == 0 and block.size == 256 and room(allocator) == (3840, 2048)
}

test "the old block merges with its free buddy first" {
  var allocator = Allocator.new(4096), a = allocator.allocate(1024), b = allocator.allocate(1024)
  expect (a.offset, b.offset, allocator.allocate(2048).offset) == (0, 1024, 2048)
  allocator.free(a)
  expect allocator.largest_free() == 1024

  allocator.swap(edit b, 2048)
  expect b.offset == 0 and b.size == 2048 and allocator.free_bytes == 0
}

test "the new block is cut from the smallest free one, wherever that is" {
  var allocator = Allocator.new(4096), a = allocator.allocate(2048)
  expect (a.offset, allocator.allocate(256).offset) == (0, 2048)

  allocator.swap(edit a, 200)
  expect a.offset == 2304 and a.size == 256 and room(allocator) == (3584, 2048)
}

test "the old block became free last, so it's the first of its size to be used" {
  var allocator = Allocator.new(4096), a = allocator.allocate(256), b = allocator.allocate(256)
  var c = allocator.allocate(256), d = allocator.allocate(256)
  expect (a.offset, b.offset, c.offset, d.offset) == (0, 256, 512, 768)
  allocator.free(a)

  allocator.swap(edit c, 256)
  expect c.offset == 512 and allocator.allocate(256).offset == 0
}

test "a resized block can be swapped, and the new one resized and dropped" {
  var allocator = Allocator.new(4096), a = allocator.allocate(256), b = allocator.allocate(256)
  allocator.resize(edit b, 3584)
  c = allocator.allocate(256)
  expect c.offset == 3840

  allocator.swap(edit b, 1000)
  expect b.offset == 1024 and b.size == 1024
  expect allocator.reach(b) == 2816 and room(allocator) == (2560, 1024)

  allocator.resize(edit b, 1100)
  expect allocator.free_bytes == 2304

  allocator.free(a)
  allocator.free(b)
  allocator.free(c)
  expect allocator.largest_free() == 4096
}

test "a refused swap keeps the old block, and says what the merged one would have held" {
  var allocator = Allocator.new(4096), a = allocator.allocate(1024), b = allocator.allocate(1024)
  _ = allocator.allocate(2048)
  allocator.free(a)

  for size in [2049, 4096, 4097, Int.max_value()] {
    expect allocator.swap(edit b, size) fails NoRoomToSwap { requested, largest: 2048 }
      and requested == size
    expect b.offset == 1024 and b.size == 1024 and room(allocator) == (1024, 1024)
  }

  // The old sound can go on playing, since no other gets its bytes.
  expect allocator.allocate(1024).offset == 0 and allocator.free_bytes == 0
  allocator.free(b)
  expect room(allocator) == (1024, 1024)
}

test "a refused swap leaves the free blocks in their order" {
  var allocator = Allocator.new(1024), a = allocator.allocate(256), b = allocator.allocate(256)
  c = allocator.allocate(256)
  _ = allocator.allocate(256)
  allocator.free(a)
  allocator.free(c)

  // Dropping B would have taken A's block out of its list.
  expect allocator.swap(edit b, 513) fails NoRoomToSwap { requested: 513, largest: 512 }
  expect (allocator.allocate(256).offset, allocator.allocate(256).offset) == (512, 0)
}

test "the largest size that a swap could have may be in another part of the memory" {
  var allocator = Allocator.new(4096), a = allocator.allocate(256)
  _ = allocator.allocate(256)
  expect allocator.swap(edit a, 2049) fails NoRoomToSwap { requested: 2049, largest: 2048 }

  allocator.swap(edit a, 2048)
  expect a.offset == 2048
}

test "a resized block may be refused its own size, since the new one is a power of two" {
  var allocator = Allocator.new(4096)
  _ = allocator.allocate(256)
  var b = allocator.allocate(256)
  allocator.resize(edit b, 3584)
  _ = allocator.allocate(256)

  expect allocator.swap(edit b, each(1025, 3584)) fails NoRoomToSwap { largest: 1024, .. }
  expect b.offset == 256 and b.size == 3584 and allocator.free_bytes == 0
}

test "the smallest memory's one block can be swapped, but can't get any larger" {
  var allocator = Allocator.new(256), block = allocator.allocate(0)
  expect block.offset == 0 and block.size == 256 and allocator.reach(block) == 256
  expect allocator.resize(edit block, 257) fails OutOfReach { requested: 257, reach: 256 }
  expect allocator.swap(edit block, 257) fails NoRoomToSwap { requested: 257, largest: 256 }

  allocator.swap(edit block, 256)
  expect block.offset == 0 and block.size == 256
  allocator.free(block)
  expect allocator.largest_free() == 256
}

test "swapping for a negative size panics" {
  size = each(-1, Int.min_value())
  expect panics(() => {
    var allocator = Allocator.new(1024), block = allocator.allocate(256)
    allocator.swap(edit block, size)
  })
}

expect "{NoRoomToSwap { requested: 2049, largest: 2048 }}"
  == "no room to swap for 2049 bytes: the new block can have at most 2048"
