// Examples of trimming and growing, through the calls that an importer has.

import ./buddy { Allocator, Block, NoRoom, OutOfReach }
import ./helpers { panics, room }

const mib = 1 << 20

// Loads sounds of these sizes, and returns their offsets.
fn offsets(edit allocator: Allocator, sizes: [Int]) -> List<Int> {
  sizes.map(size => Int(allocator.allocate(size).offset))
}

test "a trimmed loop's tail holds other sounds, and all of it comes back in any order" {
  var allocator = Allocator.new(64 * mib), long_loop = allocator.allocate(33 * mib)
  expect long_loop.size == 64 * mib
  allocator.resize(edit long_loop, 33 * mib)
  expect room(allocator) == (31 * mib, 16 * mib)

  (pad, kick) = (allocator.allocate(16 * mib), allocator.allocate(12_000))
  expect pad.offset == 48 * mib and kick.offset == 33 * mib and kick.size == 16_384

  var blocks: List<Block> = [long_loop, pad, kick]
  for index in [each(0..3), each(0..2), 0] { allocator.free(blocks.remove(index)) }
  expect room(allocator) == (64 * mib, 64 * mib)
}

test "a size is rounded up to a multiple of 256, and the offset never changes" {
  var allocator = Allocator.new(4096), block = allocator.allocate(4096)
  for (size, rounded, free, largest) in [
    (1025, 1280, 2816, 2048),
    (1280, 1280, 2816, 2048),
    (0, 256, 3840, 2048),
    (4096, 4096, 0, 0),
  ] {
    allocator.resize(edit block, size)
    expect block.offset == 0 and block.size == rounded and room(allocator) == (free, largest)
  }
}

test "a block grows over several free blocks and part of one, up to the end of the memory" {
  var allocator = Allocator.new(4096), a = allocator.allocate(256), b = allocator.allocate(256)
  expect a.offset == 0 and allocator.reach(a) == 256 and allocator.reach(b) == 3840

  allocator.resize(edit b, 3000)
  expect b.offset == 256 and b.size == 3072 and room(allocator) == (768, 512)

  for size in [3841, Int.max_value()] {
    expect allocator.resize(edit b, size) fails OutOfReach { requested, reach: 3840 }
      and requested == size
    expect b.offset == 256 and b.size == 3072 and room(allocator) == (768, 512)
  }

  allocator.resize(edit b, 3840)
  expect allocator.free_bytes == 0
}

test "a block grows up to the next live one, whatever is free beyond it" {
  var allocator = Allocator.new(4096), a = allocator.allocate(1024)
  (b, c) = (allocator.allocate(512), allocator.allocate(512))
  expect (a.offset, b.offset, c.offset) == (0, 1024, 1536)

  if each(true, false) {
    allocator.free(b)
    expect allocator.reach(a) == 1536 and allocator.largest_free() == 2048
    expect allocator.resize(edit a, 1537) fails OutOfReach { requested: 1537, reach: 1536 }
    allocator.resize(edit a, 1536)
    expect a.size == 1536
  } else {
    allocator.free(c)
    expect allocator.reach(a) == 1024
    expect allocator.resize(edit a, 1025) fails OutOfReach { requested: 1025, reach: 1024 }
  }
}

test "of two blocks of one size that a call frees, the lower is used first" {
  var allocator = Allocator.new(4096)
  _ = allocator.allocate(256)
  var b = allocator.allocate(256)
  allocator.resize(edit b, 3584)
  expect allocator.allocate(256).offset == 3840

  allocator.free(b)
  expect room(allocator) == (3584, 1024)
  expect allocator.allocate(2048) fails NoRoom { .. }
  expect offsets(edit allocator, [1024, 1024, 256, 256]) == [1024, 2048, 256, 3584]
}

test "a block that grew to a power of two, but isn't aligned, comes back in pieces" {
  var allocator = Allocator.new(1024)
  _ = allocator.allocate(256)
  var second = allocator.allocate(256)
  allocator.resize(edit second, 512)
  expect second.offset == 256 and allocator.allocate(256).offset == 768

  allocator.free(second)
  expect allocator.free_bytes == 512
  expect allocator.allocate(512) fails NoRoom { requested: 512, largest_free: 256 }
  expect offsets(edit allocator, [256, 256]) == [256, 512]
}

test "a block that's trimmed, and grows until it's aligned again, comes back whole" {
  var allocator = Allocator.new(4096), first = allocator.allocate(1024)
  allocator.resize(edit first, 768)
  allocator.resize(edit first, 2048)
  expect allocator.allocate(2048).offset == 2048

  allocator.free(first)
  expect allocator.allocate(2048).offset == 0
}

test "a take grows until the memory ends, and is then trimmed" {
  var allocator = Allocator.new(64 * mib)
  kick = allocator.allocate(12_000)
  expect allocator.largest_free() == 32 * mib
  var recording = allocator.allocate(16 * mib)
  expect recording.offset == 16 * mib

  for _ in 0..512 { allocator.resize(edit recording, recording.size + 65_536) }
  expect allocator.resize(edit recording, recording.size + 65_536) fails OutOfReach { reach, .. }
    and reach == 48 * mib

  allocator.resize(edit recording, 40_000_001)
  expect recording.size == 40_000_256 and room(allocator) == (27_092_224, 8 * mib)

  allocator.free(kick)
  allocator.free(recording)
  expect allocator.largest_free() == 64 * mib
}

test "resizing to a negative size panics" {
  size = each(-1, Int.min_value())
  expect panics(() => {
    var allocator = Allocator.new(1024), block = allocator.allocate(256)
    allocator.resize(edit block, size)
  })
}

test "a hit in a trimmed loop's tail keeps the loop's block from forming again" {
  var allocator = Allocator.new(4096), long_loop = allocator.allocate(1100)
  _ = allocator.allocate(1024)
  allocator.resize(edit long_loop, 1100)
  hit = allocator.allocate(256)
  expect hit.offset == 1280

  allocator.free(long_loop)
  expect allocator.allocate(1100) fails NoRoom { largest_free: 1024, .. }
  allocator.free(hit)
  expect allocator.allocate(1100).offset == 0
}

expect "{OutOfReach { requested: 1537, reach: 1536 }}"
  == "no room to grow to 1537 bytes: the block can reach only 1536"
