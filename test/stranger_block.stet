// A block from another allocator has to panic. If it's out of range, it has to even where both
// allocators drew the same random number.

import buddy { Allocator }
import tasks

type StuckRandom {}

StuckRandom is Random {
  fn below(self, _n: Int) -> Int { 0 }
  fn bytes(self, n: Int) -> List<u8> { List.filled(n, u8(0)) }
}

// Takes one or two blocks from a large memory, and frees the last into a full one of 1 KiB.
fn free_stranger(first_size: Int, second_size: Int) -> Int {
  var large = Allocator.new(1 << 20), small = Allocator.new(1024)
  _ = small.allocate(1024)
  if first_size > 0 { _ = large.allocate(first_size) }
  small.free(large.allocate(second_size))
  small.free_bytes
}

fn panics(first_size: Int, second_size: Int) -> Bool {
  _ = tasks.isolated(() => free_stranger(first_size, second_size)) catch tasks.StopReport(_) {
    return true
  }

  false
}

type Call = free | trim | grow | reach | swap

// Makes a call on a full memory of 1 KiB, with a large one's block that's been resized from 512.
fn panics_when_resized(call: Call, size: Int) -> Bool {
  tasks.isolated(() => {
    var large = Allocator.new(1 << 20), small = Allocator.new(1024)
    _ = (small.allocate(1024), large.allocate(512))
    var block = large.allocate(512)
    large.resize(edit block, size)
    match call {
      :free => small.free(block)
      :trim => small.resize(edit block, 0)
      :grow => small.resize(edit block, 4096) catch _ {}
      :reach => _ = small.reach(block)
      :swap => small.swap(edit block, 256)
    }
  }) catch tasks.StopReport(_) {
    return true
  }

  false
}

fn main() {
  if not panics(512, 512) { panic("a stranger's block was taken") }

  with Random = StuckRandom {} {
    if not panics(1024, 1024) { panic("a block that starts past the end was taken") }
    if not panics(0, 2048) { panic("a block that's larger than the memory was taken") }
    if panics(512, 512) {
      panic("a block that's in range, and has the same number, was refused")
    }

    for call in Call.all {
      if not panics_when_resized(call, 768) { panic("{call} took a block that ends past the end") }
      if panics_when_resized(call, 512) { panic("{call} refused a block that's in range") }
    }
  }
}
