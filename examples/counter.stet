import buddy { Allocator }

// Keep just one, since a second would give the same numbers again.
pub unique type Counter { draws: u64 }

pub fn Counter.new() -> Counter { Counter { draws: 0 } }

Counter is Random {
  // Gives the numbers below `n` in turn. For an allocator, there are about 2^63 before one repeats.
  fn below(edit self, n: Int) -> Int {
    @draws = @draws +% 1
    Int(@draws % u64(max(n, 1)))
  }

  fn bytes(self, _n: Int) -> List<u8> { panic("a counter has no random bytes") }
}

// Only the allocator draws from the counter, since other code may need real randomness.
pub fn Counter.new_allocator(edit self, capacity: Int) -> Allocator {
  with Random = edit self { Allocator.new(capacity) }
}

fn main() {
  var counter = Counter.new()
  var hits = counter.new_allocator(1024), loops = counter.new_allocator(1024)
  (kick, drums) = (hits.allocate(256), loops.allocate(256))

  hits.free(kick)
  loops.free(drums)  // Giving this to `hits` would panic.
  Console.print("{hits.free_bytes} and {loops.free_bytes} bytes free")  // 1024 and 1024 bytes free
}
