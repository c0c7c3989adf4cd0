// Times the allocator in 64 MiB, on the made-up performance and on its two hardest loads.

import buddy { Allocator, Block, smallest_block }
import random

import ./performance { Cue, Listener, capacity, compose, play }

// A listener that does nothing, so that only the allocator is timed.
type Nobody {}

Nobody is Listener {
  fn loaded(edit self, _cue: Cue, _block: Block) {}
  fn refused(edit self, _cue: Cue) {}
  fn dropped(edit self, _slot: u16, _block: Block) {}
}

// In an empty memory, each call halves or merges at every level. Returns the number of calls.
fn halve_and_merge(rounds: Size) -> Int {
  var allocator = Allocator.new(capacity)
  for _ in 0..rounds {
    block = allocator.allocate(1)
    allocator.free(block)
  }

  if allocator.largest_free() != capacity { panic("the memory isn't whole") }
  2 * rounds
}

// Fills the memory with the smallest blocks, and drops them in a scattered order, which makes the
// longest lists. Returns the number of calls.
fn fill_and_scatter(order: [Int], rounds: Size) -> Int {
  var allocator = Allocator.new(capacity)
  for _ in 0..rounds {
    var blocks = List<Block?>.filled_by(order.size, _ => allocator.allocate(1))
    for index in order {
      allocator.free(blocks[index].take() else panic("the order names a block twice"))
    }

    if allocator.largest_free() != capacity { panic("the memory isn't whole") }
  }

  2 * rounds * order.size
}

fn report<E>(name: Str, work: fn() -> Int fails E) fails E {
  start = Clock.monotonic()
  calls = work()
  seconds = (Clock.monotonic() - start).float_seconds()
  each_call = (seconds * 1e9 / F64(calls)).to_fixed(1)
  Console.print(
    "{name}: {calls.with_commas()} calls in {seconds.to_fixed(2)} s, {each_call} ns each"
  )
}

fn main() {
  songs = List.filled_by(100, seed => compose(seed, 50_000))
  report("performance", () => {
    var nobody = Nobody {}
    tally = play(songs, edit nobody)
    tally.loads + tally.drops + tally.refusals
  })

  report("halve and merge", () => halve_and_merge(5_000_000))

  var order = List.filled_by(capacity / smallest_block, index => index), rng = random.new(1)
  rng.shuffle(edit order)
  report("fill and scatter", () => fill_and_scatter(order, 20))
}
