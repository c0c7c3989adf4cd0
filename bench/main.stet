// Times the allocator on the made-up performance, on its hardest loads and on a tiny one.

import buddy { Allocator, Block, smallest_block }
import random

import ./performance { Song, Tally, capacity, compose, play }

// Plays the songs over and over. Returns the number of calls.
fn perform(songs: [Song], repeats: Size) -> Int {
  var tally = Tally {}
  play(songs, repeats, edit tally)
  Console.print("{tally}")
  tally.loads + tally.drops + tally.refusals
}

// In an empty memory, each call halves or merges at every level. Returns the number of calls.
fn halve_and_merge(rounds: Size) -> Int {
  var allocator = Allocator.new(capacity)
  for _ in 0..rounds {
    block = allocator.allocate(1)
    allocator.free(block)
  }

  if allocator.largest_free() != capacity { panic("the memory isn't whole") }
  2 * rounds
}

// Fills the memory with the smallest blocks, and drops them in a scattered order, which makes the
// longest lists. Returns the number of calls.
fn fill_and_scatter(order: [Int], rounds: Size) -> Int {
  var allocator = Allocator.new(capacity)
  for _ in 0..rounds {
    var blocks = List<Block?>.filled_by(order.size, _ => allocator.allocate(1))
    for index in order {
      allocator.free(blocks[index].take() else panic("the order names a block twice"))
    }

    if allocator.largest_free() != capacity { panic("the memory isn't whole") }
  }

  2 * rounds * order.size
}

// Grows a block over nearly all of the memory and trims it again, which has work at each end at
// every level. Returns the number of calls.
fn grow_and_trim(rounds: Size) -> Int {
  var allocator = Allocator.new(capacity)
  _ = allocator.allocate(1)
  var block = allocator.allocate(1)
  for _ in 0..rounds {
    allocator.resize(edit block, capacity - 2 * smallest_block)
    allocator.resize(edit block, smallest_block)
  }

  if allocator.largest_free() != capacity / 2 { panic("the upper half isn't whole") }
  2 * rounds
}

// Swaps the only sound for the largest and the smallest by turns, so each call halves or merges at
// every level. Returns the number of calls.
fn swap_back_and_forth(rounds: Size) -> Int {
  var allocator = Allocator.new(capacity), block = allocator.allocate(1)
  for _ in 0..rounds {
    allocator.swap(edit block, capacity)
    allocator.swap(edit block, 1)
  }

  if allocator.largest_free() != capacity / 2 { panic("the upper half isn't whole") }
  2 * rounds
}

// Sets up a memory of 4 KiB for just one sound, over and over. Returns the number of calls.
fn tiny_memories(rounds: Size) -> Int {
  for round in 0..rounds {
    var allocator = Allocator.new(4096)
    block = allocator.allocate(round % 4096)
    allocator.free(block)
    if allocator.largest_free() != 4096 { panic("the memory isn't whole") }
  }

  3 * rounds
}

fn report<E>(name: Str, work: fn() -> Int fails E) fails E {
  start = Clock.monotonic()
  calls = work()
  seconds = (Clock.monotonic() - start).float_seconds()
  each_call = (seconds * 1e9 / F64(calls)).to_fixed(1)
  Console.print(
    "{name}: {calls.with_commas()} calls in {seconds.to_fixed(2)} s, {each_call} ns each"
  )
}

fn main() {
  songs = List.filled_by(20, seed => compose(seed, 50_000))
  report("performance", () => perform(songs, 235))
  report("halve and merge", () => halve_and_merge(5_000_000))

  var order = List.filled_by(capacity / smallest_block, index => index), rng = random.new(1)
  rng.shuffle(edit order)
  report("fill and scatter", () => fill_and_scatter(order, 20))
  report("grow and trim", () => grow_and_trim(5_000_000))
  report("swap", () => swap_back_and_forth(5_000_000))
  report("tiny memories", () => tiny_memories(2_000_000))
}
