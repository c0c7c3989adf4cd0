// A memory of 512 GiB is too large for a Trial, so it's compared with just the plain allocator.

import random
import ./buddy { Allocator, Block, OutOfReach, largest_allocator, max_capacity, smallest_block }
import ./helpers { span_of }
import ./plain { PlainAllocator }

// Each call is made on both allocators, which have to give the same answer.
data LargeTrial { allocator: Allocator, plain: PlainAllocator, blocks: List<Block> = [] }

// Makes some calls in the largest memory, and then drops what's left, which has to leave it whole.
fn in_largest_memory<E>(seed: u32, calls: fn(edit LargeTrial, edit random.Rng) fails E) {
  var trial = LargeTrial { allocator: largest_allocator(), plain: PlainAllocator.new(max_capacity) }
  var rng = random.new(seed)
  calls(edit trial, edit rng)

  while trial.blocks.size > 0 { trial.drop(0) }
  expect trial.allocator.allocate(max_capacity).offset == 0
}

// Returns the new block's index, or none if it's refused.
fn LargeTrial.load(edit self, size: Int) -> Int? {
  block = @allocator.allocate(size) catch _ {
    expect @plain.allocate(size) is none
    return none
  }

  expect @plain.allocate(size) == span_of(block)
  @blocks.push(block)
  @blocks.size - 1
}

fn LargeTrial.drop(edit self, index: Int) {
  block = @blocks.swap_remove(index)
  @plain.free(span_of(block))
  @allocator.free(block)
}

fn LargeTrial.reach(self, index: Int) -> Int { @allocator.reach(@blocks[index]) }

// This and `swap` pass a refusal on.
fn LargeTrial.resize(edit self, index: Int, size: Int) {
  answer = @plain.resize(span_of(@blocks[index]), size)
  @allocator.resize(edit @blocks[index], size) catch refusal {
    expect answer is none
    fail refusal
  }

  expect answer == span_of(@blocks[index])
}

fn LargeTrial.swap(edit self, index: Int, size: Int) {
  span = span_of(@blocks[index])
  answer = @plain.swap(span, size)
  @allocator.swap(edit @blocks[index], size) catch refusal {
    expect answer is none and @plain.swap(span, refusal.largest + 1) is none
    fail refusal
  }

  expect answer == span_of(@blocks[index])
}

test "the largest memory gives the same blocks as the plain allocator" (seed: u32) {
  in_largest_memory(seed, (edit trial, edit rng) => {
    // Each block is half of what's left, so the last one has the highest link that there is.
    while trial.allocator.free_bytes > 0 {
      expect trial.load(max(trial.allocator.free_bytes / 2, smallest_block)) is not none
    }

    expect trial.blocks[trial.blocks.size - 1].offset == max_capacity - smallest_block

    for _ in 0..200 {
      if rng.chance(0.5) {
        _ = trial.load(1 << rng.below(40))
      } else if trial.blocks.size > 0 {
        trial.drop(rng.below(trial.blocks.size))
      }
    }
  })
}

test "the largest memory resizes blocks as the plain allocator does" (seed: u32) {
  in_largest_memory(seed, (edit trial, edit rng) => {
    for _ in 0..40 {
      index = trial.load(1 << rng.below(40)) else continue
      reach = trial.reach(index)
      expect trial.resize(index, reach + 1) fails OutOfReach { .. }
      for size in [reach, rng.below(reach)] { trial.resize(index, size) }
      if rng.chance(0.4) { trial.drop(rng.below(trial.blocks.size)) }
    }
  })
}

test "the largest memory swaps blocks as the plain allocator does" (seed: u32) {
  in_largest_memory(seed, (edit trial, edit rng) => {
    for _ in 0..1 + rng.below(4) { expect trial.load(1) is not none }
    for _ in 0..40 {
      index = rng.below(trial.blocks.size)
      if rng.chance(0.5) { trial.resize(index, rng.below(trial.reach(index))) }

      size = 1 << (if rng.chance(0.5) { rng.below(36) } else { 36 + rng.below(5) })
      trial.swap(index, size) catch refusal { trial.swap(index, refusal.largest) }
    }
  })
}
