// Generated runs of calls, each of which a Trial compares with the models.

import random
import ./buddy { Trial }

// A load asks for a power of two, or a byte less or more. A drop picks one of the live blocks.
type Exponent = Int where 7 <= it <= 17
type Nudge = Int where -1 <= it <= 1
type Step = load(Exponent, Nudge) | drop(u8)

test "any loads and drops agree with the model" (memory: Exponent, steps: List<Step>) {
  var trial = Trial.new(2 << memory)
  for step in steps {
    match step {
      :load(exponent, nudge) => trial.load((1 << exponent) + nudge)
      :drop(pick) => if trial.model.live.size > 0 { trial.drop(Int(pick) % trial.model.live.size) }
    }
  }

  while trial.model.live.size > 0 { trial.drop(0) }
  expect trial.allocator.allocate(2 << memory).offset == 0
}

// Generated lists of steps are short, so they seldom make a long free list.
test "a crowded memory agrees with the model" (seed: u32) {
  var trial = Trial.new(1 << 15), rng = random.new(seed)
  for _ in 0..60 { trial.load(rng.below(1024)) }
  for _ in 0..100 {
    if trial.model.live.size > 0 and rng.chance(0.6) {
      trial.drop(rng.below(trial.model.live.size))
    } else {
      trial.load(rng.below(1024))
    }
  }
}

// A resize or a swap picks a live block, and asks for a multiple of 256, or a byte less or more.
type Length = Int where 0 <= it <= 70
type ResizingStep = load(Length) | drop(u8) | resize(u8, Length, Nudge) | swap(u8, Length, Nudge)

test "any loads, drops, resizes and swaps agree with the model" (steps: List<ResizingStep>) {
  capacity = each(256, 512, 1 << 14)
  var trial = Trial.new(capacity)
  for step in steps {
    count = trial.model.live.size
    match step {
      :load(length) => trial.load(length * 64)
      :drop(pick) => if count > 0 { trial.drop(Int(pick) % count) }
      :resize(pick, length, nudge) => if count > 0 {
        trial.resize(Int(pick) % count, max(length * 256 + nudge, 0))
      }
      :swap(pick, length, nudge) => if count > 0 {
        trial.swap(Int(pick) % count, max(length * 256 + nudge, 0))
      }
    }
  }

  while trial.model.live.size > 0 { trial.drop(0) }
  expect trial.allocator.allocate(capacity).offset == 0
}

test "a crowded memory whose blocks are resized agrees with the model" (seed: u32) {
  var trial = Trial.new(1 << 15), rng = random.new(seed)
  for _ in 0..40 { trial.load(rng.below(1024)) }
  for _ in 0..100 {
    if trial.model.live.is_empty() or rng.chance(0.2) {
      trial.load(rng.below(1024))
      continue
    }

    // A few of the sizes are just out of reach.
    index = rng.below(trial.model.live.size)
    reach = trial.model.reach(trial.model.live[index])
    if rng.chance(0.4) { trial.drop(index) } else { trial.resize(index, rng.below(reach + 100)) }
  }
}

test "a crowded memory whose blocks are swapped agrees with the model" (seed: u32) {
  var trial = Trial.new(1 << 14), rng = random.new(seed)
  for _ in 0..30 { trial.load(rng.below(1024)) }
  for _ in 0..60 {
    index = rng.below(trial.model.live.size)
    span = trial.model.live[index]
    if rng.chance(0.3) {
      trial.resize(index, rng.below(trial.model.reach(span)))
    } else {
      // Half of the sizes are the largest that it could have, or a byte more.
      largest = trial.model.largest_without(span)
      trial.swap(index, if rng.chance(0.5) { largest + rng.below(2) } else { rng.below(largest) })
    }
  }
}
