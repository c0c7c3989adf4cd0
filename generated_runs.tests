// Generated runs of calls, each of which a Trial compares with the models.

import random
import ./buddy { Trial }

type Exponent = Int where 7 <= it <= 17
type Length = Int where 0 <= it <= 70
type Nudge = Int where -1 <= it <= 1

// A load asks for a power of two or a small size, and a resize or a swap for a multiple of 256. A
// nudge makes that a byte less or more. The u8 picks one of the live blocks.
type Step =
  | load_power(Exponent, Nudge)
  | load_small(Length)
  | drop(u8)
  | resize(u8, Length, Nudge)
  | swap(u8, Length, Nudge)

// Takes the steps, and then drops what's left, which has to leave one whole block.
fn play(capacity: Int, steps: [Step]) {
  var trial = Trial.new(capacity)
  for step in steps {
    count = trial.model.live.size
    match step {
      :load_power(exponent, nudge) => trial.load((1 << exponent) + nudge)
      :load_small(length) => trial.load(length * 64)
      :drop(pick) => if count > 0 { trial.drop(Int(pick) % count) }
      :resize(pick, length, nudge) => if count > 0 {
        trial.resize(Int(pick) % count, max(length * 256 + nudge, 0))
      }
      :swap(pick, length, nudge) => if count > 0 {
        trial.swap(Int(pick) % count, max(length * 256 + nudge, 0))
      }
    }
  }

  while trial.model.live.size > 0 { trial.drop(0) }
  expect trial.allocator.allocate(capacity).offset == 0
}

type LoadOrDrop = Step where it is :load_power(_, _) | :drop(_)

test "any loads and drops agree with the model" (memory: Exponent, steps: List<LoadOrDrop>) {
  play(2 << memory, steps)
}

test "any loads, drops, resizes and swaps agree with the model" (steps: List<Step>) {
  play(each(256, 512, 1 << 14), steps)
}

// A memory gets `crowd` loads, and then `calls` more calls. The next columns are the percentages of
// those that are of each kind, and the rest are swaps.
table Mix  | capacity: Int | crowd: Int | calls: Int | loads: Int | drops: Int | resizes: Int {
  dropping | 32_768        | 60         | 100        | 40         | 60         | 0
  resizing | 32_768        | 40         | 100        | 20         | 32         | 48
  swapping | 16_384        | 30         | 60         | 0          | 0          | 30
}

// Generated lists of steps are short, so they seldom make a long free list.
test "a crowded memory agrees with the model" (seed: u32) {
  mix = each(Mix.all)
  var trial = Trial.new(mix.capacity), rng = random.new(seed)
  for _ in 0..mix.crowd { trial.load(rng.below(1024)) }
  for _ in 0..mix.calls {
    roll = rng.below(100)
    if trial.model.live.is_empty() or roll < mix.loads {
      trial.load(rng.below(1024))
      continue
    }

    index = rng.below(trial.model.live.size)
    span = trial.model.live[index]
    if roll < mix.loads + mix.drops {
      trial.drop(index)
    } else if roll < mix.loads + mix.drops + mix.resizes {
      // A few of the sizes are just out of reach.
      trial.resize(index, rng.below(trial.model.reach(span) + 100))
    } else {
      // Half of the sizes are the largest that it could have, or a byte more.
      largest = trial.model.largest_without(span)
      trial.swap(index, if rng.chance(0.5) { largest + rng.below(2) } else { rng.below(largest) })
    }
  }
}
