// A search of every state of a small memory, in which a Trial compares each call with the models.

import ./buddy { Trial, listed_blocks }
import ./model { Span }

// Makes every call in every state that it can get a memory of eight smallest blocks into, where a
// block can be resized to any of `new_sizes`. Returns how many layouts of live blocks there were.
fn explore(new_sizes: [Int]) -> Int {
  var waiting: List<Trial> = [Trial.new(2048)]
  var seen = Set<(List<Span>, List<Span>)>(), layouts = Set<List<Span>>()
  sizes = [256, 512, 1024, 2048, 4096]
  while waiting.pop() is some(trial) {
    layout = trial.model.live.sorted_by(span => span.offset)
    state = (layout, listed_blocks(trial.allocator))
    if seen.has(state) { continue }
    seen.add(state)
    layouts.add(layout)

    for call in 0..sizes.size + layout.size {
      var next = trial.twin()
      if call < sizes.size { next.load(sizes[call]) } else { next.drop(call - sizes.size) }
      waiting.push(next)
    }

    for index in 0..layout.size {
      for size in new_sizes {
        var next = trial.twin()
        next.resize(index, size)
        waiting.push(next)
      }

      // A swap leads to no state that a drop and a load don't.
      for size in sizes {
        var next = trial.twin()
        next.swap(index, size)
      }
    }
  }

  layouts.size
}

test "every call agrees with the model, in every state of eight smallest blocks, without resizing" {
  // A block is live, or else it's any layout of each half. From 2, that gives 5, 26 and then 677.
  expect explore([]) == 677
}

test "every call agrees with the model, in every state of eight smallest blocks, with resizing" {
  // Any runs of the eight can be live. From 2, that gives every other Fibonacci number.
  expect explore(List.filled_by(9, index => (index + 1) * 256)) == 1597
}
