import random
import ./free_lists { has_same_table, largest_lists }
import ./helpers { panics }
import ./model { Model, Span }
import ./plain { PlainAllocator }

test "a new memory is one whole block" {
  capacity = each(256, 512, 1 << 16, 1 << 26)
  var allocator = Allocator.new(capacity)
  expect allocator.largest_free() == capacity and allocator.free_bytes == capacity

  block = allocator.allocate(capacity)
  expect block.offset == 0 and block.size == capacity
  expect allocator.largest_free() == 0 and allocator.free_bytes == 0
}

test "a memory that couldn't be one block is refused" {
  bad = each(Int.min_value(), -256, 0, 128, 255, 257, 48 << 20, 1 << 40, Int.max_value())
  expect Allocator.new(bad) fails BadCapacity { .. }
}

fn size_given(size: Int) -> Int {
  var allocator = Allocator.new(1 << 20)
  allocator.allocate(size).size
}

test size_given {
  0       => 256
  1       => 256
  256     => 256
  257     => 512
  512     => 512
  88_200  => 131_072
  524_289 => 1_048_576
}

test "a request keeps the lower half, and the upper halves stay free" {
  var allocator = Allocator.new(2048)
  for (size, offset) in [(256, 0), (1024, 1024), (512, 512), (256, 256)] {
    expect allocator.allocate(size).offset == offset
  }

  expect allocator.allocate(0) fails NoRoom { requested: 0, largest_free: 0 }
}

test "a large block isn't halved while a smaller one would do" {
  var allocator = Allocator.new(4096)
  _ = allocator.allocate(512)
  expect allocator.allocate(256).offset == 512
  expect allocator.largest_free() == 2048
}

test "a request that's too large is refused, however large it is" {
  var allocator = Allocator.new(4096)
  _ = allocator.allocate(1)
  size = each(2049, 4096, 4097, 1 << 39, (1 << 39) + 1, Int.max_value())
  expect allocator.allocate(size) fails NoRoom { largest_free: 2048, .. }
  expect allocator.free_bytes == 3840 and allocator.allocate(2048).offset == 2048
}

test "loading a negative size panics, even when the memory is full" {
  is_full = each(false, true)
  expect panics(() => {
    var allocator = Allocator.new(1024)
    if is_full { _ = allocator.allocate(1024) }
    _ = allocator.allocate(-1)
  })
}

test "two buddies merge, whichever comes back first" {
  var allocator = Allocator.new(512)
  var blocks: List<Block> = [allocator.allocate(256), allocator.allocate(256)]
  allocator.free(blocks.remove(each(0, 1)))
  expect allocator.largest_free() == 256
  allocator.free(blocks.remove(0))
  expect allocator.largest_free() == 512 and allocator.free_bytes == 512
}

test "free neighbors that aren't buddies stay apart" {
  var allocator = Allocator.new(1024)
  var blocks = List.filled_by(4, _ => allocator.allocate(256))
  allocator.free(blocks.remove(2))
  allocator.free(blocks.remove(1))
  expect allocator.free_bytes == 512
  expect allocator.allocate(512) fails NoRoom { largest_free: 256, .. }

  // The block that became free last is used first.
  expect allocator.allocate(256).offset == 256
}

test "a block doesn't merge with a buddy that's only partly free" {
  var allocator = Allocator.new(1024)
  loop_block = allocator.allocate(512)
  first_hit = allocator.allocate(256)
  second_hit = allocator.allocate(256)
  allocator.free(first_hit)
  allocator.free(loop_block)
  expect allocator.largest_free() == 512 and allocator.free_bytes == 768

  allocator.free(second_hit)
  expect allocator.largest_free() == 1024
}

test "one small block merges all the way back up" {
  capacity = each(256, 512, 1 << 14, 1 << 15, 1 << 26)
  var allocator = Allocator.new(capacity)
  for size in [1, capacity, 1] {
    block = allocator.allocate(size)
    allocator.free(block)
    expect allocator.largest_free() == capacity and allocator.free_bytes == capacity
  }
}

test "the whole memory comes back, whatever was listed before" {
  var allocator = Allocator.new(each(256, 1024))
  for size in [allocator.capacity, each(1, allocator.capacity), allocator.capacity] {
    block = allocator.allocate(size)
    allocator.free(block)
    expect allocator.listed_blocks() == [Span { offset: 0, size: allocator.capacity }]
  }
}

test "a block reaches to the next live one, or else to the end of the memory" {
  var allocator = Allocator.new(4096)
  (first, second) = (allocator.allocate(256), allocator.allocate(256))
  expect allocator.reach(first) == 256 and allocator.reach(second) == 3840

  // The free blocks between them get larger, and then smaller.
  var rest = List.filled_by(14, _ => allocator.allocate(256))
  last = rest.remove(13)
  for block in take rest { allocator.free(block) }
  expect allocator.reach(second) == 3584 and allocator.reach(last) == 256
}

expect "{NoRoom { requested: 600, largest_free: 512 }}"
  == "no room for 600 bytes: the largest free block has 512"

expect "{BadCapacity { capacity: 300 }}"
  == "a memory's size has to be a power of two from 256 to 549755813888 bytes, and 300 isn't"

// An allocator beside the model and the plain allocator. They're compared after every call.
data Trial { allocator: Allocator, model: Model, plain: PlainAllocator }

fn Trial.new(capacity: Int) -> Trial {
  Trial {
    allocator: Allocator.new(capacity),
    model: Model { capacity },
    plain: PlainAllocator.new(capacity),
  }
}

fn Trial.load(edit self, size: Int) {
  answers = @model.answers(size)
  plain_answer = @plain.allocate(size)
  before = @allocator.twin()
  block = @allocator.allocate(size) catch refusal {
    expect answers.is_empty() and plain_answer is none
    expect refusal == NoRoom { requested: size, largest_free: before.largest_free() }
    expect has_same_table(@allocator.lists, before.lists)
    @compare()
    return
  }

  span = Span { offset: block.offset, size: block.size }
  expect answers.has(span) and plain_answer == span

  // These would hold of any allocator, and don't depend on the model's idea of a free block.
  expect span.size >= size and span.offset + span.size <= @model.capacity
  expect not @model.live.any(other => other.overlaps(span))

  @model.live.push(span)
  @compare()
}

fn Trial.drop(edit self, index: Int) {
  span = @model.live.remove(index)
  before = @allocator.twin()
  @allocator.free(@allocator.block_at(span.offset, span.size))
  @plain.free(span)
  @compare()
  @compare_order(before)
}

fn Trial.resize(edit self, index: Int, size: Int) {
  span = @model.live[index]
  answer = @model.resized(span, size)
  expect @plain.resize(span, size) == answer
  before = @allocator.twin()
  var block = @allocator.block_at(span.offset, span.size)
  @allocator.resize(edit block, size) catch refusal {
    expect answer is none and refusal == OutOfReach { requested: size, reach: @model.reach(span) }
    expect span == Span { offset: block.offset, size: block.size }
    expect has_same_table(@allocator.lists, before.lists)
    @compare()
    return
  }

  expect answer == Span { offset: block.offset, size: block.size }
  expect block.owner == @allocator.block_at(block.offset, block.size).owner
  if block.size == span.size { expect has_same_table(@allocator.lists, before.lists) }
  @model.live[index].size = block.size
  @compare()
  @compare_order(before)
}

// A swap has to leave the very table that a drop and then a load leave in a twin.
fn Trial.swap(edit self, index: Int, size: Int) {
  span = @model.live[index]
  largest = @model.largest_without(span)
  plain_answer = @plain.swap(span, size)
  var twin = @allocator.twin(), block = @allocator.block_at(span.offset, span.size)
  @allocator.swap(edit block, size) catch refusal {
    expect size > largest and plain_answer is none
    expect refusal == NoRoomToSwap { requested: size, largest }
    expect block.fields() == twin.block_at(span.offset, span.size).fields()
    expect has_same_table(@allocator.lists, twin.lists)
    @compare()
    return
  }

  twin.free(twin.block_at(span.offset, span.size))
  expect block.fields() == twin.allocate(size).fields()
  expect has_same_table(@allocator.lists, twin.lists)

  swapped = Span { offset: block.offset, size: block.size }
  _ = @model.live.remove(index)
  expect @model.answers(size).has(swapped) and plain_answer == swapped
  @model.live.insert(index, swapped)
  @compare()
}

// In each list, a call's new free blocks come first, from the lowest up. The rest keep their order.
fn Trial.compare_order(self, before: Allocator) {
  (earlier, free) = (before.listed_blocks(), @model.free_blocks())
  order = free.filter(span => not earlier.has(span)) + earlier.filter(span => free.has(span))
  expect @allocator.listed_blocks() == order.sorted_by(span => span.size)
}

fn Trial.compare(self) {
  free = @model.free_blocks()
  listed = @allocator.listed_blocks()
  expect listed.sorted_by(span => span.offset) == free
  expect listed == @plain.free_blocks.reversed().sorted_by(span => span.size)
  expect @allocator.free_bytes == free.sum(span => span.size)
  expect @allocator.largest_free() == (free.map(span => span.size).max() else 0)
  for span in @model.live {
    expect @allocator.reach(@allocator.block_at(span.offset, span.size)) == @model.reach(span)
  }

  // Each free block's bit is set, and taking them all leaves no bit. The whole memory has no pair.
  var lists = @allocator.lists
  for span in listed {
    level = level_of(span.size)
    buddy = (span.offset ^ span.size) / smallest_block
    expect span.size == @model.capacity or lists.is_buddy_free(level, buddy)
    _ = lists.pop(level)
  }

  for level in 1..level_of(@model.capacity) {
    for position in 0..@model.capacity / smallest_block by 1 << level {
      expect not lists.is_buddy_free(level, position)
    }
  }
}

fn Trial.twin(self) -> Trial {
  Trial { allocator: @allocator.twin(), model: @model, plain: @plain }
}

fn Allocator.twin(self) -> Allocator {
  Allocator { capacity: @capacity, free_bytes: @free_bytes, lists: @lists, number: @number }
}

// `==` can't be used on a unique type.
fn Block.fields(self) -> (Int, Int, Int) { (@offset, @size, @owner) }

// Returns what's on the free lists, in the order that requests would take it.
fn Allocator.listed_blocks(self) -> List<Span> {
  var lists = @lists, spans = List<Span>()
  for level in 1..=level_of(max_capacity) {
    while lists.pop(level) is some(position) {
      expect spans.size < @capacity / smallest_block  // A broken list might never run out.
      spans.push(Span { offset: position * smallest_block, size: size_at(level) })
    }
  }

  spans
}

// A load asks for a power of two, or a byte less or more. A drop picks one of the live blocks.
type Exponent = Int where 7 <= it <= 17
type Nudge = Int where -1 <= it <= 1
type Step = load(Exponent, Nudge) | drop(u8)

test "any loads and drops agree with the model" (memory: Exponent, steps: List<Step>) {
  var trial = Trial.new(2 << memory)
  for step in steps {
    match step {
      :load(exponent, nudge) => trial.load((1 << exponent) + nudge)
      :drop(pick) => if trial.model.live.size > 0 { trial.drop(Int(pick) % trial.model.live.size) }
    }
  }

  while trial.model.live.size > 0 { trial.drop(0) }
  expect trial.allocator.allocate(2 << memory).offset == 0
}

// Generated lists of steps are short, so they seldom make a long free list.
test "a crowded memory agrees with the model" (seed: u32) {
  var trial = Trial.new(1 << 15), rng = random.new(seed)
  for _ in 0..60 { trial.load(rng.below(1024)) }
  for _ in 0..100 {
    if trial.model.live.size > 0 and rng.chance(0.6) {
      trial.drop(rng.below(trial.model.live.size))
    } else {
      trial.load(rng.below(1024))
    }
  }
}

// A resize or a swap picks a live block, and asks for a multiple of 256, or a byte less or more.
type Length = Int where 0 <= it <= 70
type ResizingStep = load(Length) | drop(u8) | resize(u8, Length, Nudge) | swap(u8, Length, Nudge)

test "any loads, drops, resizes and swaps agree with the model" (steps: List<ResizingStep>) {
  capacity = each(256, 512, 1 << 14)
  var trial = Trial.new(capacity)
  for step in steps {
    count = trial.model.live.size
    match step {
      :load(length) => trial.load(length * 64)
      :drop(pick) => if count > 0 { trial.drop(Int(pick) % count) }
      :resize(pick, length, nudge) => if count > 0 {
        trial.resize(Int(pick) % count, max(length * 256 + nudge, 0))
      }
      :swap(pick, length, nudge) => if count > 0 {
        trial.swap(Int(pick) % count, max(length * 256 + nudge, 0))
      }
    }
  }

  while trial.model.live.size > 0 { trial.drop(0) }
  expect trial.allocator.allocate(capacity).offset == 0
}

test "a crowded memory whose blocks are resized agrees with the model" (seed: u32) {
  var trial = Trial.new(1 << 15), rng = random.new(seed)
  for _ in 0..40 { trial.load(rng.below(1024)) }
  for _ in 0..100 {
    if trial.model.live.is_empty() or rng.chance(0.2) {
      trial.load(rng.below(1024))
      continue
    }

    // A few of the sizes are just out of reach.
    index = rng.below(trial.model.live.size)
    reach = trial.model.reach(trial.model.live[index])
    if rng.chance(0.4) { trial.drop(index) } else { trial.resize(index, rng.below(reach + 100)) }
  }
}

test "a crowded memory whose blocks are swapped agrees with the model" (seed: u32) {
  var trial = Trial.new(1 << 14), rng = random.new(seed)
  for _ in 0..30 { trial.load(rng.below(1024)) }
  for _ in 0..60 {
    index = rng.below(trial.model.live.size)
    span = trial.model.live[index]
    if rng.chance(0.3) {
      trial.resize(index, rng.below(trial.model.reach(span)))
    } else {
      // Half of the sizes are the largest that it could have, or a byte more.
      largest = trial.model.largest_without(span)
      trial.swap(index, if rng.chance(0.5) { largest + rng.below(2) } else { rng.below(largest) })
    }
  }
}

// Makes every call in every state that it can get a memory of eight smallest blocks into, where a
// block can be resized to any of `new_sizes`. Returns how many layouts of live blocks there were.
fn explore(new_sizes: [Int]) -> Int {
  var waiting: List<Trial> = [Trial.new(2048)]
  var seen = Set<(List<Span>, List<Span>)>(), layouts = Set<List<Span>>()
  sizes = [256, 512, 1024, 2048, 4096]
  while waiting.pop() is some(trial) {
    layout = trial.model.live.sorted_by(span => span.offset)
    state = (layout, trial.allocator.listed_blocks())
    if seen.has(state) { continue }
    seen.add(state)
    layouts.add(layout)

    for call in 0..sizes.size + layout.size {
      var next = trial.twin()
      if call < sizes.size { next.load(sizes[call]) } else { next.drop(call - sizes.size) }
      waiting.push(next)
    }

    for index in 0..layout.size {
      for size in new_sizes {
        var next = trial.twin()
        next.resize(index, size)
        waiting.push(next)
      }

      // A swap leads to no state that a drop and a load don't.
      for size in sizes {
        var next = trial.twin()
        next.swap(index, size)
      }
    }
  }

  layouts.size
}

test "every call agrees with the model, in every state of a memory of eight smallest blocks" {
  // A block is live, or else it's any layout of each half. From 2, that gives 5, 26 and then 677.
  expect explore([]) == 677
}

test "so does every call in the states that resizing can lead to" {
  // Any runs of the eight can be live. From 2, that gives every other Fibonacci number.
  expect explore(List.filled_by(9, index => (index + 1) * 256)) == 1597
}

fn largest_allocator() -> Allocator {
  var lists = largest_lists()
  lists.push(lists.top(), 0)
  Allocator { capacity: max_capacity, free_bytes: max_capacity, lists, number: 1 }
}

test "the largest memory gives the same blocks as the plain allocator" (seed: u32) {
  var allocator = largest_allocator(), plain = PlainAllocator.new(max_capacity)
  var rng = random.new(seed)

  // Each block is half of what's left, so the last one has the highest link that there is.
  var blocks = List<Block>()
  while allocator.free_bytes > 0 {
    size = max(allocator.free_bytes / 2, smallest_block)
    blocks.push(allocator.allocate(size))
    _ = plain.allocate(size)
  }

  expect blocks[blocks.size - 1].offset == max_capacity - smallest_block

  for _ in 0..200 {
    if rng.chance(0.5) {
      size = 1 << rng.below(40)
      block = allocator.allocate(size) catch _ {
        expect plain.allocate(size) is none
        continue
      }

      expect plain.allocate(size) == Span { offset: block.offset, size: block.size }
      blocks.push(block)
    } else if blocks.size > 0 {
      block = blocks.swap_remove(rng.below(blocks.size))
      plain.free(Span { offset: block.offset, size: block.size })
      allocator.free(block)
    }
  }

  for block in take blocks { allocator.free(block) }
  expect allocator.allocate(max_capacity).offset == 0
}

test "the largest memory resizes blocks as the plain allocator does" (seed: u32) {
  var allocator = largest_allocator(), plain = PlainAllocator.new(max_capacity)
  var rng = random.new(seed), blocks = List<Block>()
  for _ in 0..40 {
    size = 1 << rng.below(40)
    var block = allocator.allocate(size) catch _ {
      expect plain.allocate(size) is none
      continue
    }

    var span = Span { offset: block.offset, size: block.size }
    expect plain.allocate(size) == span

    reach = allocator.reach(block)
    expect plain.resize(span, reach + 1) is none
    expect allocator.resize(edit block, reach + 1) fails OutOfReach { .. }
    for new_size in [reach, rng.below(reach)] {
      allocator.resize(edit block, new_size)
      span = plain.resize(span, new_size) else panic("the plain allocator refused")
      expect span == Span { offset: block.offset, size: block.size }
    }

    blocks.push(block)
    if rng.chance(0.4) {
      dropped = blocks.swap_remove(rng.below(blocks.size))
      plain.free(Span { offset: dropped.offset, size: dropped.size })
      allocator.free(dropped)
    }
  }

  for block in take blocks { allocator.free(block) }
  expect allocator.allocate(max_capacity).offset == 0
}

test "the largest memory swaps blocks as the plain allocator does" (seed: u32) {
  var allocator = largest_allocator(), plain = PlainAllocator.new(max_capacity)
  var rng = random.new(seed), blocks = List.filled_by(1 + rng.below(4), _ => allocator.allocate(1))
  for _ in blocks { _ = plain.allocate(1) }

  for _ in 0..40 {
    edit block = blocks[rng.below(blocks.size)]
    var span = Span { offset: block.offset, size: block.size }
    if rng.chance(0.5) {
      new_size = rng.below(allocator.reach(block))
      allocator.resize(edit block, new_size)
      span = plain.resize(span, new_size) else panic("the plain allocator refused")
    }

    size = 1 << (if rng.chance(0.5) { rng.below(36) } else { 36 + rng.below(5) })
    allocator.swap(edit block, size) catch refusal {
      expect plain.swap(span, size) is none and plain.swap(span, refusal.largest + 1) is none
      allocator.swap(edit block, refusal.largest)
      expect plain.swap(span, refusal.largest) == Span { offset: block.offset, size: block.size }
      continue
    }

    expect plain.swap(span, size) == Span { offset: block.offset, size: block.size }
  }

  for block in take blocks { allocator.free(block) }
  expect allocator.allocate(max_capacity).offset == 0
}
