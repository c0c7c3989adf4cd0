// The Trial harness, and the other helpers that reach into the allocator. The tests are in:
// - loading.tests, resizing.tests and swapping.tests, which have examples of each call
// - strangers.tests, for a block that's given to the wrong allocator
// - generated_runs.tests and every_state.tests, which make their calls through a Trial
// - largest_memory.tests, for a memory of 512 GiB
// - examples/ and demo/, for takes and pads

import ./free_lists { has_same_table, largest_lists }
import ./helpers { span_of }
import ./model { Model, Span }
import ./plain { PlainAllocator }

// An allocator beside the model and the plain allocator. They're compared after every call.
pub data Trial { allocator: Allocator, model: Model, plain: PlainAllocator }

pub fn Trial.new(capacity: Int) -> Trial fails BadCapacity {
  Trial {
    allocator: Allocator.new(capacity),
    model: Model { capacity },
    plain: PlainAllocator.new(capacity),
  }
}

pub fn Trial.load(edit self, size: Int) {
  answers = @model.answers(size)
  plain_answer = @plain.allocate(size)
  before = @allocator.twin()
  block = @allocator.allocate(size) catch refusal {
    expect answers.is_empty() and plain_answer is none
    expect refusal == NoRoom { requested: size, largest_free: before.largest_free() }
    expect has_same_table(@allocator.lists, before.lists)
    @compare()
    return
  }

  span = span_of(block)
  expect answers.has(span) and plain_answer == span

  // These would hold of any allocator, and don't depend on the model's idea of a free block.
  expect span.size >= size and span.offset + span.size <= @model.capacity
  expect not @model.live.any(other => other.overlaps(span))

  @model.live.push(span)
  @compare()
}

pub fn Trial.drop(edit self, index: Int) {
  span = @model.live.remove(index)
  before = @allocator.twin()
  @allocator.free(@allocator.block_at(span.offset, span.size))
  @plain.free(span)
  @compare()
  @compare_order(before)
}

pub fn Trial.resize(edit self, index: Int, size: Int) {
  span = @model.live[index]
  answer = @model.resized(span, size)
  expect @plain.resize(span, size) == answer
  before = @allocator.twin()
  var block = @allocator.block_at(span.offset, span.size)
  @allocator.resize(edit block, size) catch refusal {
    expect answer is none and refusal == OutOfReach { requested: size, reach: @model.reach(span) }
    expect span == span_of(block)
    expect has_same_table(@allocator.lists, before.lists)
    @compare()
    return
  }

  expect answer == span_of(block)
  expect block.owner == @allocator.block_at(block.offset, block.size).owner
  if block.size == span.size { expect has_same_table(@allocator.lists, before.lists) }
  @model.live[index].size = block.size
  @compare()
  @compare_order(before)
}

// A swap has to leave the very table that a drop and then a load leave in a twin.
pub fn Trial.swap(edit self, index: Int, size: Int) {
  span = @model.live[index]
  largest = @model.largest_without(span)
  plain_answer = @plain.swap(span, size)
  var twin = @allocator.twin(), block = @allocator.block_at(span.offset, span.size)
  @allocator.swap(edit block, size) catch refusal {
    expect size > largest and plain_answer is none
    expect refusal == NoRoomToSwap { requested: size, largest }
    expect block.fields() == twin.block_at(span.offset, span.size).fields()
    expect has_same_table(@allocator.lists, twin.lists)
    @compare()
    return
  }

  twin.free(twin.block_at(span.offset, span.size))
  expect block.fields() == twin.allocate(size).fields()
  expect has_same_table(@allocator.lists, twin.lists)

  swapped = span_of(block)
  _ = @model.live.remove(index)
  expect @model.answers(size).has(swapped) and plain_answer == swapped
  @model.live.insert(index, swapped)
  @compare()
}

// In each list, a call's new free blocks come first, from the lowest up. The rest keep their order.
fn Trial.compare_order(self, before: Allocator) {
  (earlier, free) = (listed_blocks(before), @model.free_blocks())
  order = free.filter(span => not earlier.has(span)) + earlier.filter(span => free.has(span))
  expect listed_blocks(@allocator) == order.sorted_by(span => span.size)
}

fn Trial.compare(self) {
  free = @model.free_blocks()
  listed = listed_blocks(@allocator)
  expect listed.sorted_by(span => span.offset) == free
  expect listed == @plain.free_blocks.reversed().sorted_by(span => span.size)
  expect @allocator.free_bytes == free.sum(span => span.size)
  expect @allocator.largest_free() == (free.map(span => span.size).max() else 0)
  for span in @model.live {
    expect @allocator.reach(@allocator.block_at(span.offset, span.size)) == @model.reach(span)
  }

  // Each free block's bit is set, and taking them all leaves no bit. The whole memory has no pair.
  var lists = @allocator.lists
  for span in listed {
    level = level_of(span.size)
    buddy = (span.offset ^ span.size) / smallest_block
    expect span.size == @model.capacity or lists.is_buddy_free(level, buddy)
    _ = lists.pop(level)
  }

  for level in 1..level_of(@model.capacity) {
    for position in 0..@model.capacity / smallest_block by 1 << level {
      expect not lists.is_buddy_free(level, position)
    }
  }
}

pub fn Trial.twin(self) -> Trial {
  Trial { allocator: @allocator.twin(), model: @model, plain: @plain }
}

fn Allocator.twin(self) -> Allocator {
  Allocator { capacity: @capacity, free_bytes: @free_bytes, lists: @lists, number: @number }
}

// `==` can't be used on a unique type.
fn Block.fields(self) -> (Int, Int, Int) { (@offset, @size, @owner) }

// Returns what's on the free lists, in the order that requests would take it.
pub fn listed_blocks(allocator: Allocator) -> List<Span> {
  var lists = allocator.lists, spans = List<Span>()
  for level in 1..=level_of(max_capacity) {
    while lists.pop(level) is some(position) {
      expect spans.size < allocator.capacity / smallest_block  // A broken list might never run out.
      spans.push(Span { offset: position * smallest_block, size: size_at(level) })
    }
  }

  spans
}

// `Allocator.new` would map all 16 GiB of this one's table.
pub fn largest_allocator() -> Allocator {
  var lists = largest_lists()
  lists.push(lists.top(), 0)
  Allocator { capacity: max_capacity, free_bytes: max_capacity, lists, number: 1 }
}
