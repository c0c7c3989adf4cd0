// The allocator in its plainest form, with no links and no bits. The model allows any block of the
// right size, but this makes the same choices as the real one, so their answers can be compared.

import ./model { Span }

const smallest = 256

// The free blocks are in the order that they became free.
pub data PlainAllocator { free_blocks: List<Span> }

pub fn PlainAllocator.new(capacity: Int) -> PlainAllocator {
  PlainAllocator { free_blocks: [Span { offset: 0, size: capacity }] }
}

pub fn PlainAllocator.allocate(edit self, request: Int) -> Span? {
  best_size = try @free_blocks.filter(span => span.size >= request).map(span => span.size).min()
  var block = @free_blocks.remove(try @free_blocks.find_last_where(span => span.size == best_size))
  while block.size / 2 >= max(request, smallest) {
    (lower, upper) = block.halves()
    @free_blocks.push(upper)
    block = lower
  }

  block
}

// Frees any span, a piece at a time. It starts at the top, so that the lowest becomes free last.
pub fn PlainAllocator.free(edit self, span: Span) {
  var end = span.end()
  while end > span.offset {
    var size = smallest
    while end % (2 * size) == 0 and end - 2 * size >= span.offset { size *= 2 }
    end -= size
    @free_aligned(Span { offset: end, size })
  }
}

// Returns the block with its new size, or none if a byte that it needs isn't free.
pub fn PlainAllocator.resize(edit self, block: Span, request: Int) -> Span? {
  var end = block.end(), rest = @free_blocks
  while end - block.offset < request {
    end += rest.remove(try rest.find_where(span => span.offset == end)).size
  }

  @free_blocks = rest
  resized = Span { offset: block.offset, size: max(request.ceil_div(smallest), 1) * smallest }
  @free(Span { offset: resized.end(), size: end - resized.end() })
  resized
}

// Tries a drop and then a load on a copy, and keeps that only if the load succeeds.
pub fn PlainAllocator.swap(edit self, block: Span, request: Int) -> Span? {
  var attempt = copy self
  attempt.free(block)
  swapped = try attempt.allocate(request)
  self = attempt
  swapped
}

fn PlainAllocator.free_aligned(edit self, block: Span) {
  var Span { offset, size } = block
  while @free_blocks.find(Span { offset: offset ^ size, size }) is some(buddy) {
    _ = @free_blocks.remove(buddy)
    (offset, size) = (offset & ~size, 2 * size)
  }

  @free_blocks.push(Span { offset, size })
}
