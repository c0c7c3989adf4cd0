// A plain version of the allocator's rules, written from SPEC.md. It remembers only which blocks
// are live, and works out all the rest from them each time. It calls nothing of the package's.

const smallest = 256

pub data Span { offset: Int, size: Int }

pub fn Span.end(self) -> Int { @offset + @size }

pub fn Span.overlaps(self, other: Span) -> Bool {
  @offset < other.offset + other.size and other.offset < @offset + @size
}

pub fn Span.halves(self) -> (Span, Span) {
  half = @size / 2
  (Span { offset: @offset, size: half }, Span { offset: @offset + half, size: half })
}

pub data Model { capacity: Int, live: List<Span> = [] }

// Returns the free blocks from the lowest offset up, each as large as merging can make it.
pub fn Model.free_blocks(self) -> List<Span> { @free_within(Span { offset: 0, size: @capacity }) }

fn Model.free_within(self, span: Span) -> List<Span> {
  if not @live.any(block => block.overlaps(span)) { return [span] }
  if @live.any(block => block.offset <= span.offset and span.end() <= block.end()) { return [] }
  (lower, upper) = span.halves()
  @free_within(lower) + @free_within(upper)
}

// Returns every block that would be a right answer to a request, so none if it has to be refused.
pub fn Model.answers(self, request: Int) -> List<Span> {
  large_enough = @free_blocks().filter(block => block.size >= request)
  best = large_enough.min_by(block => block.size) else return []

  var size = smallest
  while size < request { size *= 2 }
  large_enough
    .filter(block => block.size == best.size)
    .map(block => Span { offset: block.offset, size })
}

// Returns the distance from a live block's offset to the next one, or to the end of the memory.
pub fn Model.reach(self, block: Span) -> Int {
  later = @live.map(other => other.offset).filter(offset => offset > block.offset)
  (later.min() else @capacity) - block.offset
}

// Returns what a live block would become if it were resized, or none if that has to be refused.
pub fn Model.resized(self, block: Span, request: Int) -> Span? {
  if request > @capacity - block.offset { return none }
  span = Span { offset: block.offset, size: max(request.ceil_div(smallest), 1) * smallest }
  if @live.any(other => other != block and other.overlaps(span)) { none } else { span }
}

// Returns the size of the largest block that would be free if a live one were dropped.
pub fn Model.largest_without(self, block: Span) -> Int {
  dropped = Model { capacity: @capacity, live: @live.filter(other => other != block) }
  dropped.free_blocks().map(span => span.size).max() else 0
}
