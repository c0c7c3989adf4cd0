// A stretch is any run of smallest blocks. It needn't be one aligned block, but it's made of at
// most two for each level, so the work here depends on the levels and not on its length.

part of buddy

// Where a stretch starts or ends, counted in smallest blocks.
type Edge = Int where 0 <= it <= max_length

// Returns where the free stretch that follows a live block ends. `start` is that block's end.
fn end_of_free(lists: FreeLists, start: Edge) -> Edge {
  top = lists.top()
  var level: Level = 1, edge = start

  // The free blocks get larger for as long as they're upper halves.
  while level < top {
    if edge & length_at(level) != 0 {
      if not lists.is_listed(level, edge) { break }
      edge += length_at(level)
    }

    level += 1
  }

  if level == top { return edge }

  // The next live block starts somewhere in this one, and the lower halves before it get smaller.
  for lower in reverse 1..level {
    if lists.is_listed(lower, edge) { edge += length_at(lower) }
  }

  edge
}
