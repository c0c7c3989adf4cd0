// A stretch is any run of smallest blocks. It needn't be one aligned block, but it's made of at
// most two for each level, so the work here depends on the levels and not on its length.

part of buddy

// Where a stretch starts or ends, counted in smallest blocks.
type Edge = Int where 0 <= it <= max_length

// Returns where the free stretch that follows a live block ends. `start` is that block's end.
fn end_of_free(lists: FreeLists, start: Edge) -> Edge {
  top = lists.top()
  var level: Level = 1, edge = start

  // The free blocks get larger for as long as they're upper halves.
  while level < top {
    if edge & length_at(level) != 0 {
      if not lists.is_listed(level, edge) { break }
      edge += length_at(level)
    }

    level += 1
  }

  if level == top { return edge }

  // The next live block starts somewhere in this one, and the lower halves before it get smaller.
  for lower in reverse 1..level {
    if lists.is_listed(lower, edge) { edge += length_at(lower) }
  }

  edge
}

type Change = freed | taken

// Frees a stretch that's in use, or takes one that's free.
//
// At each level, `low..high` is the blocks that become wholly free, or stop being so. If two
// buddies both do, then neither is listed before or after. So only the pair at each end needs any
// work.
fn change_stretch(edit lists: FreeLists, change: Change, start: Edge, stop: Edge) {
  top = lists.top()
  var low = start, high = stop
  for level in 1..top {
    if low == high { return }
    length = length_at(level)

    // The high end goes first, so that of two new free blocks, the lower is at the list's front.
    if high & length != 0 {
      high += if flip_pair(edit lists, change, level, high - length) { length } else { -length }
    }

    if low & length != 0 {
      low += if flip_pair(edit lists, change, level, low) { -length } else { length }
    }
  }

  if low == high { return }
  match change {
    :freed => lists.push(top, 0)
    // Only a stranger's block could grow into a memory that has no live block.
    :taken => _ = lists.pop(top) else reject_stranger()
  }
}

// Frees or takes one half of a pair, which flips its bit. Returns whether the other half is wholly
// free, in which case their parent is freed or taken too.
fn flip_pair(edit lists: FreeLists, change: Change, level: Level, position: Position) -> Bool {
  // The half that's listed is the buddy of a block that's freed, or else the block that's taken.
  if lists.is_buddy_free(level, position) {
    lists.remove_buddy(level, position)
    return change == :freed
  }

  lists.push(level, if change == :freed { position } else { position ^ length_at(level) })
  change == :taken
}
