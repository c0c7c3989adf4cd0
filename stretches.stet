// A stretch is any run of smallest blocks. It needn't be one aligned block, but it's made of at
// most two for each level, so the work here depends on the levels and not on its length.

part of buddy

// Where a stretch starts or ends, counted in smallest blocks.
type Edge = Int where 0 <= it <= max_length

// Frees one of this allocator's blocks that has to go back in pieces.
fn Allocator.free_unaligned(edit self, take block: Block) {
  proved require block.offset + block.size <= @capacity

  (offset, size) = (block.offset, block.size)
  if @free_bytes + size > @capacity { reject_stranger() }
  (start, stop) = (offset / smallest_block, (offset + size) / smallest_block)

  spec index = @live.find(block.region()) else 0
  update_live(edit @live, edit @is_used_properly, block, none)
  proof if @is_used_properly { live_comes_last(@lists, old @live, index) }

  change_stretch(edit @lists, :freed, start, stop, @live)
  @free_bytes += size
}

// Returns what `largest_free()` would be after `free(block)`.
fn Allocator.largest_if_freed(self, block: Block) -> Size {
  proved require block.offset + block.size <= @capacity
  claim if @holds(block) { @is_largest_without(block, result) }
  claim FreeLists.is_buddy_free.calls.size <= 2 * level_count(@capacity)
  claim FreeLists.is_stocked.calls.size <= level_count(@capacity)
  claim never panics

  (start, stop) = (block.offset / smallest_block, (block.offset + block.size) / smallest_block)
  spec index = @live.find(block.region()) else 0
  spec others = if @holds(block) { @live.without(index) } else { @live }
  proof if @holds(block) { live_comes_last(@lists, @live, index) }

  merged = highest_if_freed(@lists, start, stop, proof_only(others))
  proof if @holds(block) { largest_is_merged_or_free(self, block, index, merged) }
  max(size_at(merged), @largest_free())
}

// Returns where the free stretch that follows a live block ends. `start` is that block's end.
fn end_of_free(lists: FreeLists, start: Edge, live: ProofOnly<List<Region>>) -> Edge {
  proved require 0 < start <= lists.length()
  claim start <= result <= lists.length()
  spec is_proper = are_exact(lists, live) and not region_at(1, start - 1).is_clear_of(live)
  claim if is_proper { is_clear_between(live, start, result) }
  claim if is_proper {
    result == lists.length() or not region_at(1, result).is_clear_of(live)
  }

  claim FreeLists.is_listed.calls.size <= 2 * lists.top()
  claim never panics

  top = lists.top()
  var level: Level = 1, edge = start

  // The free blocks get larger for as long as they're upper halves.
  proof any_is_edge(top, start)
  while level < top {
    invariant is_edge(top, level, edge)
      and level <= top
      and start <= edge < start + length_at(level)
    invariant if is_proper { is_clear_between(live, start, edge) }
    invariant FreeLists.is_listed.calls.size < level

    proof edge_splits_pair(top, level, edge)
    if edge & length_at(level) != 0 {
      proof if is_proper { listed_is_clear(lists, live, level, edge) }
      if not lists.is_listed(level, edge) { break }
      edge += length_at(level)
    }

    level += 1
  }

  proof edge_is_block(top, level, edge)
  if level == top { return edge }

  // The next live block starts somewhere in this one, and the lower halves before it get smaller.
  for lower in reverse 1..level {
    invariant start <= edge and is_block(top, lower, edge)
    invariant if is_proper { is_clear_between(live, start, edge) }
    invariant if is_proper { not region_at(lower, edge).is_clear_of(live) }
    invariant FreeLists.is_listed.calls.size <= 2 * level - lower

    proof {
      halves_are_blocks(top, lower + 1, edge, lower)
      buddies_are_halves(top, lower, edge)
      if is_proper { listed_is_clear(lists, live, lower, edge) }
    }

    if lists.is_listed(lower, edge) { edge += length_at(lower) }
  }

  edge
}

// Returns the level of the largest block that freeing a stretch would list, but changes nothing.
// `low..high` is the blocks of each level that would become wholly free, as in `change_stretch`.
fn highest_if_freed(
  lists: FreeLists,
  start: Edge,
  stop: Edge,
  live: ProofOnly<List<Region>>,
) -> Level {
  proved require start < stop <= lists.length()
  spec update = StretchUpdate {
    change: :freed,
    stretch: region_between(start, stop),
    live,
    top: lists.top(),
  }

  spec is_proper = update.stretch.is_clear_of(live) and are_exact(lists, update.before())
  claim result <= lists.top()
  claim if is_proper { is_highest_changed(update, result) }
  claim FreeLists.is_buddy_free.calls.size <= 2 * lists.top()
  claim never panics

  top = lists.top()
  var low = start, high = stop
  for level in 1..top {
    invariant is_edge(top, level, low) and is_edge(top, level, high) and low < high

    // Of this level's blocks, just those in `low..high` would become wholly free.
    invariant if is_proper { changes_just(update, level, low, high) }
    invariant FreeLists.is_buddy_free.calls.size <= 2 * (level - 1)

    length = length_at(level)
    spec (last_low, last_high) = (low, high)
    proof {
      edge_splits_pair(top, level, low)
      edge_splits_pair(top, level, high)
      edges_are_apart(top, level, low, high)
    }

    if high & length != 0 {
      high += if lists.is_buddy_free(level, high - length) { length } else { -length }
    }

    if low & length != 0 {
      low += if lists.is_buddy_free(level, low) { -length } else { length }
    }

    proof if is_proper {
      changes_go_up(lists, update, level, last_low, last_high, low, high)
      if low == high { changes_stop(update, level, last_low, last_high, low) }
    }

    if low == high { return level }
  }

  proof if is_proper { changes_stop(update, top, low, high, 0) }
  top
}

type Change = freed | taken

// Frees a stretch that's in use, or takes one that's free.
//
// At each level, `low..high` is the blocks that become wholly free, or stop being so. If two
// buddies both do, then neither is listed before or after. So only the pair at each end needs any
// work.
fn change_stretch(
  edit lists: FreeLists,
  change: Change,
  start: Edge,
  stop: Edge,
  live: ProofOnly<List<Region>>,
) {
  proved require start < stop <= lists.length()
  proved require change == :taken or lists.total() + stop - start <= lists.length()
  claim lists.length() == (old lists).length()
  claim lists.total() == (old lists).total() + gain(change, stop - start)
  spec update = StretchUpdate {
    change,
    stretch: region_between(start, stop),
    live,
    top: (old lists).top(),
  }

  spec is_proper = update.stretch.is_clear_of(live) and are_exact(old lists, update.before())
  claim if is_proper { are_exact(lists, update.after()) }
  claim before reject_stranger() { change == :taken and not is_proper }

  claim FreeLists.is_buddy_free.calls.size <= 2 * (old lists).top()
  claim FreeLists.remove_buddy.calls.size + FreeLists.push.calls.size <= 2 * (old lists).top()
  claim never panics except [reject_stranger]

  top = lists.top()
  var low = start, high = stop
  proof if is_proper { update_begins(lists, update, start, stop) }

  for level in 1..top {
    invariant is_edge(top, level, low) and is_edge(top, level, high) and low <= high
    invariant lists.total() + gain(change, high - low)
      == (old lists).total() + gain(change, stop - start)
    invariant if is_proper { is_done_below(lists, update, level, low, high) }
    invariant FreeLists.is_buddy_free.calls.size <= 2 * (level - 1)
    invariant FreeLists.remove_buddy.calls.size + FreeLists.push.calls.size <= 2 * (level - 1)

    proof if is_proper and low == high { update_ends_early(lists, update, level, low) }
    if low == high { return }
    length = length_at(level)
    proof {
      edge_splits_pair(top, level, low)
      edge_splits_pair(top, level, high)
      edges_are_apart(top, level, low, high)
      if is_proper { level_begins(lists, update, level, low, high) }
    }

    // The high end goes first, so that of two new free blocks, the lower is at the list's front.
    if high & length != 0 {
      spec (before, was) = (lists, high)
      high += if flip_pair(edit lists, change, level, high - length) { length } else { -length }
      proof if is_proper {
        flipping_keeps_track(before, lists, update, level, was - length, low, was, low, high)
      }
    }

    if low & length != 0 {
      spec (before, was) = (lists, low)
      proof edges_are_apart(top, level, low, high)
      low += if flip_pair(edit lists, change, level, low) { -length } else { length }
      proof if is_proper {
        flipping_keeps_track(before, lists, update, level, was, was, high, low, high)
      }
    }

    proof if is_proper { level_ends(lists, update, level, low, high) }
  }

  proof if is_proper and low == high { update_ends_early(lists, update, top, low) }
  if low == high { return }

  spec before = lists
  proof {
    edge_is_block(top, top, low)
    edge_is_block(top, top, high)
    if change == :freed { whole_is_unlisted(lists, top, 0) }
    if is_proper { whole_changes(lists, update) }
  }

  match change {
    :freed => lists.push(top, 0)
    // Only a stranger's block could grow into a memory that has no live block.
    :taken => _ = lists.pop(top) else reject_stranger()
  }

  proof if is_proper { update_ends_at_top(before, lists, update) }
}

// Frees or takes one half of a pair, which flips its bit. Returns whether the other half is wholly
// free, in which case their parent is freed or taken too.
fn flip_pair(edit lists: FreeLists, change: Change, level: Level, position: Position) -> Bool {
  proved require is_block(lists.top(), level, position) and level < lists.top()
  claim is_flipped(old lists, lists, change, level, position)
  claim result == ((old lists).has_pair(level, position) == (change == :freed))
  claim FreeLists.is_buddy_free.calls.size <= 1
  claim FreeLists.remove_buddy.calls.size + FreeLists.push.calls.size <= 1
  claim never panics

  proof {
    family_are_blocks(lists.top(), level, position)
    buddies_are_halves(lists.top(), level, position)
  }

  // The half that's listed is the buddy of a block that's freed, or else the block that's taken.
  if lists.is_buddy_free(level, position) {
    lists.remove_buddy(level, position)
    return change == :freed
  }

  lists.push(level, if change == :freed { position } else { position ^ length_at(level) })
  change == :taken
}
