// Why flipping the pairs at a stretch's ends, a level at a time, leaves the lists exact.

part of buddy

spec fn is_clear_between(live: [Region], start: Int, stop: Int) -> Bool {
  start >= stop or region_between(start, stop).is_clear_of(live)
}

// How much the free total rises.
spec fn gain(change: Change, length: Int) -> Int {
  if change == :freed { length } else { -length }
}

// The pair's listed half has left its list. If there was none, the half that's now free is listed.
spec fn is_flipped(
  before: FreeLists,
  after: FreeLists,
  change: Change,
  level: Level,
  position: Position,
) -> Bool {
  if before.has_pair(level, position) {
    is_added(after, before, level, before.listed_half(level, position))
  } else {
    is_added(
      before,
      after,
      level,
      if change == :freed { position } else { buddy_of(level, position) },
    )
  }
}

// The freeing or taking of one stretch. `live` has all that's live but the stretch, and `before()`
// and `after()` have all that's live on either side of the update.
spec data StretchUpdate { change: Change, stretch: Region, live: List<Region>, top: Level }

spec fn StretchUpdate.before(self) -> [Region] {
  if @change == :freed { @live + [@stretch] } else { @live }
}

spec fn StretchUpdate.after(self) -> [Region] {
  if @change == :freed { @live } else { @live + [@stretch] }
}

spec fn StretchUpdate.was_free(self, level: Level, position: Position) -> Bool {
  opaque
  is_free(@before(), @top, level, position)
}

spec fn StretchUpdate.ends_free(self, level: Level, position: Position) -> Bool {
  opaque
  is_free(@after(), @top, level, position)
}

spec fn StretchUpdate.is_clear(self, level: Level, position: Int) -> Bool {
  opaque
  region_at(level, position).is_clear_of(@live)
}

// Only the stretch keeps this block from being wholly free.
spec fn StretchUpdate.changes(self, level: Level, position: Int) -> Bool {
  opaque
  @is_clear(level, position) and region_at(level, position).overlaps(@stretch)
}

// What the update does to a pair, given which of its halves it changes.
proof fn pair_changes(update: StretchUpdate, level: Level, position: Position) {
  require is_block(update.top, level, position), level < update.top

  spec buddy = buddy_of(level, position)
  spec (is_changed, is_buddy_changed) =
    (update.changes(level, position), update.changes(level, buddy))
  spec is_parent_changed = update.changes(level + 1, parent_of(level, position))
  claim 0 <= buddy < max_length
  claim if is_changed == is_buddy_changed {
    update.was_free(level, position) == update.ends_free(level, position)
      and is_parent_changed == is_changed
  }

  claim if is_changed and not is_buddy_changed {
    update.was_free(level, position) == (update.change == :taken and not is_parent_changed)
      and update.was_free(level, buddy) == (update.change == :freed and is_parent_changed)
      and update.ends_free(level, position) == (update.change == :freed and not is_parent_changed)
      and update.ends_free(level, buddy) == (update.change == :taken and is_parent_changed)
  }

  family_are_blocks(update.top, level, position)
  buddies_are_halves(update.top, level, position)
  prove update.is_clear(level + 1, parent_of(level, position))
    == (update.is_clear(level, position) and update.is_clear(level, buddy))
  block_changes(update, level, position)
}

// A block is free if it's clear and its buddy isn't, with the stretch or without.
proof fn block_changes(update: StretchUpdate, level: Level, position: Position) {
  spec buddy = buddy_of(level, position)
  spec is_valid = is_block(update.top, level, position)
  spec without = is_valid
    and update.is_clear(level, position)
    and (level == update.top or not update.is_clear(level, buddy))
  spec beside = is_valid
    and update.is_clear(level, position)
    and not update.changes(level, position)
    and (level == update.top or not update.is_clear(level, buddy) or update.changes(level, buddy))
  claim update.was_free(level, position) == if update.change == :freed { beside } else { without }
  claim update.ends_free(level, position) == if update.change == :freed { without } else { beside }
  claim if update.changes(level, position) { update.is_clear(level, position) }
}

// The lists below this level are as they'll end up, and those above it haven't been touched.
spec fn are_others_right(lists: FreeLists, update: StretchUpdate, level: Level) -> Bool {
  lists.top() == update.top and every other: Level {
    every at: Position {
      if other != level or not is_block(update.top, other, at) {
        lists.has(other, at)
          == if other < level { update.ends_free(other, at) } else { update.was_free(other, at) }
      }
    }
  }
}

// The update hasn't begun on this level, where it changes just the blocks in `low..high`.
spec fn is_done_below(
  lists: FreeLists,
  update: StretchUpdate,
  level: Level,
  low: Int,
  high: Int,
) -> Bool {
  opaque
  are_others_right(lists, update, level) and every at: Position {
    if is_block(update.top, level, at) {
      lists.has(level, at) == update.was_free(level, at)
        and update.changes(level, at) == (low <= at < high)
    }
  }
}

// A pair is done, unless `low..high` has just one of its halves.
spec fn is_tracked(
  lists: FreeLists,
  update: StretchUpdate,
  level: Level,
  low: Int,
  high: Int,
  at: Position,
) -> Bool {
  is_inside = low <= at < high
  if is_inside == (low <= buddy_of(level, at) < high) {
    lists.has(level, at) == update.ends_free(level, at)
      and update.changes(level + 1, parent_of(level, at)) == is_inside
  } else {
    lists.has(level, at) == update.was_free(level, at) and update.changes(level, at) == is_inside
  }
}

// The update is partway through this level.
spec fn is_partway(
  lists: FreeLists,
  update: StretchUpdate,
  level: Level,
  low: Int,
  high: Int,
) -> Bool {
  opaque
  level < update.top and are_others_right(lists, update, level) and every at: Position {
    if is_block(update.top, level, at) { is_tracked(lists, update, level, low, high, at) }
  }
}

proof fn update_begins(lists: FreeLists, update: StretchUpdate, start: Edge, stop: Edge) {
  require start < stop, update.stretch == region_between(start, stop), lists.top() == update.top
  require update.stretch.is_clear_of(update.live), are_exact(lists, update.before())
  claim is_done_below(lists, update, 1, start, stop)
}

proof fn level_begins(lists: FreeLists, update: StretchUpdate, level: Level, low: Int, high: Int) {
  require level < update.top, is_done_below(lists, update, level, low, high)
  claim is_partway(lists, update, level, low, high)

  prove every at: Position {
    if is_block(update.top, level, at) { is_tracked(lists, update, level, low, high, at) }
  } by {
    family_are_blocks(update.top, level, at)
    pair_changes(update, level, at)
  }
}

// After a flip, the range has both halves of that pair if their parent changes, or else neither.
proof fn flipping_keeps_track(
  before: FreeLists,
  after: FreeLists,
  update: StretchUpdate,
  level: Level,
  position: Position,
  low: Int,
  high: Int,
  new_low: Int,
  new_high: Int,
) {
  require is_partway(before, update, level, low, high), is_block(update.top, level, position)
  require is_flipped(before, after, update.change, level, position)

  spec buddy = buddy_of(level, position)
  spec length = length_at(level)
  spec is_spreading = before.has_pair(level, position) == (update.change == :freed)
  spec step = if is_spreading { length } else { -length }

  require low <= position < high
  require (buddy == high
      and position == high - length
      and new_low == low
      and new_high == high + step)
    or (buddy == low - length and position == low and new_high == high and new_low == low - step)

  claim is_partway(after, update, level, new_low, new_high)

  family_are_blocks(update.top, level, position)
  buddies_are_halves(update.top, level, position)
  buddies_are_halves(update.top, level, buddy)
  prove is_tracked(before, update, level, low, high, position)
  prove is_tracked(before, update, level, low, high, buddy)
  pair_changes(update, level, position)
  prove is_tracked(after, update, level, new_low, new_high, position)
  prove is_tracked(after, update, level, new_low, new_high, buddy)
  prove every at: Position {
    if is_block(update.top, level, at) and at != position and at != buddy {
      is_tracked(after, update, level, new_low, new_high, at)
    }
  } by {
    family_are_blocks(update.top, level, at)
    buddies_are_halves(update.top, level, at)
    blocks_nest(update.top, level, at, level, position)
    blocks_nest(update.top, level, at, level, buddy)
  }

  prove are_others_right(after, update, level)
}

// No edge of the next level comes between two buddies.
proof fn buddies_are_together(top: Level, level: Level, position: Position, edge: Int) {
  require is_block(top, level, position), level < top, is_edge(top, level + 1, edge)
  claim (position < edge) == (buddy_of(level, position) < edge)

  family_are_blocks(top, level, position)
}

proof fn level_ends(lists: FreeLists, update: StretchUpdate, level: Level, low: Int, high: Int) {
  require level < update.top, is_partway(lists, update, level, low, high)
  require is_edge(update.top, level + 1, low), is_edge(update.top, level + 1, high)
  claim is_done_below(lists, update, level + 1, low, high)

  prove every at: Position { lists.has(level, at) == update.ends_free(level, at) } by {
    if is_block(update.top, level, at) {
      buddies_are_together(update.top, level, at, low)
      buddies_are_together(update.top, level, at, high)
    }
  }

  prove every at: Position {
    if is_block(update.top, level + 1, at) { update.changes(level + 1, at) == (low <= at < high) }
  } by {
    buddies_are_halves(update.top, level, at)
  }
}

// If no block of one level changes, no larger one does.
proof fn nothing_changes_above(
  update: StretchUpdate,
  level: Level,
  higher: Level,
  position: Position,
) {
  require level <= higher, is_block(update.top, higher, position)
  require every at: Position {
    if is_block(update.top, level, at) { not update.changes(level, at) }
  }

  decreases higher
  claim not update.changes(higher, position)

  if level < higher {
    halves_are_blocks(update.top, higher, position, higher - 1)
    buddies_are_halves(update.top, higher - 1, position)

    // A block changes only if one of its halves does.
    pair_changes(update, higher - 1, position)
    nothing_changes_above(update, level, higher - 1, position)
    nothing_changes_above(update, level, higher - 1, buddy_of(higher - 1, position))
  }
}

proof fn update_ends_early(lists: FreeLists, update: StretchUpdate, level: Level, edge: Int) {
  require is_done_below(lists, update, level, edge, edge)
  claim are_exact(lists, update.after())

  prove every other: Level {
    every at: Position { lists.has(other, at) == update.ends_free(other, at) }
  } by {
    block_changes(update, other, at)
    if other >= level and is_block(update.top, other, at) {
      nothing_changes_above(update, level, other, at)
      if other < update.top {
        family_are_blocks(update.top, other, at)
        nothing_changes_above(update, level, other, buddy_of(other, at))
      }
    }
  }
}

proof fn whole_changes(lists: FreeLists, update: StretchUpdate) {
  require is_done_below(lists, update, update.top, 0, length_at(update.top))
  claim lists.has(update.top, 0) == (update.change == :taken)
  claim update.ends_free(update.top, 0) == (update.change == :freed)
}

proof fn update_ends_at_top(before: FreeLists, after: FreeLists, update: StretchUpdate) {
  require is_done_below(before, update, update.top, 0, length_at(update.top))
  require if update.change == :freed {
    is_added(before, after, update.top, 0)
  } else {
    is_added(after, before, update.top, 0)
  }

  claim are_exact(after, update.after())

  whole_changes(before, update)
  prove every level: Level {
    every at: Position { after.has(level, at) == update.ends_free(level, at) }
  }
}
