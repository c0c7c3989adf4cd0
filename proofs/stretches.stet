// Why flipping the pairs at a stretch's ends, a level at a time, leaves the lists exact.

part of buddy

spec fn is_clear_between(live: [Region], start: Int, stop: Int) -> Bool {
  start >= stop or region_between(start, stop).is_clear_of(live)
}

// How much the free total rises.
spec fn gain(change: Change, length: Int) -> Int {
  if change == :freed { length } else { -length }
}

// The pair's listed half has left its list. If there was none, the half that's now free is listed.
spec fn is_flipped(
  before: FreeLists,
  after: FreeLists,
  change: Change,
  level: Level,
  position: Position,
) -> Bool {
  if before.has_pair(level, position) {
    is_added(after, before, level, before.listed_half(level, position))
  } else {
    is_added(
      before,
      after,
      level,
      if change == :freed { position } else { buddy_of(level, position) },
    )
  }
}

// A stretch to free or take. `live` has all that's live but the stretch.
spec data Job { change: Change, stretch: Region, live: List<Region>, top: Level }

spec fn Job.before(self) -> [Region] {
  if @change == :freed { @live + [@stretch] } else { @live }
}

spec fn Job.after(self) -> [Region] {
  if @change == :freed { @live } else { @live + [@stretch] }
}

spec fn Job.was_free(self, level: Level, position: Position) -> Bool {
  opaque
  is_free(@before(), @top, level, position)
}

spec fn Job.ends_free(self, level: Level, position: Position) -> Bool {
  opaque
  is_free(@after(), @top, level, position)
}

spec fn Job.is_clear(self, level: Level, position: Int) -> Bool {
  opaque
  region_at(level, position).is_clear_of(@live)
}

// Only the stretch keeps this block from being wholly free.
spec fn Job.changes(self, level: Level, position: Int) -> Bool {
  opaque
  @is_clear(level, position) and region_at(level, position).overlaps(@stretch)
}

// What the job does to a pair, given which of its halves it changes.
proof fn pair_changes(job: Job, level: Level, position: Position) {
  require is_block(job.top, level, position), level < job.top

  spec buddy = buddy_of(level, position)
  spec (is_changed, is_buddy_changed) = (job.changes(level, position), job.changes(level, buddy))
  spec is_parent_changed = job.changes(level + 1, parent_of(level, position))
  claim 0 <= buddy < max_length
  claim if is_changed == is_buddy_changed {
    job.was_free(level, position) == job.ends_free(level, position)
      and is_parent_changed == is_changed
  }

  claim if is_changed and not is_buddy_changed {
    job.was_free(level, position) == (job.change == :taken and not is_parent_changed)
      and job.was_free(level, buddy) == (job.change == :freed and is_parent_changed)
      and job.ends_free(level, position) == (job.change == :freed and not is_parent_changed)
      and job.ends_free(level, buddy) == (job.change == :taken and is_parent_changed)
  }

  family_are_blocks(job.top, level, position)
  buddies_are_halves(job.top, level, position)
  prove job.is_clear(level + 1, parent_of(level, position))
    == (job.is_clear(level, position) and job.is_clear(level, buddy))
  block_changes(job, level, position)
}

// A block is free if it's clear and its buddy isn't, with the stretch or without.
proof fn block_changes(job: Job, level: Level, position: Position) {
  spec buddy = buddy_of(level, position)
  spec is_valid = is_block(job.top, level, position)
  spec without = is_valid
    and job.is_clear(level, position)
    and (level == job.top or not job.is_clear(level, buddy))
  spec beside = is_valid
    and job.is_clear(level, position)
    and not job.changes(level, position)
    and (level == job.top or not job.is_clear(level, buddy) or job.changes(level, buddy))
  claim job.was_free(level, position) == if job.change == :freed { beside } else { without }
  claim job.ends_free(level, position) == if job.change == :freed { without } else { beside }
  claim if job.changes(level, position) { job.is_clear(level, position) }
}

// The lists below this level are as they'll end up, and those above it haven't been touched.
spec fn are_others_right(lists: FreeLists, job: Job, level: Level) -> Bool {
  lists.top() == job.top and every other: Level {
    every at: Position {
      if other != level or not is_block(job.top, other, at) {
        lists.has(other, at)
          == if other < level { job.ends_free(other, at) } else { job.was_free(other, at) }
      }
    }
  }
}

// The job hasn't begun on this level, where it changes just the blocks in `low..high`.
spec fn is_done_below(lists: FreeLists, job: Job, level: Level, low: Int, high: Int) -> Bool {
  opaque
  are_others_right(lists, job, level) and every at: Position {
    if is_block(job.top, level, at) {
      lists.has(level, at) == job.was_free(level, at)
        and job.changes(level, at) == (low <= at < high)
    }
  }
}

// A pair is done, unless `low..high` has just one of its halves.
spec fn is_tracked(
  lists: FreeLists,
  job: Job,
  level: Level,
  low: Int,
  high: Int,
  at: Position,
) -> Bool {
  is_inside = low <= at < high
  if is_inside == (low <= buddy_of(level, at) < high) {
    lists.has(level, at) == job.ends_free(level, at)
      and job.changes(level + 1, parent_of(level, at)) == is_inside
  } else {
    lists.has(level, at) == job.was_free(level, at) and job.changes(level, at) == is_inside
  }
}

// The job is partway through this level.
spec fn is_partway(lists: FreeLists, job: Job, level: Level, low: Int, high: Int) -> Bool {
  opaque
  level < job.top and are_others_right(lists, job, level) and every at: Position {
    if is_block(job.top, level, at) { is_tracked(lists, job, level, low, high, at) }
  }
}

proof fn job_begins(lists: FreeLists, job: Job, start: Edge, stop: Edge) {
  require start < stop, job.stretch == region_between(start, stop), lists.top() == job.top
  require job.stretch.is_clear_of(job.live), are_exact(lists, job.before())
  claim is_done_below(lists, job, 1, start, stop)
}

proof fn level_begins(lists: FreeLists, job: Job, level: Level, low: Int, high: Int) {
  require level < job.top, is_done_below(lists, job, level, low, high)
  claim is_partway(lists, job, level, low, high)

  prove every at: Position {
    if is_block(job.top, level, at) { is_tracked(lists, job, level, low, high, at) }
  } by {
    family_are_blocks(job.top, level, at)
    pair_changes(job, level, at)
  }
}

// After a flip, the range has both halves of that pair if their parent changes, or else neither.
proof fn flipping_keeps_track(
  before: FreeLists,
  after: FreeLists,
  job: Job,
  level: Level,
  position: Position,
  low: Int,
  high: Int,
  new_low: Int,
  new_high: Int,
) {
  require is_partway(before, job, level, low, high), is_block(job.top, level, position)
  require is_flipped(before, after, job.change, level, position)

  spec buddy = buddy_of(level, position)
  spec length = length_at(level)
  spec is_spreading = before.has_pair(level, position) == (job.change == :freed)
  spec step = if is_spreading { length } else { -length }

  require low <= position < high
  require (buddy == high
      and position == high - length
      and new_low == low
      and new_high == high + step)
    or (buddy == low - length and position == low and new_high == high and new_low == low - step)

  claim is_partway(after, job, level, new_low, new_high)

  family_are_blocks(job.top, level, position)
  buddies_are_halves(job.top, level, position)
  buddies_are_halves(job.top, level, buddy)
  prove is_tracked(before, job, level, low, high, position)
  prove is_tracked(before, job, level, low, high, buddy)
  pair_changes(job, level, position)
  prove is_tracked(after, job, level, new_low, new_high, position)
  prove is_tracked(after, job, level, new_low, new_high, buddy)
  prove every at: Position {
    if is_block(job.top, level, at) and at != position and at != buddy {
      is_tracked(after, job, level, new_low, new_high, at)
    }
  } by {
    family_are_blocks(job.top, level, at)
    buddies_are_halves(job.top, level, at)
    blocks_nest(job.top, level, at, level, position)
    blocks_nest(job.top, level, at, level, buddy)
  }

  prove are_others_right(after, job, level)
}

// No edge of the next level comes between two buddies.
proof fn buddies_are_together(top: Level, level: Level, position: Position, edge: Int) {
  require is_block(top, level, position), level < top, is_edge(top, level + 1, edge)
  claim (position < edge) == (buddy_of(level, position) < edge)

  family_are_blocks(top, level, position)
}

proof fn level_ends(lists: FreeLists, job: Job, level: Level, low: Int, high: Int) {
  require level < job.top, is_partway(lists, job, level, low, high)
  require is_edge(job.top, level + 1, low), is_edge(job.top, level + 1, high)
  claim is_done_below(lists, job, level + 1, low, high)

  prove every at: Position { lists.has(level, at) == job.ends_free(level, at) } by {
    if is_block(job.top, level, at) {
      buddies_are_together(job.top, level, at, low)
      buddies_are_together(job.top, level, at, high)
    }
  }

  prove every at: Position {
    if is_block(job.top, level + 1, at) { job.changes(level + 1, at) == (low <= at < high) }
  } by {
    buddies_are_halves(job.top, level, at)
  }
}

// If no block of one level changes, no larger one does.
proof fn nothing_changes_above(job: Job, level: Level, higher: Level, position: Position) {
  require level <= higher, is_block(job.top, higher, position)
  require every at: Position {
    if is_block(job.top, level, at) { not job.changes(level, at) }
  }

  decreases higher
  claim not job.changes(higher, position)

  if level < higher {
    halves_are_blocks(job.top, higher, position, higher - 1)
    buddies_are_halves(job.top, higher - 1, position)

    // A block changes only if one of its halves does.
    pair_changes(job, higher - 1, position)
    nothing_changes_above(job, level, higher - 1, position)
    nothing_changes_above(job, level, higher - 1, buddy_of(higher - 1, position))
  }
}

proof fn job_ends_early(lists: FreeLists, job: Job, level: Level, edge: Int) {
  require is_done_below(lists, job, level, edge, edge)
  claim are_exact(lists, job.after())

  prove every other: Level {
    every at: Position { lists.has(other, at) == job.ends_free(other, at) }
  } by {
    block_changes(job, other, at)
    if other >= level and is_block(job.top, other, at) {
      nothing_changes_above(job, level, other, at)
      if other < job.top {
        family_are_blocks(job.top, other, at)
        nothing_changes_above(job, level, other, buddy_of(other, at))
      }
    }
  }
}

proof fn whole_changes(lists: FreeLists, job: Job) {
  require is_done_below(lists, job, job.top, 0, length_at(job.top))
  claim lists.has(job.top, 0) == (job.change == :taken)
  claim job.ends_free(job.top, 0) == (job.change == :freed)
}

proof fn job_ends_at_top(before: FreeLists, after: FreeLists, job: Job) {
  require is_done_below(before, job, job.top, 0, length_at(job.top))
  require if job.change == :freed {
    is_added(before, after, job.top, 0)
  } else {
    is_added(after, before, job.top, 0)
  }

  claim are_exact(after, job.after())

  whole_changes(before, job)
  prove every level: Level {
    every at: Position { after.has(level, at) == job.ends_free(level, at) }
  }
}
