// Why reading the bits at a block's ends tells how much room there'd be once it was dropped.

part of buddy

// Of this level's blocks, the update changes just those in `low..high`.
spec fn changes_just(update: StretchUpdate, level: Level, low: Int, high: Int) -> Bool {
  opaque
  every at: Position {
    if is_block(update.top, level, at) { update.changes(level, at) == (low <= at < high) }
  }
}

// The update changes a block of this level, and none that's larger.
spec fn is_highest_changed(update: StretchUpdate, level: Level) -> Bool {
  opaque
  (any at: Position {
    is_block(update.top, level, at) and update.changes(level, at)
  })
    and every higher: Level {
      every at: Position {
        if higher > level and is_block(update.top, higher, at) { not update.changes(higher, at) }
      }
    }
}

// An end that splits a pair moves out if the other half is free, and otherwise in.
proof fn changes_go_up(
  lists: FreeLists,
  update: StretchUpdate,
  level: Level,
  low: Int,
  high: Int,
  new_low: Int,
  new_high: Int,
) {
  require update.change == :freed, lists.top() == update.top, are_exact(lists, update.before())
  require level < update.top, is_edge(update.top, level, low), is_edge(update.top, level, high)
  require 0 <= low < high <= length_at(update.top), changes_just(update, level, low, high)

  spec length = length_at(level)

  require if is_edge(update.top, level + 1, low) {
    new_low == low
  } else {
    new_low == if lists.has_pair(level, low) { low - length } else { low + length }
  }

  require if is_edge(update.top, level + 1, high) {
    new_high == high
  } else {
    length <= high
      and new_high
        == if lists.has_pair(level, high - length) { high + length } else { high - length }
  }

  claim changes_just(update, level + 1, new_low, new_high)

  edge_splits_pair(update.top, level, low)
  edge_splits_pair(update.top, level, high)
  prove every at: Position {
    if is_block(update.top, level + 1, at) {
      update.changes(level + 1, at) == (new_low <= at < new_high)
    }
  } by {
    halves_are_blocks(update.top, level + 1, at, level)
    parent_changes(lists, update, level, at)
    edges_are_apart(update.top, level + 1, at, new_low)
    edges_are_apart(update.top, level + 1, at, new_high)
  }
}

// A block becomes wholly free if both halves do, or if one does and their bit is set.
proof fn parent_changes(lists: FreeLists, update: StretchUpdate, level: Level, lower: Position) {
  require update.change == :freed, lists.top() == update.top, are_exact(lists, update.before())
  require level < update.top, is_block(update.top, level + 1, lower)

  spec upper = lower + length_at(level)
  claim upper < max_length and lists.has_pair(level, upper) == lists.has_pair(level, lower)
  claim update.changes(level + 1, lower)
    == if update.changes(level, lower) == update.changes(level, upper) {
      update.changes(level, lower)
    } else {
      lists.has_pair(level, lower)
    }

  halves_are_blocks(update.top, level + 1, lower, level)
  buddies_are_halves(update.top, level, lower)
  buddies_are_halves(update.top, level, upper)
  pair_changes(update, level, lower)
  pair_changes(update, level, upper)
}

proof fn changes_stop(update: StretchUpdate, level: Level, low: Int, high: Int, edge: Int) {
  require is_edge(update.top, level, low), is_edge(update.top, level, high), low < high
  require changes_just(update, level, low, high)
  require level == update.top
    or (level < update.top and changes_just(update, level + 1, edge, edge))
  claim is_highest_changed(update, level)

  prove every higher: Level {
    every at: Position {
      if higher > level and is_block(update.top, higher, at) { not update.changes(higher, at) }
    }
  } by {
    if higher > level and is_block(update.top, higher, at) {
      nothing_changes_above(update, level + 1, higher, at)
    }
  }
}

spec fn Allocator.freeing(self, index: Int) -> StretchUpdate {
  require 0 <= index < @live.size

  StretchUpdate {
    change: :freed,
    stretch: @live[index],
    live: @live.without(index),
    top: @lists.top(),
  }
}

// The room that a drop leaves was either there before, or is a block that the drop changes.
proof fn room_is_old_or_changed(
  allocator: Allocator,
  block: Block,
  index: Int,
  offset: Size,
  size: Size,
) {
  require allocator.is_used_properly, allocator.live.find(block.region()) == index

  spec update = allocator.freeing(index)
  claim if allocator.has_room_without(block, offset, size)
      and not allocator.has_room(offset, size) {
    size == size_at(level_of(size))
      and is_block(update.top, level_of(size), offset / smallest_block)
      and update.changes(level_of(size), offset / smallest_block)
  }

  if allocator.has_room_without(block, offset, size) {
    block_in_levels(update.top, offset, size)
    others_are_the_rest(allocator.live, index, Region { offset, size })
  }
}

proof fn others_are_the_rest(live: [Region], index: Int, region: Region) {
  require are_apart(live), 0 <= index < live.size
  claim region.is_clear_of(live.without(index))
    == every other in live { other == live[index] or not region.overlaps(other) }
}

proof fn changed_has_room(
  allocator: Allocator,
  block: Block,
  index: Int,
  level: Level,
  at: Position,
) {
  require allocator.is_used_properly, allocator.live.find(block.region()) == index
  require is_block(allocator.lists.top(), level, at), allocator.freeing(index).changes(level, at)
  claim allocator.has_room_without(block, at * smallest_block, size_at(level))

  block_in_bytes(allocator.lists.top(), level, at)
}

proof fn largest_is_merged_or_free(allocator: Allocator, block: Block, index: Int, merged: Level) {
  require allocator.is_used_properly, allocator.live.find(block.region()) == index
  require is_highest_changed(allocator.freeing(index), merged)

  spec largest = max(size_at(merged), allocator.largest_free())
  claim allocator.is_largest_without(block, largest)

  spec update = allocator.freeing(index)
  prove every at: Position {
    if is_block(update.top, merged, at) and update.changes(merged, at) {
      allocator.has_room_without(block, at * smallest_block, size_at(merged))
    }
  } by {
    changed_has_room(allocator, block, index, merged, at)
  }

  prove every offset: Size {
    every size: Size {
      if allocator.has_room_without(block, offset, size) { size <= largest }
    }
  } by {
    room_is_old_or_changed(allocator, block, index, offset, size)
  }
}

proof fn freeing_makes_room(
  before: Allocator,
  after: Allocator,
  block: Block,
  index: Int,
  largest: Size,
) {
  require before.is_used_properly, before.live.find(block.region()) == index
  require after.is_used_properly, after.live == before.live.without(index)
  require after.capacity == before.capacity, before.is_largest_without(block, largest)
  claim after.largest_free() >= max(largest, 256)

  prove every offset: Size {
    if before.has_room_without(block, offset, largest) { after.has_room(offset, largest) }
  } by {
    others_are_the_rest(before.live, index, Region { offset, size: largest })
  }
}
