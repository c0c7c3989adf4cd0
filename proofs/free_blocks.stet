// How the free blocks change as a block is taken, halved, merged or listed. Partway through a call,
// the block that's in hand counts as live.

part of regions

// Taking a free block leaves the others free, and frees no more.
proof fn taking_leaves_others(
  live: [Region],
  top: Level,
  level: Level,
  position: Position,
  other: Level,
  at: Position,
) {
  require is_free(live, top, level, position)
  claim is_free(live + [region_at(level, position)], top, other, at)
    == (is_free(live, top, other, at) and (other != level or at != position))

  if is_block(top, other, at) {
    if level < top { buddies_are_halves(top, level, position) }
    if other <= level { blocks_nest(top, other, at, level, position) }
    if other < top {
      buddies_are_halves(top, other, at)
      spec buddy = buddy_of(other, at)
      buddies_are_halves(top, other, buddy)
    }
  }
}

// Holding one half of a block, in place of all of it, frees just the other half.
proof fn halving_frees_buddy(
  live: [Region],
  top: Level,
  level: Level,
  position: Position,
  other: Level,
  at: Position,
) {
  require is_block(top, level, position), level < top

  spec parent = region_at(level + 1, parent_of(level, position))

  require parent.is_clear_of(live)

  claim is_free(live + [region_at(level, position)], top, other, at)
    == (is_free(live + [parent], top, other, at)
      or (other == level and at == buddy_of(level, position)))

  buddies_are_halves(top, level, position)
  family_are_blocks(top, level, position)
  spec start = parent_of(level, position)
  if is_block(top, other, at) {
    if other <= level {
      blocks_nest(top, other, at, level, position)
      blocks_nest(top, other, at, level, buddy_of(level, position))
      blocks_nest(top, other, at, level + 1, start)
    }

    if other < top {
      buddies_are_halves(top, other, at)
      family_are_blocks(top, other, at)
      spec buddy = buddy_of(other, at)
      if other <= level { blocks_nest(top, other, buddy, level + 1, start) }
    }
  }
}

// Halving a block again and again frees each upper half.
proof fn halving_frees_uppers(
  live: [Region],
  top: Level,
  found: Level,
  position: Position,
  wanted: Level,
  other: Level,
  at: Position,
) {
  require is_block(top, found, position),
    region_at(found, position).is_clear_of(live),
    wanted <= found
  decreases found - wanted
  claim is_free(live + [region_at(wanted, position)], top, other, at)
    == (is_free(live + [region_at(found, position)], top, other, at)
      or (wanted <= other < found and at == position + length_at(other)))

  if wanted < found {
    buddies_are_halves(top, wanted, position)
    halving_frees_buddy(live, top, wanted, position, other, at)
    halving_frees_uppers(live, top, found, position, wanted + 1, other, at)
  }
}

// `after` has lost the block at `found`, and gained its upper halves from `wanted` up to `reached`.
pub spec fn is_halved(
  before: FreeLists,
  after: FreeLists,
  position: Position,
  found: Level,
  wanted: Level,
  reached: Level,
) -> Bool {
  after.length() == before.length() and every level: Level {
    every at: Position {
      after.has(level, at)
        == ((before.has(level, at) and (level != found or at != position))
          or (wanted <= level < reached and at == position + length_at(level)))
    }
  }
}

// Taking a listed block, and keeping its first part, leaves the lists exact.
pub proof fn cutting_is_exact(
  before: FreeLists,
  after: FreeLists,
  live: [Region],
  position: Position,
  found: Level,
  wanted: Level,
) {
  require before.has(found, position),
    wanted <= found,
    is_halved(before, after, position, found, wanted, found)
  claim if are_exact(before, live) {
    region_at(wanted, position).is_clear_of(live)
      and are_exact(after, live + [region_at(wanted, position)])
  }

  if are_exact(before, live) {
    spec top = before.top()
    prove every level: Level {
      every at: Position {
        after.has(level, at) == is_free(live + [region_at(wanted, position)], top, level, at)
      }
    } by {
      taking_leaves_others(live, top, found, position, level, at)
      halving_frees_uppers(live, top, found, position, wanted, level, at)
    }
  }
}

// The lists are exact while this block is in hand, and it's apart from the live ones.
pub spec fn is_in_hand(lists: FreeLists, live: [Region], level: Level, position: Position) -> Bool {
  opaque
  region_at(level, position).is_clear_of(live)
    and are_exact(lists, live + [region_at(level, position)])
}

// Taking the buddy of the block in hand puts their parent in hand.
pub proof fn merging_is_exact(
  before: FreeLists,
  after: FreeLists,
  live: [Region],
  level: Level,
  position: Position,
) {
  require is_block(before.top(), level, position), level < before.top()
  require is_added(after, before, level, before.listed_half(level, position)),
    before.has_pair(level, position)
  claim if is_in_hand(before, live, level, position) {
    is_in_hand(after, live, level + 1, parent_of(level, position))
  }

  if is_in_hand(before, live, level, position) {
    spec (top, held) = (before.top(), live + [region_at(level, position)])
    spec (buddy, parent) = (buddy_of(level, position), parent_of(level, position))
    buddies_are_halves(top, level, position)

    // The block in hand isn't free, so the half that was listed is its buddy.
    prove not is_free(held, top, level, position)

    // No live block touches either half, so none touches their parent.
    prove is_free(held, top, level, buddy)
    prove region_at(level + 1, parent).is_clear_of(live)
    spec merged = live + [region_at(level + 1, parent)]

    prove every other: Level {
      every at: Position { after.has(other, at) == is_free(merged, top, other, at) }
    } by {
      halving_frees_buddy(live, top, level, position, other, at)
    }
  }
}

// Listing the block in hand leaves the lists exact, if its buddy isn't listed.
pub proof fn listing_is_exact(
  before: FreeLists,
  after: FreeLists,
  live: [Region],
  level: Level,
  position: Position,
) {
  require is_block(before.top(), level, position), not before.has_pair(level, position)
  require is_added(before, after, level, position)
  claim if is_in_hand(before, live, level, position) { are_exact(after, live) }

  if is_in_hand(before, live, level, position) {
    spec (top, held) = (before.top(), live + [region_at(level, position)])
    if level < top {
      spec buddy = buddy_of(level, position)
      buddies_are_halves(top, level, position)
      family_are_blocks(top, level, position)
      prove not is_free(held, top, level, buddy)
    }

    prove is_free(live, top, level, position)
    prove every other: Level {
      every at: Position { after.has(other, at) == is_free(live, top, other, at) }
    } by {
      taking_leaves_others(live, top, level, position, other, at)
    }
  }
}

// With no live block, the lists are exact if they have the whole memory and nothing else.
pub proof fn whole_is_exact(lists: FreeLists) {
  require every level: Level {
    every at: Position { lists.has(level, at) == (level == lists.top() and at == 0) }
  }

  claim are_exact(lists, [])
}

// A block that no live one touches is inside a listed one.
pub proof fn clear_is_stocked(lists: FreeLists, live: [Region], level: Level, position: Position) {
  require are_exact(lists, live), is_block(lists.top(), level, position)
  require region_at(level, position).is_clear_of(live)
  decreases lists.top() - level
  claim lists.highest_stocked() is some(highest) and highest >= level

  spec top = lists.top()
  if not is_free(live, top, level, position) {
    buddies_are_halves(top, level, position)
    family_are_blocks(top, level, position)
    clear_is_stocked(lists, live, level + 1, parent_of(level, position))
  }
}

// A block whose buddy isn't clear is listed just if it's clear itself.
pub proof fn listed_is_clear(lists: FreeLists, live: [Region], level: Level, position: Position) {
  require are_exact(lists, live), is_block(lists.top(), level, position), level < lists.top()
  claim lists.has(level, position)
    == (region_at(level, position).is_clear_of(live)
      and not region_at(level, buddy_of(level, position)).is_clear_of(live))
}

// The free blocks depend only on which bytes are live.
proof fn same_bytes_are_exact(lists: FreeLists, a: [Region], b: [Region]) {
  require every level: Level {
    every at: Int {
      region_at(level, at).is_clear_of(a) == region_at(level, at).is_clear_of(b)
    }
  }

  claim are_exact(lists, a) == are_exact(lists, b)
}

// A live block can be put last, wherever it is in the list.
pub proof fn live_comes_last(lists: FreeLists, live: [Region], index: Int) {
  require are_exact(lists, live), are_apart(live), 0 <= index < live.size
  claim live[index].is_clear_of(live.without(index))
  claim are_exact(lists, live.without(index) + [live[index]])

  same_bytes_are_exact(lists, live, live.without(index) + [live[index]])
}

// `long` is `short` with a tail on one block. That tail can count as a block of its own.
pub proof fn tail_splits_off(
  lists: FreeLists,
  short: [Region],
  long: [Region],
  index: Int,
  tail: Region,
) {
  require 0 <= index < short.size, tail.offset == short[index].offset + short[index].size
  require long == short.with_item_at(index, Region {
    offset: short[index].offset,
    size: short[index].size + tail.size,
  })

  claim are_exact(lists, long) == are_exact(lists, short + [tail])
  claim are_apart(long) == (are_apart(short) and tail.is_clear_of(short))
  claim long.sum(region => region.size) == short.sum(region => region.size) + tail.size

  prove every level: Level {
    every at: Int {
      region_at(level, at).is_clear_of(long) == region_at(level, at).is_clear_of(short + [tail])
    }
  }
}
