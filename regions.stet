// Which blocks are free, given only which are live. These are words for claims, so nothing here
// runs.

import ./free_lists {
  FreeLists, Level, Position, blocks_nest, buddies_are_halves, buddy_of, family_are_blocks,
  halves_are_blocks, is_added, is_block, length_at, parent_of,
}

part proofs/free_blocks

// The bytes from `offset` up to `offset + size`.
pub spec data Region { offset: Int, size: Int } where size > 0

pub spec fn Region.overlaps(self, other: Region) -> Bool {
  @offset < other.offset + other.size and other.offset < @offset + @size
}

pub spec fn Region.is_clear_of(self, live: [Region]) -> Bool {
  every other in live { not @overlaps(other) }
}

pub spec fn are_apart(regions: [Region]) -> Bool {
  every j in 0..regions.size {
    every i in 0..j { not regions[i].overlaps(regions[j]) }
  }
}

pub spec fn region_at(level: Level, position: Int) -> Region {
  Region { offset: position * 256, size: length_at(level) * 256 }
}

pub spec fn region_between(start: Int, stop: Int) -> Region {
  require start < stop

  Region { offset: start * 256, size: (stop - start) * 256 }
}

// A block that no live one touches, and that's as large as merging can make it.
pub spec fn is_free(live: [Region], top: Level, level: Level, position: Position) -> Bool {
  opaque
  is_block(top, level, position)
    and region_at(level, position).is_clear_of(live)
    and (level == top or not region_at(level, buddy_of(level, position)).is_clear_of(live))
}

// The lists have every free block, and no other.
pub spec fn are_exact(lists: FreeLists, live: [Region]) -> Bool {
  opaque
  every level: Level {
    every position: Position {
      lists.has(level, position) == is_free(live, lists.top(), level, position)
    }
  }
}
