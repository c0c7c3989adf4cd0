// Facts about where blocks are, and how their pairs are numbered.

part of free_lists

// The memory that's one block at the level `top` has a block of this level at this position.
pub spec fn is_block(top: Level, level: Level, position: Int) -> Bool {
  opaque
  level <= top and 0 <= position < length_at(top) and position & (length_at(level) - 1) == 0
}

pub spec fn buddy_of(level: Level, position: Position) -> Int {
  opaque
  position ^ length_at(level)
}

spec fn link_at(top: Level, position: Position) -> Link { u32(length_at(top) + position) }

spec fn pair_at(top: Level, level: Level, position: Position) -> Size {
  opaque
  (length_at(top) + position) >> level
}

spec fn level_of_pair(top: Level, pair: Size) -> Int {
  opaque
  top - pair.bit_width()
}

// A block's link leads to an entry of the table, which serves no other level.
proof fn pair_is_in_table(top: Level, level: Level, position: Position) {
  about is_block(top, level, position)

  require is_block(top, level, position)

  spec pair = pair_at(top, level, position)
  claim level <= top and position < length_at(top)
  claim pair < length_at(top) and level_of_pair(top, pair) == level
  claim (pair == 0) == (level == top)
  claim if level == top { position == 0 }
  claim pair_of(level, link_at(top, position)) == pair
  claim pair_of(level, link_at(top, position) | pair_bit) == pair
}

// Only buddies share an entry.
proof fn pair_is_of_buddies(top: Level, level: Level, a: Position, b: Position) {
  require is_block(top, level, a), is_block(top, level, b)
  claim (pair_at(top, level, a) == pair_at(top, level, b)) == (b == a or b == buddy_of(level, a))
}

pub spec fn parent_of(level: Level, position: Position) -> Position {
  opaque
  position & ~length_at(level)
}

// A block's buddy and their parent are blocks too.
pub proof fn family_are_blocks(top: Level, level: Level, position: Position) {
  require is_block(top, level, position), level < top
  claim 0 <= buddy_of(level, position) < length_at(top)
  claim is_block(top, level, buddy_of(level, position)) and buddy_of(level, position) != position
  claim is_block(top, level + 1, parent_of(level, position))
}

// A block starts with two blocks of each lower level.
pub proof fn halves_are_blocks(top: Level, level: Level, position: Position, lower: Level) {
  require is_block(top, level, position), lower < level
  claim is_block(top, lower, position)
  claim position + length_at(lower) < length_at(top)
    and is_block(top, lower, position + length_at(lower))
}

// A block and its buddy are the two halves of their parent.
pub proof fn buddies_are_halves(top: Level, level: Level, position: Position) {
  require is_block(top, level, position), level < top

  spec (buddy, parent) = (buddy_of(level, position), parent_of(level, position))
  claim min(position, buddy) == parent and max(position, buddy) == parent + length_at(level)
  claim buddy_of(level, buddy) == position
  claim length_at(level + 1) == 2 * length_at(level)
  claim is_block(top, level + 1, position) == (parent == position)
}

// Two blocks are apart or the same, or else the larger holds all of the smaller one's parent.
pub proof fn blocks_nest(top: Level, low: Level, a: Position, high: Level, b: Position) {
  require is_block(top, low, a), is_block(top, high, b), low <= high
  claim a + length_at(low) <= b
    or b + length_at(high) <= a
    or if low == high {
      a == b
    } else {
      b <= parent_of(low, a) and parent_of(low, a) + 2 * length_at(low) <= b + length_at(high)
    }
}

// A block of this level starts or ends here.
pub spec fn is_edge(top: Level, level: Level, edge: Int) -> Bool {
  opaque
  level <= top and 0 <= edge <= length_at(top) and edge & (length_at(level) - 1) == 0
}

pub proof fn any_is_edge(top: Level, edge: Int) {
  require 0 <= edge <= length_at(top)
  claim is_edge(top, 1, edge)
}

pub proof fn edge_is_block(top: Level, level: Level, edge: Int) {
  claim is_block(top, level, edge) == (is_edge(top, level, edge) and edge < length_at(top))
  claim if is_edge(top, level, edge) { 0 <= edge <= length_at(top) }
  claim if is_edge(top, top, edge) { edge == 0 or edge == length_at(top) }
}

proof fn block_ends_at_edge(top: Level, level: Level, position: Position) {
  require is_block(top, level, position)
  claim is_edge(top, level, position + length_at(level)) by { cases level }
}

proof fn odd_edge_is_upper_half(top: Level, level: Level, edge: Int) {
  require is_edge(top, level, edge), level < top, edge & length_at(level) != 0
  claim is_block(top, level, edge)
  claim buddy_of(level, edge) == edge - length_at(level)
}

// An edge is one of the next level too, unless it's in the middle of a pair.
pub proof fn edge_splits_pair(top: Level, level: Level, edge: Int) {
  require is_edge(top, level, edge), level < top

  spec length = length_at(level)
  claim length_at(level + 1) == 2 * length and 0 <= edge <= length_at(top)
  claim (edge & length == 0) == is_edge(top, level + 1, edge)
  claim if edge & length != 0 {
    length <= edge <= length_at(top) - length
      and is_block(top, level, edge)
      and is_block(top, level, edge - length)
      and buddy_of(level, edge) == edge - length
      and buddy_of(level, edge - length) == edge
      and is_edge(top, level, edge + length)
      and is_edge(top, level, edge - length)
      and is_edge(top, level + 1, edge - length)
      and is_edge(top, level + 1, edge + length)
  }

  // Without these steps the search is too long for an importer, who doesn't get our saved proofs.
  if edge & length != 0 {
    odd_edge_is_upper_half(top, level, edge)
    family_are_blocks(top, level, edge)
    buddies_are_halves(top, level, edge)
    edge_is_block(top, level, edge - length)
    edge_is_block(top, level + 1, edge - length)
    block_ends_at_edge(top, level, edge)
    block_ends_at_edge(top, level + 1, edge - length)
  }
}

pub proof fn edges_are_apart(top: Level, level: Level, a: Int, b: Int) {
  require is_edge(top, level, a), is_edge(top, level, b)
  claim a == b or a + length_at(level) <= b or b + length_at(level) <= a
}
