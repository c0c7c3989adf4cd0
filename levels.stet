// Each size of aligned block has a level. Halving takes a block down the levels, and merging takes
// it up.

part of buddy

fn size_at(level: Level) -> Size { (smallest_block / 2) << level }

// Returns the lowest level whose blocks hold `size` bytes.
fn level_of(size: Int) -> Level {
  require smallest_block <= size <= max_capacity
  claim every level: Level { (size_at(level) >= size) == (level >= result) }

  (size - 1).bit_width() - (smallest_block_bits - 1)
}

// Takes the smallest free block above a level, and halves it down to that level, leaving each upper
// half free. Returns none if there's no such block.
fn halve_down_to(edit lists: FreeLists, wanted: Level) -> Position? {
  proved require not lists.is_stocked(wanted)
  claim (result is none) == ((old lists).lowest_stocked_above(wanted) is none)
  claim if result is none { identical(lists, old lists) }
  claim if result is some(position) {
    is_block(lists.top(), wanted, position)
      and lists.total() == (old lists).total() - length_at(wanted)
  }

  claim if result is some(position) and (old lists).lowest_stocked_above(wanted) is some(found) {
    (old lists).has(found, position) and is_halved(old lists, lists, position, found, wanted, found)
  }

  claim FreeLists.is_stocked.calls.size <= (old lists).top()
  claim if result is none { FreeLists.is_stocked.calls.size < (old lists).top() }
  claim FreeLists.pop.calls.size <= 1 and FreeLists.push_first.calls.size < (old lists).top()
  claim never panics

  found = try lists.lowest_stocked_above(wanted)
  position = try lists.pop(found)
  for level in wanted..found {
    invariant lists.total()
      == (old lists).total() - length_at(found) + length_at(level) - length_at(wanted)
    invariant is_halved(old lists, lists, position, found, wanted, level)
    invariant FreeLists.push_first.calls.size == level - wanted

    proof halves_are_blocks(lists.top(), found, position, level)
    lists.push_first(level, position + length_at(level))
  }

  proof halves_are_blocks(lists.top(), found, position, wanted)
  position
}

// Merges a block with its free buddy, and so on up, and lists the result. This also takes the whole
// memory, whose bit means nothing. `live` is the other live blocks, which only the proof needs.
fn merge(
  edit lists: FreeLists,
  first_level: Level,
  first_position: Position,
  live: ProofOnly<List<Region>>,
) {
  proved require is_block(lists.top(), first_level, first_position)
  proved require first_level == lists.top() or lists.has_pair(first_level, first_position)
  proved require lists.total() + length_at(first_level) <= lists.length()
  claim lists.total() == (old lists).total() + length_at(first_level)
  claim lists.highest_stocked() is some(highest) and highest >= first_level
  spec is_proper = is_in_hand(old lists, live, first_level, first_position)
  claim if is_proper { are_exact(lists, live) }
  claim FreeLists.is_buddy_free.calls.size < (old lists).top()
  claim FreeLists.remove_buddy.calls.size < (old lists).top() and FreeLists.push.calls.size <= 1
  claim never panics

  top = lists.top()
  var level = first_level, position = first_position
  while level < top {
    invariant first_level <= level and is_block(top, level, position)
    invariant level == top or lists.has_pair(level, position)
    invariant lists.total() + length_at(level) == (old lists).total() + length_at(first_level)
    invariant if is_proper { is_in_hand(lists, live, level, position) }
    invariant FreeLists.is_buddy_free.calls.size < level
    invariant FreeLists.remove_buddy.calls.size < level

    spec before = lists
    lists.remove_buddy(level, position)
    proof {
      family_are_blocks(top, level, position)
      merging_is_exact(before, lists, live, level, position)
    }

    position &= ~length_at(level)
    level += 1
    if not lists.is_buddy_free(level, position) { break }
  }

  spec unlisted = lists
  proof whole_is_unlisted(lists, level, position)
  lists.push(level, position)
  proof listing_is_exact(unlisted, lists, live, level, position)
}
