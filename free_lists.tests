// Returns a level's blocks from front to back. Checks that each one's bit is set, and that each but
// the first links back to the one before it.
fn listed(lists: FreeLists, level: Level) -> List<Int> {
  var positions = List<Int>(), previous = end, link = lists.fronts[level]
  while link != end {
    entry = lists.entries[pair_of(level, link)]
    expect (entry.back & pair_bit) != 0
    expect previous == end or entry.back == (previous | pair_bit)
    expect positions.size < lists.entries.size  // A broken list might never end.
    positions.push(Int(link) - lists.entries.size)
    (previous, link) = (link, entry.next)
  }

  positions
}

test "new lists are empty" {
  lists = FreeLists.new(each(1, 2, 9))
  expect lists.lowest_stocked_above(1) is none and lists.highest_stocked() is none
  for level in 1..=max_level { expect listed(lists, level).is_empty() }
}

test "the block that was pushed last is popped first" {
  var lists = FreeLists.new(4)
  for position in [1, 6, 3] { lists.push(1, position) }
  for position in [3, 6, 1] { expect lists.pop(1) == position }
  expect lists.highest_stocked() is none and lists.pop(1) is none
}

test "a list's first block can be pushed either way" {
  var lists = FreeLists.new(5)
  lists.push_first(2, 6)
  lists.push(2, 8)
  expect listed(lists, 2) == [8, 6] and lists.is_buddy_free(2, 4)
}

test "a block can leave from the front, the middle or the back" {
  var lists = FreeLists.new(5)
  for position in [8, 4, 0] { lists.push(2, position) }
  leaving = each(0, 4, 8)
  lists.remove_buddy(2, leaving + 2)
  expect listed(lists, 2) == [0, 4, 8].filter(position => position != leaving)
  expect lists.lowest_stocked_above(1) == 2
}

test "a search passes over empty lists" {
  var lists = FreeLists.new(7)
  lists.push(2, 2)
  lists.push(5, 16)
  expect lists.lowest_stocked_above(1) == 2 and lists.lowest_stocked_above(2) == 5
  expect lists.lowest_stocked_above(4) == 5 and lists.lowest_stocked_above(5) is none
  expect lists.highest_stocked() == 5

  lists.remove_buddy(5, 0)
  expect lists.lowest_stocked_above(2) is none and lists.highest_stocked() == 2
}

// A memory that reaches this level needs a table of 16 GiB, so this borrows a small one's.
test "the highest level has a list too" {
  var lists = FreeLists.new(1)
  lists.push(max_level, 0)
  expect listed(lists, max_level) == [0]
  expect lists.pop(max_level) == 0 and lists.pop(max_level) is none
}

test "a search reaches the memory's top level" {
  top = each(1, 2, 9, 19)
  var lists = FreeLists.new(top)
  lists.push(top, 0)
  expect lists.highest_stocked() == top
  expect lists.lowest_stocked_above(1) == if top > 1 { top } else { none }
  expect lists.pop(top) == 0 and lists.highest_stocked() is none
}

test "a block in one list appears in no other" {
  var lists = FreeLists.new(2)
  lists.push(1, each(0, 1))
  for level in 2..=max_level { expect listed(lists, level).is_empty() }
}

test "a block that came to the front leaves without following its old link back" {
  var lists = FreeLists.new(5)
  for position in [8, 4, 0] { lists.push(2, position) }
  expect lists.pop(2) == 0
  lists.remove_buddy(2, 6)
  lists.push(2, 2)
  expect listed(lists, 2) == [2, 8]
}

test "two buddies flip the same bit" {
  var lists = FreeLists.new(9)
  level = each(1..9)
  (block, buddy) = each((0, length_at(level)), (length_at(level), 0))
  lists.push(level, block)
  expect lists.is_buddy_free(level, buddy)
  if each(true, false) { lists.remove_buddy(level, buddy) } else { _ = lists.pop(level) }
  expect not lists.is_buddy_free(level, buddy) and not lists.is_buddy_free(level, block)
}

test "a listed block is told from its buddy, wherever it is in the list" {
  var lists = FreeLists.new(6)
  level = each(1, 2, 3)
  length = length_at(level)
  for pair in [2, 0, 3] { lists.push(level, (2 * pair + each(0, 1)) * length) }

  // This leaves the front block with a link back that's out of date.
  if each(false, true) { _ = lists.pop(level) }

  for position in 0..32 by length {
    expect lists.is_listed(level, position) == listed(lists, level).has(position)
  }
}

test "every pair has a bit of its own, and no entry is spare" {
  var lists = FreeLists.new(9)
  for level in 1..=9 {
    for position in 0..256 by 1 << level {
      expect level == 9 or not lists.is_buddy_free(level, position)
      lists.push(level, position)
    }
  }

  expect lists.entries.all(entry => entry.next != unused.next and (entry.back & pair_bit) != 0)
}

// At level 1, the last block's link has all 32 bits set.
test "the largest memory's last block can be anywhere in a list, and so can the one that leaves" {
  var lists = largest_lists()
  level = each(1, 2, 16, 29)
  (middle, last) = (max_length / 2, max_length - length_at(level))
  order = each([last, middle, 0], [0, last, middle], [middle, 0, last])
  lists.push_first(level, order[2])
  for position in [order[1], order[0]] { lists.push(level, position) }
  expect listed(lists, level) == order
  for position in order {
    expect lists.is_listed(level, position)
    expect not lists.is_listed(level, position ^ length_at(level))
  }

  leaving = each(0, middle, last)
  lists.remove_buddy(level, leaving ^ length_at(level))
  rest = order.filter(position => position != leaving)
  expect listed(lists, level) == rest
  for position in rest { expect lists.pop(level) == position }
  expect lists.highest_stocked() is none
}
