// Returns a level's blocks from front to back, and checks that each link has its match going back.
fn listed(lists: FreeLists, level: Level) -> List<Int> {
  var positions = List<Int>(), node = head_node(level)
  loop {
    next = lists.links[node / 2].next
    expect lists.links[next / 2].previous == node
    if next == head_node(level) { return positions }
    expect positions.size < lists.links.size  // A broken ring might never get back to its head.
    positions.push(Int(next) - first_block_node)
    node = next
  }
}

test "new lists are empty" {
  lists = FreeLists.new(each(0, 1, 8))
  expect lists.lowest_stocked(0) is none and lists.highest_stocked() is none
  for level in 0..=max_level { expect listed(lists, level).is_empty() }
}

test "the block that was pushed last is popped first" {
  var lists = FreeLists.new(3)
  for position in [1, 6, 3] { lists.push(0, position) }
  for position in [3, 6, 1] { expect lists.pop(0) == position }
  expect lists.lowest_stocked(0) is none
}

test "a block can leave from the front, the middle or the back" {
  var lists = FreeLists.new(4)
  for position in [8, 4, 0] { lists.push(1, position) }
  leaving = each(0, 4, 8)
  lists.remove(1, leaving)
  expect listed(lists, 1) == [0, 4, 8].filter(position => position != leaving)
  expect lists.lowest_stocked(0) == 1
}

test "a search passes over empty lists" {
  var lists = FreeLists.new(6)
  lists.push(1, 2)
  lists.push(4, 16)
  expect lists.lowest_stocked(0) == 1 and lists.lowest_stocked(1) == 1
  expect lists.lowest_stocked(2) == 4 and lists.lowest_stocked(5) is none
  expect lists.highest_stocked() == 4

  lists.remove(4, 16)
  expect lists.lowest_stocked(2) is none and lists.highest_stocked() == 1
}

test "the highest level has a list too" {
  var lists = FreeLists.new(0)
  lists.push(max_level, 0)
  expect lists.lowest_stocked(0) == max_level and lists.highest_stocked() == max_level
  expect lists.pop(max_level) == 0 and lists.highest_stocked() is none
}

test "no head shares its links with a block" {
  var lists = FreeLists.new(1)
  lists.push(0, each(0, 1))
  for level in 1..=max_level { expect listed(lists, level).is_empty() }
}
