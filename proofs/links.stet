// What it means for the table to hold the lists, and why each kind of edit keeps that true.

part of free_lists

spec fn Entry.is_set(self) -> Bool { @back & pair_bit != 0 }

// The link to the last of a list's first `count` blocks.
spec fn link_to_last(top: Level, blocks: [Position], count: Int) -> Int {
  require count <= blocks.size

  if count <= 0 { end } else { length_at(top) + blocks[count - 1] }
}

// The table holds `blocks` as a level's list, with the last of them at the front.
spec fn holds_list(entries: [Entry], top: Level, level: Level, blocks: [Position]) -> Bool {
  opaque
  entries.size == length_at(top)
    and every position in blocks { is_block(top, level, position) }
    and every i in 0..blocks.size {
      entry = entries[pair_at(top, level, blocks[i])]
      entry.next == link_to_last(top, blocks, i)
        and (level == top or entry.is_set())
        // The front block's link back may be anything, so code that followed it couldn't be proved.
        and (i == blocks.size - 1 or entry.back == link_at(top, blocks[i + 1]) | pair_bit)
    }
    // No pair is in it twice, and no other pair of this level has its bit set.
    and every j in 0..blocks.size {
      every i in 0..j {
        pair_at(top, level, blocks[i]) != pair_at(top, level, blocks[j])
      }
    }
    and every pair in 1..entries.size {
      if level_of_pair(top, pair) == level and entries[pair].is_set() {
        any position in blocks { pair_at(top, level, position) == pair }
      }
    }
}

// The table holds each level's list, and `fronts` leads to them.
spec fn holds_lists(entries: [Entry], fronts: [Link], top: Level, lists: [List<Position>]) -> Bool {
  opaque
  entries.size == length_at(top)
    and fronts.size == max_level + 1
    and lists.size == max_level + 1
    and every level in 1..=max_level {
      holds_list(entries, top, level, lists[level])
        and fronts[level] == link_to_last(top, lists[level], lists[level].size)
    }
}

spec fn total_of(lists: [List<Position>]) -> Int {
  opaque

  require lists.size == max_level + 1

  range_list(1, max_level + 1).sum(level => lists[level].size * length_at(level))
}

// Takes one level's facts out of the claim about all of them.
proof fn list_is_held(lists: FreeLists, level: Level) {
  spec (top, blocks) = (lists.top(), lists.listed[level])
  claim holds_list(lists.entries, top, level, blocks)
  claim lists.fronts[level] == link_to_last(top, blocks, blocks.size)
  claim every position in blocks { is_block(top, level, position) }
  claim lists.total() >= blocks.size * length_at(level) by {
    spec levels = range_list(1, max_level + 1)
    sum_without(levels, level - 1, n => lists.listed[n].size * length_at(n))
  }
}

pub proof fn total_is_a_size(lists: FreeLists) { claim lists.total() >= 0 }

// The whole memory has no bit to say whether it's listed, but the total shows that.
pub proof fn whole_is_unlisted(lists: FreeLists, level: Level, position: Position) {
  require lists.total() + length_at(level) <= lists.length()
  claim if level == lists.top() { not lists.has_pair(level, position) }

  list_is_held(lists, level)
}

// A block's entry is its pair's alone, and its bit says whether either half is listed.
proof fn bit_is_right(lists: FreeLists, level: Level, position: Position) {
  require is_block(lists.top(), level, position)

  spec (top, blocks) = (lists.top(), lists.listed[level])
  spec own = pair_at(top, level, position)
  claim level == top or lists.entries[own].is_set() == lists.has_pair(level, position)
  claim every other in blocks {
    (pair_at(top, level, other) == own) == (other == position or other == buddy_of(level, position))
  }

  list_is_held(lists, level)
  prove every other in blocks {
    (pair_at(top, level, other) == own) == (other == position or other == buddy_of(level, position))
  } by {
    pair_is_of_buddies(top, level, position, other)
  }
}

// Where the links of a listed block lead.
proof fn links_are_right(lists: FreeLists, level: Level, at: Int) {
  require 0 <= at < lists.listed[level].size

  spec (top, blocks) = (lists.top(), lists.listed[level])
  claim every position in blocks { is_block(top, level, position) }
  spec own = pair_at(top, level, blocks[at])
  claim lists.entries[own].next == link_to_last(top, blocks, at)
  claim if level == top { blocks.size == 1 } else { lists.entries[own].is_set() }
  claim at == blocks.size - 1 or lists.entries[own].back == link_at(top, blocks[at + 1]) | pair_bit
  claim every i in 0..blocks.size { i == at or pair_at(top, level, blocks[i]) != own }
  claim if 0 < at < blocks.size - 1 {
    pair_at(top, level, blocks[at - 1]) != pair_at(top, level, blocks[at + 1])
  }

  claim every position: Position {
    blocks.without(at).has(position) == (blocks.has(position) and position != blocks[at])
  }

  list_is_held(lists, level)
}

// `after` holds the same lists, but with `blocks` as one level's.
spec fn holds_with(lists: FreeLists, after: [Entry], level: Level, blocks: [Position]) -> Bool {
  (top, listed) = (lists.top(), lists.listed.with_item_at(level, blocks))
  front = u32(link_to_last(top, blocks, blocks.size))
  growth = (blocks.size - lists.listed[level].size) * length_at(level)
  holds_lists(after, lists.fronts.with_item_at(level, front), top, listed)
    and total_of(listed) == lists.total() + growth
}

// The writes that put a block at the front of its list.
proof fn pushed(lists: FreeLists, after: [Entry], level: Level, position: Position) {
  require is_block(lists.top(), level, position), not lists.has_pair(level, position)

  spec (top, blocks) = (lists.top(), lists.listed[level])

  require after.size == lists.entries.size
  require every pair, entry in lists.entries {
    if pair == pair_at(top, level, position) {
      after[pair].next == lists.fronts[level] and (pair == 0 or after[pair].is_set())
    } else if pair == pair_of(level, lists.fronts[level]) {
      after[pair].next == entry.next
        and (pair == 0 or after[pair].back == link_at(top, position) | pair_bit)
    } else {
      after[pair] == entry
    }
  }

  claim holds_with(lists, after, level, blocks + [position])

  list_is_held(lists, level)
  bit_is_right(lists, level, position)
  unfold holds_list(after, top, level, blocks + [position])
  others_are_kept(lists, after, level, blocks + [position])
}

// The writes that take a block out of its list, wherever it is.
proof fn removed(lists: FreeLists, after: [Entry], level: Level, at: Int) {
  require 0 <= at < lists.listed[level].size

  spec (top, blocks) = (lists.top(), lists.listed[level])
  spec own = pair_at(top, level, blocks[at])

  require after.size == lists.entries.size and own < after.size
  require every pair, entry in lists.entries {
    if pair == own {
      not after[pair].is_set()
    } else if at + 1 < blocks.size and pair == pair_at(top, level, blocks[at + 1]) {
      after[pair].next == lists.entries[own].next and after[pair].back == entry.back
    } else if at > 0 and pair == pair_at(top, level, blocks[at - 1]) {
      after[pair].next == entry.next
        and after[pair].is_set()
        and (at + 1 == blocks.size or after[pair].back == lists.entries[own].back)
    } else {
      after[pair] == entry or (pair == 0 and after[pair].next == entry.next)
    }
  }

  claim holds_with(lists, after, level, blocks.without(at))

  list_is_held(lists, level)
  unfold holds_list(lists.entries, top, level, blocks)
  unfold holds_list(after, top, level, blocks.without(at))
  others_are_kept(lists, after, level, blocks.without(at))
}

// In `after`, one level's list is `blocks`, and no other level's links or bits were written.
spec fn is_replaced(lists: FreeLists, after: [Entry], level: Level, blocks: [Position]) -> Bool {
  holds_list(after, lists.top(), level, blocks)
    and after.size == lists.entries.size
    and every pair, entry in lists.entries {
      level_of_pair(lists.top(), pair) == level
        or after[pair] == entry
        or (pair == 0 and after[pair].next == entry.next)
    }
}

// An edit that keeps one level's list right keeps them all right.
proof fn others_are_kept(lists: FreeLists, after: [Entry], level: Level, blocks: [Position]) {
  require is_replaced(lists, after, level, blocks)
  claim holds_with(lists, after, level, blocks)

  spec (top, listed) = (lists.top(), lists.listed.with_item_at(level, blocks))
  prove every other in 1..=max_level {
    if other != level { holds_list(after, top, other, listed[other]) }
  }

  sum_differs_at(
    range_list(1, max_level + 1),
    level - 1,
    n => lists.listed[n].size * length_at(n),
    n => listed[n].size * length_at(n),
  )
}
