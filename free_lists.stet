// One list of free blocks for each size, and one bit for each pair of buddies.
//
// Both are in one table, with an entry for each pair. At most one half of a pair is ever listed,
// since two would have merged, so the halves share their links. A call then finds a block's bit and
// its links in one place, and the entries of blocks of one size are close together in the cache.
//
// The pairs are numbered as in a binary heap: pair 1 is the halves of the memory, and pairs 2n and
// 2n + 1 are inside the halves of pair n.

part proofs/pairs, proofs/links

// A link is a u32, which has room for 2^31 positions.
pub const max_length = 1 << 31

const max_level = 32

// A pair at level n is 2^n smallest blocks long, so the smallest blocks are at level 1. A level is
// then just the shift that finds a block's pair, which saves a step in every call.
pub type Level = Int where 1 <= it <= max_level

// Where a block starts, counted in smallest blocks.
pub type Position = Int where 0 <= it < max_length

// A block's position plus the length of the memory, so that one shift gives its pair's number.
type Link = u32

// The end of a list. It leads to entry 0, so the last block needs no special case. That entry isn't
// a pair's, and its `back` means nothing. Its `next` serves the whole memory, which has no buddy.
const end: Link = 0

// The lowest bit of `back` is the pair's bit, which is set when exactly one half is listed. The
// rest is the link to the block before that half, which finds its pair without the lowest bit. That
// link is out of date in a list's front block, so that taking a block writes to no other's entry.
type Entry { next: Link, back: u32 }

const pair_bit: u32 = 1

// What the table starts with. It isn't zeros, since the system would then put off mapping each page
// until its first use, in the middle of a song.
const unused = Entry { next: u32.max_value(), back: ~pair_bit }

// There are as many entries as there are smallest blocks in the memory.
pub type FreeLists {
  entries: List<Entry>,
  fronts: [Link; max_level + 1],
  // Each level's blocks, in the order that they were pushed.
  listed: ProofOnly<List<List<Position>>> = proof_only([[]; max_level + 1]),
} where 1 <= entries.size <= max_length
  claim @entries.size == length_at(top_of(@entries.size)) and @listed.size == max_level + 1
  // The links and the bits say just what `listed` does.
  claim holds_lists(@entries, @fronts, top_of(@entries.size), @listed)

pub spec fn FreeLists.has(self, level: Level, position: Int) -> Bool {
  0 <= position < max_length and @listed[level].has(position)
}

// Either half of a block's pair is listed.
pub spec fn FreeLists.has_pair(self, level: Level, position: Position) -> Bool {
  @has(level, position) or @has(level, buddy_of(level, position))
}

pub spec fn FreeLists.listed_half(self, level: Level, position: Position) -> Int {
  if @has(level, position) { position } else { buddy_of(level, position) }
}

// The total length of the listed blocks.
pub spec fn FreeLists.total(self) -> Int { total_of(@listed) }

// Returns the length of a level's blocks, counted in smallest blocks.
pub fn length_at(level: Level) -> Size { 1 << (level - 1) }

// Returns the length of the memory, counted in smallest blocks.
pub fn FreeLists.length(self) -> Size { @entries.size }

// Returns the level at which the whole memory is one block.
pub fn FreeLists.top(self) -> Level { top_of(@entries.size) }

fn top_of(length: Size) -> Level {
  require 1 <= length <= max_length

  (length - 1).bit_width() + 1
}

fn pair_of(level: Level, link: Link) -> Size { Int(link) >> level }

fn FreeLists.link_to(self, position: Position) -> Link { u32(@entries.size + position) }

// Returns empty lists for a memory that's one block at the level `top`.
pub fn FreeLists.new(top: Level) -> FreeLists {
  claim result.top() == top and result.total() == 0
  claim every level: Level {
    every position: Position { not result.has(level, position) }
  }

  FreeLists { entries: List.filled(length_at(top), unused), fronts: [end; max_level + 1] }
}

// Only `end` is out of range. Testing for it this way saves `pop` a check of its index.
pub fn FreeLists.is_stocked(self, level: Level) -> Bool {
  claim result == any position: Position { @has(level, position) }
  claim if result { @total() >= length_at(level) and level <= @top() }

  proof list_is_held(self, level)
  0 <= Int(@fronts[level]) - @entries.size < @entries.size
}

// Returns the lowest level above `level` that has a free block.
pub fn FreeLists.lowest_stocked_above(self, level: Level) -> Level? {
  claim if result is some(found) { level < found <= @top() and @is_stocked(found) }
  claim every other in level + 1..(result else @top() + 1) { not @is_stocked(other) }
  claim FreeLists.is_stocked.calls.size < @top()

  for candidate in level + 1..=@top() {
    if @is_stocked(candidate) { return candidate }
  }

  none
}

pub fn FreeLists.highest_stocked(self) -> Level? {
  claim if result is some(found) { found <= @top() and @is_stocked(found) }
  claim every other in (result else 0) + 1..=@top() { not @is_stocked(other) }

  for candidate in reverse 1..=@top() {
    if @is_stocked(candidate) { return candidate }
  }

  none
}

// Reads the bit of a block that isn't listed itself. For the whole memory, it may say anything.
pub inline fn FreeLists.is_buddy_free(self, level: Level, position: Position) -> Bool {
  proved require is_block(@top(), level, position)
  claim level == @top() or result == @has_pair(level, position)
  claim never panics

  proof bit_is_right(self, level, position)
  (@entries[pair_of(level, @link_to(position))].back & pair_bit) != 0
}

// Says whether this very block is listed. The bit only says that one half of its pair is, but the
// link that leads to that half has its whole position.
pub fn FreeLists.is_listed(self, level: Level, position: Position) -> Bool {
  proved require is_block(@top(), level, position) and level < @top()
  claim result == @has(level, position)
  claim never panics

  spec at = @listed[level].find(@listed_half(level, position)) else 0
  proof {
    list_is_held(self, level)
    bit_is_right(self, level, position)
    if @has_pair(level, position) { links_are_right(self, level, at) }
    if at + 1 < @listed[level].size { links_are_right(self, level, at + 1) }
  }

  link = @link_to(position)
  pair = pair_of(level, link)
  back = @entries[pair].back
  if (back & pair_bit) == 0 { return false }

  front = @fronts[level]
  link == if pair_of(level, front) == pair { front } else { @entries[pair_of(level, back)].next }
}

// `after` has all of `before`'s blocks, and this one more.
pub spec fn is_added(before: FreeLists, after: FreeLists, level: Level, position: Int) -> Bool {
  after.length() == before.length()
    and after.total() == before.total() + length_at(level)
    and not before.has(level, position)
    and every other: Level {
      every at: Position {
        after.has(other, at) == (before.has(other, at) or (other == level and at == position))
      }
    }
}

// Puts a block at the front of its level's list, and sets its pair's bit.
pub inline fn FreeLists.push(edit self, level: Level, position: Position) {
  proved require is_block(@top(), level, position) and not @has_pair(level, position)
  claim is_added(old self, self, level, position)
  claim never panics

  proof {
    list_is_held(self, level)
    bit_is_right(self, level, position)
  }

  link = @link_to(position)
  next = @fronts[level]
  @entries[pair_of(level, link)] = Entry { next, back: pair_bit }
  @entries[pair_of(level, next)].back = link | pair_bit
  @fronts[level] = link

  @listed = proof_only(@listed.with_item_at(level, @listed[level] + [position]))
  proof pushed(old self, @entries, level, position)
}

// Does what `push` does, for a list that's empty.
pub fn FreeLists.push_first(edit self, level: Level, position: Position) {
  proved require is_block(@top(), level, position) and not @is_stocked(level)
  claim is_added(old self, self, level, position)
  claim never panics

  link = @link_to(position)
  @entries[pair_of(level, link)] = Entry { next: end, back: pair_bit }
  @fronts[level] = link

  @listed = proof_only(@listed.with_item_at(level, @listed[level] + [position]))
  proof pushed(old self, @entries, level, position)
}

// Takes the block at the front of a level's list, if there is one, and clears its pair's bit.
pub fn FreeLists.pop(edit self, level: Level) -> Position? {
  claim (result is none) == not (old self).is_stocked(level)
  claim if result is some(position) {
    is_block(@top(), level, position) and is_added(self, old self, level, position)
  } else {
    identical(self, old self)
  }

  claim never panics

  if not @is_stocked(level) { return none }
  spec at = @listed[level].size - 1
  proof list_is_held(self, level)

  link = @fronts[level]
  edit entry = @entries[pair_of(level, link)]
  @fronts[level] = entry.next
  entry.back = 0

  @listed = proof_only(@listed.with_item_at(level, @listed[level].without(at)))
  proof removed(old self, @entries, level, at)
  Int(link) - @entries.size
}

// Takes a block's buddy out of its list, and clears their bit. The bit can't tell the two apart, so
// if a stranger's block is listed already, it's that block which leaves.
pub fn FreeLists.remove_buddy(edit self, level: Level, position: Position) {
  proved require is_block(@top(), level, position) and level < @top() and @has_pair(level, position)
  spec leaving = (old self).listed_half(level, position)
  claim is_added(self, old self, level, leaving)
  claim never panics

  spec at = @listed[level].find(leaving) else 0
  proof {
    list_is_held(self, level)
    bit_is_right(self, level, position)
    links_are_right(self, level, at)
  }

  pair = pair_of(level, @link_to(position))
  Entry { next, back } = @entries[pair]
  front = @fronts[level]

  // Whether the buddy is at the front is hard to predict, so both cases make the same writes.
  is_front = pair_of(level, front) == pair
  prove is_front == (at == @listed[level].size - 1)
  @fronts[level] = if is_front { next } else { front }
  @entries[if is_front { pair } else { pair_of(level, back) }].next = next
  @entries[pair_of(level, next)].back = back
  @entries[pair].back = 0

  @listed = proof_only(@listed.with_item_at(level, @listed[level].without(at)))
  proof removed(old self, @entries, level, at)
}
