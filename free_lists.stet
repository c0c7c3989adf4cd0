// One list of free blocks for each size, and one bit for each pair of buddies.
//
// Both are in one table, with an entry for each pair. At most one half of a pair is ever listed,
// since two would have merged, so the halves share their links. A call then finds a block's bit and
// its links in one place, and the entries of blocks of one size are close together in the cache.
//
// The pairs are numbered as in a binary heap: pair 1 is the halves of the memory, and pairs 2n and
// 2n + 1 are inside the halves of pair n.

// A link is a u32, which has room for 2^31 positions.
pub const max_length = 1 << 31

const max_level = 32

// A pair at level n is 2^n smallest blocks long, so the smallest blocks are at level 1. A level is
// then just the shift that finds a block's pair, which saves a step in every call.
pub type Level = Int where 1 <= it <= max_level

// Where a block starts, counted in smallest blocks.
pub type Position = Int where 0 <= it < max_length

// A block's position plus the length of the memory, so that one shift gives its pair's number.
type Link = u32

// The end of a list. It leads to entry 0, so the last block needs no special case. That entry isn't
// a pair's, and its `back` means nothing. Its `next` serves the whole memory, which has no buddy.
const end: Link = 0

// The lowest bit of `back` is the pair's bit, which is set when exactly one half is listed. The
// rest is the link to the block before that half, which finds its pair without the lowest bit. That
// link is out of date in a list's front block, so that taking a block writes to no other's entry.
type Entry { next: Link, back: u32 }

const pair_bit: u32 = 1

// What the table starts with. It isn't zeros, since the system would then put off mapping each page
// until its first use, in the middle of a song.
const unused = Entry { next: u32.max_value(), back: ~pair_bit }

// There are as many entries as there are smallest blocks in the memory.
pub type FreeLists { entries: List<Entry>, fronts: [Link; max_level + 1] }
  where 1 <= entries.size <= max_length

// Returns the length of a level's blocks, counted in smallest blocks.
pub fn length_at(level: Level) -> Size { 1 << (level - 1) }

// Returns the length of the memory, counted in smallest blocks.
pub fn FreeLists.length(self) -> Size { @entries.size }

// Returns the level at which the whole memory is one block.
pub fn FreeLists.top(self) -> Level { (@entries.size - 1).bit_width() + 1 }

fn pair_of(level: Level, link: Link) -> Size { Int(link) >> level }

fn FreeLists.link_to(self, position: Position) -> Link { u32(@entries.size + position) }

// Returns empty lists for a memory that's one block at the level `top`.
pub fn FreeLists.new(top: Level) -> FreeLists {
  FreeLists { entries: List.filled(length_at(top), unused), fronts: [end; max_level + 1] }
}

// Only `end` is out of range. Testing for it this way saves `pop` a check of its index.
pub fn FreeLists.is_stocked(self, level: Level) -> Bool {
  0 <= Int(@fronts[level]) - @entries.size < @entries.size
}

// Returns the lowest level above `level` that has a free block.
pub fn FreeLists.lowest_stocked_above(self, level: Level) -> Level? {
  claim if result is some(found) { level < found <= @top() and @is_stocked(found) }
  claim if result is none {
    every other in level + 1..=@top() { not @is_stocked(other) }
  }

  for candidate in level + 1..=@top() {
    if @is_stocked(candidate) { return candidate }
  }

  none
}

pub fn FreeLists.highest_stocked(self) -> Level? {
  claim if result is some(found) { found <= @top() and @is_stocked(found) }
  claim every other in (result else 0) + 1..=@top() { not @is_stocked(other) }

  for candidate in reverse 1..=@top() {
    if @is_stocked(candidate) { return candidate }
  }

  none
}

// Reads the bit of a block that isn't listed itself. For the whole memory, it may say anything.
pub inline fn FreeLists.is_buddy_free(self, level: Level, position: Position) -> Bool {
  (@entries[pair_of(level, @link_to(position))].back & pair_bit) != 0
}

// Puts a block at the front of its level's list, and sets its pair's bit, which has to be clear.
pub inline fn FreeLists.push(edit self, level: Level, position: Position) {
  link = @link_to(position)
  next = @fronts[level]
  @entries[pair_of(level, link)] = Entry { next, back: pair_bit }
  @entries[pair_of(level, next)].back = link | pair_bit
  @fronts[level] = link
}

// Does what `push` does, for a list that's known to be empty.
pub fn FreeLists.push_first(edit self, level: Level, position: Position) {
  link = @link_to(position)
  @entries[pair_of(level, link)] = Entry { next: end, back: pair_bit }
  @fronts[level] = link
}

// Takes the block at the front of a level's list, if there is one, and clears its pair's bit.
pub fn FreeLists.pop(edit self, level: Level) -> Position? {
  if not @is_stocked(level) { return none }
  link = @fronts[level]
  edit entry = @entries[pair_of(level, link)]
  @fronts[level] = entry.next
  entry.back = 0
  Int(link) - @entries.size
}

// Takes a block's buddy out of its list, which it has to be in, and clears their bit.
pub fn FreeLists.remove_buddy(edit self, level: Level, position: Position) {
  pair = pair_of(level, @link_to(position))
  Entry { next, back } = @entries[pair]
  front = @fronts[level]

  // Whether the buddy is at the front is hard to predict, so both cases make the same writes.
  is_front = pair_of(level, front) == pair
  @fronts[level] = if is_front { next } else { front }
  @entries[if is_front { pair } else { pair_of(level, back) }].next = next
  @entries[pair_of(level, next)].back = back
  @entries[pair].back = 0
}
