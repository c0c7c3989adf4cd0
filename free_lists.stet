// One list of free blocks for each size. Every operation takes constant time.
//
// Each list is a ring that's linked both ways, so a block can leave from the middle when its buddy
// comes back. A ring includes a head that isn't a block, so its ends need no special case.

// A block's links are u32s, which have room for 2^31 positions and the heads.
pub const max_level = 31

// A block at level n is 2^n smallest blocks long.
pub type Level = Int where 0 <= it <= max_level

// Where a block starts, counted in smallest blocks.
pub type Position = Int where 0 <= it < 1 << max_level

// A member of a ring, which is a head or a block. Nodes 2n and 2n + 1 share one entry in the table.
// That halves the table, and is safe because two smallest buddies are never both listed: they would
// have merged. The heads come first, and use only the even numbers.
type Node = u32

const first_block_node = 2 * (max_level + 1)

type Links { previous: Node, next: Node }

// What the table starts with. It isn't zeros, since the system would then put off mapping each page
// until its first use, in the middle of a song.
const unused = Links { previous: u32.max_value(), next: u32.max_value() }

pub type FreeLists {
  links: List<Links>,
  // Bit n is set when level n's list has a block, so that no search has to visit empty lists.
  stocked: u32,
}

fn head_node(level: Level) -> Node { u32(2 * level) }

fn block_node(position: Position) -> Node { u32(first_block_node + position) }

// Returns empty lists for a memory that's one block at the level `top`.
pub fn FreeLists.new(top: Level) -> FreeLists {
  node_count = first_block_node + (1 << top)
  var links = List.filled(node_count.ceil_div(2), unused)
  for level in 0..=max_level {
    head = head_node(level)
    links[head / 2] = Links { previous: head, next: head }
  }

  FreeLists { links, stocked: 0 }
}

// Returns the lowest level that has a free block, from `level` up.
pub fn FreeLists.lowest_stocked(self, level: Level) -> Level? {
  candidates = @stocked >> level
  if candidates == 0 { none } else { level + candidates.trailing_zeros() }
}

pub fn FreeLists.highest_stocked(self) -> Level? {
  if @stocked == 0 { none } else { Int(@stocked).bit_width() - 1 }
}

// Puts a block at the front of its level's list.
pub fn FreeLists.push(edit self, level: Level, position: Position) {
  head = head_node(level)
  node = block_node(position)
  next = @links[head / 2].next
  @links[node / 2] = Links { previous: head, next }
  @links[next / 2].previous = node
  @links[head / 2].next = node
  @stocked |= u32(1) << level
}

// Takes the block at the front of a level's list, which mustn't be empty.
pub fn FreeLists.pop(edit self, level: Level) -> Position {
  position = Int(@links[head_node(level) / 2].next) - first_block_node
  @remove(level, position)
  position
}

// Takes a block out of its level's list, which it has to be in.
pub fn FreeLists.remove(edit self, level: Level, position: Position) {
  Links { previous, next } = @links[block_node(position) / 2]
  @links[previous / 2].next = next
  @links[next / 2].previous = previous

  // If the block's two neighbors are the same node, only the head is left.
  @stocked &= ~(u32(Int(previous == next)) << level)
}
