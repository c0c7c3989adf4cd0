// A block, and how an allocator knows its own. Each allocator draws a number, and marks its blocks
// with it. A stranger's block is one that came from another allocator.

part of buddy

// Tells one allocator from another. It's drawn from Random, since there are no globals to count in.
type AllocatorNumber = Int where it >= 0

// The bytes from `offset` up to `offset + size`, which belong to whoever holds this value. Until
// it's resized, the size is a power of two, and the offset is a multiple of it.
//
// A pair's bit can't tell if a block comes back twice, with the wrong size or to the wrong
// allocator. So a caller can't copy, change or make up a Block. It gets one from `allocate`, and
// `resize` and `swap` put another in its place. If it's never given back, it stays in use.
pub unique type Block {
  pub readonly offset: Size,
  pub readonly size: Size,
  // The number of the allocator that it came from, in the form that `number_for` gives.
  owner: Int,
} where size >= smallest_block
  claim @size % smallest_block == 0 and @offset % smallest_block == 0
  claim (@owner >= 0) == is_aligned(@offset, @size)

// Says whether the size is a power of two and the offset is a multiple of it, as `allocate` leaves
// them.
fn is_aligned(offset: Size, size: Size) -> Bool { size.is_power_of_two() and offset % size == 0 }

type Shape = aligned | unaligned

// Returns the allocator's number as its blocks carry it, which in an unaligned one is with the bits
// inverted. One comparison in `free` then settles both the owner and the shape, so aligned blocks
// pay nothing for resizing. No number is negative, so an inverted one is never another allocator's.
inline fn Allocator.number_for(self, shape: Shape) -> Int {
  match shape {
    :aligned => @number
    :unaligned => ~@number
  }
}

inline fn Allocator.owns(self, block: Block, shape: Shape) -> Bool {
  block.owner == @number_for(shape)
}

// Two allocators could draw the same number, so this checks the range too.
fn Allocator.check_owner(self, block: Block) {
  is_own = @owns(block, :aligned) or @owns(block, :unaligned)
  if not is_own or block.offset + block.size > @capacity { reject_stranger() }
}

// proved.stet shows that a live block never gets here.
fn reject_stranger() -> never { panic("the block is from another allocator") }

// Makes one of this allocator's blocks. Nobody may be left holding another with the same bytes.
fn Allocator.block_at(self, offset: Size, size: Size) -> Block {
  proved require offset % smallest_block == 0 and size % smallest_block == 0 and size > 0

  shape: Shape = if is_aligned(offset, size) { :aligned } else { :unaligned }
  Block { offset, size, owner: @number_for(shape) }
}
