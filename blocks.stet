// A block, and how an allocator knows its own.

part of buddy

// Tells one allocator from another. It's drawn from Random, since there are no globals to count in.
type Mark = Int where it >= 0

// The bytes from `offset` up to `offset + size`, which belong to whoever holds this value. Until
// it's resized, the size is a power of two, and the offset is a multiple of it.
//
// A pair's bit can't tell if a block comes back twice, with the wrong size or to the wrong
// allocator. So a Block can't be copied, only `resize` and `swap` change one, and only `allocate`
// makes one, with its allocator's mark. If it's never given back, it stays in use.
//
// If resizing leaves a block unaligned, the bits of its mark are inverted. One comparison in `free`
// then rules out both that and a stranger's block, so other blocks pay nothing for resizing.
pub unique type Block { pub readonly offset: Size, pub readonly size: Size, mark: Int }
  where size >= smallest_block
  claim @size % smallest_block == 0 and @offset % smallest_block == 0
  claim (@mark >= 0) == is_aligned(@offset, @size)

fn Allocator.block_at(self, offset: Size, size: Size) -> Block {
  proved require offset % smallest_block == 0 and size % smallest_block == 0 and size > 0

  Block { offset, size, mark: if is_aligned(offset, size) { @mark } else { ~@mark } }
}

// Two allocators could draw the same mark, so this checks the range too.
fn Allocator.check_owner(self, block: Block) {
  is_marked = block.mark == @mark or block.mark == ~@mark
  if not is_marked or block.offset + block.size > @capacity { reject_stranger() }
}

// proved.stet shows that a live block never gets here.
fn reject_stranger() -> never { panic("the block is from another allocator") }
