// The terms that buddy.stet's claims are written in. Nothing here runs.

part of buddy

// A stretch of the memory, for claims to speak of.
pub type Region = regions.Region

pub spec fn Block.region(self) -> Region { Region { offset: @offset, size: @size } }

// A block of this size could go at this offset without touching a live one. This looks only at the
// live blocks, and not at the lists.
pub spec fn Allocator.has_room(self, offset: Size, size: Size) -> Bool {
  size >= 256
    and size.is_power_of_two()
    and offset % size == 0
    and offset + size <= @capacity
    and Region { offset, size }.is_clear_of(@live)
}

// There'd be room for such a block if this live one were dropped.
pub spec fn Allocator.has_room_without(self, block: Block, offset: Size, size: Size) -> Bool {
  size >= 256
    and size.is_power_of_two()
    and offset % size == 0
    and offset + size <= @capacity
    and every other in @live {
      other == block.region() or not Region { offset, size }.overlaps(other)
    }
}

// There'd be room for a block of this size if this live one were dropped, and for none that's
// larger.
pub spec fn Allocator.is_largest_without(self, block: Block, largest: Size) -> Bool {
  (any offset: Size { @has_room_without(block, offset, largest) }) and every offset: Size {
    every size: Size {
      if @has_room_without(block, offset, size) { size <= largest }
    }
  }
}

// The number that the allocator drew.
pub spec fn Allocator.number(self) -> Int { @number }

// The block is marked with this allocator's number, in either of its forms.
pub spec fn Allocator.has_marked(self, block: Block) -> Bool {
  block.owner == @number or block.owner == ~@number
}

// The block is live, and no stranger's has ever been taken for one.
pub spec fn Allocator.holds(self, block: Block) -> Bool {
  @is_used_properly and @live.has(block.region())
}

// The number of block sizes in a memory, from 256 bytes up to all of it.
spec fn level_count(capacity: Size) -> Int { (capacity / 256).bit_width() }
