// A binary buddy allocator for a sampling keyboard's fixed sound memory.
//
// It hands out offsets, and never sees the memory itself. Its records are in a table of its own, so
// it can't disturb a sound, and a write past the end of a sound can't disturb it.
//
// This file has the allocator and its public calls, each with its claims. To read one without its
// claims and proofs, run `stet doc buddy.stet --code`.

pub module

import ./free_lists {
  FreeLists, Level, Position, any_is_edge, blocks_nest, buddies_are_halves, buddy_of, edge_is_block,
  edge_splits_pair, edges_are_apart, family_are_blocks, halves_are_blocks, is_added, is_block,
  is_edge, length_at, max_length, parent_of, total_is_a_size, whole_is_unlisted,
}
import ./regions {
  are_apart, are_exact, clear_is_stocked, cutting_is_exact, is_free, is_halved, is_in_hand,
  listed_is_clear, listing_is_exact, live_comes_last, merging_is_exact, region_at, region_between,
  tail_splits_off, whole_is_exact,
}

part blocks, failures, levels, stretches, terms
part proofs/units, proofs/live, proofs/room, proofs/stretches, proofs/swaps

const smallest_block_bits = 8

// The size of the smallest block in bytes. It holds 128 samples of 16 bits, or about 3 ms.
pub const smallest_block = 1 << smallest_block_bits

// The size of the largest memory in bytes, 512 GiB, which is all that 32-bit links can reach.
pub const max_capacity = smallest_block * max_length

// It's unique because a copy would hand out the same bytes again.
pub unique type Allocator {
  // The size of the whole memory in bytes.
  pub readonly capacity: Size,
  // The total size of the free blocks. One request can get at most `largest_free()` of it.
  pub readonly free_bytes: Size,
  lists: FreeLists,
  number: AllocatorNumber,
  // The blocks that have been handed out, and haven't come back.
  pub readonly live: ProofOnly<List<Region>> = proof_only([]),
  // False once a call has freed or changed a block that wasn't live. That has to be from another
  // allocator, which drew the same number.
  pub readonly is_used_properly: ProofOnly<Bool> = proof_only(true),
} where capacity == lists.length() * smallest_block and smallest_block <= capacity <= max_capacity
  claim @capacity == size_at(@lists.top())
  claim @free_bytes == @lists.total() * smallest_block and @free_bytes <= @capacity
  claim every region in @live {
    0 <= region.offset and region.offset + region.size <= @capacity
  }
  claim every region in @live {
    region.offset % smallest_block == 0 and region.size % smallest_block == 0
  }
  // No two live blocks share a byte, and no byte is lost.
  claim if @is_used_properly { are_apart(@live) }
  claim if @is_used_properly { @free_bytes == @capacity - @live.sum(region => region.size) }
  // The lists have just the blocks that the live ones leave free, fully merged.
  claim if @is_used_properly { are_exact(@lists, @live) }
  // It keeps its number for life.
  claim every pub method { @number() == (old self).number() }

// Returns an allocator for a memory of `capacity` bytes, all of them free. This is the only call
// that uses the heap or Random, so make it before the music starts.
//
// It knows its own blocks by the number that it draws, so two allocators that draw the same one may
// take each other's.
pub fn Allocator.new(capacity: Int) -> Allocator fails BadCapacity uses Random {
  claim succeeds == (256 <= capacity <= 1 << 39 and capacity.is_power_of_two())
  claim if succeeds {
    result.capacity == capacity
      and result.free_bytes == capacity
      and result.largest_free() == capacity
  }

  claim if succeeds { result.live.is_empty() and result.is_used_properly }

  // It draws a number of 63 bits and keeps all of it, so a counter serves as well as chance.
  claim before Random.below(limit) { limit == Int.max_value() }
  claim if succeeds {
    last Random.below returned drawn and drawn == result.number()
  }

  claim never panics

  if not (smallest_block <= capacity <= max_capacity and capacity.is_power_of_two()) {
    fail BadCapacity { capacity }
  }

  top = level_of(capacity)
  var lists = FreeLists.new(top)
  lists.push(top, 0)
  proof whole_is_exact(lists)
  Allocator { capacity, free_bytes: capacity, lists, number: Random.below(Int.max_value()) }
}

// Returns the size of the largest free block, or 0 if the memory is full.
pub fn Allocator.largest_free(self) -> Size {
  // There's room for a block of this size, and for none that's larger.
  claim if @is_used_properly and result > 0 {
    any offset: Size { @has_room(offset, result) }
  }

  claim if @is_used_properly {
    every offset: Size {
      every size: Size {
        if @has_room(offset, size) { size <= result }
      }
    }
  }

  // Once everything is dropped, the memory is one whole block again.
  claim if @is_used_properly and @live.is_empty() { result == @capacity }
  claim FreeLists.is_stocked.calls.size <= level_count(@capacity)
  claim never panics
  claim terminates

  proof if @is_used_properly { room_is_listed(self) }
  if @lists.highest_stocked() is some(level) { size_at(level) } else { 0 }
}

// Returns a block of the smallest size that holds `size` bytes.
//
// Most calls neither halve nor merge, and are over in a few nanoseconds. So this and `free` are
// inline, and make their checks in forms that spare the compiler from adding others.
pub inline fn Allocator.allocate(edit self, size: Int) -> Block fails NoRoom {
  require size >= 0

  // Even a request for no bytes needs a block.
  claim fails == ((old self).largest_free() < max(size, 1))
  claim if fails and @is_used_properly {
    every offset: Size {
      every room: Size { room < size or not @has_room(offset, room) }
    }
  }

  claim if fails { identical(self, old self) }
  claim if succeeds {
    result.size >= max(size, 256) and result.size.is_power_of_two()
  }

  claim if succeeds { result.size == 256 or result.size < 2 * size }
  claim if succeeds { result.offset % result.size == 0 }
  claim if succeeds { result.offset + result.size <= @capacity }
  claim if succeeds { @has_marked(result) }
  claim if succeeds { @live == old @live + [result.region()] }
  claim @is_used_properly == old @is_used_properly and @capacity == old @capacity
  claim if succeeds { @free_bytes == old @free_bytes - result.size }

  // It looks at each level's list at most twice, and halves at most once for each.
  claim FreeLists.is_stocked.calls.size <= 2 * level_count(old @capacity)
  claim FreeLists.pop.calls.size <= 2
    and FreeLists.push_first.calls.size < level_count(old @capacity)
  claim never panics
  claim terminates
  claim never allocates
  claim never frees

  if size > @capacity { fail @no_room(size) }
  wanted = level_of(max(size, smallest_block))
  position = @lists.pop(wanted) else (halve_down_to(edit @lists, wanted) else fail @no_room(size))

  spec found = if (old @lists).is_stocked(wanted) {
    wanted
  } else {
    (old @lists).lowest_stocked_above(wanted) else wanted
  }

  proof cutting_is_exact(old @lists, @lists, @live, position, found, wanted)
  proof block_in_bytes(@lists.top(), wanted, position)
  block = Block { offset: position * smallest_block, size: size_at(wanted), owner: @number }
  if @free_bytes < block.size { panic("more is listed than is free") }
  @free_bytes -= block.size
  @live = proof_only(@live + [block.region()])
  block
}

// Takes back a block that this allocator handed out, and merges it with its buddy for as long as
// that's free too. Panics if the block is another allocator's.
pub inline fn Allocator.free(edit self, take block: Block) {
  // It never returns for a block with another number.
  claim (old self).has_marked(block)

  // The room that comes back can be used at once, and in one piece if it's aligned.
  spec is_one_piece = is_aligned(old block.offset, old block.size)
  claim if is_one_piece { @largest_free() >= old block.size }
  claim @free_bytes == old @free_bytes + old block.size
  claim @is_used_properly == (old @is_used_properly and (old @live).has(block.region()))
  claim if (old @live).find(block.region()) is some(index) { @live == (old @live).without(index) }
  claim @capacity == old @capacity

  // It reads a bit and merges at most once for each level.
  claim if is_one_piece {
    FreeLists.is_buddy_free.calls.size <= level_count(old @capacity)
  }

  claim if is_one_piece {
    FreeLists.remove_buddy.calls.size < level_count(old @capacity)
      and FreeLists.push.calls.size <= 1
  }

  // Any other block has two ends, so it may read two bits and edit two lists for each level.
  claim FreeLists.is_buddy_free.calls.size <= 2 * level_count(old @capacity)
  claim FreeLists.remove_buddy.calls.size + FreeLists.push.calls.size
    <= 2 * level_count(old @capacity)
  claim never panics except [reject_stranger]
  claim terminates
  claim never allocates
  claim never frees

  if not @owns(block, :aligned) {
    @check_owner(block)
    @free_unaligned(block)
    return
  }

  (offset, size) = (block.offset, block.size)

  // Two allocators could draw the same number, and even then the table has to stay in order.
  if offset >= @capacity or @free_bytes + size > @capacity { reject_stranger() }

  proof block_in_levels(@lists.top(), offset, size)
  @free_bytes += size
  level = level_of(size)
  position = offset / smallest_block

  spec index = @live.find(block.region()) else 0
  update_live(edit @live, edit @is_used_properly, block, none)
  prove if @is_used_properly { is_in_hand(@lists, @live, level, position) } by {
    live_comes_last(@lists, old @live, index)
    unfold is_in_hand(@lists, @live, level, position)
  }

  if @lists.is_buddy_free(level, position) {
    merge(edit @lists, level, position, @live)
  } else {
    proof whole_is_unlisted(@lists, level, position)
    @lists.push(level, position)
    proof listing_is_exact(old @lists, @lists, @live, level, position)
  }
}

// Trims a block or grows it, where it lies, to the smallest multiple of `smallest_block` that holds
// `size` bytes. Fails if that's more than its reach. Panics if the block is another allocator's.
pub fn Allocator.resize(edit self, edit block: Block, size: Int) fails OutOfReach {
  require size >= 0

  // It never returns for a block with another number.
  claim (old self).has_marked(old block) and @has_marked(block)

  // A live block is never taken for a stranger's.
  spec is_own = (old self).has_marked(old block) and (old self).holds(old block)
  claim before reject_stranger() { not is_own }

  // A sound never moves, and gets all the room that it asked for, with less than 256 bytes to
  // spare.
  claim block.offset == old block.offset
  claim if succeeds {
    max(size, 1) <= block.size < max(size, 1) + 256 and block.size % 256 == 0
  }

  // Trimming always succeeds. Growing does, unless a byte is in use or outside the memory.
  claim if size <= old block.size { succeeds }
  claim if size > old block.size and (old self).holds(old block) {
    spec wanted = Region { offset: block.offset + old block.size, size: size - old block.size }
    succeeds == (block.offset + size <= @capacity and wanted.is_clear_of(old @live))
  }

  claim if fails { block.size == old block.size }
  claim if block.size == old block.size { identical(self, old self) }
  claim @free_bytes == old @free_bytes + old block.size - block.size and @capacity == old @capacity

  // No other block changes.
  claim if (old @live).find((old block).region()) is some(index) {
    @live == (old @live).with_item_at(index, block.region())
      and @is_used_properly == old @is_used_properly
  }

  // For each level, it looks for two free blocks, reads two bits and edits two lists at most.
  claim FreeLists.is_listed.calls.size <= 2 * level_count(old @capacity)
  claim FreeLists.is_buddy_free.calls.size <= 2 * level_count(old @capacity)
  claim FreeLists.remove_buddy.calls.size + FreeLists.push.calls.size
    <= 2 * level_count(old @capacity)
  claim never panics except [reject_stranger]
  claim terminates
  claim never allocates
  claim never frees

  @check_owner(block)

  // A reach is a multiple of the smallest block, so this can come before a rounding that might
  // overflow.
  if size > block.size {
    reach = @reach(block)
    if size > reach { fail OutOfReach { requested: size, reach } }
  }

  new_size = max(size, 1).round_up(smallest_block)
  if new_size == block.size { return }

  proof live_bytes_can_return(self, block)
  free_bytes = @free_bytes + block.size - new_size
  if free_bytes > @capacity { reject_stranger() }

  old_end = (block.offset + block.size) / smallest_block
  new_end = (block.offset + new_size) / smallest_block

  spec index = @live.find(block.region()) else 0
  spec tail = region_between(min(old_end, new_end), max(old_end, new_end))
  update_live(edit @live, edit @is_used_properly, block, new_size)

  if new_end < old_end {
    proof if @is_used_properly { tail_splits_off(@lists, @live, old @live, index, tail) }
    change_stretch(edit @lists, :freed, new_end, old_end, @live)
  } else {
    change_stretch(edit @lists, :taken, old_end, new_end, proof_only(old @live))
    proof if @is_used_properly { tail_splits_off(@lists, old @live, @live, index, tail) }
  }

  prove free_bytes == @lists.total() * smallest_block
  prove free_bytes >= 0 by { total_is_a_size(@lists) }
  @free_bytes = free_bytes
  block = @block_at(block.offset, new_size)
}

// Returns the largest size that a block could have now, which runs from its offset to the next live
// block, or else to the end of the memory. Panics if the block is another allocator's.
pub fn Allocator.reach(self, block: Block) -> Size {
  // It never returns for a block with another number.
  claim @has_marked(block)

  claim block.size <= result <= @capacity - block.offset and result % 256 == 0

  // No other block is in reach, and one starts right after it, unless the memory ends there.
  claim if @holds(block) {
    every other in @live {
      other == block.region() or not other.overlaps(Region { offset: block.offset, size: result })
    }
  }

  claim if @holds(block) {
    block.offset + result == @capacity
      or any other in @live { other.offset == block.offset + result }
  }

  claim FreeLists.is_listed.calls.size <= 2 * level_count(@capacity)
  claim never panics except [reject_stranger]
  claim terminates
  claim never allocates
  claim never frees

  @check_owner(block)
  stop = end_of_free(@lists, (block.offset + block.size) / smallest_block, @live)
  stop * smallest_block - block.offset
}

// Frees a block, and replaces it with the one that `allocate` then returns for `size` bytes. Fails
// if there'd be none, and then frees nothing. Panics if the block is another allocator's.
pub fn Allocator.swap(edit self, edit block: Block, size: Int) fails NoRoomToSwap {
  require size >= 0

  // It never returns for a block with another number, and never takes a live one for that.
  claim (old self).has_marked(old block) and @has_marked(block)
  spec is_own = (old self).has_marked(old block) and (old self).holds(old block)
  claim before reject_stranger() { not is_own }

  // It's refused only if there'd be no room without the old block, and then the old sound stays.
  claim if fails { identical(self, old self) and identical(block, old block) }
  claim if is_own and fails {
    every offset: Size {
      every room: Size { room < size or not @has_room_without(block, offset, room) }
    }
  }

  // A refusal has the largest size that there'd be room for.
  claim if is_own and fails NoRoomToSwap { requested, largest } {
    requested == size and largest < size and @is_largest_without(block, largest)
  }

  claim if succeeds {
    block.size >= max(size, 256) and block.size.is_power_of_two()
  }

  claim if succeeds { block.size == 256 or block.size < 2 * size }
  claim if succeeds {
    block.offset % block.size == 0 and block.offset + block.size <= @capacity
  }

  claim @free_bytes == old @free_bytes + old block.size - block.size and @capacity == old @capacity

  // No other block changes.
  claim if succeeds and (old @live).find((old block).region()) is some(index) {
    @live == (old @live).without(index) + [block.region()]
      and @is_used_properly == old @is_used_properly
  }

  // To a drop and a load, it adds two bits and one look at a list for each level.
  claim FreeLists.is_buddy_free.calls.size <= 4 * level_count(old @capacity)
  claim FreeLists.is_stocked.calls.size <= 3 * level_count(old @capacity)
  claim FreeLists.remove_buddy.calls.size + FreeLists.push.calls.size
    <= 2 * level_count(old @capacity)
  claim FreeLists.pop.calls.size <= 3
    and FreeLists.push_first.calls.size < level_count(old @capacity)
  claim never panics except [reject_stranger]
  claim terminates
  claim never allocates
  claim never frees

  @check_owner(block)

  // A refusal changes nothing, and undoing a drop would reorder the lists. So this looks ahead.
  largest = @largest_if_freed(block)
  if size > largest { fail NoRoomToSwap { requested: size, largest } }

  spec index = @live.find(block.region()) else 0
  proof live_bytes_can_return(self, block)

  // `free` uses up a block, and the caller's is only lent, so it gets a copy. That's safe because
  // nothing below can fail: the caller's block is replaced before it can be used again.
  @free(Block { offset: block.offset, size: block.size, owner: block.owner })
  proof if is_own { freeing_makes_room(old self, self, block, index, largest) }

  // The room that was foreseen is there, so long as the block was live.
  block = @allocate(size) catch _ { reject_stranger() }
}
