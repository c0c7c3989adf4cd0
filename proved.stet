// The rules that span several calls, or several allocators:
// - No performance overlaps two blocks, loses memory or panics (`perform`).
// - A swap is a drop and then a load (`swap_is_drop_and_load`).
// - An allocator takes back its own live blocks (`free_live`), and never takes a block with another
//   number (`strangers_share_no_block`).
//
// They make only the calls that a caller can. Users can't import this file.

import ./buddy { Allocator, BadCapacity, Block, live_bytes_can_return }

// A load has the sound's size, and a drop says which of the loaded sounds goes. A resize or a
// swap says which one, and then its new size.
pub type Cue = load(Size) | drop(Size) | resize(Size, Size) | swap(Size, Size)

// Plays any cues in any memory, and panics if a rule is broken. The claim proves that neither these
// checks nor the allocator ever do. The checks read the real blocks, and share no helper with the
// allocator's claims.
pub fn perform(capacity: Int, cues: [Cue]) fails BadCapacity {
  claim never panics

  var allocator = Allocator.new(capacity), loaded = List<Block>()
  for done, cue in cues {
    // This ties the allocator's claims about live blocks to the ones that are really held.
    invariant holds_all(allocator, loaded)
      and allocator.capacity == capacity
      and loaded.size <= done

    match cue {
      :load(size) => {
        block = allocator.allocate(size) catch _ { continue }
        check_new_block(block, size, capacity, loaded)
        loaded.push(block)
      }
      :drop(index) => if index < loaded.size {
        prove allocator.live.find(loaded[index].region()) == index
        free_live(edit allocator, loaded.remove(index))
      }
      :resize(index, size) => if index < loaded.size {
        resize_checked(edit allocator, edit loaded, index, size)
      }
      :swap(index, size) => if index < loaded.size {
        swap_checked(edit allocator, edit loaded, index, size)
      }
    }
  }

  while loaded.pop() is some(block) {
    invariant holds_all(allocator, loaded) and allocator.capacity == capacity

    prove allocator.live.find(block.region()) == loaded.size
    free_live(edit allocator, block)
  }

  _ = allocator.allocate(capacity) catch _ { panic("the memory isn't one whole block") }
}

// Resizes one of the loaded blocks, and panics if that breaks a rule.
fn resize_checked(edit allocator: Allocator, edit loaded: List<Block>, index: Size, size: Size) {
  proved require holds_all(allocator, loaded) and index < loaded.size
  claim holds_all(allocator, loaded)
  claim allocator.capacity == old allocator.capacity and loaded.size == old loaded.size
  claim never panics

  prove allocator.live.find(loaded[index].region()) == index
  (offset, reach) = (loaded[index].offset, allocator.reach(loaded[index]))
  if offset + reach != allocator.capacity
      and not loaded.any(other => other.offset == offset + reach) {
    panic("a reach stops short of the next block")
  }

  allocator.resize(edit loaded[index], size) catch _ {
    if size <= reach { panic("a block was refused room that's in its reach") }
    return
  }

  block = loaded[index]
  if block.offset != offset { panic("a block moved") }
  if not (size <= block.size <= reach) { panic("a block is too small, or beyond its reach") }
  if offset + block.size > allocator.capacity { panic("a block reaches outside the memory") }
  for at, other in loaded {
    prove at == index or not allocator.live[at].overlaps(allocator.live[index])
    is_apart = offset + block.size <= other.offset or offset >= other.offset + other.size
    if at != index and not is_apart { panic("two blocks overlap") }
  }
}

// Swaps one of the loaded blocks, and panics if that breaks a rule. The new block goes last.
fn swap_checked(edit allocator: Allocator, edit loaded: List<Block>, index: Size, size: Size) {
  proved require holds_all(allocator, loaded) and index < loaded.size
  claim holds_all(allocator, loaded)
  claim allocator.capacity == old allocator.capacity and loaded.size == old loaded.size
  claim never panics

  prove allocator.live.find(loaded[index].region()) == index
  (offset, old_size) = (loaded[index].offset, loaded[index].size)
  allocator.swap(edit loaded[index], size) catch _ {
    if loaded[index].offset != offset or loaded[index].size != old_size {
      panic("a refusal changed the block")
    }

    return
  }

  block = loaded.remove(index)
  prove allocator.live[loaded.size] == block.region()
  prove every at, other in loaded { allocator.live[at] == other.region() }
  check_new_block(block, size, allocator.capacity, loaded)
  loaded.push(block)
}

// Panics if the block that a load or a swap gave for `size` bytes breaks a rule. It's inline so
// that each caller's proof shows that it doesn't.
inline fn check_new_block(block: Block, size: Size, capacity: Int, others: [Block]) {
  if block.size < size { panic("a block is too small") }
  if block.offset % block.size != 0 { panic("a block isn't aligned") }
  if block.offset + block.size > capacity { panic("a block reaches outside the memory") }
  for other in others {
    is_before = block.offset + block.size <= other.offset
    is_after = block.offset >= other.offset + other.size
    if not (is_before or is_after) { panic("two blocks overlap") }
  }
}

// Swaps a block in one allocator, and drops and loads in its twin. They succeed or fail together.
// If they succeed, the twins are still alike in every way, so no later call can tell them apart.
pub fn swap_is_drop_and_load(
  take allocator: Allocator,
  take block: Block,
  take twin: Allocator,
  take twin_block: Block,
  size: Size,
) -> ProofOnly<Bool> {
  proved require identical(allocator, twin) and identical(block, twin_block)
  proved require allocator.holds(block) and allocator.has_marked(block)
  claim result

  twin.free(twin_block)
  prove every offset: Size {
    every room: Size {
      twin.has_room(offset, room) == allocator.has_room_without(block, offset, room)
    }
  }

  allocator.swap(edit block, size) catch refusal {
    prove refusal.largest == twin.largest_free()
    _ = twin.allocate(size) catch twin_refusal {
      return proof_only(refusal.largest == twin_refusal.largest_free)
    }

    return proof_only(false)
  }

  prove twin.largest_free() >= max(size, 1)
  loaded = twin.allocate(size) catch _ { return proof_only(false) }
  prove identical(allocator, twin)
  proof_only(identical(block, loaded) and identical(allocator, twin))
}

// A live block is never taken for a stranger's.
pub fn free_live(edit allocator: Allocator, take block: Block) {
  proved require allocator.holds(block) and allocator.has_marked(block)
  claim never panics

  proof live_bytes_can_return(allocator, block)
  allocator.free(block)
}

// Each call returns only for a block that its allocator has marked. So allocators that drew
// different numbers never take each other's blocks.
pub proof fn strangers_share_no_block(one: Allocator, other: Allocator, block: Block) {
  require one.number() != other.number()
  claim not (one.has_marked(block) and other.has_marked(block))
}

// The caller holds just the blocks that are live.
spec fn holds_all(allocator: Allocator, loaded: [Block]) -> Bool {
  allocator.is_used_properly
    and allocator.live.size == loaded.size
    and every index, block in loaded {
      allocator.live[index] == block.region() and allocator.has_marked(block)
    }
}
