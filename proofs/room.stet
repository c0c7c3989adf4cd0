// Why the highest stocked level says how much room there really is.

part of buddy

proof fn listed_has_room(allocator: Allocator, level: Level, position: Position) {
  require allocator.is_used_properly, allocator.lists.has(level, position)
  claim allocator.has_room(position * smallest_block, size_at(level))

  unfold are_exact(allocator.lists, allocator.live)
  block_in_bytes(allocator.lists.top(), level, position)
}

proof fn room_is_stocked(allocator: Allocator, offset: Size, size: Size) {
  require allocator.is_used_properly, allocator.has_room(offset, size)
  claim allocator.lists.highest_stocked() is some(highest) and size <= size_at(highest)

  block_in_levels(allocator.lists.top(), offset, size)
  clear_is_stocked(allocator.lists, allocator.live, level_of(size), offset / smallest_block)
}

proof fn room_is_listed(allocator: Allocator) {
  require allocator.is_used_properly

  spec highest = allocator.lists.highest_stocked()
  claim if highest is some(level) {
    any offset: Size { allocator.has_room(offset, size_at(level)) }
  }

  claim every offset: Size {
    every size: Size {
      if allocator.has_room(offset, size) { highest is some(level) and size <= size_at(level) }
    }
  } by {
    if allocator.has_room(offset, size) { room_is_stocked(allocator, offset, size) }
  }

  claim if allocator.live.is_empty() { allocator.has_room(0, allocator.capacity) }

  if highest is some(level) {
    prove every position: Position {
      if allocator.lists.has(level, position) {
        allocator.has_room(position * smallest_block, size_at(level))
      }
    } by {
      listed_has_room(allocator, level, position)
    }
  }
}
