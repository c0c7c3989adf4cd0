// What the calls fail with, and the message of each failure.

part of buddy

// The memory's size isn't a power of two from `smallest_block` to `max_capacity`.
pub data BadCapacity { capacity: Int }

BadCapacity is Shown {
  fn text(self) -> Text {
    "a memory's size has to be a power of two from {smallest_block} to {max_capacity} bytes, "
      + "and {@capacity} isn't"
  }
}

// No free block is large enough. Both sizes are in bytes.
pub data NoRoom { requested: Int, largest_free: Size }

NoRoom is Shown {
  fn text(self) -> Text {
    "no room for {@requested} bytes: the largest free block has {@largest_free}"
  }
}

// A block can't grow that far, because of another block or the end of the memory. Both sizes are in
// bytes.
pub data OutOfReach { requested: Int, reach: Size }

OutOfReach is Shown {
  fn text(self) -> Text {
    "no room to grow to {@requested} bytes: the block can reach only {@reach}"
  }
}

// No free block would be large enough, even with the old block dropped. `largest` is the most that
// the swap could have asked for. Both sizes are in bytes.
pub data NoRoomToSwap { requested: Int, largest: Size }

NoRoomToSwap is Shown {
  fn text(self) -> Text {
    "no room to swap for {@requested} bytes: the new block can have at most {@largest}"
  }
}

fn Allocator.no_room(self, requested: Int) -> NoRoom {
  NoRoom { requested, largest_free: @largest_free() }
}
