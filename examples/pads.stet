import buddy { Allocator, Block }

// Returns false if there's no room. The old block is then still yours, so its sound can play on.
pub fn change_pad(
  edit allocator: Allocator,
  edit memory: [u8],
  edit pad: Block,
  sound: [u8],
) -> Bool {
  allocator.swap(edit pad, sound.size) catch refusal {
    Console.print("keep pad: {refusal}")
    return false
  }

  memory[pad.offset..pad.offset + sound.size].copy_from(sound)
  true
}

fn main() {
  var allocator = Allocator.new(1 << 20), memory = List.filled(1 << 20, u8(0))
  var pad = allocator.allocate(441_000)
  drums = allocator.allocate(352_800)  // The memory is full now.

  if change_pad(edit allocator, edit memory, edit pad, List.filled(400_000, u8(127))) {
    Console.print("{pad.size} bytes at {pad.offset}")  // 524288 bytes at 0
  }

  allocator.free(pad)
  allocator.free(drums)
}
