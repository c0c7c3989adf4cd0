import buddy { Allocator, Block }

// Returns false if there's no room. The old block is then still yours, so its sound can play on.
pub fn change_pad(
  edit allocator: Allocator,
  edit memory: [u8],
  edit pad: Block,
  sound: [u8],
  name: Str = "pad",
) -> Bool {
  allocator.swap(edit pad, sound.size) catch no_swap {
    allocator.resize(edit pad, sound.size) catch no_resize {
      most = max(no_swap.largest, no_resize.reach)
      Console.print("keep {name}: no room for {sound.size} bytes, but {most} would have fit")
      return false
    }
  }

  memory[pad.offset..pad.offset + sound.size].copy_from(sound)
  true
}

fn main() {
  var allocator = Allocator.new(1 << 20), memory = List.filled(1 << 20, u8(0))
  var pad = allocator.allocate(441_000)
  drums = allocator.allocate(352_800)
  allocator.resize(edit pad, 441_000)
  hit = allocator.allocate(12_000)  // It lands in the pad's tail, so a swap can get only 262,144.

  if change_pad(edit allocator, edit memory, edit pad, List.filled(300_000, u8(127))) {
    Console.print("{pad.size} bytes at {pad.offset}")  // 300032 bytes at 0
  }

  allocator.free(pad)
  allocator.free(drums)
  allocator.free(hit)
}
