import buddy { Allocator }

fn main() {
  var allocator = Allocator.new(64 << 20), memory = List.filled(64 << 20, u8(0))
  kick = List.filled(12_000, u8(127))

  block = allocator.allocate(kick.size) catch refusal {
    Console.print("{refusal}")
    return
  }

  memory[block.offset..block.offset + kick.size].copy_from(kick)
  Console.print("{block.size} bytes at {block.offset}")  // 16384 bytes at 0

  allocator.free(block)
  Console.print("{allocator.largest_free()} bytes in one block")  // 67108864 bytes in one block
}
