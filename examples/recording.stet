import buddy { Allocator, Block }

pub data Take { block: Block, length: Size = 0 }

// Holds the largest free block, so that no load can have it. Returns none if the memory is full.
pub fn Take.begin(edit allocator: Allocator) -> Take? {
  block = allocator.allocate(allocator.largest_free()) catch _ { return none }
  Take { block }
}

// Keeps as much of the buffer as there's room for. Returns false if that isn't all of it, and then
// the take has to stop.
pub fn Take.add(edit self, edit allocator: Allocator, edit memory: [u8], buffer: [u8]) -> Bool {
  if @length + buffer.size > @block.size {
    allocator.resize(edit @block, allocator.reach(@block)) catch _ { panic("it's within reach") }
  }

  (start, kept) = (@block.offset + @length, min(buffer.size, @block.size - @length))
  memory[start..start + kept].copy_from(buffer[..kept])
  @length += kept
  kept == buffer.size
}

pub fn Take.end(edit self, edit allocator: Allocator) {
  allocator.resize(edit @block, @length) catch _ { panic("trimming always succeeds") }
}

pub fn record(edit allocator: Allocator, edit memory: [u8], played: [u8]) -> Take? {
  var recording = Take.begin(edit allocator) else {
    Console.print("skip take: the memory is full")
    return none
  }

  for buffer in played.chunks(4410) {  // A real keyboard gets these one at a time.
    if not recording.add(edit allocator, edit memory, buffer) {
      Console.print("stop take: the room ran out after {recording.length} bytes")
      break
    }
  }

  recording.end(edit allocator)
  recording
}

fn main() {
  var allocator = Allocator.new(64 << 20), memory = List.filled(64 << 20, u8(0))
  voice = record(edit allocator, edit memory, List.filled(441_000, u8(127))) else return
  Console.print("{voice.block.size} bytes at {voice.block.offset}")  // 441088 bytes at 0
  allocator.free(take voice.block)
}
