// A keyboard with 1 MiB of sound memory, which swaps its sounds while a drum loop keeps playing.

import buddy { Allocator, Block }

// A block is often larger than its sound, so the sound keeps its own length.
data Sound { name: Text, block: Block, length: Size }

type Keyboard { memory: List<u8>, allocator: Allocator, sounds: List<Sound> = [] }

fn Keyboard.new(capacity: Size) -> Keyboard {
  Keyboard { allocator: Allocator.new(capacity), memory: List.filled(capacity, u8(0)) }
}

fn Keyboard.load(edit self, name: Str, samples: [u8]) {
  block = @allocator.allocate(samples.size) catch refusal {
    Console.print("skip {name}: {refusal}")
    return
  }

  @memory[block.offset..block.offset + samples.size].copy_from(samples)
  Console.print("load {name}: a block of {block.size} bytes at {block.offset}")
  @sounds.push(Sound { name, block, length: samples.size })
}

fn Keyboard.drop(edit self, name: Str) {
  index = @sounds.find_where(sound => sound.name == name) else return
  sound = @sounds.swap_remove(index)
  @allocator.free(take sound.block)
  Console.print("drop {name}: the largest free block has {@allocator.largest_free()} bytes")
}

fn Keyboard.samples(self, name: Str) -> [u8]? {
  sound = try @sounds.first_where(each => each.name == name)
  @memory[sound.block.offset..sound.block.offset + sound.length]
}

fn sawtooth(length: Size, period: Int) -> List<u8> {
  List.filled_by(length, at => u8(at % period * 256 / period))
}

fn main() {
  var keyboard = Keyboard.new(1 << 20)
  drums = sawtooth(352_800, 400)
  strings = sawtooth(441_000, 100)

  keyboard.load("drums", drums)
  keyboard.load("kick", sawtooth(12_000, 800))
  keyboard.load("snare", sawtooth(7_000, 220))
  keyboard.load("strings", strings)

  // Dropping the two hits lets their half of the memory merge, and then the strings fit.
  keyboard.drop("kick")
  keyboard.drop("snare")
  keyboard.load("strings", strings)

  is_intact = keyboard.samples("drums") is some(playing) and playing == drums
  Console.print(if is_intact { "the drums never changed" } else { "the drums were damaged" })

  keyboard.drop("drums")
  keyboard.drop("strings")
}
