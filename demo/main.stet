// A keyboard with 1 MiB of sound memory, which swaps its sounds and records while a drum loop keeps
// playing.

import buddy { Allocator, Block }

// A block is often larger than its sound, so the sound keeps its own length.
data Sound { name: Text, block: Block, length: Size }

type Keyboard { memory: List<u8>, allocator: Allocator, sounds: List<Sound> = [] }

fn Keyboard.new(capacity: Size) -> Keyboard {
  Keyboard { allocator: Allocator.new(capacity), memory: List.filled(capacity, u8(0)) }
}

fn Keyboard.load(edit self, name: Str, samples: [u8]) {
  block = @allocator.allocate(samples.size) catch refusal {
    Console.print("skip {name}: {refusal}")
    return
  }

  @memory[block.offset..block.offset + samples.size].copy_from(samples)
  Console.print("load {name}: a block of {block.size} bytes at {block.offset}")
  @sounds.push(Sound { name, block, length: samples.size })
}

// Puts a new sound in place of an old one, which stays if there's no room.
fn Keyboard.swap(edit self, old_name: Str, name: Str, samples: [u8]) {
  edit sound = @sounds.first_where(each => each.name == old_name) else return
  @allocator.swap(edit sound.block, samples.size) catch no_swap {
    // A swap needs an aligned power of two, but the sound may still fit where the old one lies.
    @allocator.resize(edit sound.block, samples.size) catch no_resize {
      most = max(no_swap.largest, no_resize.reach)
      Console.print("keep {old_name}: no room for {samples.size} bytes, but {most} would have fit")
      return
    }
  }

  (offset, size) = (sound.block.offset, sound.block.size)
  @memory[offset..offset + samples.size].copy_from(samples)
  Console.print("swap {old_name} for {name}: a block of {size} bytes at {offset}")
  sound.name = name
  sound.length = samples.size
}

// Records without knowing how long the player will go on, and stops early if the room runs out.
// A take can't be played again, so it holds the largest free block until it ends.
fn Keyboard.record(edit self, name: Str, input: [u8]) {
  var block = @allocator.allocate(@allocator.largest_free()) catch _ {
    Console.print("skip {name}: the memory is full")
    return
  }

  Console.print("record {name}: a block of {block.size} bytes at {block.offset}")
  var length = 0
  for sample in input {
    if length == block.size {
      reach = @allocator.reach(block)
      if length == reach {
        Console.print("stop {name}: the room ran out after {length} bytes")
        break
      }

      @allocator.resize(edit block, reach) catch _ { panic("it's within reach") }
      Console.print("grow {name}: a block of {block.size} bytes")
    }

    @memory[block.offset + length] = sample
    length += 1
  }

  var sound = Sound { name, block, length }
  sound.trim(edit @allocator)
  @sounds.push(sound)
}

fn Keyboard.trim(edit self, name: Str) {
  edit sound = @sounds.first_where(each => each.name == name) else return
  sound.trim(edit @allocator)
}

// Gives back the part of a sound's block that it doesn't use.
fn Sound.trim(edit self, edit allocator: Allocator) {
  allocator.resize(edit @block, @length) catch _ { panic("trimming always succeeds") }
  Console.print("trim {@name}: a block of {@block.size} bytes")
}

fn Keyboard.drop(edit self, name: Str) {
  index = @sounds.find_where(sound => sound.name == name) else return
  sound = @sounds.swap_remove(index)
  @allocator.free(take sound.block)
  Console.print("drop {name}: the largest free block has {@allocator.largest_free()} bytes")
}

fn Keyboard.samples(self, name: Str) -> [u8]? {
  sound = try @sounds.first_where(each => each.name == name)
  @memory[sound.block.offset..sound.block.offset + sound.length]
}

fn sawtooth(length: Size, period: Int) -> List<u8> {
  List.filled_by(length, at => u8(at % period * 256 / period))
}

fn main() {
  var keyboard = Keyboard.new(1 << 20)
  drums = sawtooth(352_800, 400)
  strings = sawtooth(441_000, 100)

  keyboard.load("drums", drums)
  keyboard.load("kick", sawtooth(12_000, 800))
  keyboard.load("snare", sawtooth(7_000, 220))
  keyboard.load("strings", strings)

  // Dropping the two hits lets their half of the memory merge, and then the strings fit.
  keyboard.drop("kick")
  keyboard.drop("snare")
  keyboard.load("strings", strings)

  // The memory is full now, but the choir can have the strings' room. The organ needs more.
  keyboard.swap("strings", "choir", sawtooth(400_000, 150))
  keyboard.swap("choir", "organ", sawtooth(600_000, 50))

  // Trimming makes room for a clap, which lands in the choir's tail.
  keyboard.trim("drums")
  keyboard.trim("choir")
  keyboard.load("clap", sawtooth(12_000, 60))

  // So the choir leaves a gap that's longer than any one block, and a take has to grow to use it.
  keyboard.drop("choir")
  keyboard.record("voice", sawtooth(300_000, 300))
  keyboard.drop("voice")

  is_intact = keyboard.samples("drums") is some(playing) and playing == drums
  Console.print(if is_intact { "the drums never changed" } else { "the drums were damaged" })

  keyboard.drop("drums")
  keyboard.drop("clap")
}
