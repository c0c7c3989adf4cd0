// A small keyboard, which keeps its sounds by name and prints what it does with them. It changes
// pads and records takes by README.md's examples.

import buddy { Allocator, Block }
import ../examples/pads { change_pad }
import ../examples/recording { Take }

// A block is often larger than its sound, so the sound keeps its own length.
pub data Sound { name: Text, block: Block, length: Size }

pub data Keyboard { memory: List<u8>, allocator: Allocator, sounds: List<Sound> = [] }

pub fn Keyboard.new(capacity: Size) -> Keyboard {
  Keyboard { allocator: Allocator.new(capacity), memory: List.filled(capacity, u8(0)) }
}

pub fn Keyboard.load(edit self, name: Str, samples: [u8]) {
  block = @allocator.allocate(samples.size) catch refusal {
    Console.print("skip {name}: {refusal}")
    return
  }

  @memory[block.offset..block.offset + samples.size].copy_from(samples)
  Console.print("load {name}: a block of {block.size} bytes at {block.offset}")
  @sounds.push(Sound { name, block, length: samples.size })
}

// Puts a new sound in place of an old one, which stays if there's no room.
pub fn Keyboard.swap(edit self, old_name: Str, name: Str, samples: [u8]) {
  index = @find(old_name) else return
  edit sound = @sounds[index]
  if not change_pad(edit @allocator, edit @memory, edit sound.block, samples, old_name) { return }

  (offset, size) = (sound.block.offset, sound.block.size)
  Console.print("swap {old_name} for {name}: a block of {size} bytes at {offset}")
  sound.name = name
  sound.length = samples.size
}

// Records without knowing how long the player will go on, and stops early if the room runs out.
pub fn Keyboard.record(edit self, name: Str, input: [u8]) {
  var voice = Take.begin(edit @allocator) else {
    Console.print("skip {name}: the memory is full")
    return
  }

  Console.print("record {name}: a block of {voice.block.size} bytes at {voice.block.offset}")
  for buffer in input.chunks(4410) {
    held = voice.block.size
    is_kept = voice.add(edit @allocator, edit @memory, buffer)
    if voice.block.size > held {
      Console.print("grow {name}: a block of {voice.block.size} bytes")
    }

    if not is_kept {
      Console.print("stop {name}: the room ran out after {voice.length} bytes")
      break
    }
  }

  voice.end(edit @allocator)
  Console.print("trim {name}: a block of {voice.block.size} bytes")
  @keep(name, voice)
}

// Adds a take that has ended to the sounds.
pub fn Keyboard.keep(edit self, name: Str, take ended: Take) {
  Take { block, length } = take ended
  @sounds.push(Sound { name, block, length })
}

// Gives back the part of a sound's block that it doesn't use.
pub fn Keyboard.trim(edit self, name: Str) {
  index = @find(name) else return
  edit sound = @sounds[index]
  @allocator.resize(edit sound.block, sound.length) catch _ { panic("trimming always succeeds") }
  Console.print("trim {name}: a block of {sound.block.size} bytes")
}

pub fn Keyboard.drop(edit self, name: Str) {
  index = @find(name) else return
  sound = @sounds.swap_remove(index)
  @allocator.free(take sound.block)
  Console.print("drop {name}: the largest free block has {@allocator.largest_free()} bytes")
}

pub fn Keyboard.samples(self, name: Str) -> [u8]? {
  sound = @sounds[try @find(name)]
  @memory[sound.block.offset..sound.block.offset + sound.length]
}

// Returns a sound's position in `sounds`.
pub fn Keyboard.find(self, name: Str) -> Int? { @sounds.find_where(sound => sound.name == name) }

pub fn sawtooth(length: Size, period: Int) -> List<u8> {
  List.filled_by(length, at => u8(at % period * 256 / period))
}
