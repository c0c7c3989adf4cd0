// Keyboards to test on, and ways to look at their sounds. The examples' tests use these too.

import random
import system { FakeStdout }
import ../examples/recording
import ./keyboard { Keyboard, sawtooth }

pub fn plays(keyboard: Keyboard, name: Str, expected: [u8]) -> Bool {
  keyboard.samples(name) is some(samples) and samples == expected
}

pub fn place(keyboard: Keyboard, name: Str) -> Text? {
  block = keyboard.sounds[try keyboard.find(name)].block
  "{block.size} bytes at {block.offset}"
}

// The distance from a sound to the next, or to the end of the memory, without asking the allocator.
pub fn gap_at(keyboard: Keyboard, name: Str) -> Size {
  offset = keyboard.sounds[keyboard.find(name) else panic("there's no such sound")].block.offset
  starts = keyboard.sounds.map(other => other.block.offset).filter(start => start > offset)
  (starts.min() else keyboard.memory.size) - offset
}

// A copy of a sound, to compare it with later.
pub data Snapshot { name: Text, offset: Size, size: Size, samples: List<u8> }

pub fn all_sounds(keyboard: Keyboard) -> List<Snapshot> {
  keyboard.sounds.map(sound => {
    (offset, size) = (sound.block.offset, sound.block.size)
    Snapshot {
      name: sound.name,
      offset,
      size,
      samples: keyboard.memory[offset..offset + sound.length],
    }
  })
}

pub fn sounds_except(keyboard: Keyboard, name: Str) -> List<Snapshot> {
  var others = all_sounds(keyboard)
  others.retain(sound => sound.name != name)
  others
}

// Records a sound named "take" by README.md's `record`, and returns what the player was told.
pub fn record_take(edit keyboard: Keyboard, played: [u8]) -> Text {
  var stdout = FakeStdout.new()
  with Console = edit stdout {
    if recording.record(edit keyboard.allocator, edit keyboard.memory, played) is some(ended) {
      keyboard.keep("take", ended)
    }
  }

  stdout.out.utf8_lossy()
}

// A memory of up to 256 KiB, which loads, trims and drops have left in pieces.
pub fn played_keyboard(seed: u64) -> Keyboard {
  var rng = random.new(seed), keyboard = Keyboard.new(256 << rng.below(11))
  for number in 0..rng.below(24) { act_at_random(edit keyboard, edit rng, "sound {number}") }
  keyboard
}

// Trims a sound, drops one, or loads one with this name.
pub fn act_at_random(edit keyboard: Keyboard, edit rng: random.Rng, name: Str) {
  if keyboard.sounds.is_empty() or rng.below(2) == 0 {
    length = rng.below(keyboard.memory.size >> rng.below(7))
    keyboard.load(name, sawtooth(length, 2 + rng.below(200)))
  } else {
    chosen = copy keyboard.sounds[rng.below(keyboard.sounds.size)].name
    if rng.below(2) == 0 { keyboard.trim(chosen) } else { keyboard.drop(chosen) }
  }
}

// A memory of eight equal parts, with a sound in each whose bit is set.
pub fn keyboard_in_pattern(pattern: Int, part_size: Size) -> Keyboard {
  var keyboard = Keyboard.new(8 * part_size)
  for number in 0..8 {
    keyboard.load("sound {number}", sawtooth(part_size, 50 + number))
  }

  for number in 0..8 {
    if (pattern >> number) & 1 == 0 { keyboard.drop("sound {number}") }
  }

  keyboard
}

// 512 KiB with the first 450,560 bytes free, of which the largest block has 262,144.
pub fn keyboard_with_long_gap() -> Keyboard {
  var keyboard = Keyboard.new(512 << 10), gap = keyboard.allocator.allocate(1)
  keyboard.allocator.resize(edit gap, 450_560)
  keyboard.load("kick", sawtooth(8192, 800))
  keyboard.allocator.free(gap)
  keyboard.load("bass", sawtooth(65_536, 400))
  keyboard
}
