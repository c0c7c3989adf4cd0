// These call `change_pad` through the demo's `Keyboard.swap`, which keeps track of the sounds, so
// they test both.

import buddy { BadCapacity }
import system { FakeStdout }
import ../demo/fixtures {
  all_sounds, gap_at, keyboard_in_pattern, place, played_keyboard, plays, sounds_except,
}
import ../demo/keyboard { Keyboard, sawtooth }

// Gives a pad a new sound under the same name, and returns what the player was told.
fn Keyboard.change(edit self, name: Str, samples: [u8]) -> Text {
  var stdout = FakeStdout.new()
  with Console = edit stdout { @swap(name, name, samples) }
  stdout.out.utf8_lossy()
}

// 1 MiB with drums in one half, and in the other a trimmed pad that has a hit in its tail.
fn keyboard_with_trimmed_pad() -> Keyboard {
  var keyboard = Keyboard.new(1 << 20)
  keyboard.load("pad", sawtooth(441_000, 100))
  keyboard.load("drums", sawtooth(352_800, 400))
  keyboard.trim("pad")
  keyboard.load("hit", sawtooth(12_000, 220))
  expect place(keyboard, "hit") == "16384 bytes at 442368"
  keyboard
}

// Offers a pad sounds around the size of each kind of room, each on a new keyboard.
fn check_pad_changes(name: Str, set_up: fn() -> Keyboard fails BadCapacity) {
  var trial = set_up()
  (gap, before, others) = (gap_at(trial, name), all_sounds(trial), sounds_except(trial, name))
  trial.drop(name)
  largest = trial.allocator.largest_free()
  most = max(gap, largest)
  choir = sawtooth(most + 1, 307)

  for length in [0, gap, gap + 1, largest, largest + 1] {
    var keyboard = set_up()
    told = keyboard.change(name, choir[..length])
    if length <= most {
      expect plays(keyboard, name, choir[..length]) and not told.contains("keep")
      expect sounds_except(keyboard, name) == others
    } else {
      expect told.words().has("{most}")
      expect all_sounds(keyboard) == before
    }
  }
}

test "a pad gets a sound that a swap or its own block can hold" {
  var keyboard = keyboard_with_trimmed_pad()
  others = sounds_except(keyboard, "pad")
  (length, size) = each((300_000, 300_032), (442_368, 442_368), (200_000, 262_144))
  choir = sawtooth(length, 307)
  _ = keyboard.change("pad", choir)

  expect place(keyboard, "pad") == "{size} bytes at 0"
  expect plays(keyboard, "pad", choir)
  expect sounds_except(keyboard, "pad") == others
}

test "a pad that's refused keeps its sound, and the player is told the most that would have fit" {
  var keyboard = keyboard_with_trimmed_pad()
  told = keyboard.change("pad", sawtooth(442_369, 307))

  expect told == "keep pad: no room for 442369 bytes, but 442368 would have fit\n"
  expect place(keyboard, "pad") == "441088 bytes at 0"
  expect plays(keyboard, "pad", sawtooth(441_000, 100))
}

test "a pad that can't grow is told what a swap could have, and can then have it" {
  var keyboard = Keyboard.new(4096)
  hit = sawtooth(256, 220)
  keyboard.load("pad", sawtooth(256, 100))
  keyboard.load("hit", hit)
  told = keyboard.change("pad", sawtooth(2049, 307))
  expect told == "keep pad: no room for 2049 bytes, but 2048 would have fit\n"
  expect place(keyboard, "pad") == "256 bytes at 0"

  _ = keyboard.change("pad", sawtooth(2048, 307))
  expect place(keyboard, "pad") == "2048 bytes at 2048" and plays(keyboard, "hit", hit)
}

test "a pad that isn't given a name is called a pad" {
  var allocator = Allocator.new(4096), memory = List.filled(4096, u8(0)), stdout = FakeStdout.new()
  var pad = allocator.allocate(256)
  _ = allocator.allocate(256)
  with Console = edit stdout {
    expect not change_pad(edit allocator, edit memory, edit pad, sawtooth(2049, 307))
  }

  expect stdout.out.utf8_lossy() == "keep pad: no room for 2049 bytes, but 2048 would have fit\n"
}

test "in any memory, a pad keeps its old sound just when the new one can't fit" (seed: u64) {
  if played_keyboard(seed).sounds.first() is some(pad) {
    check_pad_changes(pad.name, () => played_keyboard(seed))
  }
}

test "each pad gets all that fits in every pattern of eight used or free parts" {
  (pattern, number) = (each(0..256), each(0..8))
  if (pattern >> number) & 1 == 1 {
    check_pad_changes("sound {number}", () => keyboard_in_pattern(pattern, 256))
  }
}
