// examples/pads.tests has more tests of `swap`. examples/recording.tests has the rules for a take,
// and `record` is held to those here by comparing it with README.md's.

import buddy { BadCapacity }
import system { FakeStdout }
import ./fixtures {
  all_sounds, gap_at, keyboard_in_pattern, keyboard_with_long_gap, played_keyboard, record_take,
}

// Records a sound named "take", and returns what the player was told.
fn Keyboard.record_aloud(edit self, played: [u8]) -> Text {
  var stdout = FakeStdout.new()
  with Console = edit stdout { @record("take", played) }
  stdout.out.utf8_lossy()
}

// Records both ways, each on a new keyboard. The demo's may differ only in reporting its steps.
fn compare_takes<E>(played: [u8], set_up: fn() -> Keyboard fails E) {
  var demo = set_up(), readme = set_up()
  told = demo.record_aloud(played)
  warnings =
    told.lines().filter(line => not ["record", "grow", "trim"].any(step => line.starts_with(step)))
  expect warnings == record_take(edit readme, played).lines()
  expect all_sounds(demo) == all_sounds(readme)
  expect demo.allocator.free_bytes == readme.allocator.free_bytes
  expect demo.allocator.largest_free() == readme.allocator.largest_free()
}

// Compares takes that end inside their first block, and around the end of their reach.
fn compare_all_takes(set_up: fn() -> Keyboard fails BadCapacity) {
  var probe = set_up()
  largest = probe.allocator.largest_free()
  _ = record_take(edit probe, [])
  reach = if largest > 0 { gap_at(probe, "take") } else { 1 }
  voice = sawtooth(reach + 5000, 307)
  for length in [0, largest / 3, largest, reach - 1, reach, reach + 1, voice.size] {
    compare_takes(voice[..length], set_up)
  }
}

test "a swap puts the new sound in memory, and one that's refused keeps the old sound" {
  var keyboard = Keyboard.new(1 << 18)
  (drums, strings, choir) = (sawtooth(1 << 16, 400), sawtooth(1 << 17, 100), sawtooth(9000, 150))
  keyboard.load("drums", drums)
  keyboard.load("strings", strings)
  keyboard.swap("strings", "choir", choir)
  keyboard.swap("choir", "organ", sawtooth(200_000, 50))

  expect keyboard.samples("strings") is none and keyboard.samples("organ") is none
  expect keyboard.samples("choir") is some(kept) and kept == choir
  expect keyboard.samples("drums") is some(playing) and playing == drums
}

test "a take that runs out of room keeps what it has, and leaves the next sound alone" {
  var keyboard = Keyboard.new(1 << 18)
  (drums, strings, voice) = (sawtooth(1 << 16, 400), sawtooth(1 << 17, 100), sawtooth(99_000, 300))
  keyboard.load("drums", drums)
  keyboard.load("strings", strings)
  keyboard.record("voice", voice)

  expect keyboard.samples("voice") is some(kept) and kept == voice[..1 << 16]
  expect keyboard.samples("strings") is some(playing) and playing == strings
}

test "a take says that it begins with the largest free block" {
  var keyboard = keyboard_with_long_gap()
  expect keyboard.record_aloud([]).starts_with("record take: a block of 262144 bytes at 0\n")
}

test "the demo records as README.md does, in an empty, a nearly full or a full memory" {
  (capacity, sizes, length) = each(
    (64 << 20, List<Int>(), 441_000),
    (64 << 20, [12_000, 100_000], 441_000),
    (64 << 10, [32_768, 12_000], 10_000),
    (64 << 10, [65_536], 10_000),
  )

  compare_takes(sawtooth(length, 307), () => {
    var keyboard = Keyboard.new(capacity)
    for size in sizes { keyboard.load("{size} bytes", sawtooth(size, 400)) }
    keyboard
  })
}

test "the demo records as README.md does, in a gap that's longer than any block" {
  compare_takes(sawtooth(each(441_000, 450_560, 500_000), 307), keyboard_with_long_gap)
}

test "the demo records as README.md does, in any memory" (seed: u64) {
  compare_all_takes(() => played_keyboard(seed))
}

test "the demo records as README.md does, in every pattern of eight used or free parts" {
  pattern = each(0..256)
  compare_all_takes(() => keyboard_in_pattern(pattern, 1024))
}
