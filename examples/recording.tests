// These record on the demo's keyboard, which keeps track of the other sounds.

import buddy { BadCapacity }
import random
import system { FakeStdout }
import ../demo/fixtures {
  act_at_random, gap_at, keyboard_in_pattern, keyboard_with_long_gap, place, played_keyboard, plays,
  record_take, sounds_except,
}
import ../demo/keyboard { Keyboard, sawtooth }

// Records a sound named "take", and calls `meanwhile` before each buffer, with its number.
fn Keyboard.record_while(edit self, played: [u8], meanwhile: fn(edit Keyboard, Int)) {
  var voice = Take.begin(edit @allocator) else return
  for number, buffer in played.chunks(4410) {
    meanwhile(edit self, number)
    if not voice.add(edit @allocator, edit @memory, buffer) { break }
  }

  voice.end(edit @allocator)
  @keep("take", voice)
}

// Records takes that end around the end of their reach, each on a new keyboard.
fn check_long_takes(set_up: fn() -> Keyboard fails BadCapacity) {
  var trial = set_up()
  if trial.allocator.free_bytes == 0 { return }
  _ = record_take(edit trial, [])
  (reach, others) = (gap_at(trial, "take"), sounds_except(trial, "take"))
  voice = sawtooth(reach + 5000, 307)

  for length in [reach - 1, reach, reach + 1, voice.size] {
    var keyboard = set_up()
    told = record_take(edit keyboard, voice[..length])
    expect plays(keyboard, "take", voice[..min(length, reach)])
    expect told.count("stop take") == if length > reach { 1 } else { 0 }
    expect sounds_except(keyboard, "take") == others
  }
}

test "a take is kept whole in a nearly empty memory" {
  var keyboard = Keyboard.new(64 << 20)
  voice = sawtooth(441_000, 307)
  keyboard.load("kick", sawtooth(12_000, 800))
  keyboard.load("bass", sawtooth(100_000, 400))
  _ = record_take(edit keyboard, voice)

  expect place(keyboard, "take") == "441088 bytes at 33554432"
  expect plays(keyboard, "take", voice)
}

test "a load during a take gets another block" {
  var keyboard = Keyboard.new(64 << 20)
  (voice, hit) = (sawtooth(441_000, 307), sawtooth(12_000, 220))
  keyboard.load("kick", sawtooth(12_000, 800))
  keyboard.load("bass", sawtooth(100_000, 400))
  keyboard.record_while(voice, (edit busy, number) => if number == 1 { busy.load("hit", hit) })

  expect place(keyboard, "take") == "441088 bytes at 33554432"
  expect place(keyboard, "hit") == "16384 bytes at 16384"
  expect plays(keyboard, "take", voice) and plays(keyboard, "hit", hit)
}

test "a load is refused while a take holds all of the memory, and succeeds afterward" {
  var keyboard = Keyboard.new(64 << 20), stdout = FakeStdout.new()
  (voice, hit) = (sawtooth(441_000, 307), sawtooth(12_000, 220))
  with Console = edit stdout {
    keyboard.record_while(voice, (edit busy, number) => if number == 1 { busy.load("hit", hit) })
    keyboard.load("hit", hit)
  }

  expect place(keyboard, "take") == "441088 bytes at 0"
  expect plays(keyboard, "take", voice)
  expect stdout.out.utf8_lossy() == """
    skip hit: no room for 12000 bytes: the largest free block has 0
    load hit: a block of 16384 bytes at 442368

    """
}

test "a take that holds room for just its longest length leaves the rest for loads" {
  var allocator = Allocator.new(64 << 20)
  var voice = Take { block: allocator.allocate(min(5_292_000, allocator.largest_free())) }
  expect (voice.block.size, voice.block.offset) == (8_388_608, 0)
  expect allocator.allocate(12_000).offset == 8_388_608

  voice.length = 441_000
  voice.end(edit allocator)
  expect voice.block.size == 441_088 and allocator.reach(voice.block) == 8_388_608
  expect allocator.free_bytes == 66_651_392
}

test "a take gives back what it didn't use" {
  var keyboard = Keyboard.new(64 << 20)
  voice = sawtooth(441_000, 307)
  _ = record_take(edit keyboard, voice)
  keyboard.load("hit", sawtooth(12_000, 220))

  expect place(keyboard, "take") == "441088 bytes at 0"
  expect place(keyboard, "hit") == "16384 bytes at 442368"
  expect plays(keyboard, "take", voice)
}

test "a short take gets the last small block" {
  var keyboard = Keyboard.new(64 << 10)
  voice = sawtooth(10_000, 307)
  keyboard.load("bass", sawtooth(32_768, 400))
  keyboard.load("kick", sawtooth(12_000, 800))
  _ = record_take(edit keyboard, voice)

  expect place(keyboard, "take") == "10240 bytes at 49152"
  expect plays(keyboard, "take", voice)
}

test "a take is turned away from a full memory, and nothing changes" {
  var keyboard = Keyboard.new(64 << 10)
  drums = sawtooth(65_536, 400)
  keyboard.load("drums", drums)
  told = record_take(edit keyboard, sawtooth(10_000, 307))

  expect told == "skip take: the memory is full\n"
  expect place(keyboard, "take") is none and plays(keyboard, "drums", drums)
  keyboard.drop("drums")
  expect keyboard.allocator.largest_free() == 64 << 10
}

test "a take begins with the largest free block, and not with all of its reach" {
  var keyboard = keyboard_with_long_gap()
  expect Take.begin(edit keyboard.allocator) is some(voice)
    and (voice.block.size, voice.block.offset) == (262_144, 0)
}

test "a load can land in a take's reach, and the take then stops there" {
  var keyboard = keyboard_with_long_gap()
  (played, strings) = (sawtooth(441_000, 307), sawtooth(100_000, 100))
  var voice = try Take.begin(edit keyboard.allocator)
  expect (voice.block.size, voice.block.offset) == (262_144, 0)
  expect keyboard.allocator.reach(voice.block) == 450_560

  keyboard.load("strings", strings)
  expect place(keyboard, "strings") == "131072 bytes at 262144"
  expect not voice.add(edit keyboard.allocator, edit keyboard.memory, played)
  voice.end(edit keyboard.allocator)
  keyboard.keep("take", voice)
  expect plays(keyboard, "take", played[..262_144]) and plays(keyboard, "strings", strings)
}

test "a take goes on to the last byte of its reach, and only then says that it stopped" {
  var keyboard = keyboard_with_long_gap()
  others = sounds_except(keyboard, "take")
  (played, kept, size) =
    each((441_000, 441_000, 441_088), (450_560, 450_560, 450_560), (500_000, 450_560, 450_560))

  voice = sawtooth(played, 307)
  told = record_take(edit keyboard, voice)

  expect place(keyboard, "take") == "{size} bytes at 0"
  expect plays(keyboard, "take", voice[..kept])
  expect told.contains("stop take") == (played == 500_000)
  expect sounds_except(keyboard, "take") == others
}

test "a take that has grown once grows again into a sound that's dropped meanwhile" {
  var keyboard = keyboard_with_long_gap()
  voice = sawtooth(500_000, 307)
  keyboard.record_while(voice, (edit busy, number) => if number == 100 { busy.drop("kick") })
  expect plays(keyboard, "take", voice[..450_560 + 8192])
}

test "a take that fits any free block is kept whole, and holds no more than it needs" (seed: u64) {
  var keyboard = played_keyboard(seed)
  (free_bytes, largest) = (keyboard.allocator.free_bytes, keyboard.allocator.largest_free())
  others = sounds_except(keyboard, "take")
  voice = sawtooth(each(0, largest / 3, largest), 307)
  _ = record_take(edit keyboard, voice)

  expect sounds_except(keyboard, "take") == others
  if free_bytes == 0 {
    expect place(keyboard, "take") is none
  } else {
    expect plays(keyboard, "take", voice)
    expect keyboard.allocator.free_bytes == free_bytes - max(voice.size, 1).round_up(256)
  }
}

test "nothing that happens meanwhile cuts short a take that had room when it began" (seed: u64) {
  var keyboard = played_keyboard(seed), rng = random.new(~seed)
  voice = sawtooth(keyboard.allocator.largest_free(), 307)
  keyboard.record_while(
    voice,
    (edit busy, number) => act_at_random(edit busy, edit rng, "hit {number}"),
  )
  expect voice.is_empty() or plays(keyboard, "take", voice)
}

test "in any memory, a take keeps every byte up to its reach, and changes no other sound" (
  seed: u64,
) {
  check_long_takes(() => played_keyboard(seed))
}

test "a take fills its reach in every pattern of eight used or free parts" {
  pattern = each(0..256)
  check_long_takes(() => keyboard_in_pattern(pattern, 1024))
}

test "a take fills the reach that it's left, and harms no sound that comes meanwhile" (seed: u64) {
  var keyboard = played_keyboard(seed), rng = random.new(~seed)
  if keyboard.allocator.free_bytes == 0 { return }
  var others = sounds_except(keyboard, "take")
  voice = sawtooth(keyboard.memory.size + 1, 307)
  keyboard.record_while(voice, (edit busy, number) => {
    expect sounds_except(busy, "take") == others
    act_at_random(edit busy, edit rng, "hit {number}")
    others = sounds_except(busy, "take")
  })

  expect plays(keyboard, "take", voice[..gap_at(keyboard, "take")])
  expect sounds_except(keyboard, "take") == others
}
