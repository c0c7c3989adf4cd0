// Callers copy both the demo and README.md's examples, so the two are held to the same rules here,
// on the demo's keyboard.

import random
import system { FakeLog, FakeStdout }
import ../examples/pads
import ../examples/recording { Take }

test "sounds are dropped and swapped, a take grows, and the drums play through it all" {
  var stdout = FakeStdout.new()
  code = with Console = edit stdout, Log = FakeLog.new() { main() }
  expect code == 0
  expect stdout.out.utf8_lossy() == """
    load drums: a block of 524288 bytes at 0
    load kick: a block of 16384 bytes at 524288
    load snare: a block of 8192 bytes at 540672
    skip strings: no room for 441000 bytes: the largest free block has 262144
    drop kick: the largest free block has 262144 bytes
    drop snare: the largest free block has 524288 bytes
    load strings: a block of 524288 bytes at 524288
    swap strings for choir: a block of 524288 bytes at 524288
    keep choir: no room for 600000 bytes, but 524288 would have fit
    trim drums: a block of 353024 bytes
    trim choir: a block of 400128 bytes
    load clap: a block of 16384 bytes at 933888
    drop choir: the largest free block has 262144 bytes
    record voice: a block of 262144 bytes at 524288
    grow voice: a block of 409600 bytes
    trim voice: a block of 300032 bytes
    drop voice: the largest free block has 262144 bytes
    the drums never changed
    drop drums: the largest free block has 524288 bytes
    drop clap: the largest free block has 1048576 bytes

    """
}

test "a take that runs out of room keeps what it has, and leaves the next sound alone" {
  var keyboard = Keyboard.new(1 << 18)
  (drums, strings, voice) = (sawtooth(1 << 16, 400), sawtooth(1 << 17, 100), sawtooth(99_000, 300))
  keyboard.load("drums", drums)
  keyboard.load("strings", strings)
  keyboard.record("voice", voice)

  expect keyboard.samples("voice") is some(kept) and kept == voice[..1 << 16]
  expect keyboard.samples("strings") is some(playing) and playing == strings
}

test "a swap puts the new sound in memory, and one that's refused keeps the old sound" {
  var keyboard = Keyboard.new(1 << 18)
  (drums, strings, choir) = (sawtooth(1 << 16, 400), sawtooth(1 << 17, 100), sawtooth(9000, 150))
  keyboard.load("drums", drums)
  keyboard.load("strings", strings)
  keyboard.swap("strings", "choir", choir)
  keyboard.swap("choir", "organ", sawtooth(200_000, 50))

  expect keyboard.samples("strings") is none and keyboard.samples("organ") is none
  expect keyboard.samples("choir") is some(kept) and kept == choir
  expect keyboard.samples("drums") is some(playing) and playing == drums
}

type Way = readme | demo

// Records a sound named "take", and returns what the player was told.
fn Keyboard.record_in(edit self, way: Way, played: [u8]) -> Text {
  var stdout = FakeStdout.new()
  with Console = edit stdout {
    match way {
      :readme => if recording.record(edit @allocator, edit @memory, played) is some(ended) {
        @keep("take", ended)
      }
      :demo => @record("take", played)
    }
  }

  stdout.out.utf8_lossy()
}

// Records in README.md's way, and does something else before each buffer, given its number.
fn Keyboard.record_while(edit self, played: [u8], meanwhile: fn(edit Keyboard, Int)) {
  var voice = Take.begin(edit @allocator) else return
  for number, buffer in played.chunks(4410) {
    meanwhile(edit self, number)
    if not voice.add(edit @allocator, edit @memory, buffer) { break }
  }

  voice.end(edit @allocator)
  @keep("take", voice)
}

fn Keyboard.plays(self, name: Str, expected: [u8]) -> Bool {
  @samples(name) is some(samples) and samples == expected
}

fn Keyboard.place(self, name: Str) -> Text? {
  sound = @sounds[try @find(name)]
  "{sound.block.size} bytes at {sound.block.offset}"
}

test "a take is kept whole in a nearly empty memory" {
  var keyboard = Keyboard.new(64 << 20)
  voice = sawtooth(441_000, 307)
  keyboard.load("kick", sawtooth(12_000, 800))
  keyboard.load("bass", sawtooth(100_000, 400))
  _ = keyboard.record_in(each(Way.all), voice)

  expect keyboard.place("take") == "441088 bytes at 33554432"
  expect keyboard.plays("take", voice)
}

test "a load during a take gets another block" {
  var keyboard = Keyboard.new(64 << 20)
  (voice, hit) = (sawtooth(441_000, 307), sawtooth(12_000, 220))
  keyboard.load("kick", sawtooth(12_000, 800))
  keyboard.load("bass", sawtooth(100_000, 400))
  keyboard.record_while(voice, (edit busy, number) => if number == 1 { busy.load("hit", hit) })

  expect keyboard.place("take") == "441088 bytes at 33554432"
  expect keyboard.place("hit") == "16384 bytes at 16384"
  expect keyboard.plays("take", voice) and keyboard.plays("hit", hit)
}

test "a load is refused while a take holds all of the memory, and succeeds afterward" {
  var keyboard = Keyboard.new(64 << 20), stdout = FakeStdout.new()
  (voice, hit) = (sawtooth(441_000, 307), sawtooth(12_000, 220))
  with Console = edit stdout {
    keyboard.record_while(voice, (edit busy, number) => if number == 1 { busy.load("hit", hit) })
    keyboard.load("hit", hit)
  }

  expect keyboard.place("take") == "441088 bytes at 0"
  expect keyboard.plays("take", voice)
  expect stdout.out.utf8_lossy() == """
    skip hit: no room for 12000 bytes: the largest free block has 0
    load hit: a block of 16384 bytes at 442368

    """
}

test "a take that holds room for just its longest length leaves the rest for loads" {
  var allocator = Allocator.new(64 << 20)
  var voice = Take { block: allocator.allocate(min(5_292_000, allocator.largest_free())) }
  expect (voice.block.size, voice.block.offset) == (8_388_608, 0)
  expect allocator.allocate(12_000).offset == 8_388_608

  voice.length = 441_000
  voice.end(edit allocator)
  expect voice.block.size == 441_088 and allocator.reach(voice.block) == 8_388_608
  expect allocator.free_bytes == 66_651_392
}

test "a take gives back what it didn't use" {
  var keyboard = Keyboard.new(64 << 20)
  voice = sawtooth(441_000, 307)
  _ = keyboard.record_in(each(Way.all), voice)
  keyboard.load("hit", sawtooth(12_000, 220))

  expect keyboard.place("take") == "441088 bytes at 0"
  expect keyboard.place("hit") == "16384 bytes at 442368"
  expect keyboard.plays("take", voice)
}

test "a short take gets the last small block" {
  var keyboard = Keyboard.new(64 << 10)
  voice = sawtooth(10_000, 307)
  keyboard.load("bass", sawtooth(32_768, 400))
  keyboard.load("kick", sawtooth(12_000, 800))
  _ = keyboard.record_in(each(Way.all), voice)

  expect keyboard.place("take") == "10240 bytes at 49152"
  expect keyboard.plays("take", voice)
}

test "a take is turned away from a full memory, and nothing changes" {
  var keyboard = Keyboard.new(64 << 10)
  drums = sawtooth(65_536, 400)
  keyboard.load("drums", drums)
  told = keyboard.record_in(each(Way.all), sawtooth(10_000, 307))

  expect told == "skip take: the memory is full\n"
  expect keyboard.place("take") is none and keyboard.plays("drums", drums)
  keyboard.drop("drums")
  expect keyboard.allocator.largest_free() == 64 << 10
}

// A memory of up to 256 KiB, which loads, trims and drops have left in pieces.
fn Keyboard.played_in(seed: u64) -> Keyboard {
  var rng = random.new(seed), keyboard = Keyboard.new(256 << rng.below(11))
  for number in 0..rng.below(24) { keyboard.act_at_random(edit rng, "sound {number}") }
  keyboard
}

// Trims a sound, drops one, or loads one with this name.
fn Keyboard.act_at_random(edit self, edit rng: random.Rng, name: Str) {
  if @sounds.is_empty() or rng.below(2) == 0 {
    @load(name, sawtooth(rng.below(@memory.size >> rng.below(7)), 2 + rng.below(200)))
  } else {
    chosen = copy @sounds[rng.below(@sounds.size)].name
    if rng.below(2) == 0 { @trim(chosen) } else { @drop(chosen) }
  }
}

// The name, place and samples of each sound but one.
fn Keyboard.all_but(self, name: Str) -> List<(Text, Text?, List<u8>)> {
  var others = List<(Text, Text?, List<u8>)>()
  for sound in @sounds {
    if sound.name != name and @samples(sound.name) is some(samples) {
      others.push((sound.name, @place(sound.name), copy samples))
    }
  }

  others
}

test "a take that fits any free block is kept whole, and holds no more than it needs" (seed: u64) {
  var keyboard = Keyboard.played_in(seed)
  (free_bytes, largest) = (keyboard.allocator.free_bytes, keyboard.allocator.largest_free())
  others = keyboard.all_but("take")
  voice = sawtooth(each(0, largest / 3, largest), 307)
  _ = keyboard.record_in(each(Way.all), voice)

  expect keyboard.all_but("take") == others
  if free_bytes == 0 {
    expect keyboard.place("take") is none
  } else {
    expect keyboard.plays("take", voice)
    expect keyboard.allocator.free_bytes == free_bytes - max(voice.size, 1).round_up(256)
  }
}

test "nothing that happens meanwhile cuts short a take that had room when it began" (seed: u64) {
  var keyboard = Keyboard.played_in(seed), rng = random.new(~seed)
  voice = sawtooth(keyboard.allocator.largest_free(), 307)
  keyboard.record_while(voice, (edit busy, number) => busy.act_at_random(edit rng, "hit {number}"))
  expect voice.is_empty() or keyboard.plays("take", voice)
}

// 512 KiB with the first 450,560 bytes free, of which the largest block has 262,144.
fn Keyboard.with_long_gap() -> Keyboard {
  var keyboard = Keyboard.new(512 << 10), gap = keyboard.allocator.allocate(1)
  keyboard.allocator.resize(edit gap, 450_560)
  keyboard.load("kick", sawtooth(8192, 800))
  keyboard.allocator.free(gap)
  keyboard.load("bass", sawtooth(65_536, 400))
  keyboard
}

test "a take begins with the largest free block, and not with all of its reach" {
  var keyboard = Keyboard.with_long_gap(), twin = Keyboard.with_long_gap()
  expect keyboard.record_in(:demo, []).starts_with("record take: a block of 262144 bytes at 0\n")
  expect Take.begin(edit twin.allocator) is some(voice)
    and (voice.block.size, voice.block.offset) == (262_144, 0)
}

test "a load can land in a take's reach, and the take then stops there" {
  var keyboard = Keyboard.with_long_gap()
  (played, strings) = (sawtooth(441_000, 307), sawtooth(100_000, 100))
  var voice = try Take.begin(edit keyboard.allocator)
  expect (voice.block.size, voice.block.offset) == (262_144, 0)
  expect keyboard.allocator.reach(voice.block) == 450_560

  keyboard.load("strings", strings)
  expect keyboard.place("strings") == "131072 bytes at 262144"
  expect not voice.add(edit keyboard.allocator, edit keyboard.memory, played)
  voice.end(edit keyboard.allocator)
  keyboard.keep("take", voice)
  expect keyboard.plays("take", played[..262_144]) and keyboard.plays("strings", strings)
}

test "a take goes on to the last byte of its reach, and only then says that it stopped" {
  var keyboard = Keyboard.with_long_gap()
  others = keyboard.all_but("take")
  (played, kept, size) =
    each((441_000, 441_000, 441_088), (450_560, 450_560, 450_560), (500_000, 450_560, 450_560))

  voice = sawtooth(played, 307)
  told = keyboard.record_in(each(Way.all), voice)

  expect keyboard.place("take") == "{size} bytes at 0"
  expect keyboard.plays("take", voice[..kept])
  expect told.contains("stop take") == (played == 500_000)
  expect keyboard.all_but("take") == others
}

// The distance from a sound to the next, or to the end of the memory, without asking the allocator.
fn Keyboard.gap_at(self, name: Str) -> Size {
  sound = @sounds[@find(name) else panic("there's no such sound")]
  starts = @sounds.map(other => other.block.offset).filter(start => start > sound.block.offset)
  (starts.min() else @memory.size) - sound.block.offset
}

// A memory of eight equal parts, with a sound in each whose bit is set.
fn Keyboard.in_pattern(pattern: Int, part_size: Size) -> Keyboard {
  var keyboard = Keyboard.new(8 * part_size)
  for number in 0..8 {
    keyboard.load("sound {number}", sawtooth(part_size, 50 + number))
  }

  for number in 0..8 {
    if (pattern >> number) & 1 == 0 { keyboard.drop("sound {number}") }
  }

  keyboard
}

// Records takes that end around the end of their reach, each on a new keyboard.
fn check_long_takes(set_up: fn() -> Keyboard fails buddy.BadCapacity) {
  var trial = set_up()
  if trial.allocator.free_bytes == 0 { return }
  way = each(Way.all)
  _ = trial.record_in(way, [])
  (reach, others) = (trial.gap_at("take"), trial.all_but("take"))
  voice = sawtooth(reach + 5000, 307)

  for length in [reach - 1, reach, reach + 1, voice.size] {
    var keyboard = set_up()
    told = keyboard.record_in(way, voice[..length])
    expect keyboard.plays("take", voice[..min(length, reach)])
    expect told.count("stop take") == if length > reach { 1 } else { 0 }
    expect keyboard.all_but("take") == others
  }
}

test "in any memory, a take keeps every byte up to its reach, and changes no other sound" (
  seed: u64,
) {
  check_long_takes(() => Keyboard.played_in(seed))
}

test "a take fills its reach in every pattern of eight used or free parts" {
  pattern = each(0..256)
  check_long_takes(() => Keyboard.in_pattern(pattern, 1024))
}

test "a take fills the reach that it's left, and harms no sound that comes meanwhile" (seed: u64) {
  var keyboard = Keyboard.played_in(seed), rng = random.new(~seed)
  if keyboard.allocator.free_bytes == 0 { return }
  var others = keyboard.all_but("take")
  voice = sawtooth(keyboard.memory.size + 1, 307)
  keyboard.record_while(voice, (edit busy, number) => {
    expect busy.all_but("take") == others
    busy.act_at_random(edit rng, "hit {number}")
    others = busy.all_but("take")
  })

  expect keyboard.plays("take", voice[..keyboard.gap_at("take")])
  expect keyboard.all_but("take") == others
}

test "a take that has grown once grows again into a sound that's dropped meanwhile" {
  var keyboard = Keyboard.with_long_gap()
  voice = sawtooth(500_000, 307)
  keyboard.record_while(voice, (edit busy, number) => if number == 100 { busy.drop("kick") })
  expect keyboard.plays("take", voice[..450_560 + 8192])
}

// Gives a pad a new sound under the same name, and returns what the player was told.
fn Keyboard.change_in(edit self, way: Way, name: Str, samples: [u8]) -> Text {
  var stdout = FakeStdout.new()
  with Console = edit stdout {
    match way {
      :readme => {
        index = @find(name) else panic("there's no such pad")
        edit pad = @sounds[index]
        if pads.change_pad(edit @allocator, edit @memory, edit pad.block, samples) {
          pad.length = samples.size
        }
      }
      :demo => @swap(name, name, samples)
    }
  }

  stdout.out.utf8_lossy()
}

// 1 MiB with drums in one half, and in the other a trimmed pad that has a hit in its tail.
fn Keyboard.with_trimmed_pad() -> Keyboard {
  var keyboard = Keyboard.new(1 << 20)
  keyboard.load("pad", sawtooth(441_000, 100))
  keyboard.load("drums", sawtooth(352_800, 400))
  keyboard.trim("pad")
  keyboard.load("hit", sawtooth(12_000, 220))
  expect keyboard.place("hit") == "16384 bytes at 442368"
  keyboard
}

test "a pad gets a sound that a swap or its own block can hold" {
  var keyboard = Keyboard.with_trimmed_pad()
  others = keyboard.all_but("pad")
  (length, size) = each((300_000, 300_032), (442_368, 442_368), (200_000, 262_144))
  choir = sawtooth(length, 307)
  _ = keyboard.change_in(each(Way.all), "pad", choir)

  expect keyboard.place("pad") == "{size} bytes at 0"
  expect keyboard.plays("pad", choir)
  expect keyboard.all_but("pad") == others
}

test "a pad that's refused keeps its sound, and the player is told the most that would have fit" {
  var keyboard = Keyboard.with_trimmed_pad()
  told = keyboard.change_in(each(Way.all), "pad", sawtooth(442_369, 307))

  expect told == "keep pad: no room for 442369 bytes, but 442368 would have fit\n"
  expect keyboard.place("pad") == "441088 bytes at 0"
  expect keyboard.plays("pad", sawtooth(441_000, 100))
}

test "a pad that can't grow is told what a swap could have, and can then have it" {
  var keyboard = Keyboard.new(4096)
  (way, hit) = (each(Way.all), sawtooth(256, 220))
  keyboard.load("pad", sawtooth(256, 100))
  keyboard.load("hit", hit)
  told = keyboard.change_in(way, "pad", sawtooth(2049, 307))
  expect told == "keep pad: no room for 2049 bytes, but 2048 would have fit\n"
  expect keyboard.place("pad") == "256 bytes at 0"

  _ = keyboard.change_in(way, "pad", sawtooth(2048, 307))
  expect keyboard.place("pad") == "2048 bytes at 2048" and keyboard.plays("hit", hit)
}

// Offers a pad sounds around the size of each kind of room, each on a new keyboard.
fn check_pad_changes(name: Str, set_up: fn() -> Keyboard fails buddy.BadCapacity) {
  way = each(Way.all)
  var trial = set_up()
  (gap, before, others) = (trial.gap_at(name), trial.all_but(""), trial.all_but(name))
  trial.drop(name)
  largest = trial.allocator.largest_free()
  most = max(gap, largest)
  choir = sawtooth(most + 1, 307)

  for length in [0, gap, gap + 1, largest, largest + 1] {
    var keyboard = set_up()
    told = keyboard.change_in(way, name, choir[..length])
    if length <= most {
      expect keyboard.plays(name, choir[..length]) and not told.contains("keep")
      expect keyboard.all_but(name) == others
    } else {
      expect told.words().has("{most}")
      expect keyboard.all_but("") == before
    }
  }
}

test "in any memory, a pad keeps its old sound just when the new one can't fit" (seed: u64) {
  if Keyboard.played_in(seed).sounds.first() is some(pad) {
    check_pad_changes(pad.name, () => Keyboard.played_in(seed))
  }
}

test "each pad gets all that fits in every pattern of eight used or free parts" {
  (pattern, number) = (each(0..256), each(0..8))
  if (pattern >> number) & 1 == 1 {
    check_pad_changes("sound {number}", () => Keyboard.in_pattern(pattern, 256))
  }
}
