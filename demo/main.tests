import system { FakeLog, FakeStdout }

test "sounds are dropped and swapped, a take grows, and the drums play through it all" {
  var stdout = FakeStdout.new()
  code = with Console = edit stdout, Log = FakeLog.new() { main() }
  expect code == 0
  expect stdout.out.utf8_lossy() == """
    load drums: a block of 524288 bytes at 0
    load kick: a block of 16384 bytes at 524288
    load snare: a block of 8192 bytes at 540672
    skip strings: no room for 441000 bytes: the largest free block has 262144
    drop kick: the largest free block has 262144 bytes
    drop snare: the largest free block has 524288 bytes
    load strings: a block of 524288 bytes at 524288
    swap strings for choir: a block of 524288 bytes at 524288
    keep choir: no room to swap for 600000 bytes: the new block can have at most 524288
    trim drums: a block of 353024 bytes
    record voice at 360448: there's room for 163840 bytes
    grow voice: a block of 65536 bytes
    grow voice: a block of 98304 bytes
    grow voice: a block of 131072 bytes
    trim voice: a block of 100096 bytes
    drop voice: the largest free block has 131072 bytes
    the drums never changed
    drop drums: the largest free block has 524288 bytes
    drop choir: the largest free block has 1048576 bytes

    """
}

test "a take that runs out of room keeps what it has, and leaves the next sound alone" {
  var keyboard = Keyboard.new(1 << 18)
  (drums, strings, voice) = (sawtooth(1 << 16, 400), sawtooth(1 << 17, 100), sawtooth(99_000, 300))
  keyboard.load("drums", drums)
  keyboard.load("strings", strings)
  keyboard.record("voice", voice)

  expect keyboard.samples("voice") is some(kept) and kept == voice[..1 << 16]
  expect keyboard.samples("strings") is some(playing) and playing == strings
}

test "a swap puts the new sound in memory, and one that's refused keeps the old sound" {
  var keyboard = Keyboard.new(1 << 18)
  (drums, strings, choir) = (sawtooth(1 << 16, 400), sawtooth(1 << 17, 100), sawtooth(9000, 150))
  keyboard.load("drums", drums)
  keyboard.load("strings", strings)
  keyboard.swap("strings", "choir", choir)
  keyboard.swap("choir", "organ", sawtooth(200_000, 50))

  expect keyboard.samples("strings") is none and keyboard.samples("organ") is none
  expect keyboard.samples("choir") is some(kept) and kept == choir
  expect keyboard.samples("drums") is some(playing) and playing == drums
}
