import system { FakeLog, FakeStdout }

test "sounds are dropped and swapped, a take grows, and the drums play through it all" {
  var stdout = FakeStdout.new()
  code = with Console = edit stdout, Log = FakeLog.new() { main() }
  expect code == 0
  expect stdout.out.utf8_lossy() == """
    load drums: a block of 524288 bytes at 0
    load kick: a block of 16384 bytes at 524288
    load snare: a block of 8192 bytes at 540672
    skip strings: no room for 441000 bytes: the largest free block has 262144
    drop kick: the largest free block has 262144 bytes
    drop snare: the largest free block has 524288 bytes
    load strings: a block of 524288 bytes at 524288
    swap strings for choir: a block of 524288 bytes at 524288
    keep choir: no room for 600000 bytes, but 524288 would have fit
    trim drums: a block of 353024 bytes
    trim choir: a block of 400128 bytes
    load clap: a block of 16384 bytes at 933888
    drop choir: the largest free block has 262144 bytes
    record voice: a block of 262144 bytes at 524288
    grow voice: a block of 409600 bytes
    trim voice: a block of 300032 bytes
    drop voice: the largest free block has 262144 bytes
    the drums never changed
    drop drums: the largest free block has 524288 bytes
    drop clap: the largest free block has 1048576 bytes

    """
}
