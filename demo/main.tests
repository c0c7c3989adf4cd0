import system { FakeLog, FakeStdout }

test "the strings fit once the hits are dropped, and the drums play through it all" {
  var stdout = FakeStdout.new()
  code = with Console = edit stdout, Log = FakeLog.new() { main() }
  expect code == 0
  expect stdout.out.utf8_lossy() == """
    load drums: a block of 524288 bytes at 0
    load kick: a block of 16384 bytes at 524288
    load snare: a block of 8192 bytes at 540672
    skip strings: no room for 441000 bytes: the largest free block has 262144
    drop kick: the largest free block has 262144 bytes
    drop snare: the largest free block has 524288 bytes
    load strings: a block of 524288 bytes at 524288
    the drums never changed
    drop drums: the largest free block has 524288 bytes
    drop strings: the largest free block has 1048576 bytes

    """
}
