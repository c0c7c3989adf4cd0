test "two buddies flip the same bit" {
  var bits = PairBits.new(8)
  level = each(0..8)
  expect bits.flip(level, 0)
  expect not bits.flip(level, 1 << level)
}

test "every pair has a bit of its own, and no bit is spare" {
  var bits = PairBits.new(8)
  for level in 0..=8 {
    for pair in 0..max(128 >> level, 1) { expect bits.flip(level, pair << (level + 1)) }
  }

  expect bits.words == List.filled(4, u64.max_value())
}
