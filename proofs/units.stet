// Blocks are measured in bytes, and the lists count them in levels and positions. These convert.

part of buddy

proof fn block_in_bytes(top: Level, level: Level, position: Position) {
  require is_block(top, level, position)
  claim size_at(level) == length_at(level) * smallest_block and size_at(level).is_power_of_two()
  claim position * smallest_block % size_at(level) == 0
  claim position * smallest_block + size_at(level) <= size_at(top)

  unfold is_block(top, level, position)
}

proof fn block_in_levels(top: Level, offset: Size, size: Size) {
  require smallest_block <= size <= size_at(top) and size.is_power_of_two()
  require offset < size_at(top) and offset % size == 0

  spec level = level_of(size)
  claim size == size_at(level) and size == length_at(level) * smallest_block
  claim offset % smallest_block == 0 by { cases level }
  claim is_block(top, level, offset / smallest_block) by { cases level }
}
