test "every part of a list holds a block" (extra: u32) {
  size = block_size + each(0, min_part_size - block_size, 16 * max_part_size) + Int(extra)
  part_size = part_size_for(size)
  expect part_size >= block_size and not (0 < size % part_size < block_size)
}
