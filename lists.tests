test "every part of a list holds a block" (extra: u32) {
  size = each(max_short_size, 16 * max_part_size) + 1 + Int(extra)
  part_size = part_size_for(size)
  expect part_size >= block_size and not (0 < size % part_size < block_size)
}
