// Lemmas about the caller's table.

part of localtime

proof fn order_is_ignored(first_offset: Int, a: [Change], b: [Change], moment: Int, offset: Int) {
  require every change in a { b.has(change) }, every change in b { a.has(change) }
  require table_gives(first_offset, a, moment, offset)
  claim table_gives(first_offset, b, moment, offset)
}
