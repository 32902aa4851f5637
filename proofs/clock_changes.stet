// Lemmas about the caller's table, and the clock that its jumps describe.

part of localtime

proof fn one_more_change(
  first_offset: Int,
  earlier: [Change],
  change: Change,
  moment: Int,
  offset: Int,
) {
  require table_gives(first_offset, earlier, moment, offset)
  require every other in earlier { other.at <= change.at }

  spec now = if change.at.micros() <= moment { change.offset_seconds } else { offset }
  claim if now == offset or every other in earlier { other.at < change.at } {
    table_gives(first_offset, earlier + [change], moment, now)
  }
}

proof fn order_is_ignored(first_offset: Int, a: [Change], b: [Change], moment: Int, offset: Int) {
  require every change in a { b.has(change) }, every change in b { a.has(change) }
  require table_gives(first_offset, a, moment, offset)
  claim table_gives(first_offset, b, moment, offset)
}
