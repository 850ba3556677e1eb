test "a group that passes the column's end repeats its first lane" {
  column = List.filled_by(20, row => i32(row))
  expect load(column, 4)[..] == column[4..]
  expect load(column, 18)[..] == column[18..] + List.filled(14, 18)
}

test used_lanes {
  0  => 0
  3  => 0b111
  16 => 0xffff
  99 => 0xffff
}

test "just the chosen lanes are appended" (keep: u16) {
  var target: List<u32> = [99]
  append(edit target, counting_from(0), keep)
  expect target[0] == 99
  expect target[1..] == counting_from(0).filter(lane => ((keep >> Int(lane)) & 1) == 1)
}

test "a store stops at the column's end" {
  var column = List.filled(20, u32(99))
  store(edit column, 1, counting_from(1))
  store(edit column, 18, counting_from(18))
  expect column == [99] + counting_from(1).list() + [99, 18, 19]
}

test "a lane's rank counts the set bits below it" (bits: u16, lane: Lane16) {
  expect Int(rank(bits, lane)) == List.filled_by(lane, below => Int((bits >> below) & 1)).sum()
}
