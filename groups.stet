// Works on groups of 16 rows, which are one vector with AVX-512, and two with AVX2.

import masks { Lane16 }
import cpu/filters
import ./numbering { those }

pub const size = 16

// How many rows ahead to prefetch. The processor's own prefetcher stops at the end of each page.
pub const rows_ahead = 1024

// A number of rows in an event or a block.
pub type Count = Int where 0 <= it < 1 << 31

// Returns the group that begins at `start`. Lanes beyond the column's end repeat the first lane.
pub inline fn load<T: Plain>(column: [T], start: Size) -> [T; size] {
  require start < column.size
  claim every lane in 0..size {
    identical(result[lane], column[if start + lane < column.size { start + lane } else { start }])
  }

  if start + size > column.size { return load_last(column[start..]) }
  var group = [column[start]; size]
  for lane in 0..size { group[lane] = column[start + lane] }
  group
}

fn load_last<T: Plain>(rest: [T]) -> [T; size] {
  var group = [rest[0]; size]
  group[..rest.size].copy_from(rest)
  group
}

// Stores a group from `start` on, apart from any lanes beyond the column's end.
pub inline fn store<T: Plain>(edit column: [T], start: Size, group: [T; size]) {
  claim every row in 0..column.size {
    identical(
      column[row],
      if start <= row < start + size { group[row - start] } else { (old column)[row] },
    )
  }

  if start + size <= column.size {
    for lane in 0..size { column[start + lane] = group[lane] }
  } else {
    store_last(edit column[start..], group)
  }
}

fn store_last<T: Plain>(edit rest: [T], group: [T; size]) { rest.copy_from(group[..rest.size]) }

pub inline fn counting_from(first: u32) -> [u32; size] {
  require first <= 1 << 31
  claim every lane in 0..size { result[lane] == first + lane }

  var numbers = [first; size]
  for lane in 0..size { numbers[lane] = first + u32(lane) }
  numbers
}

// A bit for each lane that's in use, when `rows` are left.
pub inline fn used_lanes(rows: Size) -> u16 {
  claim every lane in 0..size { has_bit(result, lane) == (lane < rows) }

  if rows >= size { 0xffff } else { (u16(1) << rows) - 1 }
}

// Appends the lanes whose bits are set in `chosen`. The list grows unless it has room for a group.
pub inline fn append<T: Plain>(edit target: List<T>, group: [T; size], chosen: u16) {
  claim target.size == old target.size + lanes_of(chosen).size
  claim every at in 0..old target.size { identical(target[at], (old target)[at]) }
  claim every at, lane in lanes_of(chosen) { identical(target[old target.size + at], group[lane]) }

  new_size = target.size + chosen.count_ones()
  target.extend(pack(group, chosen))
  target.truncate(new_size)
}

// Moves the chosen lanes to the front, with one shuffle.
pub inline fn pack<T: Plain>(group: [T; size], chosen: u16) -> [T; size] {
  claim every at, lane in lanes_of(chosen) { identical(result[at], group[lane]) }

  order = filters.compress_indexes<size>(chosen)
  var packed = group

  // The mask changes no index. It tells the compiler that this is a shuffle.
  for lane in 0..size { packed[lane] = group[Int(order[lane] & (size - 1))] }
  packed
}

// How many of the lanes before this one have their bits set.
pub inline fn rank(bits: u16, lane: Lane16) -> u32 {
  claim result == lanes_below(bits, lane).size

  // The last mask changes no count. It tells the compiler that the count is a lane's number.
  u32((u32(bits) & ((u32(1) << lane) - 1)).count_ones()) & (size - 1)
}

// The lanes whose bits are set, in order.
pub spec fn lanes_of(bits: u16) -> [Int] {
  claim result.size == bits.count_ones()

  lanes_below(bits, size)
}

pub spec fn lanes_below(bits: u16, end: Int) -> [Int] { those(0, end, lane => has_bit(bits, lane)) }

pub proof fn lane_is_listed(bits: u16, lane: Int) {
  require 0 <= lane < size, has_bit(bits, lane)
  claim lanes_of(bits).get(lanes_below(bits, lane).size) == lane

  numbering.those_rank(0, lane, size, each => has_bit(bits, each))
}

// If `bits` has the results of a test for the numbers first..end, its lanes continue their list.
pub proof fn next_group(from: Int, first: Int, end: Int, bits: u16, passes: fn(Int) -> Bool) {
  require from <= first <= end <= first + size
  require every lane in 0..size {
    has_bit(bits, lane) == (first + lane < end and passes(first + lane))
  }

  spec before = those(from, first, passes)
  spec after = those(from, end, passes)
  claim after.size == before.size + lanes_of(bits).size and before.is_prefix_of(after)
  claim every at, lane in lanes_of(bits) { after[before.size + at] == first + lane }

  numbering.those_join(from, first, end, passes)
  numbering.those_shift(end - first, first, lane => has_bit(bits, lane), passes)
  numbering.those_join(0, end - first, size, lane => has_bit(bits, lane))
  numbering.those_none(end - first, size, lane => has_bit(bits, lane))
}

// It also says how many pass before each of them.
pub proof fn ranks_in_group(from: Int, first: Int, end: Int, bits: u16, passes: fn(Int) -> Bool) {
  require from <= first <= end <= first + size
  require every lane in 0..end - first { has_bit(bits, lane) == passes(first + lane) }
  claim every lane in 0..end - first {
    those(from, first + lane, passes).size
      == those(from, first, passes).size + lanes_below(bits, lane).size
  }
}
