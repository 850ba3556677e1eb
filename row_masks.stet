// A set of a block's rows, with one bit for each.

part proofs/row_masks

import masks
import cpu/simd512
import ./event_ranges { EventRange }
import ./events { Columns }
import ./groups
import ./numbering { those }

// How many groups ahead to prefetch.
const groups_ahead = 32

// The input's row `start + r` is bit r % 16 of bits[r / 16]. `start` is a multiple of 16, so that a
// group of a column is one cache line. The last group is spare, and has no rows.
pub type Mask { pub readonly start: Size, pub readonly bits: List<u16> }
  claim @start % groups.size == 0 and @bits.last() == 0 and @bits.size <= 1 << 31

pub spec fn Mask.has(self, row: Int) -> Bool {
  @start <= row < @end() and has_bit(@bits[(row - @start) / groups.size], row % groups.size)
}

// Those of the rows from..to that it has, in order.
pub spec fn Mask.rows_in(self, from: Int, to: Int) -> [Int] { those(from, to, row => @has(row)) }

pub spec fn Mask.rows(self) -> [Int] { @rows_in(@start, @end()) }

pub spec fn Mask.count_where(self, passes: fn(Int) -> Bool) -> Int {
  those(@start, @end(), row => @has(row) and passes(row)).size
}

pub spec fn Mask.end(self) -> Int { @start + @bits.size * groups.size }

pub spec fn Mask.has_range_of(self, other: Mask) -> Bool {
  @start == other.start and @bits.size == other.bits.size
}

// Whether it has just those of `other`'s rows that pass a test.
pub spec fn Mask.narrows(self, other: Mask, passes: fn(Int) -> Bool) -> Bool {
  @has_range_of(other) and every row: Int { @has(row) == (other.has(row) and passes(row)) }
}

pub spec fn Mask.lies_in(self, from: Int, to: Int) -> Bool {
  every row: Int {
    if @has(row) { from <= row < to }
  }
}

// Whether it has a bit for each of the rows from..to, as a new mask of them does, and no other
// rows.
pub spec fn Mask.spans(self, from: Int, to: Int) -> Bool {
  @start <= from < @start + groups.size
    and to + groups.size <= @end() < to + 2 * groups.size
    and @lies_in(from, to)
    and to - from < 1 << 31
}

// The events are valid, and it has a bit for each row of those in a range, and no other rows.
pub spec fn Mask.is_for(self, columns: Columns, range: EventRange) -> Bool {
  columns.are_valid()
    and range.first <= range.end < columns.offsets.size
    and @spans(columns.start_of(range.first), columns.start_of(range.end))
}

// Whether a column of this size has each of its rows, and the first row of each group but the
// spare.
pub spec fn Mask.fits(self, size: Int) -> Bool {
  @lies_in(0, size) and @end() < size + 2 * groups.size
}

// Has all of the rows from..to.
pub fn Mask.new(from: Size, to: Size) -> Mask {
  require from <= to, to - from < 1 << 31
  claim result.start <= from < result.start + groups.size
  claim to + groups.size <= result.end() < to + 2 * groups.size
  claim every row: Int { result.has(row) == (from <= row < to) }

  start = from - from % groups.size
  var bits: List<u16> = List.filled((to - start).ceil_div(groups.size) + 1, 0xffff)
  bits[(to - start) / groups.size] &= bits_below(to)
  bits[bits.size - 1] = 0
  var mask = Mask { start, bits }
  mask.remove_range(start, from)
  mask
}

// The bits of the 16 rows that begin at any row.
pub inline fn Mask.bits_from(self, row: Size) -> u16 {
  claim every lane in 0..groups.size { has_bit(result, lane) == @has(row + lane) }

  pair = @bits[@group_of(row)..@group_of(row) + 2]
  u16.wrap((u32(pair[0]) | (u32(pair[1]) << 16)) >> (row % groups.size))
}

// Whether it has each of the rows from..to.
pub simd fn Mask.flags(self, from: Size, to: Size) -> List<Bool> {
  require @start <= from <= to, to - @start <= (@bits.size - 1) * groups.size
  claim result.size == to - from and every at, flag in result { flag == @has(from + at) }
  claim never panics

  var flags = List<Bool>()
  flags.reserve_exact(to - from + groups.size)
  for first in from..to by groups.size {
    invariant flags.size == first - from and every at, flag in flags { flag == @has(from + at) }

    bits = @bits_from(first)
    var group = [false; groups.size]
    for lane in 0..groups.size { group[lane] = (bits & (u16(1) << lane)) != 0 }
    flags.extend(group)
  }

  flags.truncate(to - from)
  flags
}

pub simd fn Mask.count(self) -> Int {
  claim result == @rows().size

  proof counts_by_group(self, @bits.size)
  simd512.enable()
  @bits.sum(group => group.count_ones())
}

// For each of some rows, how many of the mask's come before it.
pub simd fn Mask.ranks(self, rows: [Int]) -> List<Int> {
  claim result.size == rows.size
  claim every at, row in rows { result[at] == @rows_in(@start, row).size }

  var total = 0
  before = @bits.map(group => {
    total += group.count_ones()
    total - group.count_ones()
  })

  prove every group, count in before { count == @bits[..group].sum(bits => bits.count_ones()) }
  prove every row in rows {
    if @start <= row < @end() {
      group = (row - @start) / groups.size
      @rows_in(@start, row).size
        == before[group] + (@bits[group] & bits_below(row % groups.size)).count_ones()
    }
  } by {
    counts_within_group(self, row)
  }

  rows.map(row => before[@group_of(row)] + (@bits[@group_of(row)] & bits_below(row)).count_ones())
}

pub fn Mask.remove_range(edit self, from: Size, to: Size) {
  require @start <= from <= to
  claim @has_range_of(old self)
  claim every row: Int {
    @has(row) == ((old self).has(row) and not (from <= row < to))
  }

  (first, last) = (@group_of(from), @group_of(to))
  (below, above) = (@bits[first] & bits_below(from), @bits[last] & ~bits_below(to))
  @bits[first..last + 1].fill(0)
  @bits[first] = below
  @bits[last] |= above
}

pub simd fn Mask.remove_all(edit self, other: Mask) {
  require other.start == @start, other.bits.size == @bits.size
  claim @has_range_of(old self)
  claim every row: Int { @has(row) == ((old self).has(row) and not other.has(row)) }

  for index, group in other.bits { @bits[index] &= ~group }
}

pub simd fn Mask.add_all(edit self, other: Mask) {
  require other.start == @start, other.bits.size == @bits.size
  claim @has_range_of(old self)
  claim every row: Int { @has(row) == ((old self).has(row) or other.has(row)) }

  for index, group in other.bits { @bits[index] |= group }
}

// Keeps just the rows whose flags are set. There's a flag for each of its bits.
pub simd fn Mask.keep_flagged(edit self, flags: [Bool]) {
  require flags.size == @bits.size * groups.size
  claim @narrows(old self, row => flags.get(row - @start) == true)

  simd512.enable()
  for index in 0..@bits.size {
    group = groups.load(flags, index * groups.size)
    @bits[index] &= masks.bitmask_x16(lane => group[lane])
  }
}

// Keeps just the rows that pass. Both closures are given the first row of a group.
pub inline fn Mask.narrow(edit self, prefetch: fn(Int), passes: fn(Size) -> u16) {
  claim @has_range_of(old self)
  claim every group, before in old @bits {
    @bits[group] == if before == 0 { 0 } else { before & passes(@start + group * groups.size) }
  }

  (start, route) = (@start, @route())
  edit bits = @bits[..]
  spec var visits = 0
  route.visit(start, prefetch, (group, row) => {
    invariant 0 <= visits <= route.size()
    invariant every at, before in old @bits {
      bits[at]
        == if before == 0 or at >= route.passed(visits) {
          before
        } else {
          before & passes(start + at * groups.size)
        }
    }

    prove group == route.group_at(visits)
    prove route.passed(visits) <= group and route.passed(visits + 1) == group + 1
    prove every at in route.passed(visits)..group { (old @bits)[at] == 0 }
    spec visits += 1
    bits[group] &= passes(row)
  })

  // The groups after the route's last have no rows.
  prove visits == route.size()
}

// The groups to visit, which include every one that has rows. A list of them skips the cache lines
// that aren't needed, with no branch to mispredict, and says which ones to prefetch.
pub type Route = first(Size) | listed(List<u32>)

pub simd fn Mask.route(self) -> Route {
  require @bits.size <= 1 << 31
  claim result.covers(@bits)

  simd512.enable()
  bits = @bits[..@bits.size - 1]
  busy_count = bits.count(group => group != 0)
  if busy_count >= bits.size - bits.size / 8 { return :first(bits.size) }

  var busy = List<u32>()
  busy.reserve_exact(busy_count + groups.size)
  for first in 0..bits.size by groups.size {
    invariant busy.size == those(0, min(first, bits.size), group => is_busy(@bits, group)).size
    invariant every at, listed in those(0, min(first, bits.size), group => is_busy(@bits, group)) {
      busy[at] == listed
    }

    some_bits = groups.load(bits, first)
    found = masks.bitmask_x16(lane => some_bits[lane] != 0) & groups.used_lanes(bits.size - first)
    proof groups.next_group(
      0,
      first,
      min(first + groups.size, bits.size),
      found,
      group => is_busy(@bits, group),
    )
    groups.append(edit busy, groups.counting_from(u32(first)), found)
  }

  proof busy_groups_cover(@bits, busy)
  :listed(busy)
}

// Calls `action` with the number and the first row of each group, in a mask that begins at `start`.
pub inline fn Route.visit(self, start: Size, prefetch: fn(Int), action: fn(Size, Size)) {
  match self {
    :first(count) => {
      for group in 0..count {
        prefetch(start + (group + groups_ahead) * groups.size)
        action(group, start + group * groups.size)
      }
    }
    :listed(busy) => {
      for group in busy.first_items(groups_ahead) { prefetch(start + Int(group) * groups.size) }
      for index, group in busy {
        if busy.get(index + groups_ahead) is some(later) {
          prefetch(start + Int(later) * groups.size)
        }

        action(group, start + Int(group) * groups.size)
      }
    }
  }
}

inline fn Mask.group_of(self, row: Size) -> Size { Size(row - @start) / groups.size }

// In a row's group, the bits of the rows before it.
inline fn bits_below(row: Size) -> u16 {
  claim every lane in 0..groups.size { has_bit(result, lane) == (lane < row % groups.size) }

  (u16(1) << (row % groups.size)) - 1
}
