// A set of rows, with one bit for each.

import masks

// Row r is bit r % 64 of word r / 64. The last word's spare bits are always 0.
pub type Mask { pub readonly size: Size, pub readonly words: List<u64> }

pub fn Mask.empty(size: Size) -> Mask { Mask { size, words: List.filled(size.ceil_div(64), 0) } }

pub fn Mask.full(size: Size) -> Mask {
  var words = List.filled(size.ceil_div(64), u64.max_value())
  if size % 64 != 0 { words[size / 64] = bits_below(size) }
  Mask { size, words }
}

// The rows that pass a test. In a `simd fn`, a simple test becomes vector comparisons.
pub inline fn Mask.of(size: Size, passes: fn(Int) -> Bool) -> Mask {
  var words = List.filled(size.ceil_div(64), u64(0))
  for word in 0..size / 64 {
    words[word] = masks.bitmask_x64(lane => passes(word * 64 + lane))
  }

  for row in size / 64 * 64..size { words[size / 64] |= u64(passes(row)) << (row % 64) }
  Mask { size, words }
}

pub inline fn Mask.has(self, row: Size) -> Bool { ((@words[row / 64] >> (row % 64)) & 1) != 0 }

pub simd fn Mask.count(self) -> Int { @words.sum(word => word.count_ones()) }

// How many of the rows start..end it has.
pub inline fn Mask.count_in(self, start: Size, end: Size) -> Int {
  require start <= end <= @size

  if start == end { return 0 }
  last = end - 1
  var count = (@words[last / 64] & bits_through(last)).count_ones()
  for word in @words[start / 64..last / 64] { count += word.count_ones() }
  count - (@words[start / 64] & bits_below(start)).count_ones()
}

pub fn Mask.remove_range(edit self, start: Size, end: Size) {
  require start <= end <= @size

  if start == end { return }
  last = end - 1
  var doomed = ~bits_below(start)
  for word in start / 64..last / 64 {
    @words[word] &= ~doomed
    doomed = u64.max_value()
  }

  @words[last / 64] &= ~(doomed & bits_through(last))
}

pub fn Mask.intersect(edit self, other: Mask) {
  require other.size == @size

  for index, word in other.words { @words[index] &= word }
}

pub fn Mask.add_all(edit self, other: Mask) {
  require other.size == @size

  for index, word in other.words { @words[index] |= word }
}

// In a row's word, the bits of the rows before it.
inline fn bits_below(row: Size) -> u64 { (u64(1) << (row % 64)) - 1 }

// The same, and the row's own bit.
inline fn bits_through(row: Size) -> u64 { u64.max_value() >> (63 - row % 64) }
