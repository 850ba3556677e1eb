// Terms for claims about some of the rows, lanes or events in a range. None of this is compiled.

// Those of the numbers from..to that pass a test, in order.
pub spec fn those(from: Int, to: Int, passes: fn(Int) -> Bool) -> [Int] {
  decreases to - from
  claim result.size <= max(to - from, 0)
  claim every number in result { from <= number < to and passes(number) }

  if to <= from { return [] }
  before = those(from, to - 1, passes)
  if passes(to - 1) { before + [to - 1] } else { before }
}

// Whether `values` is just these rows of a column, in this order. -0 differs from 0, but all
// NaNs count as one value.
pub spec fn are_values_at<T: Exact>(values: [T], column: [T], rows: [Int]) -> Bool {
  values.size == rows.size and every at, row in rows {
    0 <= row < column.size and identical(values[at], column[row])
  }
}

pub proof fn those_join(from: Int, middle: Int, to: Int, passes: fn(Int) -> Bool) {
  require from <= middle <= to
  decreases to - middle
  claim those(from, to, passes) == those(from, middle, passes) + those(middle, to, passes)

  if middle < to { those_join(from, middle, to - 1, passes) }
}

pub proof fn those_none(from: Int, to: Int, passes: fn(Int) -> Bool) {
  require every number in from..to { not passes(number) }
  claim those(from, to, passes).size == 0
}

pub proof fn those_all(from: Int, to: Int, passes: fn(Int) -> Bool) {
  require those(from, to, passes).size >= to - from
  decreases to - from
  claim every number in from..to { passes(number) }
  claim every at, number in those(from, to, passes) { number == from + at }

  if from < to { those_all(from, to - 1, passes) }
}

pub proof fn those_same(from: Int, to: Int, passes: fn(Int) -> Bool, other: fn(Int) -> Bool) {
  require every number in from..to { passes(number) == other(number) }
  decreases to - from
  claim those(from, to, passes) == those(from, to, other)

  if from < to { those_same(from, to - 1, passes, other) }
}

// Only the numbers low..high pass one test, and among them it agrees with another.
pub proof fn those_within(
  from: Int,
  low: Int,
  high: Int,
  to: Int,
  passes: fn(Int) -> Bool,
  other: fn(Int) -> Bool,
) {
  require from <= low <= high <= to
  require every number in from..to { passes(number) == (low <= number < high and other(number)) }
  claim those(from, to, passes) == those(low, high, other)
}

// If each number that passes a test passes just one of two others, the counts add up.
pub proof fn those_split(
  from: Int,
  to: Int,
  either: fn(Int) -> Bool,
  one: fn(Int) -> Bool,
  other: fn(Int) -> Bool,
) {
  require every number in from..to { Int(either(number)) == Int(one(number)) + Int(other(number)) }
  decreases to - from
  claim those(from, to, either).size == those(from, to, one).size + those(from, to, other).size

  if from < to { those_split(from, to - 1, either, one, other) }
}

// If each number that passes one test passes another, at least as many pass that, and more if any
// passes it alone.
pub proof fn those_fewer(from: Int, to: Int, narrow: fn(Int) -> Bool, wide: fn(Int) -> Bool) {
  require every number in from..to { wide(number) or not narrow(number) }
  decreases to - from
  claim those(from, to, narrow).size <= those(from, to, wide).size
  claim every number in from..to {
    if wide(number) and not narrow(number) {
      those(from, to, narrow).size < those(from, to, wide).size
    }
  }

  if from < to { those_fewer(from, to - 1, narrow, wide) }
}

// Moving a test along by `shift` moves the numbers that pass it.
pub proof fn those_shift(size: Int, shift: Int, passes: fn(Int) -> Bool, moved: fn(Int) -> Bool) {
  require every number in 0..size { passes(number) == moved(shift + number) }
  decreases size
  claim those(shift, shift + size, moved).size == those(0, size, passes).size
  claim every at, number in those(0, size, passes) {
    those(shift, shift + size, moved)[at] == shift + number
  }

  if size > 0 { those_shift(size - 1, shift, passes, moved) }
}

// A number that passes has as many before it in the list as pass below it.
pub proof fn those_rank(from: Int, number: Int, to: Int, passes: fn(Int) -> Bool) {
  require from <= number < to, passes(number)
  claim those(from, to, passes).get(those(from, number, passes).size) == number
}

// The list rises, and no number that it skips passes.
pub proof fn those_gaps(from: Int, to: Int, passes: fn(Int) -> Bool) {
  decreases to - from

  spec list = those(from, to, passes)
  claim every at in 0..list.size + 1 {
    low = if at == 0 { from } else { list[at - 1] + 1 }
    high = if at == list.size { max(from, to) } else { list[at] }
    low <= high and every number in low..high { not passes(number) }
  }

  if from < to { those_gaps(from, to - 1, passes) }
}

// Each range bounds[i]..bounds[i + 1] lies within some rows.
pub spec fn rise_within(bounds: [Int], rows: Int) -> Bool {
  every at in 1..bounds.size { 0 <= bounds[at - 1] <= bounds[at] <= rows }
}

pub proof fn bounds_rise(bounds: [Int], rows: Int) {
  require rise_within(bounds, rows)
  claim every later in 0..bounds.size {
    every earlier in 0..later { bounds[earlier] <= bounds[later] }
  }
}
