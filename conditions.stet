// Tests a run of particles against a condition, with vector comparisons.

import ./events { Columns }
import ./row_masks { Mask }
import ./selections { Condition, Quantity }

// Returns the rows of start..end that pass, numbered from `start`.
pub fn passing(condition: Condition, columns: Columns, start: Size, end: Size) -> Mask {
  match condition {
    :at_least(quantity, low) => quantity_between(quantity, low, F32.infinity(), columns, start, end)
    :at_most(quantity, high) =>
      quantity_between(quantity, -F32.infinity(), high, columns, start, end)
    :one_of(name, values) => equal_to_any(field(columns.ints, name)[start..end], values)
    :none_of(name, values) => equal_to_none(field(columns.ints, name)[start..end], values)
    :all_of(parts) => passing_all(parts, columns, start, end)
    :any_of(parts) => passing_any(parts, columns, start, end)
  }
}

pub fn passing_any(conditions: [Condition], columns: Columns, start: Size, end: Size) -> Mask {
  var mask = Mask.empty(end - start)
  for condition in conditions { mask.add_all(passing(condition, columns, start, end)) }
  mask
}

fn passing_all(conditions: [Condition], columns: Columns, start: Size, end: Size) -> Mask {
  var mask = Mask.full(end - start)
  for condition in conditions { mask.intersect(passing(condition, columns, start, end)) }
  mask
}

fn quantity_between(
  quantity: Quantity,
  low: F32,
  high: F32,
  columns: Columns,
  start: Size,
  end: Size,
) -> Mask {
  px = columns.px[start..end]
  py = columns.py[start..end]
  pz = columns.pz[start..end]
  match quantity {
    :energy => between(columns.energy[start..end], low, high)
    :px => between(px, low, high)
    :py => between(py, low, high)
    :pz => between(pz, low, high)
    :pt => pt_between(px, py, low, high)
    :abs_eta => slope_between(px, py, pz, slope_at(low), slope_at(high))
    :field(name) => between(field(columns.floats, name)[start..end], low, high)
  }
}

// The value of pz / pt at a pseudorapidity. Comparing by it saves a logarithm for each particle.
fn slope_at(eta: F32) -> F32 {
  // sinh overflows near 89, but a particle along the beam is beyond every finite limit.
  if eta.is_finite() { min(eta.sinh(), F32.max_value()) } else { eta }
}

fn field<T: Plain>(fields: Map<Text, List<T>>, name: Str) -> [T] {
  fields.get(name) else panic("a selection is checked before it's used")
}

simd fn between(column: [F32], low: F32, high: F32) -> Mask {
  Mask.of(column.size, row => is_between(column[row], low, high))
}

simd fn pt_between(px: [F32], py: [F32], low: F32, high: F32) -> Mask {
  require py.size == px.size

  Mask.of(px.size, row => is_between(pt(px[row], py[row]), low, high))
}

simd fn slope_between(px: [F32], py: [F32], pz: [F32], low: F32, high: F32) -> Mask {
  require py.size == px.size, pz.size == px.size

  Mask.of(px.size, row => is_between(pz[row].abs() / pt(px[row], py[row]), low, high))
}

simd fn equal_to_any(column: [i32], values: [i32]) -> Mask {
  var mask = Mask.empty(column.size)
  for value in values {
    mask.add_all(Mask.of(column.size, row => column[row] == value))
  }

  mask
}

simd fn equal_to_none(column: [i32], values: [i32]) -> Mask {
  var mask = Mask.full(column.size)
  for value in values {
    mask.intersect(Mask.of(column.size, row => column[row] != value))
  }

  mask
}

inline fn pt(px: F32, py: F32) -> F32 { (px * px + py * py).sqrt() }

inline fn is_between(value: F32, low: F32, high: F32) -> Bool { (value >= low) & (value <= high) }
