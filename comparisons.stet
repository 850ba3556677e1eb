// Compares a block's columns with thresholds and lists, by vector instructions. Each function takes
// the rows that fail out of a mask, and only reads the groups that the mask still has rows in.

import masks
import cpu/simd512
import ./events { Columns }
import ./groups
import ./kinematics { pt, squared_slope, squared_slope_at }
import ./model
import ./plans { Values }
import ./row_masks { Mask }
import ./selections { Quantity, field }

internal fn keep_between(
  quantity: Quantity,
  low: F32,
  high: F32,
  columns: Columns,
  edit mask: Mask,
) {
  proved require fits(columns, mask), if quantity is :field(name) { columns.floats.has(name) }
  claim mask.narrows(old mask, row => model.is_within(columns, row, quantity, low, high))
  claim never panics

  match quantity {
    :energy => keep_values_between(columns.energy, low, high, edit mask)
    :px => keep_values_between(columns.px, low, high, edit mask)
    :py => keep_values_between(columns.py, low, high, edit mask)
    :pz => keep_values_between(columns.pz, low, high, edit mask)
    :pt => keep_pt_between(columns.px, columns.py, low, high, edit mask)
    :abs_eta => {
      (least, most) = (squared_slope_at(low), squared_slope_at(high))
      keep_slope_between(columns.px, columns.py, columns.pz, least, most, edit mask)
    }
    :field(name) => keep_values_between(field(columns.floats, name), low, high, edit mask)
  }
}

simd fn keep_values_between(column: [F32], low: F32, high: F32, edit mask: Mask) {
  proved require mask.fits(column.size)
  claim mask.narrows(old mask, row => column.get(row) is some(value) and low <= value <= high)
  claim never panics

  simd512.enable()
  mask.narrow(
    row => column.prefetch(row),
    row => {
      values = groups.load(column, row)
      masks.bitmask_x16(lane => is_between(values[lane], low, high))
    },
  )
}

simd fn keep_pt_between(px: [F32], py: [F32], low: F32, high: F32, edit mask: Mask) {
  require py.size == px.size
  proved require mask.fits(px.size)
  claim mask.narrows(old mask, row => 0 <= row < px.size and low <= pt(px[row], py[row]) <= high)
  claim never panics

  simd512.enable()
  mask.narrow(
    row => {
      px.prefetch(row)
      py.prefetch(row)
    },
    row => {
      (x, y) = (groups.load(px, row), groups.load(py, row))
      masks.bitmask_x16(lane => is_between(pt(x[lane], y[lane]), low, high))
    },
  )
}

simd fn keep_slope_between(px: [F32], py: [F32], pz: [F32], low: F64, high: F64, edit mask: Mask) {
  require py.size == px.size, pz.size == px.size
  proved require mask.fits(px.size)
  claim mask.narrows(
    old mask,
    row => 0 <= row < px.size and low <= squared_slope(px[row], py[row], pz[row]) <= high,
  )
  claim never panics

  simd512.enable()
  mask.narrow(
    row => {
      px.prefetch(row)
      py.prefetch(row)
      pz.prefetch(row)
    },
    row => {
      (x, y, z) = (groups.load(px, row), groups.load(py, row), groups.load(pz, row))
      slopes_between(x, y, z, low, high)
    },
  )
}

inline fn slopes_between(
  px: [F32; groups.size],
  py: [F32; groups.size],
  pz: [F32; groups.size],
  low: F64,
  high: F64,
) -> u16 {
  claim every lane in 0..groups.size {
    has_bit(result, lane) == (low <= squared_slope(px[lane], py[lane], pz[lane]) <= high)
  }

  // With AVX2, a mask that's made straight from the F64s converts them one lane at a time.
  var passes = [i32(0); groups.size]
  for lane in 0..groups.size {
    value = squared_slope(px[lane], py[lane], pz[lane])
    passes[lane] = if (value >= low) & (value <= high) { -1 } else { 0 }
  }

  masks.bitmask_x16(lane => passes[lane] < 0)
}

internal fn keep_listed(column: [i32], values: Values, edit mask: Mask) {
  proved require mask.fits(column.size)
  claim mask.narrows(old mask, row => column.get(row) is some(id) and values.has(id))
  claim never panics

  var others = copy mask
  keep_unlisted(column, values, edit others)
  mask.remove_all(others)
}

internal fn keep_unlisted(column: [i32], values: Values, edit mask: Mask) {
  proved require mask.fits(column.size)
  claim mask.narrows(old mask, row => column.get(row) is some(id) and not values.has(id))
  claim never panics

  match values {
    :few(list) => keep_outside_list(column, list, edit mask)
    :many(set) => keep_outside_set(column, set, edit mask)
  }
}

fn keep_outside_set(column: [i32], set: Set<i32>, edit mask: Mask) {
  proved require mask.fits(column.size)
  claim mask.narrows(old mask, row => column.get(row) is some(id) and not set.has(id))
  claim never panics

  mask.narrow(
    row => column.prefetch(row),
    row => {
      ids = groups.load(column, row)
      masks.bitmask_x16(lane => not set.has(ids[lane]))
    },
  )
}

// Takes the list four values at a time, which stay in registers.
simd fn keep_outside_list(column: [i32], list: [i32], edit mask: Mask) {
  proved require mask.fits(column.size)
  claim mask.narrows(old mask, row => column.get(row) is some(id) and not list.has(id))
  claim never panics

  simd512.enable()
  spec var done = 0
  for few in list.chunks(4) {
    invariant 0 <= done <= list.size and _rest.remaining().flat_map(part => part) == list[done..]
    invariant mask.narrows(
      old mask,
      row => column.get(row) is some(id) and not list[..done].has(id),
    )

    prove few == list[done..done + few.size]
    spec done += few.size
    var four = [few[0]; 4]
    four[..few.size].copy_from(few)
    [a, b, c, d] = four
    mask.narrow(
      row => column.prefetch(row),
      row => {
        ids = groups.load(column, row)
        masks.bitmask_x16(
          lane => (ids[lane] != a) & (ids[lane] != b) & (ids[lane] != c) & (ids[lane] != d)
        )
      },
    )
  }
}

inline fn is_between(value: F32, low: F32, high: F32) -> Bool { (value >= low) & (value <= high) }

// Each of a mask's rows has a value in every field.
spec fn fits(columns: Columns, mask: Mask) -> Bool {
  events.has_equal_sizes(columns) and mask.fits(columns.parent.size)
}
