// Tests particles against a condition, with vector comparisons. Only the groups that a mask still
// has rows in are read.

part proofs/conditions

import masks
import cpu/simd512
import ./events { Columns, EventRange }
import ./families { is_for }
import ./groups
import ./model
import ./numbering
import ./plans { Plan, RowState, Saved, Step, Values }
import ./row_masks { Mask }
import ./selections { Quantity }

// Takes the rows that fail a plan's test out of a mask, which is for the events in `range`.
internal fn keep_passing(plan: Plan, columns: Columns, range: EventRange, edit mask: Mask) {
  proved require is_for(mask, columns, range), plan.suits(columns)
  claim mask.narrows(old mask, row => plan.passes(columns, row))
  claim never panics

  var saved = List<Mask>()
  for at, step in plan.steps {
    invariant are_for(mask, saved, columns, range)
    invariant every row: Int {
      state_of(mask, saved, columns, range, row)
        == state_of(old mask, [], columns, range, row).after_all(plan.steps[..at], columns, row)
    }

    prove every row: Int {
      state_of(mask, saved, columns, range, row).after(step, columns, row).is_sound
    } by {
      plans.first_steps_are_sound(
        state_of(old mask, [], columns, range, row),
        plan.steps,
        at + 1,
        columns,
        row,
      )
    }

    take_step(step, columns, range, edit mask, edit saved)
  }
}

fn take_step(
  step: Step,
  columns: Columns,
  range: EventRange,
  edit mask: Mask,
  edit saved: List<Mask>,
) {
  proved require are_for(mask, saved, columns, range)
  proved require every row: Int {
    state_of(mask, saved, columns, range, row).after(step, columns, row).is_sound
  }

  claim are_for(mask, saved, columns, range)
  claim every row: Int {
    state_of(mask, saved, columns, range, row)
      == state_of(old mask, old saved, columns, range, row).after(step, columns, row)
  }

  claim never panics

  proof numbering.bounds_rise(columns.offsets, columns.parent.size)
  prove state_of(mask, saved, columns, range, 0).after(step, columns, 0).is_sound
  match step {
    :keep_between(quantity, low, high) => keep_quantity(quantity, low, high, columns, edit mask)
    :keep_listed(name, values) => {
      var others = copy mask
      keep_unlisted(field(columns.ints, name), values, edit others)
      mask.remove_all(others)
    }
    :keep_unlisted(name, values) => keep_unlisted(field(columns.ints, name), values, edit mask)
    :keep_first_copies(name) =>
      families.keep_affirmed(:is_first_copy(field(columns.ints, name)), columns, range, edit mask)
    :keep_last_copies(name) =>
      families.keep_affirmed(:is_last_copy(field(columns.ints, name)), columns, range, edit mask)
    :save => saved.push(mask)
    :save_and_refill => {
      all_rows = Mask(columns.offsets[range.first], columns.offsets[range.end])
      saved.push(replace(edit mask, all_rows))
    }
    :subtract => {
      passing = restore(edit mask, edit saved)
      mask.remove_all(passing)
    }
    :keep_related(relation, _) => {
      passing = restore(edit mask, edit saved)
      families.keep_affirmed(:has_relative(relation, passing), columns, range, edit mask)
    }
  }
}

// Puts the last mask that was saved in this one's place, and returns this one.
fn restore(edit mask: Mask, edit saved: List<Mask>) -> Mask {
  replace(edit mask, saved.pop() else panic("a plan saves each mask that it goes back to"))
}

fn keep_quantity(quantity: Quantity, low: F32, high: F32, columns: Columns, edit mask: Mask) {
  proved require fits(columns, mask), if quantity is :field(name) { columns.floats.has(name) }
  claim mask.narrows(old mask, row => model.is_within(columns, row, quantity, low, high))
  claim never panics

  match quantity {
    :energy => keep_between(columns.energy, low, high, edit mask)
    :px => keep_between(columns.px, low, high, edit mask)
    :py => keep_between(columns.py, low, high, edit mask)
    :pz => keep_between(columns.pz, low, high, edit mask)
    :pt => keep_pt(columns.px, columns.py, low, high, edit mask)
    :abs_eta => {
      (least, most) = (squared_slope_at(low), squared_slope_at(high))
      keep_slope(columns.px, columns.py, columns.pz, least, most, edit mask)
    }
    :field(name) => keep_between(field(columns.floats, name), low, high, edit mask)
  }
}

// The square of pz / pt at a pseudorapidity, with the pseudorapidity's sign. Comparing by it saves
// a logarithm and a square root for each particle.
fn squared_slope_at(eta: F32) -> F64 {
  // The square overflows near 355, but a particle along the beam is beyond every finite limit.
  slope = F64(eta).sinh()
  if eta.is_finite() { min(slope * slope.abs(), F64.max_value()) } else { F64(eta) }
}

fn field<T: Plain>(fields: Map<Text, List<T>>, name: Str) -> [T] {
  fields.get(name) else panic("a selection is checked before it's used")
}

simd fn keep_between(column: [F32], low: F32, high: F32, edit mask: Mask) {
  proved require mask.fits(column.size)
  claim mask.narrows(old mask, row => column.get(row) is some(value) and low <= value <= high)
  claim never panics

  simd512.enable()
  mask.narrow(
    row => column.prefetch(row),
    row => {
      values = groups.load(column, row)
      masks.bitmask_x16(lane => is_between(values[lane], low, high))
    },
  )
}

simd fn keep_pt(px: [F32], py: [F32], low: F32, high: F32, edit mask: Mask) {
  require py.size == px.size
  proved require mask.fits(px.size)
  claim mask.narrows(old mask, row => 0 <= row < px.size and low <= pt(px[row], py[row]) <= high)
  claim never panics

  simd512.enable()
  mask.narrow(
    row => {
      px.prefetch(row)
      py.prefetch(row)
    },
    row => {
      (x, y) = (groups.load(px, row), groups.load(py, row))
      masks.bitmask_x16(lane => is_between(pt(x[lane], y[lane]), low, high))
    },
  )
}

simd fn keep_slope(px: [F32], py: [F32], pz: [F32], low: F64, high: F64, edit mask: Mask) {
  require py.size == px.size, pz.size == px.size
  proved require mask.fits(px.size)
  claim mask.narrows(
    old mask,
    row => 0 <= row < px.size and low <= squared_slope(px[row], py[row], pz[row]) <= high,
  )
  claim never panics

  simd512.enable()
  mask.narrow(
    row => {
      px.prefetch(row)
      py.prefetch(row)
      pz.prefetch(row)
    },
    row => {
      (x, y, z) = (groups.load(px, row), groups.load(py, row), groups.load(pz, row))
      slopes_between(x, y, z, low, high)
    },
  )
}

inline fn slopes_between(
  px: [F32; groups.size],
  py: [F32; groups.size],
  pz: [F32; groups.size],
  low: F64,
  high: F64,
) -> u16 {
  claim every lane in 0..groups.size {
    has_bit(result, lane) == (low <= squared_slope(px[lane], py[lane], pz[lane]) <= high)
  }

  // With AVX2, a mask that's made straight from the F64s converts them one lane at a time.
  var passes = [i32(0); groups.size]
  for lane in 0..groups.size {
    value = squared_slope(px[lane], py[lane], pz[lane])
    passes[lane] = if (value >= low) & (value <= high) { -1 } else { 0 }
  }

  masks.bitmask_x16(lane => passes[lane] < 0)
}

fn keep_unlisted(column: [i32], values: Values, edit mask: Mask) {
  proved require mask.fits(column.size)
  claim mask.narrows(old mask, row => column.get(row) is some(id) and not values.has(id))
  claim never panics

  match values {
    :few(list) => keep_outside_list(column, list, edit mask)
    :many(set) => keep_outside_set(column, set, edit mask)
  }
}

fn keep_outside_set(column: [i32], set: Set<i32>, edit mask: Mask) {
  proved require mask.fits(column.size)
  claim mask.narrows(old mask, row => column.get(row) is some(id) and not set.has(id))
  claim never panics

  mask.narrow(
    row => column.prefetch(row),
    row => {
      ids = groups.load(column, row)
      masks.bitmask_x16(lane => not set.has(ids[lane]))
    },
  )
}

// Takes the list four values at a time, which stay in registers.
simd fn keep_outside_list(column: [i32], list: [i32], edit mask: Mask) {
  proved require mask.fits(column.size)
  claim mask.narrows(old mask, row => column.get(row) is some(id) and not list.has(id))
  claim never panics

  simd512.enable()
  spec var done = 0
  for few in list.chunks(4) {
    invariant 0 <= done <= list.size and _rest.remaining().flat_map(part => part) == list[done..]
    invariant mask.narrows(
      old mask,
      row => column.get(row) is some(id) and not list[..done].has(id),
    )

    prove few == list[done..done + few.size]
    spec done += few.size
    var four = [few[0]; 4]
    four[..few.size].copy_from(few)
    [a, b, c, d] = four
    mask.narrow(
      row => column.prefetch(row),
      row => {
        ids = groups.load(column, row)
        masks.bitmask_x16(
          lane => (ids[lane] != a) & (ids[lane] != b) & (ids[lane] != c) & (ids[lane] != d)
        )
      },
    )
  }
}

internal inline fn pt(px: F32, py: F32) -> F32 { F32((square(px) + square(py)).sqrt()) }

inline fn squared_slope(px: F32, py: F32, pz: F32) -> F64 { square(pz) / (square(px) + square(py)) }

// In 32 bits, this would overflow above 2e19, and lose digits below 1e-19.
inline fn square(momentum: F32) -> F64 { F64(momentum) * F64(momentum) }

inline fn is_between(value: F32, low: F32, high: F32) -> Bool { (value >= low) & (value <= high) }

// Each of a mask's rows has a value in every field.
spec fn fits(columns: Columns, mask: Mask) -> Bool {
  events.has_equal_sizes(columns) and mask.fits(columns.parent.size)
}
