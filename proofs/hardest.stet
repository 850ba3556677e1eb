part of hardest

spec fn count_below(values: [Int], bound: Int) -> Int { values.count(value => value < bound) }

proof fn hardness_is_in_order(pt: F32, particle: groups.Count, other_pt: F32, other: groups.Count) {
  require not pt < 0.0, not other_pt < 0.0
  claim -2 * positions <= hardness(pt, particle) < exempt
  claim (hardness(pt, particle) < hardness(other_pt, other))
    == model.is_softer_by(pt, particle, other_pt, other)
}

spec fn pt_of(px: [F32], py: [F32], particle: Int) -> F32 {
  opaque

  claim not result < 0.0

  kinematics.pt(px.get(particle) else 0.0, py.get(particle) else 0.0)
}

// Whether `other` is removable, and softer than a particle of the same event.
spec fn goes_before(px: [F32], py: [F32], removable: [Bool], other: Int, particle: Int) -> Bool {
  removable.get(other) == true
    and model.is_softer_by(pt_of(px, py, other), other, pt_of(px, py, particle), particle)
}

spec fn count_softer(px: [F32], py: [F32], removable: [Bool], particle: Int) -> Int {
  those(0, removable.size, other => goes_before(px, py, removable, other, particle)).size
}

proof fn count_by_position(values: [Int], bound: Int, passes: fn(Int) -> Bool) {
  require every at, value in values { passes(at) == (value < bound) }
  decreases values.size
  claim count_below(values, bound) == those(0, values.size, passes).size

  if values.size > 0 { count_by_position(values[..values.size - 1], bound, passes) }
}

proof fn hardnesses_count_alike(px: [F32], py: [F32], removable: [Bool], hardnesses: [Int]) {
  require hardnesses.size == removable.size < positions
  require every particle, own in hardnesses {
    own == if removable[particle] { hardness(pt_of(px, py, particle), particle) } else { exempt }
  }

  claim every particle, own in hardnesses {
    -2 * positions <= own <= exempt and removable[particle] == (own != exempt)
  }

  claim every particle, own in hardnesses {
    if removable[particle] {
      count_below(hardnesses, own) == count_softer(px, py, removable, particle)
    }
  } by {
    // Comparing two hardnesses is the model's comparison of pt and position.
    prove every other, value in hardnesses {
      goes_before(px, py, removable, other, particle) == (value < own)
    } by {
      // This is why one number can stand for both.
      hardness_is_in_order(pt_of(px, py, other), other, pt_of(px, py, particle), particle)
    }

    count_by_position(hardnesses, own, other => goes_before(px, py, removable, other, particle))
  }
}

// Counting within an event's own slices gives the model's counts.
proof fn softer_by_row(
  input: Columns,
  selection: Selection,
  start: Int,
  end: Int,
  px: [F32],
  py: [F32],
  removable: [Bool],
) {
  require events.has_equal_sizes(input), 0 <= start <= end <= input.parent.size
  require identical(px, input.px[start..end]), identical(py, input.py[start..end])
  require removable.size == end - start
  require every particle, flag in removable {
    flag == model.is_removable(input, selection, start + particle)
  }

  claim every row in start..end {
    model.count_softer(input, selection, start, end, row)
      == count_softer(px, py, removable, row - start)
  } by {
    prove every each in start..end {
      identical(model.pt_at(input, each), pt_of(px, py, each - start))
    }

    numbering.those_shift(
      end - start,
      start,
      other => goes_before(px, py, removable, other, row - start),
      other => model.is_removable(input, selection, other) and model.is_softer(input, other, row),
    )
  }
}

proof fn size_by_mask(
  mask: Mask,
  input: Columns,
  selection: Selection,
  range: EventRange,
  event: Int,
) {
  require mask.is_for(input, range), has_uncut_rows(mask, input, selection, range)
  require range.first <= event < range.end

  spec (from, to) = (input.start_of(event), input.start_of(event + 1))
  claim mask.rows_in(mask.start, to).size
    == mask.rows_in(mask.start, from).size + model.size_after_cuts(input, selection, event)

  numbering.bounds_rise(input.offsets, input.parent.size)
  numbering.those_join(mask.start, from, to, row => mask.has(row))
  numbering.those_same(from, to, row => mask.has(row), row => model.is_uncut(input, selection, row))
}
