import ./event_ranges { EventRange }
import ./interpreter { keep_passing }
import ./plans { Plan }
import ./selections { Condition }
import ./tests/helpers/by_hand { blank, with_ints }
import ./tests/helpers/slow_masks { mask_where }

const first_event = EventRange { first: 0, end: 1 }

// Tries 65 copies of a particle, so that both the vector code and its tail see it.
pub fn passes(condition: Condition, px: F32, py: F32, pz: F32) -> Bool {
  columns = Columns {
    ..blank([0, 65], List.filled(65, -1)),
    px: List.filled(65, px),
    py: List.filled(65, py),
    pz: List.filled(65, pz),
  }

  var mask = Mask(0, 65)
  keep_passing(Plan(condition), columns, first_event, edit mask)
  count = mask.count()
  expect count == 0 or count == 65
  count == 65
}

test "a value on the limit passes, and NaN never does" {
  expect passes(:at_least(:pt, 5.0), 3.0, -4.0, 9.0) and passes(:at_most(:pt, 5.0), 3.0, -4.0, 9.0)
  expect not passes(:at_least(:pt, 5.001), 3.0, -4.0, 9.0)
  expect not passes(:at_most(:pt, 4.999), 3.0, -4.0, 9.0)
  expect not passes(:at_least(:px, -F32.infinity()), F32.nan(), 0.0, 0.0)
  expect not passes(:at_most(:px, F32.infinity()), F32.nan(), 0.0, 0.0)
}

test "each value of a list of any length is matched" {
  size = each(0..300)
  ids = List.filled_by(900, row => i32(row))
  columns = with_ints(blank([0, 900], List.filled(900, -1)), "id", ids)
  list = List.filled_by(size, at => i32(at * 3 + 1))
  var listed = Mask(0, 900), unlisted = Mask(0, 900)
  keep_passing(Plan(:one_of("id", list)), columns, first_event, edit listed)
  keep_passing(Plan(:none_of("id", list)), columns, first_event, edit unlisted)
  expect listed == mask_where(0, 900, row => list.has(i32(row)))
  expect unlisted == mask_where(0, 900, row => not list.has(i32(row)))
}
