// A plain sample of any size, for the checks of time and stack. Its events have 60 particles, with
// no parents and no energy or momentum, and the field "event" holds each particle's event number.

import parallel
import thinner { Columns }
import ./by_hand { blank, with_ints }

pub const event_size = 60

pub fn columns(event_count: Size) -> Columns {
  rows = event_count * event_size
  offsets = List.filled_by(event_count + 1, event => event * event_size)
  numbers = parallel.filled_by(rows, row => i32(row / event_size))
  with_ints(blank(offsets, List.filled(rows, thinner.no_parent)), "event", numbers)
}
