// A plain sample of any size, for the checks of time and stack. Its events have 60 particles, with
// no parents and no energy or momentum, and the field "event" holds each particle's event number.

import parallel
import thinner { Columns }

pub const event_size = 60

pub fn columns(event_count: Size) -> Columns {
  rows = event_count * event_size
  var ints = Map<Text, List<i32>>()
  ints["event"] = parallel.filled_by(rows, row => i32(row / event_size))
  Columns {
    offsets: List.filled_by(event_count + 1, event => event * event_size),
    parent: List.filled(rows, thinner.no_parent),
    energy: List.filled(rows, 0.0),
    px: List.filled(rows, 0.0),
    py: List.filled(rows, 0.0),
    pz: List.filled(rows, 0.0),
    ints,
  }
}
