// Short ways for a test to get a result, and to read it.

import thinner { Condition, Events, Selection, Thinned }

pub fn cut_by(input: Events, take cut: Condition) -> Thinned {
  thinner.thin(input, Selection { cuts: [cut] })
}

pub fn int_field(events: Events, name: Str) -> [i32] {
  from events
  require events.columns.ints.has(name)

  events.columns.ints.get(name) else panic("the field is required")
}

// The row that each survivor had in the input, by the field "row".
pub fn survivors(thinned: Thinned) -> [i32] { int_field(thinned.events, "row") }

pub fn links(thinned: Thinned) -> [i32] { thinned.events.columns.parent }
