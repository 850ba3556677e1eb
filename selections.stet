// What an analysis asks for.

import ./events { Columns }

// A number that each particle has. `pt` is the momentum across the beam, which runs along z, and
// `abs_eta` is the size of the pseudorapidity. `field` names one of Columns.floats.
pub type Quantity = energy | px | py | pz | pt | abs_eta | field(Text)

// A test that a particle passes or fails. A quantity that equals its limit passes, and one that's
// NaN fails. A Text names one of Columns.ints.
//
// A particle's family is read from the events as they were handed in, so a relative counts even if
// a cut removes it.
pub type Condition =
  | at_least(Quantity, F32)
  | at_most(Quantity, F32)
  | one_of(Text, List<i32>)
  | none_of(Text, List<i32>)
  | all_of(List<Condition>)
  | any_of(List<Condition>)
  | not(Condition)
  | child_of(Condition)       // It has a parent, which passes.
  | descends_from(Condition)  // Some ancestor passes, at any distance.
  | parent_of(Condition)      // One of its direct products passes.
  | ancestor_of(Condition)    // Some descendant passes, at any distance.
  | first_copy(Text)          // It has no parent, or its parent has another value in that field.
  | last_copy(Text)           // None of its direct products has its own value in that field.

pub data Selection {
  // A particle is removed by the first of these that it fails.
  cuts: List<Condition> = [],

  // A particle that passes any of these is marked for retention, and neither a cut nor the limit
  // removes it.
  retain: List<Condition> = [],

  // An event that's left with fewer particles than this, after the limit, is dropped.
  min_particles: Size = 1,

  // If the cuts leave an event with more particles than this limit, the unmarked ones with the
  // least `pt` are removed, until this many are left or all are marked. A NaN goes before any
  // number, and of two equals, the later goes first.
  max_particles: Size? = none,
}

// How many conditions that hold others may lie inside one another. On each core, a level takes up
// to two masks, with a bit for each row of a block. That's 8 KB for an ordinary block, but an event
// that's larger is a block by itself, so with a million particles it's 250 KB.
pub const max_nesting = 10_000

// Why a selection can't be applied to some events.
pub type InvalidSelection =
  | no_float_field(Text)
  | no_int_field(Text)
  | limit_is_nan
  | nested_too_deeply

pub InvalidSelection is Shown {
  fn text(self) -> Text {
    match self {
      :no_float_field(name) => "the events have no float field named {name}"
      :no_int_field(name) => "the events have no integer field named {name}"
      :limit_is_nan => "a condition's limit is NaN"
      :nested_too_deeply =>
        "conditions are nested over {max_nesting} deep: list them in one all_of or any_of instead"
    }
  }
}

pub fn check(selection: Selection, columns: Columns) fails InvalidSelection {
  claim succeeds == selection.suits(columns)
  claim if fails InvalidSelection(fault) { selection.has_fault(fault, columns) }
  claim never panics
  claim terminates

  // A list of what's left takes the place of recursion, since a library has little stack.
  var todo = List<Unchecked>()
  add_all(edit todo, selection.retain, max_nesting)
  add_all(edit todo, selection.cuts, max_nesting)
  while todo.pop() is some(next) {
    decreases total_weight(todo)
    invariant all_are_valid(todo, columns) == selection.suits(columns)
    invariant every fault: InvalidSelection {
      if any_has_fault(todo, fault, columns) { selection.has_fault(fault, columns) }
    }

    check_outermost(next.condition, columns, next.levels, edit todo)
  }
}

// The column that a checked selection names.
internal fn field<T: Plain>(fields: Map<Text, List<T>>, name: Str) -> [T] {
  fields.get(name) else panic("a selection is checked before it's used")
}

// A condition that may have this many levels.
data Unchecked { condition: read Condition, levels: Size }

// Checks a condition apart from those inside it, which it adds to `todo`.
fn check_outermost(condition: Condition, columns: Columns, levels: Size, edit todo: List<Unchecked>)
    fails InvalidSelection {
  from condition

  claim (succeeds and all_are_valid(todo, columns))
    == (all_are_valid(old todo, columns)
      and condition.has_valid_terms(columns)
      and condition.nests_within(levels))
  claim if fails InvalidSelection(fault) { condition.has_fault(fault, columns, levels) }
  claim every fault: InvalidSelection {
    if any_has_fault(todo, fault, columns) {
      any_has_fault(old todo, fault, columns) or condition.has_fault(fault, columns, levels)
    }
  }

  claim total_weight(todo) < total_weight(old todo) + condition.weight()

  match condition {
    :at_least(quantity, limit) | :at_most(quantity, limit) => {
      // Nothing would pass, so a slip in working out a limit would silently empty the sample.
      if limit.is_nan() { fail :limit_is_nan }
      if quantity is :field(name) and not columns.floats.has(name) { fail :no_float_field(name) }
    }
    :one_of(name, _) | :none_of(name, _) | :first_copy(name) | :last_copy(name) => {
      if not columns.ints.has(name) { fail :no_int_field(name) }
    }
    :all_of(parts) | :any_of(parts) => {
      if levels == 0 { fail :nested_too_deeply }
      add_all(edit todo, parts, levels - 1)
    }
    :not(inner)
        | :child_of(inner)
        | :descends_from(inner)
        | :parent_of(inner)
        | :ancestor_of(inner) => {
      if levels == 0 { fail :nested_too_deeply }
      todo.push(Unchecked { condition: inner, levels: levels - 1 })
    }
  }
}

// The first goes on top, so that it's checked first.
fn add_all(edit todo: List<Unchecked>, conditions: [Condition], levels: Size) {
  from conditions

  for condition in reverse conditions { todo.push(Unchecked { condition, levels }) }
}

spec fn all_are_valid(todo: [Unchecked], columns: Columns) -> Bool {
  every each in todo {
    each.condition.has_valid_terms(columns) and each.condition.nests_within(each.levels)
  }
}

spec fn any_has_fault(todo: [Unchecked], fault: InvalidSelection, columns: Columns) -> Bool {
  any each in todo { each.condition.has_fault(fault, columns, each.levels) }
}

spec fn total_weight(todo: [Unchecked]) -> Int { todo.sum(each => each.condition.weight()) }

// How many conditions it's made of, counting itself.
pub spec fn Condition.weight(self) -> Int {
  claim result >= 1

  match self {
    :all_of(parts) | :any_of(parts) => 1 + parts.sum(part => part.weight())
    :not(inner)
      | :child_of(inner)
      | :descends_from(inner)
      | :parent_of(inner)
      | :ancestor_of(inner) => 1 + inner.weight()
    else => 1
  }
}

// Whether `thin` accepts it.
pub spec fn Selection.suits(self, columns: Columns) -> Bool {
  (every cut in @cuts { cut.suits(columns) }) and every mark in @retain { mark.suits(columns) }
}

// Whether `thin` accepts it as a cut or a mark.
pub spec fn Condition.suits(self, columns: Columns) -> Bool {
  @has_valid_terms(columns) and @nests_within(max_nesting)
}

spec fn Condition.nests_within(self, levels: Int) -> Bool {
  match self {
    :all_of(parts) | :any_of(parts) => levels > 0
      and every part in parts { part.nests_within(levels - 1) }
    :not(inner)
      | :child_of(inner)
      | :descends_from(inner)
      | :parent_of(inner)
      | :ancestor_of(inner) => levels > 0 and inner.nests_within(levels - 1)
    else => true
  }
}

// Whether each field that it names exists, and none of its thresholds is NaN.
internal spec fn Condition.has_valid_terms(self, columns: Columns) -> Bool {
  match self {
    :at_least(:field(name), limit) | :at_most(:field(name), limit) =>
      columns.floats.has(name) and not limit.is_nan()
    :at_least(_, limit) | :at_most(_, limit) => not limit.is_nan()
    :one_of(name, _) | :none_of(name, _) | :first_copy(name) | :last_copy(name) =>
      columns.ints.has(name)
    :all_of(parts) | :any_of(parts) => every part in parts { part.has_valid_terms(columns) }
    :not(inner)
      | :child_of(inner)
      | :descends_from(inner)
      | :parent_of(inner)
      | :ancestor_of(inner) => inner.has_valid_terms(columns)
  }
}

// Whether one of its conditions, at any depth, really has that fault.
pub spec fn Selection.has_fault(self, fault: InvalidSelection, columns: Columns) -> Bool {
  (any cut in @cuts { cut.has_fault(fault, columns, max_nesting) })
    or any mark in @retain { mark.has_fault(fault, columns, max_nesting) }
}

spec fn Condition.has_fault(self, fault: InvalidSelection, columns: Columns, levels: Int) -> Bool {
  match self {
    :at_least(quantity, limit) | :at_most(quantity, limit) => match fault {
      :limit_is_nan => limit.is_nan()
      :no_float_field(named) =>
        quantity is :field(name) and name == named and not columns.floats.has(name)
      else => false
    }
    :one_of(name, _) | :none_of(name, _) | :first_copy(name) | :last_copy(name) =>
      fault is :no_int_field(named) and name == named and not columns.ints.has(name)
    :all_of(parts) | :any_of(parts) => {
      if levels <= 0 { return fault is :nested_too_deeply }
      any part in parts { part.has_fault(fault, columns, levels - 1) }
    }
    :not(inner)
        | :child_of(inner)
        | :descends_from(inner)
        | :parent_of(inner)
        | :ancestor_of(inner) => {
      if levels <= 0 { return fault is :nested_too_deeply }
      inner.has_fault(fault, columns, levels - 1)
    }
  }
}
