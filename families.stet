// Answers questions about particles' families, an event at a time. Each answer takes time in step
// with the event's size, whatever the shape and the order of its family trees.

part proofs/families

import ./ancestry { Relation, is_forest }
import ./events { Columns, EventRange, no_parent }
import ./groups
import ./model
import ./numbering
import ./row_masks { Mask }

// What to ask about each particle. A relative has to be in the mask, and the copies go by one of
// the input's columns.
pub type Question = has_relative(Relation, Mask) | is_first_copy([i32]) | is_last_copy([i32])

pub spec fn Question.is_true_of(self, columns: Columns, row: Int) -> Bool {
  match self {
    :has_relative(relation, among) => any other in 0..columns.parent.size {
      model.is_relative(columns, row, relation, other) and among.has(other)
    }
    :is_first_copy(column) => not shares_value(columns, row, :parent, column)
    :is_last_copy(column) => not shares_value(columns, row, :product, column)
  }
}

spec fn shares_value(columns: Columns, row: Int, relation: Relation, column: [i32]) -> Bool {
  any other in 0..columns.parent.size {
    model.is_relative(columns, row, relation, other) and column.get(other) == column.get(row)
  }
}

// It has a bit or a value for each row of the events first..end.
pub spec fn Question.covers(self, columns: Columns, first: Int, end: Int) -> Bool {
  match self {
    :has_relative(_, among) =>
      among.start <= columns.start_of(first) and columns.start_of(end) + groups.size <= among.end()
    :is_first_copy(column) | :is_last_copy(column) => column.size == columns.parent.size
  }
}

// The events are valid, and the mask has a bit for each of their rows, and no other rows.
pub spec fn is_for(mask: Mask, columns: Columns, range: EventRange) -> Bool {
  columns.are_valid()
    and range.first <= range.end < columns.offsets.size
    and mask.spans(columns.start_of(range.first), columns.start_of(range.end))
}

// Takes the rows whose answer is no out of a mask. An event that has none of its rows is skipped,
// and so is the whole block if there are no relatives to find.
internal fn keep_affirmed(
  question: Question,
  columns: Columns,
  range: EventRange,
  edit mask: Mask,
) {
  proved require is_for(mask, columns, range), question.covers(columns, range.first, range.end)
  claim mask.narrows(old mask, row => question.is_true_of(columns, row))
  claim never panics

  proof numbering.bounds_rise(columns.offsets, columns.parent.size)
  if question is :has_relative(_, among) and among.count() == 0 {
    proof no_rows_between(among, among.start, among.end())
    mask.remove_range(mask.start, columns.offsets[range.end])
    return
  }

  ranks = mask.ranks(columns.offsets[range.first..range.end + 1])
  var answers = List.filled(mask.bits.size * groups.size, false)
  for event in range.first..range.end {
    invariant answers.size == mask.bits.size * groups.size
    invariant every row in mask.start..columns.start_of(event) {
      if mask.has(row) {
        answers[row - mask.start] == question.is_true_of(columns, row)
      }
    }

    (start, end) = (columns.offsets[event], columns.offsets[event + 1])
    if ranks[event - range.first] == ranks[event - range.first + 1] {
      proof no_rows_between(mask, start, end)
      continue
    }

    answers[start - mask.start..end - mask.start].copy_from(question.answers(columns, event))
  }

  mask.keep_flagged(answers)
}

// An answer for each particle of an event.
fn Question.answers(self, columns: Columns, event: Size) -> List<Bool> {
  spec first_row = columns.start_of(event)

  proved require columns.are_valid(), event < columns.event_count()
  proved require @covers(columns, event, event + 1)
  claim result.size == columns.start_of(event + 1) - first_row
  claim every particle, answer in result { answer == @is_true_of(columns, first_row + particle) }
  claim never panics

  (start, end) = (columns.offsets[event], columns.offsets[event + 1])
  parents = columns.parent[start..end]
  prove parents == columns.links_of(event)
  match self {
    :has_relative(relation, among) => {
      chosen = among.flags(start, end)
      proof relatives_by_row(columns, event, relation, among, chosen)
      having_relatives(parents, relation, chosen)
    }
    :is_first_copy(column) => {
      proof copies_by_row(columns, event, :parent, column)
      first_copies(parents, column[start..end])
    }
    :is_last_copy(column) => {
      proof copies_by_row(columns, event, :product, column)
      last_copies(parents, column[start..end])
    }
  }
}

// Whether each particle has such a relative among the chosen ones.
fn having_relatives(parents: [i32], relation: Relation, chosen: [Bool]) -> List<Bool> {
  proved require is_forest(parents), chosen.size == parents.size
  claim says_who_has(result, parents, relation, chosen)
  claim never panics

  match relation {
    :parent => products_of(parents, chosen)
    :ancestor => {
      proof lines_go_by_parents(parents, chosen)
      products_of(parents, with_descendants(parents, chosen))
    }
    :product => parents_of(parents, chosen)
    :descendant => ancestors_of(parents, chosen)
  }
}

fn products_of(parents: [i32], chosen: [Bool]) -> List<Bool> {
  parents.map(parent => parent != no_parent and chosen[parent])
}

// The chosen particles, and all that descend from them. A climb stops at a particle whose answer is
// known, and is then repeated to record that answer, so no particle is passed more than twice.
fn with_descendants(parents: [i32], chosen: [Bool]) -> List<Bool> {
  proved require is_forest(parents), chosen.size == parents.size
  claim result.size == parents.size
  claim every particle, is_found in result { is_found == is_in_line(parents, chosen, particle) }
  claim never panics

  proof lines_go_by_parents(parents, chosen)
  var found = copy chosen, is_known = copy chosen
  for particle in 0..parents.size {
    invariant are_known(is_known, found, parents, chosen)

    var top: Int = particle
    while top != no_parent and not is_known[top] {
      decreases ancestry.depth(parents, top)
      invariant is_in_line(parents, chosen, top) == is_in_line(parents, chosen, particle)

      proof ancestry.parent_is_shallower(parents, top)
      top = parents[top]
    }

    answer = top != no_parent and found[top]
    var at: Int = particle
    while at != no_parent and not is_known[at] {
      decreases ancestry.depth(parents, at)
      invariant -1 <= at < parents.size and answer == is_in_line(parents, chosen, at)
      invariant are_known(is_known, found, parents, chosen)
      invariant every done in 0..particle + 1 { is_known[done] or done == at == particle }

      proof ancestry.parent_is_shallower(parents, at)  // So this climb ends too.
      found[at] = answer
      is_known[at] = true
      at = parents[at]
    }
  }

  found
}

fn parents_of(parents: [i32], chosen: [Bool]) -> List<Bool> {
  proved require ancestry.stays_inside(parents), chosen.size == parents.size
  claim says_who_has(result, parents, :product, chosen)
  claim never panics

  var found = List.filled(parents.size, false)
  for particle, parent in parents {
    if parent != no_parent { found[parent] |= chosen[particle] }
  }

  found
}

// A climb stops where an earlier one has been, so no particle is passed twice.
fn ancestors_of(parents: [i32], chosen: [Bool]) -> List<Bool> {
  proved require is_forest(parents), chosen.size == parents.size
  claim says_who_has(result, parents, :descendant, chosen)
  claim never panics

  var found = List.filled(parents.size, false)
  for particle, parent in parents {
    invariant are_climbed(found, parents, chosen, particle, no_parent)

    if not chosen[particle] { continue }
    var at: Int = parent
    proof passes_to_parent(parents, chosen, particle)
    while at != no_parent and not found[at] {
      decreases ancestry.depth(parents, at)
      invariant -1 <= at < parents.size and are_climbed(found, parents, chosen, particle + 1, at)

      proof ancestry.parent_is_shallower(parents, at)
      found[at] = true
      at = parents[at]
    }
  }

  proof climbs_find_all(found, parents, chosen)
  found
}

fn first_copies(parents: [i32], values: [i32]) -> List<Bool> {
  proved require ancestry.stays_inside(parents), values.size == parents.size
  claim says_who_has_no_copy(result, parents, :parent, values)
  claim never panics

  List.filled_by(parents.size, particle => {
    parents[particle] == no_parent or values[parents[particle]] != values[particle]
  })
}

fn last_copies(parents: [i32], values: [i32]) -> List<Bool> {
  proved require ancestry.stays_inside(parents), values.size == parents.size
  claim says_who_has_no_copy(result, parents, :product, values)
  claim never panics

  var is_last = List.filled(parents.size, true)
  for particle, parent in parents {
    invariant is_last.size == parents.size and every each, has_no_copy in is_last {
      has_no_copy
        == not any done in 0..particle { parents[done] == each and values[done] == values[each] }
    }

    if parent != no_parent { is_last[parent] &= values[parent] != values[particle] }
  }

  is_last
}
