// Answers questions about particles' families, an event at a time. Each answer takes time in step
// with the event's size, whatever the shape and the order of its family trees.

import ./ancestry { Relation }
import ./events { Columns, EventRange, no_parent }
import ./groups
import ./row_masks { Mask }

// What to ask about each particle. A relative has to be in the mask, and the copies go by one of
// the input's columns.
pub type Question = has_relative(Relation, Mask) | is_first_copy([i32]) | is_last_copy([i32])

// Takes the rows whose answer is no out of a mask. An event that has none of its rows is skipped.
internal fn keep_affirmed(
  question: Question,
  columns: Columns,
  range: EventRange,
  edit mask: Mask,
) {
  offsets = columns.offsets[range.first..range.end + 1]
  ranks = mask.ranks(offsets)
  var answers = List.filled(mask.bits.size * groups.size, false)
  for event in 0..offsets.size - 1 {
    if ranks[event] == ranks[event + 1] { continue }
    (start, end) = (offsets[event], offsets[event + 1])
    answers[start - mask.start..end - mask.start].copy_from(
      question.answers(columns.parent[start..end], start)
    )
  }

  mask.keep_flagged(answers)
}

// An answer for each particle of the event that has these links, and whose first row is `start`.
fn Question.answers(self, parents: [i32], start: Size) -> List<Bool> {
  end = start + parents.size
  match self {
    :has_relative(relation, among) => {
      chosen = among.flags(start, end)
      match relation {
        :parent => products_of(parents, chosen)
        :ancestor => products_of(parents, with_descendants(parents, chosen))
        :product => parents_of(parents, chosen)
        :descendant => ancestors_of(parents, chosen)
      }
    }
    :is_first_copy(column) => first_copies(parents, column[start..end])
    :is_last_copy(column) => last_copies(parents, column[start..end])
  }
}

fn products_of(parents: [i32], chosen: [Bool]) -> List<Bool> {
  parents.map(parent => parent != no_parent and chosen[parent])
}

// The chosen particles, and all that descend from them. A climb stops at a particle whose answer is
// known, and is then repeated to record that answer, so no particle is passed more than twice.
fn with_descendants(parents: [i32], chosen: [Bool]) -> List<Bool> {
  var found = copy chosen, is_known = copy chosen
  for particle in 0..parents.size {
    var top: Int = particle
    while top != no_parent and not is_known[top] { top = parents[top] }

    answer = top != no_parent and found[top]
    var at: Int = particle
    while at != no_parent and not is_known[at] {
      found[at] = answer
      is_known[at] = true
      at = parents[at]
    }
  }

  found
}

fn parents_of(parents: [i32], chosen: [Bool]) -> List<Bool> {
  var found = List.filled(parents.size, false)
  for particle, parent in parents {
    if parent != no_parent { found[parent] |= chosen[particle] }
  }

  found
}

// A climb stops where an earlier one has been, so no particle is passed twice.
fn ancestors_of(parents: [i32], chosen: [Bool]) -> List<Bool> {
  var found = List.filled(parents.size, false)
  for particle, parent in parents {
    if not chosen[particle] { continue }
    var at: Int = parent
    while at != no_parent and not found[at] {
      found[at] = true
      at = parents[at]
    }
  }

  found
}

fn first_copies(parents: [i32], values: [i32]) -> List<Bool> {
  List.filled_by(parents.size, particle => {
    parents[particle] == no_parent or values[parents[particle]] != values[particle]
  })
}

fn last_copies(parents: [i32], values: [i32]) -> List<Bool> {
  var is_last = List.filled(parents.size, true)
  for particle, parent in parents {
    if parent != no_parent { is_last[parent] &= values[parent] != values[particle] }
  }

  is_last
}
