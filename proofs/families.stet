part of families

spec fn has_chosen(parents: [i32], particle: Int, relation: Relation, chosen: [Bool]) -> Bool {
  any other in 0..parents.size {
    ancestry.is_relative(parents, particle, relation, other) and chosen.get(other) == true
  }
}

spec fn says_who_has(answers: [Bool], parents: [i32], relation: Relation, chosen: [Bool]) -> Bool {
  answers.size == parents.size and every particle, answer in answers {
    answer == has_chosen(parents, particle, relation, chosen)
  }
}

spec fn has_copy(parents: [i32], particle: Int, relation: Relation, values: [i32]) -> Bool {
  any other in 0..parents.size {
    ancestry.is_relative(parents, particle, relation, other)
      and values.get(other) == values.get(particle)
  }
}

spec fn says_who_has_no_copy(
  answers: [Bool],
  parents: [i32],
  relation: Relation,
  values: [i32],
) -> Bool {
  answers.size == parents.size and every particle, answer in answers {
    answer == not has_copy(parents, particle, relation, values)
  }
}

proof fn no_rows_between(mask: Mask, from: Int, to: Int) {
  require mask.start <= from <= to
  require mask.rows_in(mask.start, from).size == mask.rows_in(mask.start, to).size
  claim every row in from..to { not mask.has(row) }
}

// Having a chosen relative within an event is having one among a mask's rows.
proof fn relatives_by_row(
  columns: Columns,
  event: Int,
  relation: Relation,
  among: Mask,
  chosen: [Bool],
) {
  require columns.are_valid(), 0 <= event < columns.event_count()

  spec (start, parents) = (columns.start_of(event), columns.links_of(event))

  require chosen.size == parents.size, every at, flag in chosen { flag == among.has(start + at) }

  claim every row in start..start + parents.size {
    has_chosen(parents, row - start, relation, chosen)
      == has_relative_among(columns, row, relation, among)
  }
}

// So that holds of the mask's own flags, in each event of its block.
proof fn flags_stand_for_rows(
  columns: Columns,
  range: EventRange,
  relation: Relation,
  among: Mask,
) {
  require among.is_for(columns, range)
  claim every event in range.first..range.end {
    (start, end) = (columns.offsets[event], columns.offsets[event + 1])
    every row in start..end {
      has_chosen(columns.parent[start..end], row - start, relation, among.flags(start, end))
        == has_relative_among(columns, row, relation, among)
    }
  } by {
    numbering.bounds_rise(columns.offsets, columns.parent.size)
    chosen = among.flags(columns.offsets[event], columns.offsets[event + 1])
    relatives_by_row(columns, event, relation, among, chosen)
  }
}

// It's chosen, or descends from one that is.
spec fn is_in_line(parents: [i32], chosen: [Bool], particle: Int) -> Bool {
  opaque
  chosen.get(particle) == true or has_chosen(parents, particle, :ancestor, chosen)
}

proof fn lines_go_by_parents(parents: [i32], chosen: [Bool]) {
  require is_forest(parents), chosen.size == parents.size
  claim not is_in_line(parents, chosen, -1)
  claim every particle, parent in parents {
    has_chosen(parents, particle, :ancestor, chosen) == is_in_line(parents, chosen, parent)
      and is_in_line(parents, chosen, particle)
        == (chosen[particle] or is_in_line(parents, chosen, parent))
  } by {
    ancestry.descends_through_parent(parents, particle)
  }
}

spec fn are_known(is_known: [Bool], found: [Bool], parents: [i32], chosen: [Bool]) -> Bool {
  is_known.size == parents.size
    and found.size == parents.size
    and every particle in 0..parents.size {
      if is_known[particle] {
        found[particle] == is_in_line(parents, chosen, particle)
      } else {
        chosen.get(particle) == false
      }
    }
}

// Only ancestors of chosen particles have been found. The climbs from those before `end` have each
// come to a root, or to `at`.
spec fn are_climbed(found: [Bool], parents: [i32], chosen: [Bool], end: Int, at: Int) -> Bool {
  found.size == parents.size and chosen.size == parents.size and every particle, parent in parents {
    (not found[particle] or has_chosen(parents, particle, :descendant, chosen))
      and if found[particle] or (particle < end and chosen[particle]) {
        parent == -1 or parent == at or found.get(parent) == true
      }
  }
}

proof fn passes_to_parent(parents: [i32], chosen: [Bool], particle: Int) {
  require is_forest(parents), chosen.size == parents.size, 0 <= particle < parents.size
  require chosen[particle] or has_chosen(parents, particle, :descendant, chosen)
  claim parents[particle] == -1 or has_chosen(parents, parents[particle], :descendant, chosen)

  prove every other in 0..parents.size {
    if parents[particle] != -1 and ancestry.descends(parents, other, particle) {
      ancestry.descends(parents, other, parents[particle])
    }
  }
}

proof fn climb_finds_all(found: [Bool], parents: [i32], chosen: [Bool], particle: Int, elder: Int) {
  require is_forest(parents), are_climbed(found, parents, chosen, parents.size, -1)
  require 0 <= particle < parents.size, 0 <= elder < parents.size
  require chosen[particle] or found[particle], ancestry.descends(parents, particle, elder)
  decreases ancestry.depth(parents, particle)
  claim found[elder]

  ancestry.descends_through_parent(parents, particle)
  ancestry.parent_is_shallower(parents, particle)
  if parents[particle] != elder {
    climb_finds_all(found, parents, chosen, parents[particle], elder)
  }
}

proof fn climbs_find_all(found: [Bool], parents: [i32], chosen: [Bool]) {
  require is_forest(parents), are_climbed(found, parents, chosen, parents.size, -1)
  claim says_who_has(found, parents, :descendant, chosen)

  prove every elder in 0..parents.size {
    every other in 0..parents.size {
      if chosen[other] and ancestry.descends(parents, other, elder) { found[elder] }
    }
  } by {
    climb_finds_all(found, parents, chosen, other, elder)
  }
}
