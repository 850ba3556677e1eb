// Follows a plan's steps on one block. It keeps the stack of saved masks itself, and hands each
// `keep_` step to the function of that name in comparisons.stet or families.stet.

part proofs/interpreter

import ./comparisons
import ./event_ranges { EventRange }
import ./events { Columns }
import ./families
import ./numbering
import ./plans { Plan, RowState, Saved, Step }
import ./row_masks { Mask }
import ./selections { field }

// Takes the rows that fail a plan's test out of a mask, which is for the events in `range`.
internal fn keep_passing(plan: Plan, columns: Columns, range: EventRange, edit mask: Mask) {
  proved require mask.is_for(columns, range), plan.can_run_on(columns)
  claim mask.narrows(old mask, row => plan.passes(columns, row))
  claim never panics

  var saved = List<Mask>()
  for at, step in plan.steps {
    invariant are_for(mask, saved, columns, range)
    invariant every row: Int {
      state_of(mask, saved, columns, range, row)
        == state_of(old mask, [], columns, range, row).after_all(plan.steps[..at], columns, row)
    }

    prove every row: Int {
      state_of(mask, saved, columns, range, row).after(step, columns, row).is_sound
    } by {
      plans.first_steps_are_sound(
        state_of(old mask, [], columns, range, row),
        plan.steps,
        at + 1,
        columns,
        row,
      )
    }

    take_step(step, columns, range, edit mask, edit saved)
  }
}

fn take_step(
  step: Step,
  columns: Columns,
  range: EventRange,
  edit mask: Mask,
  edit saved: List<Mask>,
) {
  proved require are_for(mask, saved, columns, range)
  proved require every row: Int {
    state_of(mask, saved, columns, range, row).after(step, columns, row).is_sound
  }

  claim are_for(mask, saved, columns, range)
  claim every row: Int {
    state_of(mask, saved, columns, range, row)
      == state_of(old mask, old saved, columns, range, row).after(step, columns, row)
  }

  claim never panics

  proof numbering.bounds_rise(columns.offsets, columns.parent.size)
  prove state_of(mask, saved, columns, range, 0).after(step, columns, 0).is_sound
  match step {
    :keep_between(quantity, low, high) =>
      comparisons.keep_between(quantity, low, high, columns, edit mask)
    :keep_listed(name, values) =>
      comparisons.keep_listed(field(columns.ints, name), values, edit mask)
    :keep_unlisted(name, values) =>
      comparisons.keep_unlisted(field(columns.ints, name), values, edit mask)
    :keep_first_copies(name) =>
      families.keep_first_copies(field(columns.ints, name), columns, range, edit mask)
    :keep_last_copies(name) =>
      families.keep_last_copies(field(columns.ints, name), columns, range, edit mask)
    :save => saved.push(mask)
    :save_and_refill => {
      all_rows = Mask(columns.offsets[range.first], columns.offsets[range.end])
      saved.push(replace(edit mask, all_rows))
    }
    :subtract => {
      passing = restore(edit mask, edit saved)
      mask.remove_all(passing)
    }
    :keep_related(relation, _) => {
      passing = restore(edit mask, edit saved)
      families.keep_related(relation, passing, columns, range, edit mask)
    }
  }
}

// Puts the last mask that was saved in this one's place, and returns this one.
fn restore(edit mask: Mask, edit saved: List<Mask>) -> Mask {
  replace(edit mask, saved.pop() else panic("a plan saves each mask that it goes back to"))
}
