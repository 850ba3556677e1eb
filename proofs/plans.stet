part of plans

// What a plan's steps do to one row.
pub spec data RowState {
  is_in_block: Bool,
  is_in_mask: Bool,
  saved: Saved = :bottom,

  // Whether each step so far found what it needs.
  is_sound: Bool = true,
}

// Whether the row is in each saved mask, from the latest down.
pub spec type Saved = bottom | top(Bool, Saved)

pub spec fn RowState.narrowed(self, passes: Bool, is_sound: Bool) -> RowState {
  RowState { ..self, is_in_mask: @is_in_mask and passes, is_sound: @is_sound and is_sound }
}

pub spec fn RowState.after(self, step: Step, input: Columns, row: Int) -> RowState {
  match step {
    :keep_between(quantity, low, high) => @narrowed(
      model.is_within(input, row, quantity, low, high),
      Condition.at_least(quantity, low).has_valid_terms(input) and not high.is_nan(),
    )
    :keep_listed(name, values) => @narrowed(
      model.int_at(input, row, name) is some(value) and values.has(value),
      input.ints.has(name),
    )
    :keep_unlisted(name, values) => @narrowed(
      model.int_at(input, row, name) is some(value) and not values.has(value),
      input.ints.has(name),
    )
    :keep_first_copies(name) =>
      @narrowed(not model.has_copy(input, row, :parent, name), input.ints.has(name))
    :keep_last_copies(name) =>
      @narrowed(not model.has_copy(input, row, :product, name), input.ints.has(name))
    :save => RowState { ..self, saved: :top(@is_in_mask, @saved) }
    :save_and_refill => RowState {
      ..self,
      is_in_mask: @is_in_block,
      saved: :top(@is_in_mask, @saved),
    }
    :subtract => @restored().narrowed(not @is_in_mask, true)
    :keep_related(relation, inner) => @restored().narrowed(
      model.has_relative(input, row, relation, inner),
      @is_in_mask == (@is_in_block and model.passes(input, row, inner)),
    )
  }
}

pub spec fn RowState.restored(self) -> RowState {
  match @saved {
    :top(is_in_mask, saved) => RowState { ..self, is_in_mask, saved }
    :bottom => RowState { ..self, is_sound: false }
  }
}

pub spec fn RowState.after_all(self, steps: [Step], input: Columns, row: Int) -> RowState {
  if steps.size == 0 { return self }
  @after_all(steps[..steps.size - 1], input, row).after(steps[steps.size - 1], input, row)
}

pub proof fn first_steps_are_sound(
  start: RowState,
  steps: [Step],
  count: Int,
  input: Columns,
  row: Int,
) {
  require 0 <= count <= steps.size, start.after_all(steps, input, row).is_sound
  decreases steps.size
  claim start.after_all(steps[..count], input, row).is_sound

  if count < steps.size {
    first_steps_are_sound(start, steps[..steps.size - 1], count, input, row)
  }
}

spec fn RowState.after_task(self, task: Task, input: Columns, row: Int) -> RowState {
  match task {
    :keep(condition) =>
      @narrowed(model.passes(input, row, condition), condition.has_valid_terms(input))
    :keep_all(parts) =>
      @narrowed(model.passes_all(input, row, parts), have_valid_terms(parts, input))
    :remove_any(parts) =>
      @narrowed(not model.passes_any(input, row, parts), have_valid_terms(parts, input))
    :step(step) => @after(step, input, row)
  }
}

spec fn have_valid_terms(parts: [Condition], input: Columns) -> Bool {
  every part in parts { part.has_valid_terms(input) }
}

spec fn RowState.after_tasks(self, todo: [Task], input: Columns, row: Int) -> RowState {
  decreases todo.size

  if todo.size == 0 { return self }
  @after_task(todo[todo.size - 1], input, row).after_tasks(todo[..todo.size - 1], input, row)
}

// Whether it does what `earlier` would, with this task as its next.
spec fn Draft.adds(self, task: Task, earlier: Draft) -> Bool {
  every input: Columns, start: RowState, row: Int {
    start.after_all(@steps, input, row).after_tasks(@todo, input, row)
      == start.after_all(earlier.steps, input, row)
        .after_task(task, input, row)
        .after_tasks(earlier.todo, input, row)
  }
}

// A task weighs more than those that it's turned into.
spec fn Task.weight(self) -> Int {
  claim result >= 1

  match self {
    :keep(condition) => 5 * condition.weight() - 2
    :keep_all(parts) | :remove_any(parts) => 5 * parts.sum(part => part.weight()) + 1
    :step(_) => 1
  }
}

spec fn Draft.weight(self) -> Int { @todo.sum(task => task.weight()) }
