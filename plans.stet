// Turns conditions into flat lists of steps, once for all blocks. Nothing here recurses, nor does
// following a plan, so the deepest condition takes no more stack than any other.

part proofs/plans

import ./ancestry { Relation }
import ./events { Columns }
import ./model
import ./selections { Condition, Quantity, Selection }

// A step changes a block's mask, and may use a stack of saved masks. A Str names a field.
// interpreter.stet carries the steps out.
pub type Step =
  | keep_between(read Quantity, F32, F32)
  | keep_listed(Str, Values)
  | keep_unlisted(Str, Values)
  | keep_first_copies(Str)
  | keep_last_copies(Str)
  | save             // Saves a copy of the mask.
  | save_and_refill  // Saves the mask, and goes on with all of the block's rows.

  // These go back to the last mask that was saved. The first takes the present mask's rows out of
  // it. The second keeps its rows that have such a relative among those, which passed the
  // condition.
  | subtract
  | keep_related(Relation, ProofOnly<Condition>)

// A condition's list, in the form that's quicker to search.
pub type Values = few([i32]) | many(Set<i32>)

// Comparing particles with this many values takes about as long as looking them up in a Set.
const max_few = 256

fn Values.new(list: [i32]) -> Values {
  claim every value: i32 { result.has(value) == list.has(value) }

  if list.size <= max_few { :few(list) } else { :many(Set.of(list)) }
}

pub spec fn Values.has(self, value: i32) -> Bool {
  match self {
    :few(list) => list.has(value)
    :many(set) => set.has(value)
  }
}

// Steps that take the rows that fail some test out of a mask.
pub data Plan { steps: List<Step> }

pub spec fn Plan.passes(self, input: Columns, row: Int) -> Bool {
  RowState { is_in_block: true, is_in_mask: true }.after_all(@steps, input, row).is_in_mask
}

// Whether its steps find what they need, and do nothing but take the failing rows out of any mask.
pub spec fn Plan.can_run_on(self, input: Columns) -> Bool {
  every start: RowState, row: Int {
    start.after_all(@steps, input, row) == start.narrowed(@passes(input, row), true)
  }
}

pub spec fn Plan.keeps(self, input: Columns, passes: fn(Int) -> Bool) -> Bool {
  @can_run_on(input) and every row: Int { @passes(input, row) == passes(row) }
}

// The plans of a selection. The first keeps the particles that aren't marked.
pub data Plans { unmarked: Plan, cuts: List<Plan> }

pub spec fn Plans.are_for(self, selection: Selection, input: Columns) -> Bool {
  @unmarked.keeps(input, row => not model.passes_any(input, row, selection.retain))
    and are_for_each(@cuts, selection.cuts, input)
}

pub spec fn are_for_each(plans: [Plan], cuts: [Condition], input: Columns) -> Bool {
  plans.size == cuts.size
    and every at, cut in cuts { plans[at].keeps(input, row => model.passes(input, row, cut)) }
}

internal fn Plans.new(selection: Selection) -> Plans {
  claim every input: Columns {
    if selection.suits(input) { result.are_for(selection, input) }
  }

  Plans {
    unmarked: plan_for(:remove_any(selection.retain)),
    cuts: selection.cuts.map(cut => Plan(cut)),
  }
}

// Keeps the rows that pass a condition.
internal fn Plan.new(condition: Condition) -> Plan {
  claim every input: Columns {
    if condition.has_valid_terms(input) {
      result.keeps(input, row => model.passes(input, row, condition))
    }
  }

  plan_for(:keep(condition))
}

// What's still to be turned into steps.
type Task =
  | keep(read Condition)
  | keep_all([Condition])    // Keep the rows that pass all of these.
  | remove_any([Condition])  // Remove the rows that pass any of these.
  | step(Step)

// The steps so far, and the tasks that follow them, of which the last comes first.
type Draft { steps: List<Step> = [], todo: List<Task> = [] }

fn plan_for(take first: Task) -> Plan {
  claim every input: Columns, start: RowState, row: Int {
    start.after_all(result.steps, input, row) == start.after_task(old first, input, row)
  }

  claim never panics
  claim terminates

  var draft = Draft {}
  draft.begin(first)
  while draft.todo.pop() is some(task) {
    decreases draft.weight()
    invariant draft.adds(old first, Draft {})

    draft.begin(task)
  }

  Plan { steps: draft.steps }
}

// Turns a task into a step, or smaller tasks, or both.
fn Draft.begin(edit self, take task: Task) {
  claim @adds(old task, old self) and @weight() < (old self).weight() + (old task).weight()

  match take task {
    :keep(condition) => @begin_condition(condition)
    :keep_all(parts) => {
      if parts.is_empty() { return }
      @todo.push(:keep_all(parts[1..]))
      @todo.push(:keep(parts[0]))
    }
    :remove_any(parts) => {
      if parts.is_empty() { return }
      @todo.push(:remove_any(parts[1..]))
      @begin_removal(:keep(parts[0]))
    }
    :step(step) => @steps.push(step)
  }
}

fn Draft.begin_condition(edit self, condition: Condition) {
  from condition
  claim @adds(:keep(condition), old self)
  claim @weight() < (old self).weight() + Task.keep(condition).weight()

  match condition {
    :at_least(quantity, low) => @steps.push(:keep_between(quantity, low, F32.infinity()))
    :at_most(quantity, high) => @steps.push(:keep_between(quantity, -F32.infinity(), high))
    :one_of(name, values) => @steps.push(:keep_listed(name, Values(values)))
    :none_of(name, values) => @steps.push(:keep_unlisted(name, Values(values)))
    :all_of(parts) => @todo.push(:keep_all(parts))

    // Steps can only narrow a mask, so they can't join the rows that pass each part. Instead, each
    // part's rows are removed from a copy, which leaves those that pass none, and those are then
    // removed from the mask. So a part also needn't test the rows that passed an earlier one.
    :any_of(parts) => @begin_removal(:remove_any(parts))
    :not(inner) => @begin_removal(:keep(inner))
    :child_of(inner) => @begin_related(:parent, inner)
    :descends_from(inner) => @begin_related(:ancestor, inner)
    :parent_of(inner) => @begin_related(:product, inner)
    :ancestor_of(inner) => @begin_related(:descendant, inner)
    :first_copy(name) => @steps.push(:keep_first_copies(name))
    :last_copy(name) => @steps.push(:keep_last_copies(name))
  }
}

// Removes the rows that a task would keep.
fn Draft.begin_removal(edit self, take task: Task) {
  @steps.push(:save)
  @todo.push(:step(:subtract))
  @todo.push(task)
}

// A relative counts even if it's no longer in the mask, so every row is tested, once.
fn Draft.begin_related(edit self, relation: Relation, inner: Condition) {
  from inner

  @steps.push(:save_and_refill)
  @todo.push(:step(:keep_related(relation, proof_only(inner))))
  @todo.push(:keep(inner))
}
