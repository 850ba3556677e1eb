// Thins by the deepest conditions, and checks each answer. test/small_stack.sh builds this both as
// a program and as a library for C, whose threads have far less stack.

import thinner { Condition, Events, Selection }
import ../helpers/blank_sample

type Holder = all_of | any_of | negation | child_of | descends_from | parent_of | ancestor_of

// "Is in event 0", inside this many conditions of one kind.
fn nested(holder: Holder, levels: Size) -> Condition {
  var condition = Condition.one_of("event", [0])
  for _ in 0..levels {
    condition = match holder {
      :all_of => :all_of([take condition])
      :any_of => :any_of([take condition])
      :negation => :not(take condition)
      :child_of => :child_of(take condition)
      :descends_from => :descends_from(take condition)
      :parent_of => :parent_of(take condition)
      :ancestor_of => :ancestor_of(take condition)
    }
  }

  condition
}

// "Is in one of the events 0..=last", with a level for each but the first.
fn built_in_a_loop(last: i32) -> Condition {
  var wanted = Condition.one_of("event", [0])
  for event in 1..=last { wanted = :any_of([take wanted, :one_of("event", [event])]) }
  wanted
}

// The report, or the reason for a refusal.
fn outcome(input: Events, selection: Selection) -> Text {
  thinned = thinner.thin(input, selection) catch reason { return "{reason}" }
  "{thinned.report}"
}

fn report_of_dropping(events: Int) -> Text {
  (removed, dropped) = (events * blank_sample.event_size, events.with_noun("event", "events"))
  "removed by each cut: [{removed}]; dropped: {dropped}, with 0 particles left"
}

// Returns a line for each wrong answer, on the sample's first events.
export fn wrong_answers(event_count: Size) -> Text {
  input = Events(blank_sample.columns(event_count)) catch reason { return "{reason}\n" }
  var wrong = ""
  for last in [i32(1000), 4999] {
    found = outcome(input, Selection { cuts: [built_in_a_loop(last)] })
    if found != report_of_dropping(max(0, event_count - last - 1)) {
      wrong.add("the loop up to {last}: {found}\n")
    }
  }

  for holder in Holder.all {
    // No particle has a relative, and the limit is an even number of `not`s.
    kept = Int(holder is :all_of | :any_of | :negation)
    for (levels, expected) in [
      (thinner.max_nesting, report_of_dropping(event_count - kept)),
      (thinner.max_nesting + 1, "{thinner.InvalidSelection.nested_too_deeply}"),
    ] {
      deep = nested(holder, levels)
      as_cut = outcome(input, Selection { cuts: [deep] })
      as_mark = outcome(input, Selection { cuts: [:at_least(:energy, 1.0)], retain: [deep] })
      if as_cut != expected or as_mark != expected {
        wrong.add("{levels} levels of {holder.name}: {as_cut}, and as a mark: {as_mark}\n")
      }
    }
  }

  wrong
}

// 400 events are one block, which the caller's thread thins alone.
fn main() -> u8 {
  wrong = wrong_answers(400) + wrong_answers(20_000)
  for line in wrong.lines() { Log.line("{line}") }
  u8(not wrong.is_empty())
}
