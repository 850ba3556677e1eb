// Decides what survives. Events are taken in blocks, which fit a core's cache and share nothing.

part proofs/blocks

import ./event_ranges { EventRange, max_events }
import ./events { Columns }
import ./groups
import ./hardest
import ./interpreter
import ./model { is_kept, is_left }
import ./numbering
import ./plans { Plan, Plans, are_for_each }
import ./row_masks { Mask, Route }
import ./selections { Condition, Selection }

// What survives of a block.
pub data Block {
  range: EventRange,
  keep: Mask,
  route: Route,
  survivor_count: Size,
  kept_events: List<KeptEvent>,
  removed_by_cut: List<Int>,
  removed_by_limit: Int,
  dropped_particles: Size,
}

// Whether it's what the model makes of the events in a range.
pub spec fn Block.is_selected(
  self,
  input: Columns,
  selection: Selection,
  range: EventRange,
) -> Bool {
  (first, end) = (range.first, range.end)
  @range == range
    and @keep.rows() == model.survivors(input, selection, first, end)
    and has_survivors(@keep, input, selection, range)
    and @route.covers(@keep.bits)
    and @survivor_count == @keep.rows().size
    and lists_kept_events(@kept_events, input, selection, first, end)
    and @dropped_particles == model.dropped_particles(input, selection, first, end)
    and @removed_by_limit
      == model.removed_by_limit(input, selection, input.start_of(first), input.start_of(end))
    and @removed_by_cut.size == selection.cuts.size
    and every cut, removed in @removed_by_cut {
      removed == model.removed_by(input, selection, cut, input.start_of(first), input.start_of(end))
    }
}

// Both numbers count from the start of the event's block.
pub data KeptEvent { index: u32, survivors_before: u32 }

// Applies a selection to the events in a range.
internal fn select(
  columns: Columns,
  selection: Selection,
  plans: Plans,
  range: EventRange,
) -> Block {
  proved require columns.are_valid(), range.first <= range.end < columns.offsets.size
  proved require plans.are_for(selection, columns), range.end - range.first <= max_events
  proved require columns.offsets[range.end] - columns.offsets[range.first] < 1 << 31
  claim result.is_selected(columns, selection, range)
  claim never panics

  var keep = Mask(columns.offsets[range.first], columns.offsets[range.end])
  (removed_by_cut, removed_by_limit) = apply_selection(columns, selection, plans, range, edit keep)
  kept = drop_small_events(columns, selection, range, edit keep)
  proof rows_of_a_block(keep, columns, selection, range)
  Block {
    range,
    route: keep.route(),
    keep,
    survivor_count: kept.survivor_count,
    kept_events: take kept.events,
    removed_by_cut,
    removed_by_limit,
    dropped_particles: kept.dropped_particles,
  }
}

// Takes the unmarked particles that fail a cut or are over the limit out of `keep`. It returns how
// many each cut took, and how many the limit did.
fn apply_selection(
  columns: Columns,
  selection: Selection,
  plans: Plans,
  range: EventRange,
  edit keep: Mask,
) -> (List<Int>, Int) {
  spec from = columns.start_of(range.first)
  spec to = columns.start_of(range.end)

  proved require keep.is_for(columns, range), plans.are_for(selection, columns)
  proved require every row in from..to { keep.has(row) }

  // A marked particle stays whatever the cuts and the limit say.
  claim keep.narrows(old keep, row => is_left(columns, selection, row))
  claim result.0.size == selection.cuts.size
  claim every cut, removed in result.0 {
    removed == model.removed_by(columns, selection, cut, from, to)
  }

  claim result.1 == model.removed_by_limit(columns, selection, from, to)
  claim never panics

  var marked = copy keep
  interpreter.keep_passing(plans.unmarked, columns, range, edit keep)
  marked.remove_all(keep)
  spec unmarked = keep
  removed_by_cut = apply_cuts(columns, plans.cuts, range, edit keep, proof_only(selection.cuts))
  keep.add_all(marked)

  prove every cut, removed in removed_by_cut {
    removed == model.removed_by(columns, selection, cut, from, to)
  } by {
    numbering.those_within(
      keep.start,
      from,
      to,
      keep.end(),
      row => unmarked.has(row) and model.fails_first(columns, row, selection.cuts, cut),
      row => model.is_removed_by(columns, selection, cut, row),
    )
  }

  spec uncut = keep
  removed_by_limit = hardest.apply_limit(columns, selection, range, marked, edit keep)
  proof limit_follows_cuts(old keep, uncut, keep, columns, selection)
  proof limit_count_of_a_block(old keep, columns, selection, from, to)
  (removed_by_cut, removed_by_limit)
}

fn apply_cuts(
  columns: Columns,
  plans: [Plan],
  range: EventRange,
  edit keep: Mask,
  cuts: ProofOnly<List<Condition>>,
) -> List<Int> {
  proved require keep.is_for(columns, range), are_for_each(plans, cuts, columns)
  claim keep.narrows(old keep, row => model.passes_all(columns, row, cuts))
  claim result.size == cuts.size
  claim every cut, removed in result {
    removed == (old keep).count_where(row => model.fails_first(columns, row, cuts, cut))
  }

  claim never panics

  var removed_by_cut = List<Int>(), left = keep.count()
  for at, plan in plans {
    invariant keep.narrows(old keep, row => model.passes_all(columns, row, cuts[..at]))
    invariant left == keep.rows().size and removed_by_cut.size == at

    spec uncut = keep
    interpreter.keep_passing(plan, columns, range, edit keep)
    proof numbering.those_split(
      keep.start,
      keep.end(),
      row => uncut.has(row),
      row => keep.has(row),
      row => (old keep).has(row) and model.fails_first(columns, row, cuts, at),
    )
    before = replace(edit left, keep.count())
    removed_by_cut.push(before - left)
  }

  removed_by_cut
}

// The events of a block that stay, and how many particles they and the others have left.
data Kept { events: List<KeptEvent>, survivor_count: Size, dropped_particles: Size }

// Takes the events that are left too small out of `keep`.
fn drop_small_events(
  columns: Columns,
  selection: Selection,
  range: EventRange,
  edit keep: Mask,
) -> Kept {
  proved require keep.is_for(columns, range), range.end - range.first <= max_events
  proved require has_rows_left(keep, columns, selection, range)
  claim result.is_of(columns, selection, range) and has_survivors(keep, columns, selection, range)
  claim never panics

  kept = find_kept_events(columns, selection, range, keep)
  proof numbering.bounds_rise(columns.offsets, columns.parent.size)
  if kept.dropped_particles > 0 {
    offsets = columns.offsets[range.first..range.end + 1]
    prove are_in_order(kept.events, offsets)
    remove_other_events(offsets, kept.events, edit keep)
    proof others_are_removed(keep, old keep, kept.events, columns, selection, range)
  } else {
    proof nothing_to_drop(keep, columns, selection, range, range.end)
  }

  kept
}

// Finds the events that have at least `min_particles` rows in `left`.
fn find_kept_events(columns: Columns, selection: Selection, range: EventRange, left: Mask) -> Kept {
  proved require left.is_for(columns, range), range.end - range.first <= max_events
  proved require has_rows_left(left, columns, selection, range)
  claim result.is_of(columns, selection, range)
  claim are_in_order(result.events, columns.offsets[range.first..range.end + 1])
  claim never panics

  event_count = range.end - range.first
  ranks = left.ranks(columns.offsets[range.first..range.end + 1])
  proof numbering.those_none(left.start, columns.offsets[range.first], row => left.has(row))

  // Whether an event stays is hard to predict, so each is written, and only those that stay count.
  var listed = List.filled(event_count, KeptEvent { index: 0, survivors_before: 0 })
  var kept = 0, survivor_count = 0
  for index in 0..event_count {
    spec event = range.first + index

    invariant lists_kept_events(listed[..kept], columns, selection, range.first, event)
    invariant survivor_count == model.survivors(columns, selection, range.first, event).size
    invariant ranks[index]
      == survivor_count + model.dropped_particles(columns, selection, range.first, event)

    proof size_of_event(left, columns, selection, range, event)
    proof model.no_rows_are_added(columns, selection, range.first, event)
    proof numbering.bounds_rise(columns.offsets, columns.parent.size)
    size = ranks[index + 1] - ranks[index]
    listed[kept] = KeptEvent { index: u32(index), survivors_before: u32(survivor_count) }
    stays = Int(size >= selection.min_particles)
    kept += stays
    survivor_count += stays * size
  }

  listed.truncate(kept)
  if kept < event_count / 2 { listed.shrink_to_fit() }
  proof kept_events_rise(listed, columns, selection, range)
  Kept { events: listed, survivor_count, dropped_particles: ranks[event_count] - survivor_count }
}

// Leaves just the rows of the kept events, in the block that has these offsets.
fn remove_other_events(offsets: [Int], kept_events: [KeptEvent], edit keep: Mask) {
  proved require offsets.size > 0, keep.lies_in(offsets[0], offsets[offsets.size - 1])
  proved require every offset in offsets { keep.start <= offset <= offsets[offsets.size - 1] }
  proved require offsets[offsets.size - 1] < keep.end(), offsets[offsets.size - 1] <= 1 << 56
  proved require are_in_order(kept_events, offsets)
  claim keep.narrows(old keep, row => is_in_any(kept_events, offsets, row))
  claim never panics

  var gap_start = offsets[0]
  for at, event in kept_events {
    invariant gap_start == offsets[if at == 0 { 0 } else { Int(kept_events[at - 1].index) + 1 }]
    invariant every done in 0..at { offsets[Int(kept_events[done].index) + 1] <= gap_start }
    invariant keep.narrows(
      old keep,
      row => row >= gap_start or is_in_any(kept_events[..at], offsets, row),
    )

    if gap_start < offsets[event.index] { keep.remove_range(gap_start, offsets[event.index]) }
    gap_start = offsets[Int(event.index) + 1]
  }

  keep.remove_range(gap_start, offsets[offsets.size - 1])
}
