// Decides what survives. Events are taken in blocks, which fit a core's cache and share nothing.

import ./conditions
import ./events { Columns }
import ./row_masks { Mask }
import ./selections { Selection }

// Returns the first event of each block, and then the number of events. A block is either one
// event, or has at most `max_rows` particles.
pub fn split(offsets: [Int], max_rows: Size) -> List<Int> {
  require offsets.size >= 1

  // Every event is in exactly one block.
  claim result.first() == 0 and result.last() == offsets.size - 1
  claim every at in 1..result.size { result[at - 1] < result[at] }

  // This many events of average size fill most of a block. Trying that first saves a search, which
  // would wait for memory at each step.
  event_count = offsets.size - 1
  usual = max(1, event_count / (offsets[event_count] / max(1, max_rows - max_rows / 8) + 1))

  var bounds: List<Int> = [0], first = 0
  while first < event_count {
    (start, end) = (offsets[first], min(first + usual, event_count))
    first = if offsets[end] - start <= max_rows {
      end
    } else {
      first + 1 + offsets[first + 2..end + 1].partition_point(offset => offset - start <= max_rows)
    }

    bounds.push(first)
  }

  bounds
}

// What survives of a block, which has the rows start..start + keep.size.
pub data Block {
  start: Size,
  keep: Mask,
  survivor_count: Size,
  kept_events: List<KeptEvent>,
  removed_by_cut: List<Int>,
  dropped_particles: Size,
}

// `source` is the event's index in the input, and `survivors_before` counts within its block.
pub data KeptEvent { source: Size, survivors_before: u32 }

// Applies a selection to the events first..end.
pub simd fn select(columns: Columns, selection: Selection, first: Size, end: Size) -> Block {
  start = columns.offsets[first]
  var keep = Mask.full(columns.offsets[end] - start)
  removed_by_cut = apply_cuts(columns, selection, start, edit keep)

  var kept_events = List<KeptEvent>(), survivor_count = 0, dropped_particles = 0
  kept_events.reserve(end - first)
  for event in first..end {
    (from, to) = (columns.offsets[event] - start, columns.offsets[event + 1] - start)
    size = keep.count_in(from, to)
    if size < selection.min_particles {
      keep.remove_range(from, to)
      dropped_particles += size
    } else {
      kept_events.push(KeptEvent { source: event, survivors_before: u32(survivor_count) })
      survivor_count += size
    }
  }

  Block { start, keep, survivor_count, kept_events, removed_by_cut, dropped_particles }
}

// Takes the unmarked particles that fail a cut out of `keep`, and returns how many each cut took.
fn apply_cuts(columns: Columns, selection: Selection, start: Size, edit keep: Mask) -> List<Int> {
  // The counts add up to what was taken.
  claim result.size == selection.cuts.size
  claim result.sum() == (old keep).count() - keep.count()

  end = start + keep.size
  marked = conditions.passing_any(selection.retain, columns, start, end)

  var removed_by_cut = List<Int>()
  for cut in selection.cuts {
    var spared = conditions.passing(cut, columns, start, end)
    spared.add_all(marked)
    before = keep.count()
    keep.intersect(spared)
    removed_by_cut.push(before - keep.count())
  }

  removed_by_cut
}
