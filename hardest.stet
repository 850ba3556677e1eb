// Keeps the hardest particles of each event. Nothing is sorted, and the time grows in step with an
// event's size, whatever its values and the limit.

part proofs/hardest

import cpu/simd512
import ./event_ranges { EventRange }
import ./events { Columns }
import ./groups
import ./kinematics
import ./model { is_over_limit }
import ./numbering { those }
import ./row_masks { Mask }
import ./selections { Selection }

// A particle's hardness is one number that orders it by pt, and then by its position. Each value of
// pt has room for this many positions, so no two of an event are equal.
const positions = 1 << 31

// The hardness of a particle that the limit can't remove, which is above any other.
const exempt = (1 << 62) - 1

// Takes the softest unmarked rows out of each event that the cuts have left too large, and returns
// how many it took.
internal fn apply_limit(
  columns: Columns,
  selection: Selection,
  range: EventRange,
  marked: Mask,
  edit keep: Mask,
) -> Int {
  proved require keep.is_for(columns, range)
  proved require has_uncut_rows(keep, columns, selection, range)
  proved require marked.narrows(keep, row => model.is_marked(columns, selection, row))
  claim keep.narrows(old keep, row => not is_over_limit(columns, selection, row))
  claim result == (old keep).rows().size - keep.rows().size
  claim never panics

  limit = selection.max_particles else return 0
  proof numbering.bounds_rise(columns.offsets, columns.parent.size)
  var removable = copy keep
  removable.remove_all(marked)
  ranks = keep.ranks(columns.offsets[range.first..range.end + 1])
  var stays = List.filled(keep.bits.size * groups.size, true)
  for event in range.first..range.end {
    invariant stays.size == keep.bits.size * groups.size
    invariant every row in columns.start_of(range.first)..keep.end() {
      stays[row - keep.start]
        == (row >= columns.start_of(event) or not is_over_limit(columns, selection, row))
    }

    proof size_by_mask(keep, columns, selection, range, event)
    excess = ranks[event - range.first + 1] - ranks[event - range.first] - limit
    proof model.limit_in_event(columns, selection, event)
    if excess <= 0 { continue }

    (start, end) = (columns.offsets[event], columns.offsets[event + 1])
    (px, py, flags) = (columns.px[start..end], columns.py[start..end], removable.flags(start, end))
    proof softer_by_row(columns, selection, start, end, px, py, flags)
    flag_hardest(px, py, flags, excess, edit stays[start - keep.start..end - keep.start])
  }

  before = keep.count()
  keep.keep_flagged(stays)
  before - keep.count()
}

pub spec fn has_uncut_rows(
  mask: Mask,
  columns: Columns,
  selection: Selection,
  range: EventRange,
) -> Bool {
  every row in columns.start_of(range.first)..columns.start_of(range.end) {
    mask.has(row) == model.is_uncut(columns, selection, row)
  }
}

// Says which of an event's particles stay, when the `excess` softest of the removable ones go.
simd fn flag_hardest(px: [F32], py: [F32], removable: [Bool], excess: Int, edit stays: [Bool]) {
  require py.size == px.size, removable.size == px.size, stays.size == px.size, px.size < positions
  require excess > 0
  claim every particle, flag in stays {
    flag == not (removable[particle] and count_softer(px, py, removable, particle) < excess)
  }

  claim never panics

  simd512.enable()
  hardnesses = List.filled_by(px.size, particle => {
    own = hardness(kinematics.pt(px[particle], py[particle]), particle)
    if removable[particle] { own } else { exempt }
  })

  proof hardnesses_count_alike(px, py, removable, hardnesses)
  least = threshold(hardnesses, excess)
  for particle, own in hardnesses { stays[particle] = own >= least }
}

inline fn hardness(pt: F32, particle: groups.Count) -> Int {
  // A pt isn't negative, so its bits rise with its value.
  level = if pt.is_nan() { -1 } else { Int(pt.bits() & 0x7fff_ffff) }
  level * positions - particle
}

// Returns a number that just the `count` least hardnesses are below, apart from any that are
// exempt. Each pass halves the range that it can be in, so there are at most 63.
inline fn threshold(hardnesses: [Int], count: Int) -> Int {
  require count > 0
  proved require every own in hardnesses { -2 * positions <= own <= exempt }
  claim every own in hardnesses {
    (own < result) == (own != exempt and count_below(hardnesses, own) < count)
  }

  var low = -2 * positions, high = exempt
  while high - low > 1 {
    invariant -2 * positions <= low < high <= exempt and count_below(hardnesses, low) < count
    invariant high == exempt or count_below(hardnesses, high) >= count

    middle = low + (high - low) / 2
    below = hardnesses.count(each => each < middle)
    if below == count { return middle }
    if below < count { low = middle } else { high = middle }
  }

  high
}
