// Keeps the hardest particles of each event. Nothing is sorted, and the time grows in step with an
// event's size, whatever its values and the limit.

import cpu/simd512
import ./conditions
import ./events { Columns, EventRange }
import ./groups
import ./row_masks { Mask }

// A particle's hardness is one number that orders it by pt, and then by its position, which has the
// low 31 bits. No two of an event are equal.
const positions = 1 << 31

// The hardness of a particle that the limit can't remove, which is above any other.
const exempt = (1 << 62) - 1

// Takes the softest unmarked rows out of each event that has more than `limit` in a mask, and
// returns how many it took.
internal fn apply_limit(
  columns: Columns,
  limit: Size,
  range: EventRange,
  marked: Mask,
  edit keep: Mask,
) -> Int {
  var removable = copy keep
  removable.remove_all(marked)
  ranks = keep.ranks(columns.offsets[range.first..range.end + 1])
  var stays = List.filled(keep.bits.size * groups.size, true)
  for event in range.first..range.end {
    excess = ranks[event - range.first + 1] - ranks[event - range.first] - limit
    if excess <= 0 { continue }

    (start, end) = (columns.offsets[event], columns.offsets[event + 1])
    flag_hardest(
      columns.px[start..end],
      columns.py[start..end],
      removable.flags(start, end),
      excess,
      edit stays[start - keep.start..end - keep.start],
    )
  }

  before = keep.count()
  keep.keep_flagged(stays)
  before - keep.count()
}

// Says which of an event's particles stay, when the `excess` softest of the removable ones go.
simd fn flag_hardest(px: [F32], py: [F32], removable: [Bool], excess: Int, edit stays: [Bool]) {
  require py.size == px.size, removable.size == px.size, stays.size == px.size, px.size < positions

  simd512.enable()
  hardnesses = List.filled_by(px.size, particle => {
    own = hardness(conditions.pt(px[particle], py[particle]), particle)
    if removable[particle] { own } else { exempt }
  })

  least = threshold(hardnesses, excess)
  for particle, own in hardnesses { stays[particle] = own >= least }
}

inline fn hardness(pt: F32, particle: groups.Count) -> Int {
  // A pt isn't negative, so its bits rise with its value.
  level = if pt.is_nan() { -1 } else { Int(pt.bits() & 0x7fff_ffff) }
  level * positions - particle
}

// Returns a number that just the `count` least hardnesses are below. Each pass halves the range
// that it can be in, so there are at most 63.
inline fn threshold(hardnesses: [Int], count: Int) -> Int {
  var low = -2 * positions, high = exempt
  while high - low > 1 {
    middle = low + (high - low) / 2
    below = hardnesses.count(each => each < middle)
    if below == count { return middle }
    if below < count { low = middle } else { high = middle }
  }

  high
}
