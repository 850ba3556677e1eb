// Closes the gaps in a column with vector shuffles.

import cpu/simd512
import ./groups
import ./row_masks { Mask, Route }

// In rows. A store has to wait for its cache line too.
const write_ahead = 256

// Copies the rows of `column` that are in `keep` to `target`, which they have to fill exactly.
pub simd fn compact<T: Plain>(column: [T], keep: Mask, route: Route, edit target: [T]) {
  simd512.enable()
  var filled: Size = 0
  bits = keep.bits[..]
  route.visit(
    keep.start,
    row => {
      // A caller's own field may have 8-byte items, whose groups take two cache lines.
      column.prefetch(row)
      column.prefetch(row + groups.size / 2)
    },
    (group, row) => {
      // The next store overwrites the lanes that aren't in use.
      groups.store(edit target, filled, groups.pack(groups.load(column, row), bits[group]))
      target.prefetch(filled + write_ahead)
      filled += bits[group].count_ones()
    },
  )
}

// Appends the rows of `column` that are in `keep` to `target`.
pub simd fn append<T: Plain>(column: [T], keep: Mask, route: Route, edit target: List<T>) {
  simd512.enable()
  bits = keep.bits[..]
  route.visit(
    keep.start,
    row => column.prefetch(row),
    (group, row) => {
      target.prefetch(target.size + write_ahead)
      groups.append(edit target, groups.load(column, row), bits[group])
    },
  )
}
