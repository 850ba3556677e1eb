// Closes the gaps in a column with vector shuffles.

import cpu/simd512
import ./groups
import ./numbering { are_values_at }
import ./row_masks { Mask, Route }

// In rows. A store has to wait for its cache line too.
const write_ahead = 256

// Copies the rows of `column` that are in `keep` to `target`, which they have to fill exactly.
internal simd fn compact<T: Plain>(column: [T], keep: Mask, route: Route, edit target: [T]) {
  proved require keep.fits(column.size), route.covers(keep.bits)
  proved require target.size == keep.rows().size
  claim are_values_at(target, column, keep.rows())
  claim never panics

  simd512.enable()
  var filled: Size = 0
  bits = keep.bits[..]
  spec var visits = 0
  proof row_masks.route_has_all_rows(keep, route)
  route.visit(
    keep.start,
    row => {
      // A caller's own field may have 8-byte items, whose groups take two cache lines.
      column.prefetch(row)
      column.prefetch(row + groups.size / 2)
    },
    (group, row) => {
      invariant filled <= target.size
      invariant are_values_at(target[..filled], column, keep.rows_visited(route, visits))

      prove group == route.group_at(visits)
      proof row_masks.next_visit(keep, route, visits)
      spec visits += 1

      // The next store overwrites the lanes that aren't in use.
      groups.store(edit target, filled, groups.pack(groups.load(column, row), bits[group]))
      target.prefetch(filled + write_ahead)
      filled += bits[group].count_ones()
    },
  )
}

// Appends the rows of `column` that are in `keep` to `target`.
internal simd fn append<T: Plain>(column: [T], keep: Mask, route: Route, edit target: List<T>) {
  proved require keep.fits(column.size), route.covers(keep.bits)
  claim (old target).is_prefix_of(target)
  claim are_values_at(target[old target.size..], column, keep.rows())
  claim never panics

  simd512.enable()
  bits = keep.bits[..]
  spec var visits = 0
  proof row_masks.route_has_all_rows(keep, route)
  route.visit(
    keep.start,
    row => column.prefetch(row),
    (group, row) => {
      invariant 0 <= visits <= route.size() and (old target).is_prefix_of(target)
      invariant are_values_at(target[old target.size..], column, keep.rows_visited(route, visits))

      prove group == route.group_at(visits)
      proof row_masks.next_visit(keep, route, visits)
      spec visits += 1
      target.prefetch(target.size + write_ahead)
      groups.append(edit target, groups.load(column, row), bits[group])
    },
  )
}
