// Closes the gaps in a column with vector shuffles.

import cpu/simd512
import ./groups
import ./row_masks { Mask }

// Copies the rows of `column` that are in `keep` to `target`, which they have to fill exactly.
pub simd fn compact<T: Plain>(column: [T], keep: Mask, edit target: [T]) {
  simd512.enable()
  var filled: Size = 0
  keep.each_group(
    row => column.prefetch(row),
    (row, bits) => {
      packed = groups.pack(groups.load(column, row), bits)

      // The next store overwrites the lanes that aren't in use.
      groups.store(edit target, filled, packed)
      filled += bits.count_ones()
    },
  )
}
