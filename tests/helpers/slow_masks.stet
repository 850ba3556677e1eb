// Makes and reads masks a row at a time.

import ../../row_masks { Mask }

// Those of the rows from..to that pass a test.
pub fn mask_where(from: Size, to: Size, passes: fn(Int) -> Bool) -> Mask {
  var mask = Mask(from, to)
  for row in from..to {
    if not passes(row) { mask.remove_range(row, row + 1) }
  }

  mask
}

pub fn has_row(mask: Mask, row: Size) -> Bool { (mask.bits_from(row) & 1) != 0 }
