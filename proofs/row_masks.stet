part of row_masks

// A group's bits say which of its 16 rows the mask has.
pub proof fn bits_of_group(mask: Mask, group: Int) {
  require 0 <= group < mask.bits.size
  claim every lane in 0..groups.size {
    has_bit(mask.bits[group], lane) == mask.has(mask.start + group * groups.size + lane)
  }
}

proof fn counts_by_group(mask: Mask, count: Int) {
  require 0 <= count <= mask.bits.size
  decreases count

  spec end = mask.start + count * groups.size
  claim mask.rows_in(mask.start, end).size == mask.bits[..count].sum(bits => bits.count_ones())

  if count > 0 {
    counts_by_group(mask, count - 1)
    bits_of_group(mask, count - 1)
    groups.next_group(
      mask.start,
      end - groups.size,
      end,
      mask.bits[count - 1],
      row => mask.has(row),
    )
  }
}

proof fn counts_within_group(mask: Mask, row: Int) {
  require mask.start <= row < mask.end()

  spec group = (row - mask.start) / groups.size
  spec below = mask.bits[group] & bits_below(row % groups.size)
  claim mask.rows_in(mask.start, row).size
    == mask.bits[..group].sum(bits => bits.count_ones()) + below.count_ones()

  counts_by_group(mask, group)
  bits_of_group(mask, group)
  groups.next_group(
    mask.start,
    mask.start + group * groups.size,
    row,
    below,
    each => mask.has(each),
  )
}
