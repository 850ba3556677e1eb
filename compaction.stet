// Closes the gaps in a column with vector shuffles.

import masks
import cpu/filters
import ./row_masks { Mask }

// In rows. The processor's own prefetcher stops at the end of each page.
const read_ahead = 512

// Copies the rows of `source` that are in `keep` to `target`, which they have to fill exactly.
pub simd fn compact<T: Plain>(source: [T], keep: Mask, edit target: [T]) {
  require source.size == keep.size

  var filled: Size = 0
  for index, word in keep.words {
    start = index * 64
    for line in 0..4 { source.prefetch(start + read_ahead + line * 16) }

    // A vector is stored whole, so the last few rows, which leave no room for that, go singly.
    if filled + 64 <= target.size {
      compact_64(source[start..start + 64], word, edit target[filled..filled + 64])
    } else {
      compact_singly(source[start..], word, edit target[filled..])
    }

    filled += word.count_ones()
  }
}

// Each byte of the mask picks a shuffle that moves its survivors to the front of a vector. The next
// store overwrites that vector's other lanes.
inline fn compact_64<T: Plain>(source: [T], keep: u64, edit target: [T]) {
  require source.size == 64, target.size == 64

  var filled: Size = 0
  for group in 0..8 {
    byte = u8.wrap(keep >> (group * 8))
    order = filters.compress_indexes<8>(byte)
    var lanes = [source[0]; 8], packed = [source[0]; 8]
    for lane in 0..8 { lanes[lane] = source[group * 8 + lane] }

    // The mask changes no index. It tells the compiler that this is a shuffle.
    for lane in 0..8 { packed[lane] = lanes[Int(order[lane] & 7)] }
    edit vector = target[filled..filled + 8]
    for lane in 0..8 { vector[lane] = packed[lane] }
    filled += byte.count_ones()
  }
}

inline fn compact_singly<T: Plain>(source: [T], keep: u64, edit target: [T]) {
  var left = keep
  for edit slot in target[..keep.count_ones()] {
    slot = source[masks.first_set_bit(left)]
    left = masks.clear_first_set_bit(left)
  }
}
