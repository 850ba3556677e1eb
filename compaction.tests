import random
import ./tests/helpers/slow_masks { mask_where }

fn equals_a_filter(flags: [Bool]) -> Bool {
  source = List.filled_by(flags.size, row => i32(row))
  expected = source.filter(row => flags[row])
  var target = List.filled(expected.size, i32(-1))
  keep = mask_where(0, flags.size, row => flags[row])
  compact(source, keep, keep.route(), edit target)
  var appended: List<i32> = [-1]
  append(source, keep, keep.route(), edit appended)
  target == expected and appended == [-1] + expected
}

test "every pattern of eight rows is packed" {
  patterns = List.filled_by(256 * 8, row => (((row / 8) >> (row % 8)) & 1) == 1)
  expect equals_a_filter(patterns + List.filled(64, true))
}

test "columns of any size and density are packed" {
  var rng = random.new(1)
  for density in [0.0, 0.05, 0.5, 0.95, 1.0] {
    for size in 0..260 {
      expect equals_a_filter(List.filled_by(size, _ => rng.chance(density)))
    }
  }
}

test "floats are moved unchanged" {
  odd = [F32.nan(), F32.from_bits(1 << 31), F32.infinity(), F32.from_bits(1), F32.min_value()]
  source = odd.repeat(60)
  var target = List.filled(150, F32(0))
  keep = mask_where(0, 300, row => row % 2 == 0)
  compact(source, keep, keep.route(), edit target)
  for row, value in target { expect value.bits() == source[row * 2].bits() }
}
