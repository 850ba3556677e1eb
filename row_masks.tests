import random
import ./tests/helpers/slow_masks { has_row, mask_where }

fn random_flags(size: Size, seed: u32) -> List<Bool> {
  var rng = random.new(seed)
  List.filled_by(size, _ => rng.chance(0.7))
}

fn mask_of(flags: [Bool]) -> Mask { mask_where(0, flags.size, row => flags[row]) }

test "a mask has just the rows that passed" {
  flags = random_flags(each(0..200), 1)
  mask = mask_of(flags)
  expect List.filled_by(flags.size, row => has_row(mask, row)) == flags
  expect mask.count() == flags.count(flag => flag)
}

test "a new mask has its range of rows and no others" {
  (from, size) = (each(0..35), each(0..35))
  mask = Mask(from, from + size)
  expect mask.count() == size and every row in from..from + size { has_row(mask, row) }
}

const edges = [0, 1, 15, 16, 17, 30, 63, 64, 65, 127, 128, 129, 191, 192]

test "ranges are counted and removed across groups" {
  flags = each(random_flags(192, 2), List.filled(192, true))
  expect mask_of(flags).ranks(edges) == edges.map(edge => flags[..edge].count(flag => flag))
  for index, start in edges {
    for end in edges[index..] {
      var mask = mask_of(flags)
      mask.remove_range(start, end)
      expect mask == mask_where(0, 192, row => flags[row] and not (start <= row < end))
    }
  }
}

test "masks are combined row by row" (size: u8, seed: u32, other_seed: u32) {
  (a, b) = (random_flags(size, seed), random_flags(size, other_seed))
  var difference = mask_of(a), either = mask_of(a)
  difference.remove_all(mask_of(b))
  either.add_all(mask_of(b))
  expect difference == mask_where(0, size, row => a[row] and not b[row])
  expect either == mask_where(0, size, row => a[row] or b[row])
}

fn visited_rows(mask: Mask) -> List<Int> {
  var rows = List<Int>()
  mask.route().visit(mask.start, _ => {}, (_, row) => rows.push(row))
  rows
}

test "a route skips the empty groups, unless there are few" {
  sparse = mask_where(40, 2000, row => row == 41 or row == 47 or row == 1999)
  expect visited_rows(sparse) == [32, 1984]
  dense = mask_where(40, 2000, row => row >= 64)
  expect visited_rows(dense) == List.filled_by(123, group => 32 + group * 16)
}
