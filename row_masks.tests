import random

fn random_flags(size: Size, seed: u32) -> List<Bool> {
  var rng = random.new(seed)
  List.filled_by(size, _ => rng.chance(0.7))
}

fn mask_of(flags: [Bool]) -> Mask { Mask.of(flags.size, row => flags[row]) }

test "a mask has just the rows that passed" {
  flags = random_flags(each(0..200), 1)
  mask = mask_of(flags)
  expect List.filled_by(flags.size, row => mask.has(row)) == flags
  expect mask.count() == flags.count(flag => flag)
  expect Mask.full(flags.size) == Mask.of(flags.size, _ => true)
  expect Mask.empty(flags.size) == Mask.of(flags.size, _ => false)
}

const edges = [0, 1, 30, 63, 64, 65, 127, 128, 129, 191, 192]

test "ranges are counted and removed across words" {
  flags = each(random_flags(192, 2), List.filled(192, true))
  for index, start in edges {
    for end in edges[index..] {
      var mask = mask_of(flags)
      expect mask.count_in(start, end) == flags[start..end].count(flag => flag)
      mask.remove_range(start, end)
      expect mask == Mask.of(192, row => flags[row] and not (start <= row < end))
    }
  }
}

test "masks are combined row by row" (size: u8, seed: u32, other_seed: u32) {
  (a, b) = (random_flags(size, seed), random_flags(size, other_seed))
  var both = mask_of(a), either = mask_of(a)
  both.intersect(mask_of(b))
  either.add_all(mask_of(b))
  expect both == Mask.of(size, row => a[row] and b[row])
  expect either == Mask.of(size, row => a[row] or b[row])
}
