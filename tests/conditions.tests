// Conditions on a particle's own fields, such as thresholds, lists and `not`, with answers worked
// out by hand.

import thinner { Condition }
import ./helpers/by_hand { three_energies, with_ids }
import ./helpers/results { cut_by, links, survivors }

test "NaN passes the opposite of a threshold" {
  expect survivors(cut_by(three_energies(), :not(:at_least(:energy, 5.0)))) == [0, 2]
}

test "a long list is matched exactly, from the least i32 to the greatest" {
  (least, greatest) = (i32.min_value(), i32.max_value())
  chain = with_ids([0, 6], [least, -1, 0, 7, greatest, 8], [-1, 0, 1, 2, 3, 4])
  list = [greatest] + List.filled_by(100_000, at => i32(7 * (at + 1))) + [least]
  cases: List<(Condition, List<i32>)> = [
    (:one_of("id", list), [0, 3, 4]),
    (:none_of("id", list), [1, 2, 5]),
    (:child_of(:one_of("id", list)), [1, 4, 5]),
  ]

  for (cut, kept) in cases {
    thinned = cut_by(chain, cut)
    expect survivors(thinned) == kept and links(thinned) == [-1, 0, 1]
  }
}
