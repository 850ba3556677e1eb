// What a caller is told about bad events or a bad selection.

import ./helpers/by_hand { three_energies }
import ./helpers/results { cut_by }

test "a missing field or a NaN limit is refused" {
  expect cut_by(three_energies(), :last_copy("flavor")) fails :no_int_field("flavor")
  expect cut_by(three_energies(), :ancestor_of(:at_least(:energy, F32.nan()))) fails :limit_is_nan
}
