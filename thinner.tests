import random
import ./tests/helpers/awkward { Extra }
import ./tests/helpers/by_hand { blank, with_ints }
import ./tests/helpers/plain

fn expect_plain_answer(input: Events, selection: Selection, max_rows: Size) {
  thinned = thin_in_blocks(input, selection, max_rows)
  expected = plain.thin(input.columns, selection)
  expect thinned.report == expected.report
  expect plain.differences(expected, thinned) == []
}

test "it equals the plain version, however the events fall into blocks" (seed: u64) {
  var rng = random.new(seed)
  for (extra, event_bound) in [(Extra.nothing, 30), (Extra.family, 10), (Extra.max_particles, 15)] {
    event_count = rng.below(event_bound)
    input = Events(awkward.columns(edit rng, event_count))
    for max_rows in [0, 64, 300, rows_per_block] {
      expect_plain_answer(input, awkward.selection_with(edit rng, extra), max_rows)
    }
  }
}

test "it equals the plain version when there are too many blocks to append" {
  var rng = random.new(1)
  input = Events(awkward.columns(edit rng, 900))
  expect event_ranges.split(input.columns.offsets, 0).size >= 600
  expect_plain_answer(input, Selection { cuts: [:at_least(:pt, 3.0)], min_particles: 2 }, 0)
}

// Each is one forest in 16 events. The field "chosen", and px too, is 1 for another subset of the
// particles in each event.
fn every_forest_of_four() -> List<Events> {
  chosen = List.filled_by(64, row => i32(((row / 4) >> (row % 4)) & 1))
  var forests = List<Events>()
  for code in 0..5.pow(4) {
    parents = List.filled_by(4, digit => i32(code / 5.pow(digit) % 5 - 1))
    columns = Columns {
      ..blank(List.filled_by(17, event => event * 4), parents.repeat(16)),
      energy: List.filled_by(64, row => F32(row)),
      px: chosen.map(flag => F32(flag)),
    }

    forest = Events(with_ints(columns, "chosen", chosen)) catch :own_ancestor(_, _) { continue }
    forests.push(forest)
  }

  forests
}

test "it equals the plain version on every forest of four, with any survivors or relatives" {
  chosen = Condition.one_of("chosen", [1])
  cuts: List<Condition> = [
    :at_least(:px, 1.0),
    :child_of(chosen),
    :descends_from(chosen),
    :parent_of(chosen),
    :ancestor_of(chosen),
    :first_copy("chosen"),
    :last_copy("chosen"),
  ]

  forests = every_forest_of_four()
  expect forests.size == 125
  for input in forests {
    for cut in cuts {
      expect_plain_answer(input, Selection { cuts: [cut] }, rows_per_block)
    }
  }
}

test "with no events, the fields and the counts are still there" {
  var rng = random.new(1)
  input = Events(awkward.columns(edit rng, 0))
  thinned = thin(input, Selection { cuts: [:at_least(:pt, 1.0)] })
  expect thinned.events.columns == input.columns and thinned.report.removed_by_cut == [0]
  expect thin(input, Selection { retain: [:one_of("knid", [1])] }) fails :no_int_field("knid")
}
