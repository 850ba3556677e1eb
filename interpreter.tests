import random
import ./tests/helpers/awkward
import ./tests/helpers/plain
import ./tests/helpers/slow_masks { has_row, mask_where }

test "any run of rows gets the plain version's answers" (seed: u64) {
  var rng = random.new(seed)
  var columns = awkward.columns(edit rng, 10)
  end = rng.below(columns.parent.size + 1)
  start = rng.below(end / 2 + 1)

  // A mask is for whole events, so the run becomes one.
  columns.offsets = [0, start, end, columns.parent.size]
  columns.parent.fill(-1)
  for _ in 0..10 {
    condition = awkward.condition(edit rng)
    density = [1.0, 0.5, 0.03][rng.below(3)]
    before = mask_where(start, end, _ => rng.chance(density))
    var mask = copy before
    keep_passing(Plan(condition), columns, EventRange { first: 1, end: 2 }, edit mask)
    expect mask == mask_where(
      start,
      end,
      row => has_row(before, row) and plain.passes(columns, row, condition),
    )
  }
}
