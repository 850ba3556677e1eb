// Conditions may be nested up to `max_nesting` deep, and no deeper.

import random
import thinner { Condition, Events, Selection, max_nesting }
import ./helpers/awkward
import ./helpers/by_hand { higgs_and_b, three_energies }
import ./helpers/plain
import ./helpers/results { cut_by, survivors }

test "each `not` is a level of nesting" {
  var condition = Condition.at_least(:energy, 5.0)
  for _ in 0..10_000 { condition = :not(take condition) }
  expect survivors(cut_by(three_energies(), condition)) == [1]
  expect cut_by(three_energies(), :not(condition)) fails :nested_too_deeply
}

test "each condition on a relative is a level of nesting, and one on copies isn't" {
  var condition = each(Condition.first_copy("id"), Condition.last_copy("id"))
  for _ in 0..2500 {
    condition = :child_of(:parent_of(:descends_from(:ancestor_of(take condition))))
  }

  expect survivors(cut_by(higgs_and_b(), condition)) == [1, 2, 3, 4, 5, 6, 7, 8, 9, 10, 11, 12]

  deeper: List<Condition> = [
    :child_of(condition),
    :descends_from(condition),
    :parent_of(condition),
    :ancestor_of(condition),
  ]
  for cut in deeper { expect cut_by(higgs_and_b(), cut) fails :nested_too_deeply }
}

test "a million levels are refused, and don't use up the stack" {
  var condition = Condition.one_of("id", [23])
  for _ in 0..500_000 { condition = :not(:ancestor_of(take condition)) }
  expect cut_by(higgs_and_b(), condition) fails :nested_too_deeply
}

test "conditions that are nested a million deep are refused, and don't use up the stack" {
  var rng = random.new(1), condition = Condition.one_of("kind", [0])
  for _ in 0..1_000_000 { condition = :any_of([take condition]) }
  input = Events(awkward.columns(edit rng, 3))
  expect thinner.thin(input, Selection { cuts: [condition] }) fails :nested_too_deeply
}

test "nesting of any shape changes nothing up to the limit, and is refused beyond it" (seed: u64) {
  var rng = random.new(seed)
  input = Events(awkward.columns(edit rng, 3))
  inner = Condition.at_least(:energy, 2.0)
  is_cut = rng.chance(0.5)
  for levels in [rng.below(max_nesting), max_nesting, max_nesting + 1] {
    (flat, deep) =
      (used_as(inner, is_cut), used_as(awkward.nested(edit rng, inner, levels), is_cut))
    if levels > max_nesting {
      expect thinner.thin(input, deep) fails :nested_too_deeply
    } else {
      expect plain.differences(plain.thin(input.columns, flat), thinner.thin(input, deep)) == []
    }
  }
}

fn used_as(take condition: Condition, is_cut: Bool) -> Selection {
  if is_cut { return Selection { cuts: [condition] } }
  Selection { cuts: [:at_least(:px, 1.0)], retain: [condition] }
}
