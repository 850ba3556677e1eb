// Selections by family, with answers worked out by hand.

import thinner { Condition, Report, Selection }
import ./helpers/by_hand { higgs_and_b, higgs_event, joined, numbered, with_ids }
import ./helpers/results { cut_by, int_field, links, survivors }

const muon = Condition.one_of("id", [13, -13])
const photon = Condition.one_of("id", [22])
const z = Condition.one_of("id", [23])
const higgs = Condition.one_of("id", [25])
const b_meson = Condition.one_of("id", [521])

fn backward(parent: [i32]) -> List<i32> {
  parent.reversed().map(link => if link == -1 { link } else { i32(parent.size - 1 - link) })
}

fn kept_by(take cut: Condition) -> List<i32> { copy survivors(cut_by(higgs_and_b(), cut)) }

expect kept_by(:child_of(z)) == [5, 6, 9, 10]
expect kept_by(:descends_from(higgs)) == [2, 3, 4, 5, 6, 7, 8, 9, 10]
expect kept_by(:parent_of(muon)) == [3, 5, 11]
expect kept_by(:ancestor_of(muon)) == [0, 1, 2, 3, 5, 11]
expect kept_by(:child_of(:parent_of(photon))) == [7, 8]
expect kept_by(:first_copy("id")) == [0, 1, 3, 4, 5, 6, 8, 9, 10, 11, 12]
expect kept_by(:last_copy("id")) == [0, 2, 3, 4, 6, 7, 8, 9, 10, 11, 12]

fn skim() -> Selection {
  Selection {
    cuts: [muon, :descends_from(z), :last_copy("id")],
    retain: [:all_of([higgs, :last_copy("id")])],
  }
}

test "a skim keeps a Z's muons and the last copy of the Higgs" {
  thinned = thinner.thin(higgs_and_b(), skim())
  expect survivors(thinned) == [2, 6, 7] and links(thinned) == [-1, 0, 0]
  expect thinned.report.removed_by_cut == [8, 1, 1]
}

test "the order of the cuts changes only their counts" {
  thinned = thinner.thin(higgs_and_b(), Selection { ..skim(), cuts: skim().cuts.reversed() })
  expect survivors(thinned) == [2, 6, 7] and links(thinned) == [-1, 0, 0]
  expect thinned.report.removed_by_cut == [2, 5, 3]
}

test "the marked Higgs goes with an event that's too small" {
  thinned = thinner.thin(higgs_and_b(), Selection { ..skim(), min_particles: 4 })
  expect thinned.events.event_count() == 0
  expect thinned.report
    == Report { removed_by_cut: [8, 1, 1], dropped_events: 1, dropped_particles: 3 }
}

test "parents may follow their products" {
  forward = higgs_and_b()
  input = with_ids([0, 13], int_field(forward, "id").reversed(), backward(forward.columns.parent))
  thinned = thinner.thin(input, skim())
  expect survivors(thinned) == [5, 6, 10] and links(thinned) == [2, 2, -1]
  expect thinned.report.removed_by_cut == [8, 1, 1]
}

test "the Z that gave muons is retained, and the one that gave neutrinos isn't" {
  thinned = thinner.thin(higgs_and_b(), Selection {
    cuts: [muon, :not(:descends_from(b_meson))],
    retain: [:all_of([z, :ancestor_of(muon)])],
  })

  expect survivors(thinned) == [3, 5, 6, 7] and links(thinned) == [-1, 0, 0, 1]
  expect thinned.report.removed_by_cut == [8, 1]
}

test "thinning a result again goes by that result's links" {
  thinned = cut_by(thinner.thin(higgs_and_b(), skim()).events, :child_of(higgs))
  expect survivors(thinned) == [6, 7] and links(thinned) == [-1, -1]
  expect thinned.report.removed_by_cut == [1]
}

test "a particle has no family in another event" {
  input = with_ids([0, 2, 4], [23, 13, 521, 13], [-1, 0, -1, 0])
  thinned = cut_by(input, :descends_from(z))
  expect survivors(thinned) == [1] and links(thinned) == [-1]
  expect thinned.report == Report { removed_by_cut: [3], dropped_events: 1, dropped_particles: 0 }
}

test "a chain of a million particles is followed both ways" {
  set_time_limit(120s)
  var id = List.filled(1_000_000, i32(22)), parent = List.filled_by(1_000_000, row => i32(row - 1))
  (id[0], id[999_999]) = (23, 13)
  if each(false, true) { (id, parent) = (id.reversed(), backward(parent)) }
  input = with_ids([0, 1_000_000], id, parent)
  thinned = thinner.thin(input, Selection { cuts: [:descends_from(z), :ancestor_of(muon)] })
  expect survivors(thinned) == List.filled_by(999_998, at => i32(at + 1))
  expect thinned.report.removed_by_cut == [1, 1]
}

test "a copy has exactly its parent's value, and a grandparent's doesn't count" {
  chain = with_ids([0, 4], [13, -13, 13, 13], [-1, 0, 1, 2])
  expect survivors(cut_by(chain, :first_copy("id"))) == [0, 1, 2]
  expect survivors(cut_by(chain, :last_copy("id"))) == [0, 1, 3]
}

test "a condition that all pass picks out the particles with no parent, or with no products" {
  input = numbered(higgs_event())
  expect survivors(cut_by(input, :not(:child_of(:all_of([]))))) == [0]
  leaves = cut_by(input, :not(:parent_of(:none_of("pdg_id", []))))
  expect survivors(leaves) == [4, 5, 6, 7] and links(leaves) == [-1, -1, -1, -1]
}

test "the only relative among many blocks is found" {
  start = 12_345 * 8
  var columns = joined(List.filled(20_000, higgs_event()))
  columns.ints.get_or_insert("pdg_id", [])[start + 1] = 35
  input = numbered(columns)
  cut = Condition.descends_from(:one_of("pdg_id", [35]))

  thinned = cut_by(input, cut)
  expect survivors(thinned) == List.filled_by(6, at => i32(start + 2 + at))
  expect links(thinned) == [-1, -1, 0, 0, 1, 1]
  expect "{thinned.report}"
    == "removed by each cut: [159994]; dropped: 19,999 events, with 0 particles left"
  expect cut_by(input, :not(cut)).report
    == Report { removed_by_cut: [6], dropped_events: 0, dropped_particles: 0 }
}
