fn with_mass_and_status() -> Columns {
  var columns = Columns { offsets: [0], parent: [], energy: [], px: [], py: [], pz: [] }
  columns.floats["mass"] = []
  columns.ints["status"] = []
  columns
}

test "conditions may use the fields that the events have, and infinite limits" {
  cuts: List<Condition> = [:at_most(:field("mass"), F32.infinity()), :one_of("status", [1])]
  expect check(Selection { cuts, retain: cuts }, with_mass_and_status()) succeeds
}

test "a bad condition is refused wherever it is" {
  cases: List<(Condition, InvalidSelection)> = [
    (:at_least(:field("status"), 1.0), :no_float_field("status")),
    (:one_of("mass", [1]), :no_int_field("mass")),
    (:none_of("charge", []), :no_int_field("charge")),
    (:at_most(:pt, F32.nan()), :limit_is_nan),
    (:first_copy("mass"), :no_int_field("mass")),
    (:last_copy("charge"), :no_int_field("charge")),
  ]

  columns = with_mass_and_status()
  for (bad, reason) in cases {
    for selection in [
      Selection { cuts: [:at_least(:energy, 1.0), bad] },
      Selection { retain: [bad] },
      Selection { cuts: [:any_of([:all_of([]), :all_of([bad])])] },
      Selection { cuts: [:not(bad)] },
      Selection { cuts: [:child_of(bad)] },
      Selection { cuts: [:descends_from(bad)] },
      Selection { retain: [:parent_of(bad)] },
      Selection { retain: [:ancestor_of(bad)] },
    ] {
      var refusal: InvalidSelection? = none
      check(selection, columns) catch e { refusal = e }
      expect refusal == reason
    }
  }
}

test "of several faults, the one that's written first is reported" {
  (a, b) = (Condition.first_copy("a"), Condition.first_copy("b"))
  selection = each(
    Selection { cuts: [a, b] },
    Selection { cuts: [:not(:any_of([a, b])), b] },
    Selection { cuts: [:not(a)], retain: [b] },
  )
  expect check(selection, with_mass_and_status()) fails :no_int_field("a")
}
