# thinner

Collider physicists keep millions of events, and each event is a list of particles, with their momenta and a link to the particle that produced them. This Stet package removes the particles that an analysis doesn't want, and keeps those links meaningful.

You give it cuts, such as a least energy, and say which ancestors to retain. It returns the surviving particles, each linked to its nearest surviving ancestor, and a count of what each cut removed. It uses vector instructions and all cores, and its answer is [proved](#whats-proved-and-whats-only-tested) to equal that of a plain particle-by-particle version.

## An example
Add the package to your project, with this folder as DIR:

    stet add DIR physics/thinner

This program keeps the energetic, stable particles of two events, and the Higgs boson:
```stet
import physics/thinner { Columns, Events, Selection }

fn main() {
  // In event 0, a gluon makes a Higgs, which decays to two Zs, and each of those to two leptons.
  // In event 1, a pion decays to two photons.
  events = Events(Columns {
    offsets: [0, 8, 11],
    parent: [-1, 0, 1, 1, 2, 2, 3, 3, -1, 0, 0],
    energy: [140.0, 125.0, 95.0, 30.0, 50.0, 45.0, 27.0, 3.0, 12.0, 10.0, 2.0],
    px: [0.0, 0.0, 20.0, -20.0, 30.0, -10.0, -19.0, -1.0, 12.0, 10.0, 2.0],
    py: [0.0, 0.0, 0.0, 0.0, 40.0, -40.0, 2.0, -2.0, 0.0, 0.0, 0.0],
    pz: [140.0, 0.0, 20.0, -20.0, 0.0, 20.0, -18.0, -2.0, 0.0, 0.0, 0.0],
    ints: Map.of_pairs([
      ("pdg_id", [21, 25, 23, 23, 13, -13, 11, -11, 111, 22, 22]),
      ("status", [2, 2, 2, 2, 1, 1, 1, 1, 2, 1, 1]),
    ]),
  })

  thinned = thinner.thin(events, Selection {
    cuts: [:at_least(:energy, 5.0), :one_of("status", [1])],
    retain: [:one_of("pdg_id", [25])],
    min_particles: 2,
  })

  Console.print("kept events: {thinned.source_events}")
  Console.print("energy: {thinned.events.columns.energy}")
  Console.print("parent: {thinned.events.columns.parent}")
  Console.print("{thinned.report}")
}
```
```text
kept events: [0]
energy: [125, 50, 45, 27]
parent: [-1, 0, 0, 0]
removed by each cut: [2, 4]; dropped: 1 event, with 1 particle left
```
The Higgs fails the second cut but is retained, and the three hard leptons now point to it. The second event is left with one photon, so it's dropped. To see that in this folder, run `stet run demo/main.stet`.

## Events
Each field is one column, and event `e` has the rows `offsets[e]..offsets[e + 1]`. A particle has at most one `parent`, which is a position within the same event, or -1 (`no_parent`). A parent may come before or after its products. Energy and momenta are 32-bit floats. Put any other fields in `floats` (F32) or `ints` (i32), by name.

`Events(columns)` fails with an `InvalidEvents` if a size or an offset is wrong, a link leaves its event, or a particle is its own ancestor. You can then thin the same events any number of times.

## Selections
| Part | What it does |
|-|-|
| `cuts` | A particle is removed unless it passes all of these conditions. |
| `retain` | A particle that passes any of these is *marked*, and neither a cut nor `max_particles` removes it. |
| `max_particles` | If the cuts leave an event with more particles than this, its softest unmarked ones are removed until this many are left. It's off by default. |
| `min_particles` | An event that's then left with fewer particles than this is dropped, **along with any marked ones**. It's 1 by default, 0 keeps every event, and it may be above `max_particles`. |

Softer means a smaller `pt`, as a cut sees it. NaN is softer than any number, and of two equal values or two NaNs, the later particle is the softer. Marked particles count toward both `max_particles` and `min_particles`. If they alone exceed `max_particles`, the event keeps them all, and no others.

| Condition | A particle passes if |
|-|-|
| `:at_least(quantity, threshold)`, `:at_most(quantity, threshold)` | the quantity is on that side of the threshold, or equals it. NaN fails both. |
| `:one_of("pdg_id", [5, -5])`, `:none_of("pdg_id", [12, -12])` | that field of `ints` is, or isn't, in the list. A list may have any length and order, and may repeat values. |
| `:all_of([…])`, `:any_of([…])` | it passes all, or any, of those conditions. |
| `:not(condition)` | it fails that condition, so NaN passes `:not` of a threshold. |
| `:child_of(condition)` | it has a parent, which passes. |
| `:descends_from(condition)` | some ancestor, at any distance, passes. |
| `:parent_of(condition)` | one of its direct products passes. |
| `:ancestor_of(condition)` | some descendant, at any distance, passes. |
| `:first_copy("pdg_id")` | it has no parent, or its parent has another value in that field of `ints`. Values must match exactly, so 13 and -13 differ. |
| `:last_copy("pdg_id")` | none of its direct products has its own value in that field. |

A quantity is `:energy`, `:px`, `:py`, `:pz`, `:pt`, `:abs_eta`, or one of `floats`, as in `:field("mass")`. NOTES.md gives the formulas for `pt` and `abs_eta`.

Family is read from the events as they were handed in, so a relative counts even if it's removed. Thinning a result again goes by that result's links. A condition passes or marks only the particle that it's asked about, and no particle is its own relative.

`thin` fails with an `InvalidSelection` if a field doesn't exist, a threshold is NaN (`limit_is_nan`), or conditions are nested more than 10,000 deep (`max_nesting`). In every build, each condition that holds others is one level.

If another language calls your code, the default build options will do, but its thread needs **256 KiB of stack** for `thin`, at any depth of nesting and on any number of events. Comparing or printing a deep `Condition`, or passing one between languages, takes stack for each level, so build such a condition in Stet.

## The result
| Part | What it is |
|-|-|
| `events` | These are the survivors, in their old order and with new links. |
| `source_events` | This has each surviving event's index in the input, for finding its weight or run number. |
| `report.removed_by_cut` | This has a count for each cut. A particle counts toward the first cut that it fails. |
| `report.removed_by_limit` | This counts what `max_particles` removed, even from events that were then dropped. Unless it's 0, the report's text ends with it, as in `; over the limit: 4`. |
| `report.dropped_events`, `report.dropped_particles` | These count the events left too small, and the particles that they still had. |
| `compact(column)` | This returns the surviving rows of a column of any other plain type, such as F64. It panics unless the column has a row for each input particle. |

## Recipes
Each of these begins with the same lines:
```stet
import physics/thinner { Columns, Condition, Events, Selection, Thinned }

const lepton = Condition.one_of("pdg_id", [11, -11, 13, -13])
```

### A Z's muons, with their ancestors
```stet
fn z_muons(events: Events) -> Thinned {
  muon = Condition.one_of("pdg_id", [13, -13])
  z = Condition.one_of("pdg_id", [23])
  cuts: List<Condition> = [muon, :descends_from(z), :last_copy("pdg_id")]
  thinner.thin(events, Selection { cuts, retain: [:ancestor_of(:all_of(cuts))] })
}
```
To keep just the Z with them, retain `:all_of([z, :ancestor_of(muon)])` instead. demo/family.stet runs this recipe, and a skim that keeps the last copy of the Higgs.

### The hardest leptons
`Selection { cuts: [lepton], max_particles: 4 }` keeps each event's four hardest leptons, as demo/leptons.stet shows.

**Don't retain ancestors in a selection with `max_particles`, or you may lose every lepton.** Marked particles take the places first, however soft they are. On the example's first event, adding `retain: [:ancestor_of(lepton)]` leaves the gluon, the Higgs, both Zs and no lepton. Instead, number the rows, and thin the same events twice:
```stet
fn hardest_with_ancestors(take columns: Columns, count: Size) -> Thinned {
  columns.ints["row"] = List.filled_by(columns.parent.size, row => i32(row))
  events = Events(columns)

  hardest = thinner.thin(events, Selection { cuts: [lepton], max_particles: count })
  rows = hardest.events.columns.ints.get("row") else panic("thinning keeps every field")
  chosen = Condition.one_of("row", rows)
  thinner.thin(events, Selection { cuts: [chosen], retain: [:ancestor_of(chosen)] })
}
```
demo/lineage.stet runs it. With a count of 2, that event keeps the gluon, the Higgs, the first Z and its two muons, and 15 million copies of it take 6 to 7 s. The row numbers are i32s, so thin more than 2^31 particles in batches.

### Vetoing (run, event) pairs
**Every condition takes its own pass over the particles,** which is 1 to 10 ms on 120 million. So an `:any_of` with an `:all_of` for each of 10,000 pairs takes about 25 s. Instead, add a field of flags, and cut on that. This also needs `import parallel`:
```stet
// Each pair is a run's number and an event's.
fn veto(take columns: Columns, pairs: [(i32, i32)]) -> Thinned {
  vetoed = Set.of(pairs)
  run = columns.ints.get("run") else panic("the events have run numbers")
  number = columns.ints.get("number") else panic("the events have event numbers")
  flags = parallel.filled_by(run.size, row => i32(vetoed.has((run[row], number[row]))))
  columns.ints["vetoed"] = flags
  thinner.thin(Events(columns), Selection { cuts: [:none_of("vetoed", [1])] })
}
```
demo/pairs.stet runs it. It takes about a second for 400,000 pairs and 120 million particles. Separate lists of runs and of numbers won't do, since they'd match every run with every number. A field of flags also lets you retain particles one by one.

## Speed
    stet build bench/analysis.stet -o tmp/analysis
    tmp/analysis pruned 1 2000000 5
    tmp/analysis full 100 1000 5

Each run thins 120 million particles with eight fields (3.8 GB). The first has 2 million small events in one call, and peaks at 7.8 GB. The second has a generator's full events, in batches of 1,000. These times are from four cores of a shared AMD EPYC with AVX-512, and drift by a fifth or more.

| | Survivors | Pruned events | Full events |
|-|-:|-:|-:|
| `Events(columns)` | | 12 ms | 27 ms |
| Four cuts and retention | 52% | 200 ms | 225 ms |
| A skim for leptons | 4% | 90 ms | 90 ms |
| One loose cut | 99% | 310 ms | 205 ms |
| A skim by family | 0.3 to 0.4% | 165 ms | 370 ms |
| The four hardest leptons | 0.3 to 3% | 155 ms | 130 ms |
| Four cuts, retention, and `max_particles` of 30 or 550 | 37% | 270 ms | 260 ms |

The loose cut's time on pruned events depends on what ran before it. One core takes three to five times as long, and AVX2 alone up to a half longer. A cut by a list of 400,000 values takes 0.2 to 0.4 s, and a call on a few particles takes a microsecond or two. Batches save time, since their memory is reused. In a batch of under about 7 million particles, each field is written by one core, so if you have more cores than fields, thin several batches at once.

## What's proved and what's only tested
**These are proved for every input:**
- `Events(columns)` accepts columns exactly if their sizes are equal, their offsets put each particle in one event of fewer than 2^31, no link leaves its event, and no particle is its own ancestor. It keeps them unchanged. The events that `thin` returns are valid in the same way.
- `thin` refuses a selection exactly if it names a missing field, has a NaN threshold, or is nested too deeply.
- A refusal names a fault that's really there. If that's a bad link, it's in the first event that has one.
- Each link of a result points to the nearest surviving ancestor in the same event, or is -1 if there is none.
- Particles stay and events are dropped exactly as the section on selections says. So `max_particles` takes just an event's excess, and only particles that are softer than its unmarked survivors.
- Whether a particle passes a condition depends only on its own event's fields and links, and not on the cuts or the order of the particles.
- Each survivor keeps its own value in every field, and stays in its event. Particles and events keep their order, `source_events` is right, and `compact` picks the same rows.
- Each count in the report is exact, and the counts and the survivors add up to the input.
- The events, `source_events` and the report equal those of the plain version.
- `Events`, `thin` and `compact` always end and never panic, unless `compact` is given a column of the wrong size. They have no recursion that could run out of stack.

The proofs assume that memory doesn't run out, that Stet's library is right, and that vector instructions and several cores give a plain loop's result. They treat all NaNs as one value. `compact` is proved for the types that this project gives it, which are Int, u8, F64 and a small record.

**These are only tested,** and only on x86-64:
- The formulas for `pt` and `abs_eta` give the true values, over the whole range of 32-bit floats. That the code follows the formulas is proved.
- Errors and reports have the right texts.
- 256 KiB of stack is enough.
- Family conditions, `max_particles` and long lists are quick, and `Events(columns)` checks ordinary events by its fast route. Nothing is proved about time or memory.

## For the package's programmers
`thin` checks the selection (selections.stet), turns each condition into a flat list of steps (plans.stet), and divides the events into blocks (event_ranges.stet). A first pass makes a bit mask of each block's survivors (blocks.stet). It follows the steps (interpreter.stet), which compare columns (comparisons.stet) or walk an event's links (families.stet), and then applies `max_particles` by a binary search for the least `pt` that stays (hardest.stet). A second pass fills the output's columns (survivors.stet), 16 rows to a shuffle (compaction.stet), and works out the new links (links.stet).

model.stet says what the right answer is, proved.stet derives the rules above from it, and most lemmas are in proofs/. `stet doc FILE --code` prints a file without its proofs. With nothing cached, `stet prove` takes a few minutes. Make a function that has a `proved require` `internal`, since if it's `pub`, each importer's release proves it again.

A module's own tests are beside it, and those of the public interface are in tests/. They share tests/helpers/, which has the plain version (plain.stet). `stet test --scripts` also runs these scripts in test/, of which all but the last build the program of the same name in tests/programs/.

| Script | What it checks |
|-|-|
| same_as_plain.sh | Random awkward events get the plain version's answers, on real threads, with and without AVX-512. |
| family_speed.sh | Family conditions are right and quick on events of a million particles. |
| max_particles_speed.sh | `max_particles` is right and quick on an event of a million particles. |
| long_list_speed.sh | Long lists and the veto of pairs are right and quick on 120 million particles. |
| small_stack.sh | The deepest conditions work in a library that C calls with 256 KiB of stack. |
| large.sh | The benchmark's five shapes of sample get the plain version's answers. |

With `compare` in place of its last number, the benchmark also times the plain version, which is about 20 to 70 times slower on the first three selections above.
