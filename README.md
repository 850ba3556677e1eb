# thinner

A Stet package that removes unwanted particles from collision events. You give it cuts, say which ancestors to retain, and may limit each event to its hardest particles. It closes the gaps in every field with SIMD mask compaction, links each survivor to its nearest surviving ancestor, drops the events that are left too small, and counts what each cut removed.

## Using it
In your project, with this folder as DIR:

    stet add DIR physics/thinner

```stet
import physics/thinner { Columns, Events, Selection }

fn main() {
  // In event 0, a gluon makes a Higgs, which decays to two Zs, and each of those to two leptons.
  // In event 1, a pion decays to two photons.
  events = Events(Columns {
    offsets: [0, 8, 11],
    parent: [-1, 0, 1, 1, 2, 2, 3, 3, -1, 0, 0],
    energy: [140.0, 125.0, 95.0, 30.0, 50.0, 45.0, 27.0, 3.0, 12.0, 10.0, 2.0],
    px: [0.0, 0.0, 20.0, -20.0, 30.0, -10.0, -19.0, -1.0, 12.0, 10.0, 2.0],
    py: [0.0, 0.0, 0.0, 0.0, 40.0, -40.0, 2.0, -2.0, 0.0, 0.0, 0.0],
    pz: [140.0, 0.0, 20.0, -20.0, 0.0, 20.0, -18.0, -2.0, 0.0, 0.0, 0.0],
    ints: Map.of_pairs([
      ("pdg_id", [21, 25, 23, 23, 13, -13, 11, -11, 111, 22, 22]),
      ("status", [2, 2, 2, 2, 1, 1, 1, 1, 2, 1, 1]),
    ]),
  })

  thinned = thinner.thin(events, Selection {
    cuts: [:at_least(:energy, 5.0), :one_of("status", [1])],
    retain: [:one_of("pdg_id", [25])],
    min_particles: 2,
  })

  Console.print("kept events: {thinned.source_events}")
  Console.print("energy: {thinned.events.columns.energy}")
  Console.print("parent: {thinned.events.columns.parent}")
  Console.print("{thinned.report}")
}
```
```text
kept events: [0]
energy: [125, 50, 45, 27]
parent: [-1, 0, 0, 0]
removed by each cut: [2, 4]; dropped: 1 event, with 1 particle left
```
The Higgs fails the second cut and stays, and the three hard leptons now point to it. To run that here:

    stet build demo/main.stet -o tmp/demo && tmp/demo

### Events
Each field is one column, and event `e` has the rows `offsets[e]..offsets[e + 1]`. A `parent` is a position within the same event, or -1 (`no_parent`), and may come before or after its products. Put any other fields in `floats` (F32) or `ints` (i32), by name.

`Events(columns)` fails with an `InvalidEvents` if a size or an offset is wrong, a link leaves its event, or a particle is its own ancestor. You can then thin the same events any number of times.

### Selections
A particle stays if it passes all of `cuts`, or any of `retain`, though `max_particles` may then remove an unmarked one (see below). An event stays if it's left with at least `min_particles`, retained ones included. That's 1 by default, and 0 keeps every event.

| Condition | A particle passes if |
|-|-|
| `:at_least(quantity, limit)`, `:at_most(quantity, limit)` | the quantity is on that side of the limit, or equals it. NaN fails both |
| `:one_of("pdg_id", [5, -5])`, `:none_of("pdg_id", [12, -12])` | that field of `ints` is, or isn't, in the list |
| `:all_of([…])`, `:any_of([…])` | it passes all, or any, of those conditions |
| `:not(condition)` | it fails that condition. So NaN passes `:not` of a limit |
| `:child_of(condition)` | it has a parent, which passes |
| `:descends_from(condition)` | some ancestor, at any distance, passes |
| `:parent_of(condition)` | one of its direct products passes |
| `:ancestor_of(condition)` | some descendant, at any distance, passes |
| `:first_copy("pdg_id")` | it has no parent, or its parent has another value in that field of `ints` |
| `:last_copy("pdg_id")` | none of its direct products has its own value in that field |

A quantity is `:energy`, `:px`, `:py`, `:pz`, `:pt`, `:abs_eta`, or one of `floats`, as in `:field("mass")`. To mark particles one by one, add a field of flags, and retain `:one_of("marked", [1])`. `thin` fails with an `InvalidSelection` if a field doesn't exist, a limit is NaN, or conditions are nested more than 10,000 deep (`max_nesting`). Each condition that holds others is one level. A list may be of any length, in any order, and may repeat values. Its time goes with the particles plus its length (see Speed).

The limit on nesting is the same in every build, and depth takes no stack, since `thin` doesn't recurse. If your code is a library that another language calls, the default options will do, and the caller's own thread needs **256 KiB of stack** for `thin`, at any depth and on any number of events. Comparing or printing a deep `Condition`, or passing one between languages, is Stet's own code and does recurse, so build such a condition in Stet.

### Vetoing (run, event) pairs
**Every condition takes its own pass over the particles,** which is 1 to 10 ms on 120 million for a list of a few values. So 10,000 pairs, written as an `:any_of` of 10,000 `:all_of`s, take about 25 s, and 400,000 would take over a quarter of an hour. Instead, add a field of flags before you make the `Events`, and cut on that:
```stet
vetoed = Set.of(pairs)  // Each is a (run, number), as two i32s.
run = columns.ints.get("run") else panic("the events have run numbers")
number = columns.ints.get("number") else panic("the events have event numbers")
flags = parallel.filled_by(run.size, row => i32(vetoed.has((run[row], number[row]))))
columns.ints["vetoed"] = flags
thinned = thinner.thin(Events(columns), Selection { cuts: [:none_of("vetoed", [1])] })
```
That needs `import parallel` and a `var columns`, and demo/pairs.stet runs it. With 400,000 pairs and 120 million particles, it takes about a second in all. To keep just the listed events, use `:one_of`. A list of runs and a separate list of numbers won't do, since they'd match every run with every number.

### Selecting by family
This skim keeps a Z's muons, and the last copy of the Higgs:
```stet
muon = Condition.one_of("pdg_id", [13, -13])
z = Condition.one_of("pdg_id", [23])
higgs = Condition.one_of("pdg_id", [25])
cuts: List<Condition> = [muon, :descends_from(z), :last_copy("pdg_id")]

skim = Selection { cuts, retain: [:all_of([higgs, :last_copy("pdg_id")])] }
```
To retain the ancestors of the particles that pass the cuts, mark them by the same cuts:
```stet
with_ancestors = Selection { cuts, retain: [:ancestor_of(:all_of(cuts))] }
```
demo/family.stet runs both. Don't add `max_particles` to that one before reading the warning below, since the ancestors would take its places.

- Family is read from the events as they were handed in, so the Z makes its muons pass even though the first cut removes it. Thinning a result again goes by that result's links.
- A condition passes or marks only the particle that it's asked about. To keep the Z too, retain `:all_of([z, :ancestor_of(muon)])`.
- A particle is neither its own ancestor nor its own descendant.
- Copies have exactly equal values, so 13 and -13 differ.

### Keeping the hardest particles
This keeps each event's four hardest leptons:
```stet
lepton = Condition.one_of("pdg_id", [11, -11, 13, -13])
thinned = thinner.thin(events, Selection { cuts: [lepton], max_particles: 4 })
```
demo/leptons.stet runs it. By default there's no limit.

- If the cuts leave an event with more than `max_particles`, the softest are removed until that many are left. The rest keep their order, and links pass over the removed ones.
- Softer means a smaller `pt`, as a cut sees it. NaN is softer than any number. Of two equal values, or two NaNs, the later particle is the softer.
- **The limit never removes a particle that `retain` marks, but that takes up a place.** If the selection above retained a Higgs, it would leave the Higgs and three leptons. An event whose marked particles are over the limit by themselves keeps them all, and no others.
- `min_particles` is judged after the limit, and may be above it.

**Don't retain the leptons' ancestors in that same selection, or you may lose every lepton.** The ancestors of all leptons are marked, however soft, and take the places first. On the first event of this page, adding `retain: [:ancestor_of(lepton)]` leaves the gluon, the Higgs, both Zs and no lepton.

To keep each event's N hardest leptons with just their own ancestors, number the rows and thin the same events twice. The first call finds the leptons, and the second has no limit:
```stet
columns.ints["row"] = List.filled_by(columns.parent.size, row => i32(row))
events = Events(columns)

hardest = thinner.thin(events, Selection { cuts: [lepton], max_particles: n })
rows = hardest.events.columns.ints.get("row") else panic("thinning keeps every field")
chosen = Condition.one_of("row", rows)
thinned = thinner.thin(events, Selection { cuts: [chosen], retain: [:ancestor_of(chosen)] })
```
demo/lineage.stet runs it. With N = 2, that event keeps the gluon, the Higgs, the first Z and its two muons. It takes about 3 s on 120 million particles. The row numbers are i32s, so thin more than 2^31 particles in batches.

### The result
| Part | What it is |
|-|-|
| `events` | The survivors, in their old order |
| `source_events` | Each surviving event's index in the input, for finding its weight or run number |
| `report.removed_by_cut` | A count for each cut. A particle counts toward the first cut that it fails |
| `report.removed_by_limit` | How many `max_particles` removed, including from events that were then dropped. Unless it's 0, the report's text ends with it, as in `; over the limit: 4` |
| `report.dropped_events`, `report.dropped_particles` | The events left too small, and the particles that they still had |
| `compact(column)` | The surviving rows of a column of any other plain type, such as F64. It panics unless the column has a row for each input particle |

## Speed
    stet build bench/analysis.stet -o tmp/analysis
    tmp/analysis pruned 1 2000000 5
    tmp/analysis full 100 1000 5

Each run checks 120 million particles with eight fields (3.8 GB), and thins them by six selections. The first has 2 million small events in one call, and peaks at 7.8 GB, which is the input and the largest output. The second has a generator's full events, with deep chains and parents that follow their products, in batches of 1,000. On four cores of a shared AMD EPYC with AVX-512, where times drift by a fifth or more:

| | Survivors | Pruned events | Full events |
|-|-:|-:|-:|
| `Events(columns)` | | 12 ms | 27 ms |
| Four cuts and retention | 52% | 200 ms | 225 ms |
| A skim for leptons | 4% | 90 ms | 90 ms |
| One loose cut | 99% | 310 ms | 205 ms |
| The skim by family, above | 0.3 to 0.4% | 165 ms | 370 ms |
| The four hardest leptons | 0.3 to 3% | 155 ms | 130 ms |
| Four cuts, retention, and a limit of 30 or 550 | 37% | 270 ms | 260 ms |

The loose cut's time on pruned events depends on what ran before it, and is about 210 ms if the last two selections are left out. One core takes three to five times as long, and AVX2 alone up to about a half longer. A call on a few particles takes about a microsecond. With `compare` in place of the last number, the benchmark times the plain version too, which is about 15 to 50 times slower on selections without a limit.

Most of the time goes to reading memory, and to the system's clearing of fresh pages. Batches avoid the clearing, since their memory is reused. Up to about 7 million particles, each field is written by one core, so on a machine with more cores than fields, thin several batches at once.

Each condition is first made into a flat list of steps (plans.stet). A first pass turns the cuts into a bit mask for each block of events (blocks.stet), and each cut skips the cache lines that earlier ones emptied. A second fills the output's columns (survivors.stet), 16 rows to a shuffle (compaction.stet). Links are followed 16 at a time, and take at worst n log n steps, however long the decay chains are (links.stet).

A list of up to 256 values is compared with 16 particles at once. A longer one is put in a hash set, once in each call, and each particle is looked up. On 120 million particles, a cut by 400,000 values takes 0.2 to 0.4 s, and each further million values add about 50 ms.

A family condition tests the condition inside it once on the whole block, and then walks each event's links a particle at a time (families.stet). So its time grows in step with the number of particles, and nested ones add their times. The walk skips the events that earlier cuts have emptied, and a block where nothing passes the inner condition.

The limit sorts nothing. In each event that's too large, it halves a range of thresholds until just the excess is below one (hardest.stet). That's at most 63 vector passes over the event, whatever the values and the limit, and about 10 bytes for each of its particles.

## What's proved and what's tested
### Proved
`Events(columns)` (events.stet):
- It accepts columns exactly if their sizes are equal, their offsets put each particle in one event of fewer than 2^31, no link leaves its event, and no particle is its own ancestor. It keeps them unchanged.
- A refusal names a fault that the columns have. If that's a bad link, it's in the first event that has one.
- It ends and doesn't panic, on any input.
- Every `Events` has such columns, including those that `thin` returns.

`thin` refuses a selection exactly if it names a missing field, compares a quantity with NaN, or is nested too deeply. A refusal names a fault that the selection has.

Every result of `thin` follows these rules (model.stet and proved.stet), where "the limit" is `max_particles`:
- Each link points to the particle's nearest surviving ancestor in the same event, or is -1 if there is none.
- In an event that's kept, a particle stays exactly if it's marked, or if it passes every cut and the limit doesn't remove it. With no limit, the marks and the cuts alone decide.
- The limit removes nothing from an event that the cuts leave within it. It takes any other down to exactly `max_particles`, or to its marked particles if those are more.
- Each particle that the limit removes is softer than every unmarked survivor of its event.
- A particle passes each condition exactly as the table under Selections says. Its family is read from the input's links, and it's never its own relative.
- Whether a particle passes a condition depends only on its own event's fields and links, and not on the cuts, the order of the particles, or another event.
- An event is dropped exactly if the cuts and the limit leave it with fewer than `min_particles`. Its marked particles go with it.
- Each survivor keeps its own value in every field, and stays in its event. Particles and events keep their order, and `source_events` says where each event came from. `compact` picks the same rows.
- Each cut counts the unmarked particles that failed it first, and the limit counts those that it removed. Those counts, the survivors and the particles left in dropped events add up to the input.
- The events, `source_events` and the report equal those of the plain particle-by-particle version (tests/helpers/plain.stet).

`thin` and `compact` always end, and no index, sum or check in them can panic, unless `compact` is given a column of the wrong size. They have no recursion that could run out of stack.

### Where the proofs stop
- Memory is assumed not to run out. That 256 KiB of stack is enough is only tested, by test/small_stack.sh, which calls a library from C with each kind of condition nested to the limit.
- `pt` and `abs_eta` are proved to follow the formulas in NOTES.md. That those give the true values is only tested, over the whole range of 32-bit floats. The proofs treat all NaNs as one value.
- `compact` is proved for the types that this project gives it, which are Int, u8, F64 and a small record.
- The proofs assume that Stet's library is right, that vector instructions give a plain loop's result, and that work on several cores does too.

### Only tested
- The texts of errors and reports.
- That `Events(columns)` checks ordinary events by its fast route (forests.stet). If it didn't, they would still be accepted, but slowly.
- That a family condition takes linear time, and that nesting adds the conditions' times. Likewise that the limit is quick on a huge event, and that a long list is quick. Nothing is proved about time or memory.

The tests compare the package with the plain version on every forest of four particles with every set of survivors and every family condition, and on random events with ties, NaNs and long chains, with and without a limit. The scripts in test/ repeat that with real vector instructions and threads, with and without AVX-512. They also try event sizes around the limits of a block, several analyses of the same events at once, the deepest conditions, a million events, and samples of both shapes above. The plain version is too slow for family conditions on an event of a million particles, so test/family_speed.sh checks those against a sweep in order of birth, on chains, stars and three other shapes, in three orders, within a time limit. test/max_particles_speed.sh limits a chain of a million particles, with rising, falling, shuffled and equal momenta. test/long_list_speed.sh times long lists of many kinds on 120 million particles, in every place that a condition can have, and the veto of pairs too. All of this has only been run on x86-64.

### Changing the code
`stet doc FILE --code` prints a file without its proofs. The claims' terms are in model.stet, ancestry.stet and numbering.stet, and most lemmas are in proofs/. With nothing cached, `stet prove` takes a few minutes. Make a function that has a `proved require` `internal`, since if it's `pub`, each importer's release proves it again.
