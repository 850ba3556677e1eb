// Times a whole analysis, which checks a sample once, and then thins each batch by several
// selections in turn. With `compare` for ROUNDS, it times the plain version too, and fails if the
// answers differ.

import thinner { Condition, Events, Selection }
import ../tests/helpers/plain
import ./samples { Shape }

const usage = "usage: analysis SHAPE BATCHES EVENTS_PER_BATCH ROUNDS|compare [SELECTION...]"

// These run if none are named. A selection's time depends on those that ran before it, so adding
// one here would upset README.md's times.
const usual_names: List<Text> = ["typical", "skim", "loose", "family", "leptons", "leading"]

fn selections(shape: Shape) -> Map<Text, Selection> {
  retain: List<Condition> = [:one_of("pdg_id", [23, 25])]
  typical = Selection {
    cuts: [
      :at_least(:energy, 1.5),
      :at_least(:pt, 0.6),
      :at_most(:abs_eta, 2.5),
      :none_of("pdg_id", [12, -12, 14, -14, 16, -16]),
    ],
    retain,
    min_particles: shape.largest / 12,
  }

  skim = Selection {
    cuts: [:one_of("status", [1]), :one_of("pdg_id", [11, -11, 13, -13]), :at_least(:pt, 0.6)],
    retain,
    min_particles: shape.largest / 30,
  }

  loose = Selection { cuts: [:at_least(:energy, 0.4)] }
  tight = Selection { cuts: [:at_least(:energy, 19.0)] }
  family = Selection {
    cuts: [
      :one_of("pdg_id", [13, -13]),
      :descends_from(:one_of("pdg_id", [23])),
      :last_copy("pdg_id"),
    ],
    retain: [:all_of([:one_of("pdg_id", [25]), :last_copy("pdg_id")])],
  }

  leptons = Selection { cuts: [:one_of("pdg_id", [11, -11, 13, -13])], max_particles: 4 }
  leading = Selection { ..typical, max_particles: shape.largest / 4 }

  Map.of_pairs([
    ("typical", typical),
    ("skim", skim),
    ("loose", loose),
    ("tight", tight),
    ("family", family),
    ("leptons", leptons),
    ("leading", leading),
  ])
}

// The selections with these names, unless one is unknown.
fn choose(shape: Shape, names: [Text]) -> List<(Text, Selection)>? {
  known = selections(shape)
  var chosen = List<(Text, Selection)>()
  for name in names { chosen.push((name, try known.get(name))) }
  chosen
}

fn main() -> u8 {
  arguments = Env.args()
  [shape_argument, batches_argument, events_argument, mode, ..] = arguments else return refuse()
  shape = Shape.from_name(shape_argument.utf8_lossy()) else return refuse()
  batch_count = parse_size(batches_argument) else return refuse()
  event_count = parse_size(events_argument) else return refuse()
  names = arguments[4..].map(name => name.utf8_lossy())
  named = choose(shape, if names.is_empty() { usual_names } else { names }) else return refuse()

  sample = List.filled_by(batch_count, seed => samples.generate(shape, event_count, seed))
  start = Clock.monotonic()
  var batches = List<Events>()
  for columns in take sample { batches.push(Events(columns)) }
  elapsed = Clock.monotonic() - start
  particle_count = batches.sum(batch => batch.particle_count())
  Console.print("check: {elapsed} for {particle_count.with_commas()} particles")

  if mode == "compare" {
    print_times(batches, named, 5)
    return u8(not agrees_with_plain(batches, named))
  }

  rounds = parse_size(mode) else return refuse()
  if rounds == 0 { return refuse() }
  print_times(batches, named, rounds)
  0
}

fn refuse() -> u8 {
  Log.line(usage)
  Log.line("shapes: pruned full tiny showered huge")
  Log.line("selections: typical skim loose tight family leptons leading")
  2
}

fn parse_size(text: [u8]) -> Size? { Size.of(try text.to_int()) }

// One selection's pass over the sample.
data Pass { time: Duration = 0s, particles: Int = 0, events: Int = 0 }

// Prints each selection's median time, which includes freeing its results.
fn print_times(batches: [Events], named: [(Text, Selection)], rounds: Size) {
  var passes = List.filled(named.size, List.filled(rounds, Pass {}))
  for round in 0..rounds {
    for batch in batches {
      for index, (_, selection) in named {
        edit pass = passes[index][round]
        start = Clock.monotonic()
        count_survivors(batch, selection, edit pass)
        pass.time += Clock.monotonic() - start
      }
    }
  }

  for index, (name, _) in named {
    median = passes[index].sorted_by(pass => pass.time)[rounds / 2]
    kept = "{median.particles.with_commas()} particles in {median.events.with_commas()} events"
    Console.print("{name}: {median.time} to keep {kept}")
  }
}

fn count_survivors(batch: Events, selection: Selection, edit pass: Pass) {
  thinned = thinner.thin(batch, selection)
  pass.particles += thinned.events.particle_count()
  pass.events += thinned.events.event_count()
}

// Prints the plain version's time for each selection, and stops at the first difference.
fn agrees_with_plain(batches: [Events], named: [(Text, Selection)]) -> Bool {
  for (name, selection) in named {
    var time = 0s
    for batch in batches {
      start = Clock.monotonic()
      expected = plain.thin(batch.columns, selection)
      time += Clock.monotonic() - start

      found = plain.differences(expected, thinner.thin(batch, selection))
      for part in found { Log.line("{name}: the two versions differ in {part}") }
      if not found.is_empty() { return false }
    }

    Console.print("{name}: {time} for the plain version, which agrees")
  }

  true
}
