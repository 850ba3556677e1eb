// Times the package against the plain version, and fails if their answers differ.

import thinner { Events, Selection }
import ../tests/helpers/plain
import ./collisions

const usage = "usage: bench EVENTS MEAN_PARTICLES back|forward"

fn selections(mean_size: Size) -> List<(Text, Selection)> {
  typical = Selection {
    cuts: [
      :at_least(:energy, 1.0),
      :at_least(:pt, 0.5),
      :at_most(:abs_eta, 2.5),
      :none_of("pdg_id", [12, -12]),
    ],
    retain: [:one_of("pdg_id", [23, 25])],
    min_particles: mean_size / 10 + 1,
  }

  [
    ("typical", typical),
    ("tight", Selection { cuts: [:at_least(:energy, 19.0)] }),
    ("loose", Selection { cuts: [:at_least(:energy, 0.3)] }),
  ]
}

fn main() -> u8 {
  [events_argument, size_argument, direction] = Env.args() else return refuse()
  event_count = parse_size(events_argument) else return refuse()
  mean_size = parse_size(size_argument) else return refuse()
  if direction != "back" and direction != "forward" { return refuse() }

  columns = collisions.generate(event_count, mean_size, direction == "forward")
  start = Clock.monotonic()
  input = Events(columns)
  Console.print(
    "{input.particle_count().with_commas()} particles checked in {Clock.monotonic() - start}"
  )

  for (name, selection) in selections(mean_size) {
    if not compare(name, input, selection) { return 1 }
  }

  0
}

fn refuse() -> u8 {
  Log.line(usage)
  2
}

fn parse_size(text: [u8]) -> Size? { Size.of(try text.to_int()) }

// Prints both times, and returns whether the answers agree.
fn compare(name: Str, input: Events, selection: Selection) -> Bool {
  times = List.filled_by(5, _ => time_thinning(input, selection)).sorted()
  (median, kept) = times[2]

  start = Clock.monotonic()
  expected = plain.thin(input.columns, selection)
  plain_time = Clock.monotonic() - start
  Console.print(
    "{name}: kept {kept.with_commas()} in {median}, and the plain version took {plain_time}"
  )

  differences = plain.differences(expected, thinner.thin(input, selection))
  for part in differences { Log.line("{name}: the two versions differ in {part}") }
  differences.is_empty()
}

// Also returns the number of survivors, so that the work can't be optimized away.
fn time_thinning(input: Events, selection: Selection) -> (Duration, Int) {
  start = Clock.monotonic()
  thinned = thinner.thin(input, selection)
  (Clock.monotonic() - start, thinned.events.particle_count())
}
