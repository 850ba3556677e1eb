// Thins 120 million particles by long lists, and checks each answer and its time.

import parallel
import random
import thinner { Condition, Events, Selection }
import ./sample

const time_allowed = 10s

type Miss { what: Text }

Miss is Shown {
  fn text(self) -> Text { @what }
}

fn check(name: Str, input: Events, selection: Selection, removed: Int, dropped: Int) {
  start = Clock.monotonic()
  report = thinner.thin(input, selection).report
  time = Clock.monotonic() - start
  Console.print("{name}: {time}")
  if report != thinner.Report {
    removed_by_cut: [removed],
    dropped_events: dropped,
    dropped_particles: 0,
  } {
    fail Miss { what: "{name}: {report}" }
  }

  if time > time_allowed { fail Miss { what: "{name} took {time}" } }
}

fn cut_by(take condition: Condition) -> Selection { Selection { cuts: [condition] } }

fn check_vetoes(input: Events) {
  vetoed = List.filled_by(400_000, at => i32(at * 5))
  var shuffled = copy vetoed, rng = random.new(1)
  rng.shuffle(edit shuffled)
  for (name, list) in [
    ("in order", vetoed),
    ("backwards", vetoed.reversed()),
    ("shuffled", shuffled),
    ("each twice", List.filled_by(800_000, at => vetoed[at / 2])),
  ] {
    check("none of, {name}", input, cut_by(:none_of("event", list)), 24_000_000, 400_000)
  }

  listed = Condition.one_of("event", vetoed)
  check("one of", input, cut_by(listed), 96_000_000, 1_600_000)
  retained = Selection { cuts: [:at_least(:energy, 1.0)], retain: [listed] }
  check("retained", input, retained, 96_000_000, 1_600_000)
  check("scattered ids", input, cut_by(:none_of("id", vetoed)), 23_999_964, 0)
  multiples = List.filled_by(1 << 20, at => i32(i32.min_value() + at * 4096))
  check("multiples of 4,096", input, cut_by(:none_of("event", multiples)), 29_340, 489)
}

fn main() {
  var columns = sample.columns(2_000_000)
  columns.ints["id"] = parallel.filled_by(columns.parent.size, row => i32(row * 7919 % 2_000_003))
  input = Events(columns)
  check_vetoes(input)
}
