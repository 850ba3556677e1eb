// Thins 120 million particles by long lists, and checks each answer and its time.

import parallel
import random { Rng }
import thinner { Condition, Events, Report, Selection }
import ../../demo/pairs
import ../helpers/blank_sample

const event_count = 2_000_000
const time_allowed = 10s

type Miss { what: Text }

Miss is Shown {
  fn text(self) -> Text { @what }
}

fn check(name: Str, input: Events, selection: Selection, removed: Int, dropped: Int) {
  start = Clock.monotonic()
  judge(name, start, thinner.thin(input, selection).report, removed, dropped)
}

fn judge(name: Str, start: MonotonicTime, report: Report, removed: Int, dropped: Int) {
  time = Clock.monotonic() - start
  Console.print("{name}: {time}")
  if report != Report { removed_by_cut: [removed], dropped_events: dropped, dropped_particles: 0 } {
    fail Miss { what: "{name}: {report}" }
  }

  if time > time_allowed { fail Miss { what: "{name} took {time}" } }
}

fn cut_by(take condition: Condition) -> Selection { Selection { cuts: [condition] } }

fn check_vetoes(input: Events) {
  vetoed = List.filled_by(400_000, at => i32(at * 5))
  var shuffled = copy vetoed, rng = random.new(1)
  rng.shuffle(edit shuffled)
  for (name, list) in [
    ("in order", vetoed),
    ("backwards", vetoed.reversed()),
    ("shuffled", shuffled),
    ("each twice", List.filled_by(800_000, at => vetoed[at / 2])),
  ] {
    check("none of, {name}", input, cut_by(:none_of("event", list)), 24_000_000, 400_000)
  }

  listed = Condition.one_of("event", vetoed)
  check("one of", input, cut_by(listed), 96_000_000, 1_600_000)
  retained = Selection { cuts: [:at_least(:energy, 1.0)], retain: [listed] }
  check("retained", input, retained, 96_000_000, 1_600_000)
  check("scattered ids", input, cut_by(:none_of("id", vetoed)), 23_999_964, 0)
  multiples = List.filled_by(1 << 20, at => i32(i32.min_value() + at * 4096))
  check("multiples of 4,096", input, cut_by(:none_of("event", multiples)), 29_340, 489)
}

// Values that are close together, evenly spaced or anywhere, in any order, and repeated or not.
fn draw_list(edit rng: Rng) -> List<i32> {
  size = 100_000 << rng.below(5)
  distinct = [size, size, size / 2, 3][rng.below(4)]
  step = [1, 1 << rng.below(17), rng.below(1 << 32)][rng.below(3)]
  first = rng.below(event_count) - step * rng.below(distinct)
  var list = List.filled_by(size, at => i32.wrap(first + step * (at % distinct)))
  match rng.below(3) {
    0 => list.reverse()
    1 => rng.shuffle(edit list)
    else => {}
  }

  list
}

// A selection for each place that a condition can have, with how many events it drops if this many
// fail the condition. No particle has a relative.
fn placings(condition: Condition, failing: Int) -> List<(Text, Selection, Int)> {
  soft = Condition.at_most(:energy, 1.0)
  [
    ("a cut", cut_by(condition), failing),
    ("a mark", Selection { cuts: [:not(soft)], retain: [condition] }, failing),
    ("all_of", cut_by(:all_of([soft, condition])), failing),
    ("any_of", cut_by(:any_of([:not(soft), condition])), failing),
    ("not", cut_by(:not(condition)), event_count - failing),
    ("child_of", cut_by(:child_of(condition)), event_count),
    ("descends_from", cut_by(:descends_from(condition)), event_count),
    ("parent_of", cut_by(:parent_of(condition)), event_count),
    ("ancestor_of", cut_by(:ancestor_of(condition)), event_count),
  ]
}

fn check_drawn_lists(input: Events) {
  var rng = random.new(2)
  for place in 0..9 {
    for is_one_of in [true, false] {
      list = draw_list(edit rng)
      var is_listed = List.filled(event_count, false)
      for value in list {
        if 0 <= value < event_count { is_listed[value] = true }
      }

      condition: Condition = if is_one_of {
        :one_of("event", list)
      } else {
        :none_of("event", list)
      }

      (name, selection, dropped) =
        placings(condition, is_listed.count(flag => flag != is_one_of))[place]
      check(
        "{list.size} drawn values in {name}",
        input,
        selection,
        dropped * blank_sample.event_size,
        dropped,
      )
    }
  }
}

fn check_lists() {
  var columns = blank_sample.columns(event_count)
  columns.ints["id"] = parallel.filled_by(columns.parent.size, row => i32(row * 7919 % 2_000_003))
  input = Events(columns)
  check_vetoes(input)
  check_drawn_lists(input)
}

// Follows README.md's way, on runs of 1,000 events. The time includes making the flags.
fn check_pairs(vetoed: [(i32, i32)], kept_events: [Int]) {
  var columns = blank_sample.columns(event_count)
  rows = columns.parent.size
  columns.ints["run"] = parallel.filled_by(rows, row => i32(row / blank_sample.event_size / 1000))
  columns.ints["number"] =
    parallel.filled_by(rows, row => i32(row / blank_sample.event_size % 1000))

  (name, start) = ("{vetoed.size} pairs", Clock.monotonic())
  thinned = pairs.veto(columns, vetoed)
  judge(name, start, thinned.report, vetoed.size * blank_sample.event_size, vetoed.size)
  if thinned.source_events != kept_events { fail Miss { what: "{name} left the wrong events" } }
}

fn main() {
  check_lists()

  events = List.filled_by(event_count, event => event)
  every_fifth = List.filled_by(400_000, at => (i32(at / 200), i32(at % 200 * 5)))
  check_pairs(every_fifth, events.filter(event => event % 5 != 0))
  check_pairs([(0, 1), (1, 0)], events.filter(event => event != 1 and event != 1000))
}
