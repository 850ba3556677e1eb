// Vetoes events by (run, number) pairs, with one field of flags and one cut.

import parallel
import thinner { Columns, Events, Selection, Thinned }

pub fn veto(take columns: Columns, pairs: [(i32, i32)]) -> Thinned {
  vetoed = Set.of(pairs)
  run = columns.ints.get("run") else panic("the events have run numbers")
  number = columns.ints.get("number") else panic("the events have event numbers")
  flags = parallel.filled_by(run.size, row => i32(vetoed.has((run[row], number[row]))))
  columns.ints["vetoed"] = flags
  thinner.thin(Events(columns), Selection { cuts: [:none_of("vetoed", [1])] })
}

fn main() {
  // Two runs of two events, each with two particles.
  zeros = List.filled(8, F32(0))
  columns = Columns {
    offsets: [0, 2, 4, 6, 8],
    parent: List.filled(8, thinner.no_parent),
    energy: zeros,
    px: zeros,
    py: zeros,
    pz: zeros,
    ints: Map.of_pairs([("run", [0, 0, 0, 0, 1, 1, 1, 1]), ("number", [0, 0, 1, 1, 0, 0, 1, 1])]),
  }

  thinned = veto(columns, [(0, 1), (1, 0)])
  Console.print("kept events: {thinned.source_events}")
  Console.print("{thinned.report}")
}
