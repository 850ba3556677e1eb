// Writes the output's columns. Each block's size is known by now, so every column is allocated
// once, and the cores fill separate parts of it.

import parallel
import ./blocks { Block }
import ./compaction
import ./events { Columns }
import ./links { Span }

// Block b fills the output's rows row_bounds[b]..row_bounds[b + 1], and likewise for its events.
pub type Survivors { blocks: List<Block>, row_bounds: List<Int>, event_bounds: List<Int> }

pub fn Survivors.new(take blocks: List<Block>) -> Survivors {
  var row_bounds: List<Int> = [0], event_bounds: List<Int> = [0]
  for index, block in blocks {
    row_bounds.push(row_bounds[index] + block.survivor_count)
    event_bounds.push(event_bounds[index] + block.kept_events.size)
  }

  Survivors { blocks, row_bounds, event_bounds }
}

fn Survivors.particle_count(self) -> Int { @row_bounds[@blocks.size] }

fn Survivors.event_count(self) -> Int { @event_bounds[@blocks.size] }

pub fn Survivors.columns(self, input: Columns) -> Columns {
  Columns {
    offsets: @offsets(),
    parent: @links(input),
    energy: @compact(input.energy, 0.0),
    px: @compact(input.px, 0.0),
    py: @compact(input.py, 0.0),
    pz: @compact(input.pz, 0.0),
    floats: @compact_fields(input.floats, 0.0),
    ints: @compact_fields(input.ints, 0),
  }
}

pub fn Survivors.source_events(self) -> List<Int> {
  var sources = List.filled(@event_count(), 0)
  fill_parts(edit sources, @event_bounds, (index, edit part) => {
    for at, event in @blocks[index].kept_events { part[at] = event.source }
  })

  sources
}

fn Survivors.offsets(self) -> List<Int> {
  var offsets = List.filled(@event_count() + 1, 0)
  fill_parts(edit offsets, @event_bounds, (index, edit part) => {
    start = @row_bounds[index]
    for at, event in @blocks[index].kept_events { part[at] = start + event.survivors_before }
  })

  offsets[@event_count()] = @particle_count()
  offsets
}

fn Survivors.links(self, input: Columns) -> List<i32> {
  var output = List.filled(@particle_count(), i32(0))
  fill_parts(edit output, @row_bounds, (index, edit part) => {
    block = @blocks[index]
    events = block.kept_events.map(event => {
      start = input.offsets[event.source]
      Span { start, size: input.offsets[event.source + 1] - start }
    })

    links.relink(input.parent, events, block.keep, edit part)
  })

  output
}

// Every `blank` is overwritten. Zero is the quickest, as fresh memory already holds it.
pub fn Survivors.compact<T: Plain>(self, column: [T], blank: T) -> List<T> {
  var output = List.filled(@particle_count(), blank)
  fill_parts(edit output, @row_bounds, (index, edit part) => {
    compaction.compact(column, @blocks[index].keep, @blocks[index].route, edit part)
  })

  output
}

fn Survivors.compact_fields<T: Plain>(
  self,
  fields: Map<Text, List<T>>,
  blank: T,
) -> Map<Text, List<T>> {
  var output = Map<Text, List<T>>()
  for name, column in fields { output[name] = @compact(column, blank) }
  output
}

// Has each block fill its own part of a column, on all cores.
inline fn fill_parts<T: Plain>(edit column: [T], bounds: [Int], fill: pure fn(Int, edit [T])) {
  // allow(slow-guard): it reads one number for each block.
  parallel.parts(edit column, bounds, fill)
}
