// Writes the output's columns. Each block's size is known by now, so every column is allocated
// once, at its final size.

import parallel
import ./blocks { Block }
import ./compaction
import ./events { Columns }
import ./groups
import ./links { Span }
import ./row_masks { Mask }

// Block b fills the output's rows row_bounds[b]..row_bounds[b + 1], and likewise for its events.
pub type Survivors { blocks: List<Block>, row_bounds: List<Int>, event_bounds: List<Int> }

pub fn Survivors.new(take blocks: List<Block>) -> Survivors {
  var row_bounds: List<Int> = [0], event_bounds: List<Int> = [0]
  for index, block in blocks {
    row_bounds.push(row_bounds[index] + block.survivor_count)
    event_bounds.push(event_bounds[index] + block.kept_events.size)
  }

  Survivors { blocks, row_bounds, event_bounds }
}

fn Survivors.particle_count(self) -> Int { @row_bounds[@blocks.size] }

fn Survivors.event_count(self) -> Int { @event_bounds[@blocks.size] }

// A column of the output, which one core starts on. A field also has the input's column.
type Job =
  | floats(source: [F32], rows: List<F32>)
  | ints(source: [i32], rows: List<i32>)
  | links(rows: List<i32>)

pub fn Survivors.columns(self, input: Columns) -> Columns {
  var jobs = List<Job>()
  for column in [input.energy[..], input.px[..], input.py[..], input.pz[..]] {
    jobs.push(:floats(column, []))
  }

  for _, column in input.floats { jobs.push(:floats(column, [])) }
  for _, column in input.ints { jobs.push(:ints(column, [])) }

  // This comes last, since the cores that run out of fields can share it.
  jobs.push(:links([]))
  jobs.parallel_each((_, edit job) => match edit job {
    :floats(source, rows) => rows = @field(source, 0.0)
    :ints(source, rows) => rows = @field(source, 0)
    :links(rows) => rows = @links(input)
  })

  var floats = List<List<F32>>(), ints = List<List<i32>>(), parent = List<i32>()
  for job in take jobs {
    match take job {
      :floats(_, rows) => floats.push(rows)
      :ints(_, rows) => ints.push(rows)
      :links(rows) => parent = rows
    }
  }

  Columns {
    offsets: @offsets(),
    parent,
    energy: floats[0].take(),
    px: floats[1].take(),
    py: floats[2].take(),
    pz: floats[3].take(),
    floats: named_as(input.floats, edit floats[4..]),
    ints: named_as(input.ints, edit ints),
  }
}

// Moves columns into a map, under the names of the input's fields, in order.
fn named_as<T: Plain>(input: Map<Text, List<T>>, edit columns: [List<T>]) -> Map<Text, List<T>> {
  var fields = Map<Text, List<T>>(), index = 0
  for name, _ in input {
    fields[name] = columns[index].take()
    index += 1
  }

  fields
}

// A column that several cores share has to be filled with zeros first. That's free for a large one,
// whose memory is fresh, but takes a third of the time where memory is reused. So up to this many
// blocks, one core appends to each field.
const max_appended_blocks = 256

fn Survivors.field<T: Plain>(self, column: [T], zero: T) -> List<T> {
  if @blocks.size <= max_appended_blocks {
    var rows = List<T>()
    rows.reserve_exact(@particle_count() + groups.size)
    for block in @blocks {
      compaction.append(column, block.keep, block.route, edit rows)
    }

    return rows
  }

  var rows = List.filled(@particle_count(), zero)
  fill_parts(edit rows, @row_bounds, (index, edit part) => {
    compaction.compact(column, @blocks[index].keep, @blocks[index].route, edit part)
  })

  rows
}

pub fn Survivors.source_events(self) -> List<Int> {
  var sources = List.filled(@event_count(), 0)
  fill_parts(edit sources, @event_bounds, (index, edit part) => {
    block = @blocks[index]
    for at, event in block.kept_events { part[at] = block.first_event + event.index }
  })

  sources
}

fn Survivors.offsets(self) -> List<Int> {
  var offsets = List.filled(@event_count() + 1, 0)
  fill_parts(edit offsets, @event_bounds, (index, edit part) => {
    start = @row_bounds[index]
    for at, event in @blocks[index].kept_events { part[at] = start + event.survivors_before }
  })

  offsets[@event_count()] = @particle_count()
  offsets
}

fn Survivors.links(self, input: Columns) -> List<i32> {
  var output = List.filled(@particle_count(), i32(0))
  fill_parts(edit output, @row_bounds, (index, edit part) => {
    block = @blocks[index]
    events = block.kept_events.map(event => {
      source = block.first_event + event.index
      Span { start: input.offsets[source], size: input.offsets[source + 1] - input.offsets[source] }
    })

    links.relink(input.parent, events, block.keep, edit part)
  })

  output
}

// All that a result has to keep for compacting further fields, which is a bit for each input row.
pub type SurvivingRows { keeps: List<Mask>, bounds: List<Int> }

pub fn Survivors.into_rows(take self) -> SurvivingRows {
  var keeps = List<Mask>()
  keeps.reserve_exact(@blocks.size)
  for block in take @blocks { keeps.push(take block.keep) }
  SurvivingRows { keeps, bounds: take @row_bounds }
}

pub fn SurvivingRows.compact<T: Plain>(self, column: [T]) -> List<T> {
  if column.is_empty() { return [] }
  var output = List.filled(@bounds[@keeps.size], column[0])
  fill_parts(edit output, @bounds, (index, edit part) => {
    compaction.compact(column, @keeps[index], @keeps[index].route(), edit part)
  })

  output
}

// Has each block fill its own part of a column, on all cores.
inline fn fill_parts<T: Plain>(edit column: [T], bounds: [Int], fill: pure fn(Int, edit [T])) {
  // allow(slow-guard): it reads one number for each block.
  parallel.parts(edit column, bounds, fill)
}
