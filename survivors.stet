// Writes the output's columns. Each block's size is known by now, so every column is allocated
// once, at its final size.

part proofs/survivors

import parallel
import ./ancestry
import ./blocks { Block }
import ./compaction
import ./event_ranges { EventRange }
import ./events { Columns }
import ./groups
import ./links { Span }
import ./model
import ./numbering { are_values_at }
import ./row_masks { Mask }
import ./selections { Selection }

// For proofs, what the blocks were made from. Block b has the events ranges[b].
pub spec data Source { input: Columns, selection: Selection, ranges: List<EventRange> }

pub spec fn Source.gives(self, blocks: [Block]) -> Bool {
  @input.are_valid()
    and @ranges.size == blocks.size
    and event_ranges.divide_events(@ranges, @input.event_count())
    and every index, block in blocks { block.is_selected(@input, @selection, @ranges[index]) }
}

pub spec fn Source.events_before(self, block: Int) -> Int {
  event_ranges.events_before(@ranges, block)
}

pub spec fn Source.rows(self) -> [Int] {
  model.survivors(@input, @selection, 0, @input.event_count())
}

pub spec fn Source.events(self) -> [Int] {
  model.kept_events(@input, @selection, 0, @input.event_count())
}

// Block b fills the output's rows row_bounds[b]..row_bounds[b + 1], and likewise for its events.
pub type Survivors {
  blocks: List<Block>,
  row_bounds: List<Int>,
  event_bounds: List<Int>,
  pub readonly source: ProofOnly<Source>,
}
  claim @source.gives(@blocks)
  claim @row_bounds.size == @blocks.size + 1 and @event_bounds.size == @blocks.size + 1
  claim @source.has_bounds(@row_bounds, @event_bounds)

internal fn Survivors.new(take blocks: List<Block>, source: ProofOnly<Source>) -> Survivors {
  proved require source.gives(blocks)
  claim identical(result.source, source)
  claim never panics

  var row_bounds: List<Int> = [0], event_bounds: List<Int> = [0]
  for index, block in blocks {
    invariant row_bounds.size == index + 1 and source.has_bounds(row_bounds, event_bounds)

    proof model.runs_join(
      source.input,
      source.selection,
      0,
      source.events_before(index),
      source.events_before(index + 1),
    )
    proof model.no_rows_are_added(
      source.input,
      source.selection,
      0,
      source.events_before(index + 1),
    )
    row_bounds.push(row_bounds[index] + block.survivor_count)
    event_bounds.push(event_bounds[index] + block.kept_events.size)
  }

  Survivors { blocks, row_bounds, event_bounds, source }
}

fn Survivors.particle_count(self) -> Int { @row_bounds[@blocks.size] }

fn Survivors.event_count(self) -> Int { @event_bounds[@blocks.size] }

// A column of the output, which one core starts on. A further field also has its name, and the
// input's column.
type Job =
  | energy(rows: List<F32>)
  | px(rows: List<F32>)
  | py(rows: List<F32>)
  | pz(rows: List<F32>)
  | floats(name: Str, column: [F32], rows: List<F32>)
  | ints(name: Str, column: [i32], rows: List<i32>)
  | parent(rows: List<i32>)

fn jobs_for(input: Columns) -> List<Job> {
  claim are_jobs_for(result, input)

  var jobs: List<Job> = [:energy([]), :px([]), :py([]), :pz([])]
  for name, column in input.floats { jobs.push(:floats(name, column, [])) }
  for name, column in input.ints { jobs.push(:ints(name, column, [])) }

  // This comes last, since the cores that run out of fields can share it.
  jobs.push(:parent([]))
  jobs
}

internal fn Survivors.columns(self, input: Columns) -> Columns {
  proved require identical(input, @source.input)
  claim model.is_thinned(result, input, @source.selection)
  claim never panics

  var jobs = jobs_for(input)
  jobs.parallel_each((_, edit job) => match edit job {
    :energy(rows) => rows = @field(input.energy, 0.0)
    :px(rows) => rows = @field(input.px, 0.0)
    :py(rows) => rows = @field(input.py, 0.0)
    :pz(rows) => rows = @field(input.pz, 0.0)
    :floats(_, column, rows) => rows = @field(column, 0.0)
    :ints(_, column, rows) => rows = @field(column, 0)
    :parent(rows) => rows = @links(input)
  })

  prove are_jobs_for(jobs, input) and every job in jobs { job.is_done(@source) }
  spec done = jobs
  var output = Columns { offsets: @offsets(), parent: [], energy: [], px: [], py: [], pz: [] }
  for at, job in take jobs {
    invariant model.are_offsets(output.offsets, input, @source.selection)
    invariant has_rows_of(output, done, at, input)

    match take job {
      :energy(rows) => output.energy = rows
      :px(rows) => output.px = rows
      :py(rows) => output.py = rows
      :pz(rows) => output.pz = rows
      :floats(name, _, rows) => output.floats[name] = rows
      :ints(name, _, rows) => output.ints[name] = rows
      :parent(rows) => output.parent = rows
    }
  }

  output
}

// A column that several cores share has to be filled with zeros first. That's free for a large one,
// whose memory is fresh, but takes a third of the time where memory is reused. So up to this many
// blocks, one core appends to each field.
const max_appended_blocks = 256

fn Survivors.field<T: Plain>(self, column: [T], zero: T) -> List<T> {
  proved require column.size == @source.input.parent.size
  claim are_values_at(result, column, @source.rows())
  claim never panics

  proof blocks_divide_rows(self)
  if @blocks.size <= max_appended_blocks {
    var rows = List<T>()
    rows.reserve_exact(@particle_count() + groups.size)
    for index, block in @blocks {
      invariant are_values_at(rows, column, @source.rows()[..@row_bounds[index]])

      compaction.append(column, block.keep, block.route, edit rows)
    }

    return rows
  }

  var rows = List.filled(@particle_count(), zero)
  fill_parts(edit rows, @row_bounds, (index, edit part) => {
    compaction.compact(column, @blocks[index].keep, @blocks[index].route, edit part)
  })

  rows
}

pub fn Survivors.source_events(self) -> List<Int> {
  claim result == @source.events()
  claim never panics

  proof blocks_divide_events(self)
  var sources = List.filled(@event_count(), 0)
  fill_parts(edit sources, @event_bounds, (index, edit part) => {
    block = @blocks[index]
    for at, event in block.kept_events { part[at] = block.range.first + event.index }
  })

  sources
}

fn Survivors.offsets(self) -> List<Int> {
  claim model.are_offsets(result, @source.input, @source.selection)
  claim never panics

  proof blocks_divide_rows(self)
  proof blocks_divide_events(self)
  var offsets = List.filled(@event_count() + 1, 0)
  fill_parts(edit offsets, @event_bounds, (index, edit part) => {
    invariant every at in 0..@event_bounds[index] {
      offsets[at] == @source.rows_before(@source.events()[at])
    }

    start = @row_bounds[index]
    for at, event in @blocks[index].kept_events { part[at] = start + event.survivors_before }
  })

  offsets[@event_count()] = @particle_count()
  offsets
}

fn Survivors.links(self, input: Columns) -> List<i32> {
  proved require identical(input, @source.input)
  claim model.are_links(result, input, @source.selection)
  claim never panics

  proof blocks_divide_links(self)
  var output = List.filled(@particle_count(), i32(0))
  fill_parts(edit output, @row_bounds, (index, edit part) => {
    block = @blocks[index]
    proof events_of_a_block(@source, block, index)
    events = block.kept_events.map(event => {
      source = block.range.first + event.index
      Span { start: input.offsets[source], size: input.offsets[source + 1] - input.offsets[source] }
    })

    proof links_of_a_block(@source, block, index, events)
    links.relink(input.parent, events, block.keep, edit part)
  })

  output
}

// All that a result has to keep for compacting further fields, which is a bit for each input row.
pub type SurvivingRows {
  keeps: List<Mask>,
  bounds: List<Int>,
  pub readonly rows: ProofOnly<List<Int>>,
  pub readonly input_size: Size,
}
  claim every keep in @keeps { keep.fits(@input_size) }
  claim @bounds.size == @keeps.size + 1 and @bounds[0] == 0 and @bounds[@keeps.size] == @rows.size
  claim every index, keep in @keeps {
    is_part(keep.rows(), @rows, @bounds[index], @bounds[index + 1])
  }

internal fn Survivors.into_rows(take self, input_size: Size) -> SurvivingRows {
  proved require input_size == @source.input.parent.size
  claim result.rows == @source.rows() and result.input_size == input_size
  claim never panics

  proof blocks_divide_rows(self)
  spec (rows, all) = (@source.rows(), @blocks)
  var keeps = List<Mask>()
  keeps.reserve_exact(@blocks.size)
  for block in take @blocks { keeps.push(take block.keep) }
  prove keeps.size == all.size and every index, keep in keeps { identical(keep, all[index].keep) }
  SurvivingRows { keeps, bounds: take @row_bounds, rows: proof_only(rows), input_size }
}

internal fn SurvivingRows.compact<T: Plain>(self, column: [T]) -> List<T> {
  proved require column.size == @input_size
  claim are_values_at(result, column, @rows)
  claim never panics

  if column.is_empty() { return [] }
  var output = List.filled(@bounds[@keeps.size], column[0])
  fill_parts(edit output, @bounds, (index, edit part) => {
    invariant are_values_at(output[..@bounds[index]], column, @rows[..@bounds[index]])

    compaction.compact(column, @keeps[index], @keeps[index].route(), edit part)
  })

  output
}

// Has each block fill its own part of a column, on all cores.
inline fn fill_parts<T: Plain>(edit column: [T], bounds: [Int], fill: pure fn(Int, edit [T])) {
  // allow(slow-guard): it reads one number for each block.
  parallel.parts(edit column, bounds, fill)
}
