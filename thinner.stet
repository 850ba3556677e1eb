// Removes unwanted particles from collision events, and links each survivor to its nearest
// surviving ancestor.

pub module

part proofs/thinner

import parallel
import ./blocks { Block }
import ./event_ranges
import ./events
import ./groups
import ./model
import ./numbering { are_values_at }
import ./plans { Plans }
import ./selections
import ./survivors { Source, SurvivingRows, Survivors }

pub type Columns = events.Columns
pub type Events = events.Events
pub type InvalidEvents = events.InvalidEvents

pub type Quantity = selections.Quantity
pub type Condition = selections.Condition
pub type Selection = selections.Selection
pub type InvalidSelection = selections.InvalidSelection

// The link of a particle that has no ancestor in its event.
pub const no_parent: i32 = events.no_parent

// How many conditions that hold others may lie inside one another.
pub const max_nesting = selections.max_nesting

// What became of the particles that didn't survive. Each is counted once.
pub data Report {
  // For each cut, how many unmarked particles passed the cuts before it, and failed this one. That
  // includes particles in events that were then dropped.
  removed_by_cut: List<Int>,

  // The events that were left too small, and the particles that they still had.
  dropped_events: Int,
  dropped_particles: Int,

  // How many particles passed the cuts, and were removed by `max_particles`. That too includes
  // particles in events that were then dropped.
  removed_by_limit: Int = 0,
}

pub spec fn Report.is_of(self, input: Columns, selection: Selection) -> Bool {
  event_count = input.event_count()
  @removed_by_cut == model.removed_by_cuts(input, selection, input.parent.size)
    and @dropped_events == event_count - model.kept_events(input, selection, 0, event_count).size
    and @dropped_particles == model.dropped_particles(input, selection, 0, event_count)
    and @removed_by_limit == model.removed_by_limit(input, selection, 0, input.parent.size)
}

pub Report is Shown {
  fn text(self) -> Text {
    dropped = @dropped_events.with_noun("event", "events")
    left = @dropped_particles.with_noun("particle", "particles")
    over = if @removed_by_limit == 0 { "" } else { "; over the limit: {@removed_by_limit}" }
    "removed by each cut: {@removed_by_cut}; dropped: {dropped}, with {left} left{over}"
  }
}

pub type Thinned {
  pub events: Events,

  // The index that each surviving event had in the input, for finding its weight or run number.
  pub source_events: List<Int>,
  pub report: Report,
  rows: SurvivingRows,
}

// For claims, the row that each survivor had in the input.
pub spec fn Thinned.source_rows(self) -> [Int] { @rows.rows }

// Whether each part of it is what model.stet says.
pub spec fn Thinned.is_of(self, input: Columns, selection: Selection) -> Bool {
  model.is_thinned(@events.columns, input, selection)
    and @source_events == model.kept_events(input, selection, 0, input.event_count())
    and @source_rows() == model.survivors(input, selection, 0, input.event_count())
    and @report.is_of(input, selection)
    and @rows.input_size == input.parent.size
}

// Closes the gaps in a field that Columns can't hold, such as one of F64s or of small records. It
// needs a row for each particle of the input.
pub fn Thinned.compact<T: Plain>(self, column: [T]) -> List<T> {
  require column.size == @rows.input_size
  claim are_values_at(result, column, @source_rows())
  claim never panics
  claim terminates

  @rows.compact(column)
}

// Applies a selection, on all cores. Particles and events keep their order.
pub fn thin(input: Events, selection: Selection) -> Thinned fails InvalidSelection {
  claim succeeds == selection.suits(input.columns)
  claim if fails InvalidSelection(fault) { selection.has_fault(fault, input.columns) }
  claim if succeeds { result.is_of(input.columns, selection) }
  claim never panics
  claim terminates

  thin_in_blocks(input, selection, rows_per_block)
}

// That's 128 KB of each column, so one that two cuts read is still in the cache for the second.
const rows_per_block = 32_768

fn thin_in_blocks(input: Events, selection: Selection, max_rows: groups.Count) -> Thinned
    fails InvalidSelection {
  claim succeeds == selection.suits(input.columns)
  claim if fails InvalidSelection(fault) { selection.has_fault(fault, input.columns) }
  claim if succeeds { result.is_of(input.columns, selection) }
  claim never panics

  selections.check(selection, input.columns)
  plans = Plans(selection)
  ranges = event_ranges.split(input.columns.offsets, max_rows)
  selected = parallel.filled_by(ranges.size, index => {
    blocks.select(input.columns, selection, plans, ranges[index])
  })

  spec source = Source { input: input.columns, selection, ranges }
  prove source.gives(selected)
  report = report_on(selected, selection.cuts.size, input.event_count(), proof_only(source))
  survivors = Survivors(selected, proof_only(source))
  columns = survivors.columns(input.columns)
  proof model.output_is_valid(columns, input.columns, selection)
  Thinned {
    events: Events.unchecked(columns),
    source_events: survivors.source_events(),
    report,
    rows: survivors.into_rows(input.particle_count()),
  }
}

// Adds up the blocks' counts.
fn report_on(
  selected: [Block],
  cut_count: Size,
  event_count: Int,
  source: ProofOnly<Source>,
) -> Report {
  proved require source.gives(selected)
  proved require cut_count == source.selection.cuts.size, event_count == source.input.event_count()
  claim result.is_of(source.input, source.selection)
  claim never panics

  prove every count in 0..selected.size + 1 {
    0 <= selected[..count].sum(block => block.kept_events.size) <= event_count
      and 0 <= selected[..count].sum(block => block.dropped_particles) <= source.input.parent.size
      and 0 <= selected[..count].sum(block => block.removed_by_limit) <= source.input.parent.size
      and every cut in 0..cut_count {
        0 <= selected[..count].sum(block => block.removed_by_cut[cut]) <= source.input.parent.size
      }
  } by {
    blocks_add_up(source, selected, count)
    model.no_rows_are_added(source.input, source.selection, 0, source.events_before(count))
  }

  proof blocks_add_up(source, selected, selected.size)
  var removed_by_cut = List<Int>()
  for cut in 0..cut_count {
    invariant removed_by_cut
      == model.removed_by_cuts(source.input, source.selection, source.input.parent.size)[..cut]

    prove every count in 0..selected.size + 1 {
      0 <= selected[..count].sum(block => block.removed_by_cut[cut]) <= source.input.parent.size
    }

    removed_by_cut.push(selected.sum(block => block.removed_by_cut[cut]))
  }

  Report {
    removed_by_cut,
    dropped_events: event_count - selected.sum(block => block.kept_events.size),
    dropped_particles: selected.sum(block => block.dropped_particles),
    removed_by_limit: selected.sum(block => block.removed_by_limit),
  }
}
