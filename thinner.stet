// Removes unwanted particles from collision events, and links each survivor to its nearest
// surviving ancestor.

pub module

import ./events
import ./selections

pub type Columns = events.Columns
pub type Events = events.Events
pub type InvalidEvents = events.InvalidEvents

pub type Quantity = selections.Quantity
pub type Condition = selections.Condition
pub type Selection = selections.Selection
pub type InvalidSelection = selections.InvalidSelection

// The link of a particle that has no ancestor in its event.
pub const no_parent: i32 = events.no_parent

// What became of the particles that didn't survive. Each is counted once.
pub data Report {
  // For each cut, how many unmarked particles passed the cuts before it, and failed this one. That
  // includes particles in events that were then dropped.
  removed_by_cut: List<Int>,

  // The events that were left too small, and the particles that they still had.
  dropped_events: Int,
  dropped_particles: Int,
}
