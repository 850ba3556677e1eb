// Removes unwanted particles from collision events, and links each survivor to its nearest
// surviving ancestor.

pub module

import ./events
import ./selections

pub type Columns = events.Columns
pub type Events = events.Events
pub type InvalidEvents = events.InvalidEvents

pub type Quantity = selections.Quantity
pub type Condition = selections.Condition
pub type Selection = selections.Selection
pub type InvalidSelection = selections.InvalidSelection

// The link of a particle that has no ancestor in its event.
pub const no_parent: i32 = events.no_parent
