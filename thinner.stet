// Removes unwanted particles from collision events, and links each survivor to its nearest
// surviving ancestor.

pub module

import ./events

pub type Columns = events.Columns
pub type Events = events.Events
pub type InvalidEvents = events.InvalidEvents

// The link of a particle that has no ancestor in its event.
pub const no_parent: i32 = events.no_parent
