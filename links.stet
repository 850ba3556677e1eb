// Works out the new links for a block of consecutive events, in time linear in its particles.

import cpu/filters
import ./groups
import ./row_masks { Mask }

const unknown: u32 = u32.max_value()

// The block's survivors are numbered from 1. stand_ins[row + 1] is the number of the survivor that
// a link to that row should go to: the row itself, or else its nearest surviving ancestor.
pub type Relinker { stand_ins: List<u32> }

// Numbers the survivors, and leaves the other rows unknown.
pub simd fn Relinker.new(keep: Mask) -> Relinker {
  var stand_ins = List.filled(keep.bits.size * groups.size + 1, u32(0))
  var next: u32 = 1
  for index, bits in keep.bits {
    numbers = filters.expand_u32(groups.counting_from(next), bits, [unknown; groups.size])
    groups.store(edit stand_ins, index * groups.size + 1, numbers)
    next += u32(bits.count_ones())
  }

  Relinker { stand_ins }
}

// For each particle of one event, writes the new position of its nearest surviving ancestor, or -1.
// The event begins at the block's row `start`, after `survivors_before` survivors. Events have to
// be given in order, since each overwrites the last slot of the one before it.
pub inline fn Relinker.relink(
  edit self,
  start: Size,
  survivors_before: u32,
  parents: [i32],
  edit links: [i32],
) {
  // A parent of -1 reads slot 0, whose number comes out as -1 again, so roots need no branch.
  edit stand_ins = @stand_ins[start..start + parents.size + 1]
  stand_ins[0] = survivors_before
  follow_links(parents, survivors_before + 1, edit stand_ins, edit links)
}

// `first` is the number of the event's first survivor. The loop is scalar, but `simd` keeps it from
// being inlined into a caller, where it would run out of registers.
simd fn follow_links(parents: [i32], first: u32, edit stand_ins: [u32], edit links: [i32]) {
  require links.size == parents.size, stand_ins.size == parents.size + 1

  for particle, parent in parents {
    var number = stand_ins[Int(parent) + 1]
    if number == unknown { number = climb(parent, parents, edit stand_ins) }
    links[particle] = i32.wrap(number -% first)  // A root's wraps to -1.
    own = stand_ins[particle + 1]
    stand_ins[particle + 1] = if own == unknown { number } else { own }
  }
}

// Finds the stand-in for a removed particle that comes after its product. It's recorded for the
// whole path, so no path is climbed twice.
fn climb(from: Int, parents: [i32], edit stand_ins: [u32]) -> u32 {
  var top = from

  // allow(may-not-terminate): Events.new refuses cycles, and the slot for -1 is always known.
  while stand_ins[top + 1] == unknown { top = parents[top] }
  number = stand_ins[top + 1]

  var at = from

  // allow(may-not-terminate): this retraces the path that led to `top`.
  while at != top {
    stand_ins[at + 1] = number
    at = parents[at]
  }

  number
}
