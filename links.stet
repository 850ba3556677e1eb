// Works out the new links for a block, by following 16 of them at a time toward their roots.
//
// The particles of the block's kept events are nodes, numbered from 1. A lead is either a finished
// link, which is -1 or more, or `~node`, which says to ask that node. A survivor answers with its
// new position, and any other node with a lead to its parent.

import masks
import cpu/simd
import cpu/simd512
import ./groups
import ./row_masks { Mask }

// How many kept events ahead to prefetch.
const events_ahead = 4

// What a round costs however few leads it has, counted in leads.
const cost_of_a_round = 64

// The rows of an event that's kept.
pub data Span { start: Size, size: groups.Count }

// Writes a link for each survivor in `keep`, to the new position of its nearest surviving ancestor.
pub fn relink(parent: [i32], events: [Span], keep: Mask, edit links: [i32]) {
  var answers = first_leads(parent, events, keep, edit links)

  // Each round has the leads that the one before left unfinished. One that finishes none is
  // skipped.
  var rounds = List<List<i32>>(), open = follow(answers, edit links)
  var asked = links.size, work = 0, sweeps = 0

  // allow(may-not-terminate): Events.new refuses cycles, so each lead ends at a survivor or a root.
  while not open.is_empty() {
    // If many leads share long chains, it's quicker to shorten those than to follow each lead.
    work += asked + cost_of_a_round
    rounds_left = open.size / (asked - open.size + 1)
    if work + open.size * rounds_left > 2 * answers.size {
      shorten_chains(edit answers, sweeps % 2 == 1)
      (work, sweeps) = (0, sweeps + 1)
    }

    asked = open.size
    next = follow(answers, edit open)
    if next.size < asked { rounds.push(replace(edit open, next)) }
  }

  for round in reverse 1..rounds.size { fill_in(rounds[round], edit rounds[round - 1]) }
  if rounds.first() is some(first) { fill_in(first, edit links) }
}

// Gives each survivor a lead to its parent, and returns each node's answer.
simd fn first_leads(parent: [i32], events: [Span], keep: Mask, edit leads: [i32]) -> List<i32> {
  simd512.enable()
  var answers = List<i32>(), filled: Size = 0
  node_count = events.sum(event => Int(event.size))
  answers.reserve_exact(1 + node_count + groups.size)
  answers.push(-1)
  for index, event in events {
    (first_node, first_survivor) = (answers.size, filled)
    end_node = first_node + event.size
    if end_node > 1 << 31 { panic("a block is one event, or else small") }

    // Where most events were dropped, the rows just ahead are unlikely to be wanted.
    later = if 2 * node_count > keep.bits.size * groups.size {
      event.start + groups.read_ahead
    } else {
      events[min(index + events_ahead, events.size - 1)].start
    }

    for first in 0..event.size by groups.size {
      parent.prefetch(later + first)
      var above = groups.load(parent, event.start + first)

      // Lanes beyond the event's end hold other events' links, and aren't used.
      for edit lead in above {
        lead = if 0 <= lead < i32(event.size) { ~(i32(first_node) + lead) } else { -1 }
      }

      stays = keep.bits_from(event.start + first) & groups.used_lanes(event.size - first)
      answers.extend(with_positions(above, stays, filled - first_survivor))
      groups.store(edit leads, filled, groups.pack(above, stays))
      filled += stays.count_ones()
    }

    answers.truncate(end_node)
  }

  answers
}

// Puts the new positions, which count from `next`, in the lanes of those that stay.
inline fn with_positions(leads: [i32; groups.size], stays: u16, next: Size) -> [i32; groups.size] {
  require next + groups.size <= 1 << 31

  var answers = [i32(0); groups.size]
  for lane in 0..groups.size {
    position = i32(next) + i32(groups.rank(stays, lane))
    answers[lane] = if ((u32(stays) >> lane) & 1) != 0 { position } else { leads[lane] }
  }

  answers
}

// Replaces each lead by its node's answer, and returns those that are still unfinished.
simd fn follow(answers: [i32], edit leads: [i32]) -> List<i32> {
  simd512.enable()
  simd.enable_gathers()
  var open = List<i32>()
  open.reserve_exact(leads.size + groups.size)
  for first in 0..leads.size by groups.size {
    var found = groups.load(leads, first)
    for lane in 0..groups.size { found[lane] = ask(answers, found[lane]) }
    groups.store(edit leads, first, found)
    groups.append(edit open, found, unfinished(found) & groups.used_lanes(leads.size - first))
  }

  open
}

// Has each removed node in turn take over its parent's answer. That finishes the chains whose
// parents come first in the sweep, and halves the others.
simd fn shorten_chains(edit answers: [i32], from_the_end: Bool) {
  if from_the_end {
    for node in reverse 0..answers.size { answers[node] = ask(answers, answers[node]) }
  } else {
    for node in 0..answers.size { answers[node] = ask(answers, answers[node]) }
  }
}

// So as not to branch, a lead that's finished asks node 0, whose answer is ignored.
inline fn ask(answers: [i32], lead: i32) -> i32 {
  answer = answers[max(~lead, 0)]
  if lead < 0 { answer } else { lead }
}

// Puts finished links in place of the unfinished leads, in order.
simd fn fill_in(finished: [i32], edit leads: [i32]) {
  simd512.enable()
  var used: Size = 0
  for first in 0..leads.size by groups.size {
    if used >= finished.size { break }
    var group = groups.load(leads, first)
    gaps = unfinished(group)
    next = groups.load(finished, used)
    for lane in 0..groups.size {
      link = next[Int(groups.rank(gaps, lane))]
      group[lane] = if group[lane] < -1 { link } else { group[lane] }
    }

    groups.store(edit leads, first, group)
    used += gaps.count_ones()
  }
}

inline fn unfinished(leads: [i32; groups.size]) -> u16 {
  masks.bitmask_x16(lane => leads[lane] < -1)
}
