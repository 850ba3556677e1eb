// Works out the new links for a block, by following 16 of them at a time toward their roots.
//
// The particles of the block's kept events are nodes, numbered from 1. A lead is either a finished
// link, which is -1 or more, or `~node`, which says to ask that node. A survivor answers with its
// new position, and any other node with a lead to its parent.

part proofs/links

import masks
import cpu/simd
import cpu/simd512
import ./ancestry { is_forest }
import ./groups
import ./numbering { are_values_at, those }
import ./row_masks { Mask }

// How many kept events ahead to prefetch.
const events_ahead = 4

// What a round costs however few leads it has, counted in leads.
const cost_of_a_round = 64

// The rows of an event that's kept.
pub data Span { start: Size, size: groups.Count }

pub spec fn Span.of(self, parent: [i32]) -> [i32] {
  if @start + @size <= parent.size { parent[@start..@start + @size] } else { [] }
}

pub spec fn are_forests(parent: [i32], events: [Span]) -> Bool {
  every event in events {
    event.start + event.size <= parent.size and is_forest(event.of(parent))
  }
}

// The mask has a bit for each of their rows, and there are few enough for a lead to name any node.
pub spec fn are_in_a_block(events: [Span], keep: Mask) -> Bool {
  events.sum(event => Int(event.size)) < 1 << 31 and every event in events {
    keep.start <= event.start and event.start + event.size + groups.size <= keep.end()
  }
}

// The new links of the survivors in `keep`, with one event after another.
pub spec fn links_of(parent: [i32], events: [Span], keep: Mask) -> [Int] {
  event = events.last() else return []
  links_of(parent, events[..events.size - 1], keep)
    + ancestry.new_links(event.of(parent), event.start, row => keep.has(row))
}

// Writes a link for each survivor in `keep`, to the new position of its nearest surviving ancestor.
internal fn relink(parent: [i32], events: [Span], keep: Mask, edit links: [i32]) {
  proved require are_forests(parent, events), are_in_a_block(events, keep)
  proved require links.size == links_of(parent, events, keep).size < 1 << 31
  claim every at, link in links_of(parent, events, keep) { links[at] == link }
  claim terminates
  claim never panics

  spec nodes = nodes_of(parent, events, keep)
  var answers = first_leads(parent, events, keep, edit links)

  // Each round has the leads that the one before left unfinished. One that finishes none is
  // skipped.
  spec first_links = links
  var rounds = List<List<i32>>(), open = follow(answers, edit links)
  proof following_keeps_goals(nodes, answers, first_links, links, open)
  var asked = links.size, work = 0, from_the_end = false

  // No lead is further than this from its root, and each round takes them all closer.
  spec var furthest = deepest(nodes)
  while not open.is_empty() {
    decreases furthest

    // Shortening a chain changes a node's answer, but never the link that it leads to.
    invariant are_answers(nodes, answers) and are_within(nodes, open, furthest)
    invariant are_nested(nodes, links, rounds) and continues(nodes, latest(links, rounds), open)
    invariant open.size <= asked < 1 << 31 and 0 <= work <= 2 * answers.size

    // If many leads share long chains, it's quicker to shorten those than to follow each lead.
    work += asked + cost_of_a_round
    rounds_left = open.size / (asked - open.size + 1)
    if work + open.size * rounds_left > 2 * answers.size {
      shorten_chains(edit answers, from_the_end, proof_only(nodes))
      (work, from_the_end) = (0, not from_the_end)
    }

    asked = open.size
    spec unasked = open
    next = follow(answers, edit open)
    proof next_round(nodes, answers, latest(links, rounds), unasked, open, next, furthest)
    spec furthest -= 1
    if next.size < asked { rounds.push(replace(edit open, next)) }
  }

  proof nothing_is_open(latest(links, rounds))
  spec all = rounds
  for round in reverse 1..rounds.size {
    invariant if 0 < round <= all.size { are_goals(nodes, all[round - 1], rounds[round - 1]) }

    fill_in(rounds[round], edit rounds[round - 1])
    proof filling_reaches_goals(nodes, all[round - 1], all[round], rounds[round], rounds[round - 1])
  }

  if rounds.first() is some(first) {
    spec unfilled = links
    fill_in(first, edit links)
    proof filling_reaches_goals(nodes, unfilled, all[0], first, links)
  }
}

// Gives each survivor a lead to its parent, and returns each node's answer.
simd fn first_leads(parent: [i32], events: [Span], keep: Mask, edit leads: [i32]) -> List<i32> {
  proved require are_forests(parent, events), are_in_a_block(events, keep)
  proved require leads.size == links_of(parent, events, keep).size
  claim are_answers(nodes_of(parent, events, keep), result)
  claim lead_to(nodes_of(parent, events, keep), leads, links_of(parent, events, keep))
  claim never panics

  simd512.enable()
  var answers = List<i32>(), filled: Size = 0
  proof sizes_so_far(events)
  node_count = events.sum(event => Int(event.size))
  answers.reserve_exact(1 + node_count + groups.size)
  answers.push(-1)
  for index, event in events {
    spec done = events[..index]

    invariant are_answers(nodes_of(parent, done, keep), answers)
    invariant lead_to(nodes_of(parent, done, keep), leads, links_of(parent, done, keep))
    invariant filled == links_of(parent, done, keep).size
    invariant answers.size == 1 + done.sum(each => Int(each.size))

    spec (answers_before, leads_before) = (answers, leads)
    spec parents = event.of(parent)
    (first_node, first_survivor) = (answers.size, filled)
    end_node = first_node + event.size
    if end_node > 1 << 31 { panic("a block is one event, or else small") }
    proof links_so_far(parent, events, keep, index + 1)
    prove first_survivor + keep.rows_in(event.start, event.start + event.size).size <= leads.size

    // Where most events were dropped, the rows just ahead are unlikely to be wanted.
    later = if 2 * node_count > keep.bits.size * groups.size {
      event.start + groups.rows_ahead
    } else {
      events[min(index + events_ahead, events.size - 1)].start
    }

    for first in 0..event.size by groups.size {
      spec seen = min(first, event.size)

      invariant answers.size == first_node + first
      invariant filled == first_survivor + keep.rows_in(event.start, event.start + seen).size
      invariant adds_answers(answers_before, answers, parents, keep, event.start, seen)
      invariant adds_leads(
        leads_before, leads, first_survivor, first_node, parents, keep, event.start, seen,
      )

      prove first % groups.size == 0 and first + groups.size <= 1 << 31
      prove filled - first_survivor <= first
      prove keep.start <= event.start and event.start + event.size + groups.size <= keep.end()
      prove event.start + event.size <= parent.size
      parent.prefetch(later + first)
      var above = groups.load(parent, event.start + first)

      // Lanes beyond the event's end hold other events' links, and aren't used.
      for edit lead in above {
        lead = if 0 <= lead < i32(event.size) { ~(i32(first_node) + lead) } else { -1 }
      }

      stays = keep.bits_from(event.start + first) & groups.used_lanes(event.size - first)
      spec end = min(first + groups.size, event.size)
      prove every lane in 0..end - first {
        above[lane] == lead_of(first_node, parents[first + lane])
      }

      proof numbering.those_join(
        event.start,
        event.start + first,
        event.start + event.size,
        row => keep.has(row),
      )
      proof groups.next_group(
        event.start,
        event.start + first,
        event.start + end,
        stays,
        row => keep.has(row),
      )
      proof groups.ranks_in_group(
        event.start,
        event.start + first,
        event.start + end,
        stays,
        row => keep.has(row),
      )
      prove filled <= leads.size
      answers.extend(with_positions(above, stays, filled - first_survivor))
      groups.store(edit leads, filled, groups.pack(above, stays))
      filled += stays.count_ones()
    }

    answers.truncate(end_node)
    proof next_event(
      parent,
      events[..index + 1],
      keep,
      answers_before,
      answers,
      leads_before,
      leads,
    )
  }

  answers
}

// Puts the new positions, which count from `next`, in the lanes of those that stay.
inline fn with_positions(leads: [i32; groups.size], stays: u16, next: Size) -> [i32; groups.size] {
  require next + groups.size <= 1 << 31
  claim every lane in 0..groups.size {
    result[lane]
      == if has_bit(stays, lane) {
        next + groups.lanes_below(stays, lane).size
      } else {
        leads[lane]
      }
  }

  var answers = [i32(0); groups.size]
  for lane in 0..groups.size {
    position = i32(next) + i32(groups.rank(stays, lane))
    answers[lane] = if ((u32(stays) >> lane) & 1) != 0 { position } else { leads[lane] }
  }

  answers
}

// Replaces each lead by its node's answer, and returns those that are still unfinished.
simd fn follow(answers: [i32], edit leads: [i32]) -> List<i32> {
  proved require answers.size > 0, every lead in leads { -1 - lead < answers.size }

  spec followed = answers_to(answers, old leads)
  claim leads == followed and are_values_at(result, followed, open_places(followed, followed.size))
  claim never panics

  simd512.enable()
  simd.enable_gathers()
  var open = List<i32>()
  open.reserve_exact(leads.size + groups.size)
  for first in 0..leads.size by groups.size {
    invariant every at, lead in leads {
      lead == if at < first { followed[at] } else { (old leads)[at] }
    }

    invariant are_values_at(open, followed, open_places(followed, min(first, leads.size)))

    var found = groups.load(leads, first)
    for lane in 0..groups.size { found[lane] = ask(answers, found[lane]) }
    groups.store(edit leads, first, found)
    still_open = unfinished(found) & groups.used_lanes(leads.size - first)
    proof groups.next_group(
      0,
      first,
      min(first + groups.size, leads.size),
      still_open,
      at => is_open(followed, at),
    )
    groups.append(edit open, found, still_open)
  }

  open
}

// Has each removed node in turn take over its parent's answer. That finishes the chains whose
// parents come first in the sweep, and halves the others.
simd fn shorten_chains(edit answers: [i32], from_the_end: Bool, nodes: ProofOnly<List<Node>>) {
  proved require are_answers(nodes, answers)
  claim are_answers(nodes, answers)
  claim never panics

  if from_the_end {
    for node in reverse 0..answers.size { answers[node] = ask(answers, answers[node]) }
  } else {
    for node in 0..answers.size { answers[node] = ask(answers, answers[node]) }
  }
}

// So as not to branch, a lead that's finished asks node 0, whose answer is ignored.
inline fn ask(answers: [i32], lead: i32) -> i32 {
  claim result == answer_to(answers, lead)

  answer = answers[max(~lead, 0)]
  if lead < 0 { answer } else { lead }
}

// Puts finished links in place of the unfinished leads, in order.
simd fn fill_in(finished: [i32], edit leads: [i32]) {
  proved require finished.size == open_places(leads, leads.size).size
  claim is_filled_in(old leads, finished, leads, leads.size)
  claim never panics

  simd512.enable()
  var used: Size = 0
  for first in 0..leads.size by groups.size {
    invariant is_filled_in(old leads, finished, leads, first)
    invariant first >= leads.size or used == open_places(old leads, first).size

    spec end = min(first + groups.size, leads.size)
    proof open_places_are_counted(old leads, first)
    if used >= finished.size { break }
    var group = groups.load(leads, first)
    gaps = unfinished(group)
    proof groups.ranks_in_group(0, first, end, gaps, at => is_open(old leads, at))
    proof if end == first + groups.size {
      groups.next_group(0, first, end, gaps, at => is_open(old leads, at))
    }

    next = groups.load(finished, used)
    for lane in 0..groups.size {
      link = next[Int(groups.rank(gaps, lane))]
      group[lane] = if group[lane] < -1 { link } else { group[lane] }
    }

    groups.store(edit leads, first, group)
    used += gaps.count_ones()
  }
}

inline fn unfinished(leads: [i32; groups.size]) -> u16 {
  claim every lane in 0..groups.size { has_bit(result, lane) == (leads[lane] < -1) }

  masks.bitmask_x16(lane => leads[lane] < -1)
}
