part of links

// What a node's answer has to come to in the end, and how far the node is from its root.
spec data Node { link: Int, depth: Int }

spec fn nodes_of(parent: [i32], events: [Span], keep: Mask) -> [Node] {
  claim result.first() == Node { link: -1, depth: 0 }

  event = events.last() else return [Node { link: -1, depth: 0 }]
  nodes_of(parent, events[..events.size - 1], keep) + nodes_in(event.of(parent), event.start, keep)
}

spec fn nodes_in(parents: [i32], start: Int, keep: Mask) -> [Node] {
  range_list(0, parents.size).map(particle => Node {
    link: ancestry.link_to(parents, start, row => keep.has(row), particle),
    depth: ancestry.depth(parents, particle) + 1,
  })
}

spec fn deepest(nodes: [Node]) -> Int {
  claim result >= 0 and every node in nodes { node.depth <= result }

  last = nodes.last() else return 0
  max(deepest(nodes[..nodes.size - 1]), last.depth)
}

// A finished link is its own goal, and is no distance from it.
spec fn node_of(nodes: [Node], lead: Int) -> Node {
  if lead >= -1 {
    Node { link: lead, depth: 0 }
  } else {
    nodes.get(-1 - lead) else Node { link: -1, depth: 0 }
  }
}

spec fn is_lead(nodes: [Node], lead: Int) -> Bool { -1 - lead < nodes.size }

// Each answer has its node's goal, and is closer to it.
spec fn are_answers(nodes: [Node], answers: [i32]) -> Bool {
  answers.size == nodes.size and answers.first() == -1 and every node in 1..nodes.size {
    next = node_of(nodes, answers[node])
    is_lead(nodes, answers[node])
      and next.link == nodes[node].link
      and 0 <= next.depth < nodes[node].depth
  }
}

spec fn lead_to(nodes: [Node], leads: [i32], links: [Int]) -> Bool {
  every at in 0..min(leads.size, links.size) {
    is_lead(nodes, leads[at]) and node_of(nodes, leads[at]).link == links[at]
  }
}

// The first leads and answers of an event.

spec fn lead_of(first_node: Int, parent: Int) -> Int {
  if parent < 0 { -1 } else { -1 - first_node - parent }
}

// The first `seen` particles of an event have been given answers.
spec fn adds_answers(
  before: [i32],
  after: [i32],
  parents: [i32],
  keep: Mask,
  start: Int,
  seen: Int,
) -> Bool {
  0 <= seen <= parents.size
    and before.size + seen <= after.size
    and (every node, answer in before { after[node] == answer })
    and every particle in 0..seen {
      after[before.size + particle]
        == if keep.has(start + particle) {
          keep.rows_in(start, start + particle).size
        } else {
          lead_of(before.size, parents[particle])
        }
    }
}

// The survivors among them have been given leads, from `filled` on.
spec fn adds_leads(
  before: [i32],
  after: [i32],
  filled: Int,
  first_node: Int,
  parents: [i32],
  keep: Mask,
  start: Int,
  seen: Int,
) -> Bool {
  0 <= seen <= parents.size
    and filled >= 0
    and after.size == before.size
    and (every at in 0..min(filled, before.size) { after[at] == before[at] })
    and every at, row in keep.rows_in(start, start + seen) {
      if filled + at < after.size {
        after[filled + at] == lead_of(first_node, parents[row - start])
      }
    }
}

proof fn answers_grow(
  nodes: [Node],
  before: [i32],
  after: [i32],
  parents: [i32],
  keep: Mask,
  start: Int,
) {
  require is_forest(parents), are_answers(nodes, before), after.size == before.size + parents.size
  require adds_answers(before, after, parents, keep, start, parents.size)

  spec grown = nodes + nodes_in(parents, start, keep)
  claim are_answers(grown, after)

  prove every particle in 0..parents.size {
    next = node_of(grown, after[before.size + particle])
    node = grown[before.size + particle]
    is_lead(grown, after[before.size + particle])
      and next.link == node.link
      and 0 <= next.depth < node.depth
  } by {
    ancestry.parent_is_shallower(parents, particle)
  }
}

proof fn leads_grow(
  nodes: [Node],
  links: [Int],
  before: [i32],
  after: [i32],
  parents: [i32],
  keep: Mask,
  start: Int,
) {
  require is_forest(parents), nodes.size > 0, lead_to(nodes, before, links)
  require adds_leads(before, after, links.size, nodes.size, parents, keep, start, parents.size)

  spec grown = nodes + nodes_in(parents, start, keep)
  spec added = ancestry.new_links(parents, start, row => keep.has(row))
  claim lead_to(grown, after, links + added)
}

proof fn next_event(
  parent: [i32],
  events: [Span],
  keep: Mask,
  answers_before: [i32],
  answers: [i32],
  leads_before: [i32],
  leads: [i32],
) {
  require events.size > 0, are_forests(parent, events)

  spec event = events[events.size - 1]
  spec nodes = nodes_of(parent, events[..events.size - 1], keep)
  spec links = links_of(parent, events[..events.size - 1], keep)

  require are_answers(nodes, answers_before), lead_to(nodes, leads_before, links)
  require answers.size == answers_before.size + event.size
  require adds_answers(answers_before, answers, event.of(parent), keep, event.start, event.size)
  require adds_leads(
    leads_before,
    leads,
    links.size,
    nodes.size,
    event.of(parent),
    keep,
    event.start,
    event.size,
  )

  claim are_answers(nodes_of(parent, events, keep), answers)
  claim lead_to(nodes_of(parent, events, keep), leads, links_of(parent, events, keep))
  claim links_of(parent, events, keep).size
    == links.size + keep.rows_in(event.start, event.start + event.size).size

  answers_grow(nodes, answers_before, answers, event.of(parent), keep, event.start)
  leads_grow(nodes, links, leads_before, leads, event.of(parent), keep, event.start)
}

proof fn links_so_far(parent: [i32], events: [Span], keep: Mask, count: Int) {
  require 0 <= count <= events.size
  decreases events.size
  claim links_of(parent, events[..count], keep).size <= links_of(parent, events, keep).size

  if count < events.size { links_so_far(parent, events[..events.size - 1], keep, count) }
}

proof fn sizes_so_far(events: [Span]) {
  claim every count in 0..events.size + 1 {
    0 <= events[..count].sum(event => Int(event.size)) <= events.sum(event => Int(event.size))
  }
}

// The rounds.

spec fn answer_to(answers: [i32], lead: i32) -> i32 {
  if lead < 0 { answers.get(-1 - lead) else -1 } else { lead }
}

spec fn answers_to(answers: [i32], leads: [i32]) -> [i32] {
  claim result.size == leads.size
  claim every at, lead in leads { result[at] == answer_to(answers, lead) }

  leads.map(lead => answer_to(answers, lead))
}

spec fn is_open(leads: [i32], at: Int) -> Bool { leads.get(at) is some(lead) and lead < -1 }

// Where the unfinished leads before `end` are.
spec fn open_places(leads: [i32], end: Int) -> [Int] { those(0, end, at => is_open(leads, at)) }

spec fn are_within(nodes: [Node], leads: [i32], furthest: Int) -> Bool {
  every lead in leads {
    lead < -1 and is_lead(nodes, lead) and node_of(nodes, lead).depth <= furthest
  }
}

// `inner` has a lead for each that's unfinished in `outer`, with the same goal.
spec fn continues(nodes: [Node], outer: [i32], inner: [i32]) -> Bool {
  inner.size == open_places(outer, outer.size).size
    and every at, place in open_places(outer, outer.size) {
      node_of(nodes, inner[at]).link == node_of(nodes, outer[place]).link
    }
}

spec fn are_nested(nodes: [Node], links: [i32], rounds: [List<i32>]) -> Bool {
  (if rounds.size > 0 { continues(nodes, links, rounds[0]) })
    and every round in 1..rounds.size { continues(nodes, rounds[round - 1], rounds[round]) }
}

spec fn latest(links: [i32], rounds: [List<i32>]) -> [i32] {
  if rounds.size == 0 { links } else { rounds[rounds.size - 1] }
}

// Each of `finished` is the goal of one of `leads`.
spec fn are_goals(nodes: [Node], leads: [i32], finished: [i32]) -> Bool {
  finished.size == leads.size
    and every at, lead in leads { finished[at] == node_of(nodes, lead).link }
}

proof fn following_keeps_goals(
  nodes: [Node],
  answers: [i32],
  before: [i32],
  after: [i32],
  open: [i32],
) {
  require are_answers(nodes, answers), every lead in before { is_lead(nodes, lead) }
  require after == answers_to(answers, before)
  require are_values_at(open, after, open_places(after, after.size))
  claim every at, lead in before {
    is_lead(nodes, after[at]) and node_of(nodes, after[at]).link == node_of(nodes, lead).link
  }

  claim continues(nodes, after, open) and are_within(nodes, open, deepest(nodes))
}

proof fn next_round(
  nodes: [Node],
  answers: [i32],
  outer: [i32],
  before: [i32],
  after: [i32],
  next: [i32],
  furthest: Int,
) {
  require are_answers(nodes, answers), are_within(nodes, before, furthest), before.size > 0
  require continues(nodes, outer, before), after == answers_to(answers, before)
  require are_values_at(next, after, open_places(after, after.size))
  claim continues(nodes, outer, after) and continues(nodes, after, next)
  claim furthest > 0 and are_within(nodes, next, furthest - 1)
  claim if next.size >= after.size { are_within(nodes, after, furthest - 1) }

  if next.size >= after.size { numbering.those_all(0, after.size, at => is_open(after, at)) }
}

proof fn nothing_is_open(leads: [i32]) {
  require open_places(leads, leads.size).size == 0
  claim every at, lead in leads { not is_open(leads, at) and lead >= -1 }
}

// Putting the finished links back.

// Each unfinished lead before `end` has been replaced by the next of `finished`.
spec fn is_filled_in(before: [i32], finished: [i32], after: [i32], end: Int) -> Bool {
  after.size == before.size and every at, lead in before {
    if at < end and lead < -1 {
      finished.get(open_places(before, at).size) == after[at]
    } else {
      after[at] == lead
    }
  }
}

proof fn open_places_are_counted(leads: [i32], first: Int) {
  require first >= 0
  claim every at in first..leads.size {
    if leads[at] < -1 {
      open_places(leads, first).size
        <= open_places(leads, at).size
        < open_places(leads, leads.size).size
    }
  }
}

proof fn filling_reaches_goals(
  nodes: [Node],
  outer: [i32],
  inner: [i32],
  finished: [i32],
  filled: [i32],
) {
  require continues(nodes, outer, inner), are_goals(nodes, inner, finished)
  require is_filled_in(outer, finished, filled, outer.size)
  claim are_goals(nodes, outer, filled)
}
