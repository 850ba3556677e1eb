part of row_masks

proof fn counts_by_group(mask: Mask, count: Int) {
  require 0 <= count <= mask.bits.size
  decreases count

  spec end = mask.start + count * groups.size
  claim mask.rows_in(mask.start, end).size == mask.bits[..count].sum(bits => bits.count_ones())

  if count > 0 {
    counts_by_group(mask, count - 1)
    groups.next_group(
      mask.start,
      end - groups.size,
      end,
      mask.bits[count - 1],
      row => mask.has(row),
    )
  }
}

proof fn counts_within_group(mask: Mask, row: Int) {
  require mask.start <= row < mask.end()

  spec group = (row - mask.start) / groups.size
  spec below = mask.bits[group] & bits_below(row % groups.size)
  claim mask.rows_in(mask.start, row).size
    == mask.bits[..group].sum(bits => bits.count_ones()) + below.count_ones()

  counts_by_group(mask, group)
  groups.next_group(
    mask.start,
    mask.start + group * groups.size,
    row,
    below,
    each => mask.has(each),
  )
}

// How many groups it visits.
pub spec fn Route.size(self) -> Int {
  match self {
    :first(count) => count
    :listed(busy) => busy.size
  }
}

pub spec fn Route.group_at(self, visit: Int) -> Int {
  match self {
    :first(_) => visit
    :listed(busy) => busy.get(visit) else 0
  }
}

// How many groups it has visited or skipped, after some visits.
pub spec fn Route.passed(self, visits: Int) -> Int {
  if visits <= 0 { 0 } else { @group_at(visits - 1) + 1 }
}

// It goes forward, and skips only groups that have no rows.
pub spec fn Route.covers(self, bits: [u16]) -> Bool {
  (every visit in 0..@size() {
    @passed(visit) <= @group_at(visit) < bits.size - 1
      and are_empty(bits, @passed(visit), @group_at(visit))
  }) and are_empty(bits, @passed(@size()), bits.size)
}

spec fn is_busy(bits: [u16], group: Int) -> Bool { bits.get(group) is some(rows) and rows != 0 }

spec fn are_empty(bits: [u16], from: Int, to: Int) -> Bool {
  0 <= from and to <= bits.size and every group in from..to { bits[group] == 0 }
}

proof fn busy_groups_cover(bits: [u16], busy: List<u32>) {
  spec listed = those(0, bits.size - 1, group => is_busy(bits, group))

  require bits.last() == 0,
    busy.size == listed.size,
    every at, group in listed { busy[at] == group }

  claim Route.listed(busy).covers(bits)

  numbering.those_gaps(0, bits.size - 1, group => is_busy(bits, group))
}

// The rows in the groups that a route has passed.
pub spec fn Mask.rows_visited(self, route: Route, visits: Int) -> [Int] {
  @rows_in(@start, @start + route.passed(visits) * groups.size)
}

proof fn empty_groups_add_no_rows(mask: Mask, from: Int, to: Int) {
  require from <= to, are_empty(mask.bits, from, to)

  spec (low, high) = (mask.start + from * groups.size, mask.start + to * groups.size)
  claim mask.rows_in(mask.start, high) == mask.rows_in(mask.start, low)

  numbering.those_join(mask.start, low, high, row => mask.has(row))
  numbering.those_none(low, high, row => mask.has(row))
}

pub proof fn route_has_all_rows(mask: Mask, route: Route) {
  require route.covers(mask.bits)
  claim mask.rows_visited(route, 0).size == 0
  claim mask.rows_visited(route, route.size()) == mask.rows()

  empty_groups_add_no_rows(mask, route.passed(route.size()), mask.bits.size)
}

// A visit adds the rows of its group's set bits.
pub proof fn next_visit(mask: Mask, route: Route, visit: Int) {
  require route.covers(mask.bits), 0 <= visit < route.size()

  spec group = route.group_at(visit)
  spec first = mask.start + group * groups.size
  spec lanes = groups.lanes_of(mask.bits[group])
  spec before = mask.rows_visited(route, visit)
  spec after = mask.rows_visited(route, visit + 1)
  claim after.size == before.size + lanes.size <= mask.rows().size and before.is_prefix_of(after)
  claim every at, lane in lanes {
    after[before.size + at] == first + lane and mask.has(first + lane)
  }

  empty_groups_add_no_rows(mask, route.passed(visit), group)
  groups.next_group(mask.start, first, first + groups.size, mask.bits[group], row => mask.has(row))
  numbering.those_join(mask.start, first + groups.size, mask.end(), row => mask.has(row))
}
