import random
import ./tests/helpers/awkward
import ./tests/helpers/slow_masks { mask_where }

// Returns the new link of each survivor in a block.
fn relinked(events: [List<i32>], keep: Mask) -> List<i32> {
  var spans = List<Span>(), start = 0
  for parents in events {
    spans.push(Span { start, size: parents.size })
    start += parents.size
  }

  var links = List.filled(keep.count(), i32(-9))
  relink(events.flatten(), spans, keep, edit links)
  links
}

fn marks(picture: Str) -> Mask { mask_where(0, picture.size, row => picture[row] == 'x') }

test "a link passes over removed ancestors, in either direction" {
  expect relinked([[-1, 0, 1, 2, 3]], marks(".x..x")) == [-1, 0]
  expect relinked([[1, 2, 3, 4, -1]], marks("x..x.")) == [1, -1]
}

test "an orphan isn't adopted by the event before it" {
  expect relinked([[-1, 0], [], [-1, 0, 1]], marks("xx.xx")) == [-1, 0, -1, 0]
}

test "a long removed chain isn't climbed once for each survivor" {
  // Each of the first 100,000 survives, and hangs from the foot of a chain that leads to the last.
  size = 300_000
  parents = List.filled_by(size, particle => {
    if particle + 1 < size { i32(max(particle + 1, 100_000)) } else { -1 }
  })

  links = relinked([parents], mask_where(0, size, row => row < 100_000 or row == size - 1))
  expect links == List.filled(100_000, i32(100_000)) + [-1]
}

test "chains that are shortened give the same links, in whatever order they're stored" (seed: u64) {
  var rng = random.new(seed), places = List.filled_by(600, born => born)
  match rng.below(3) {
    0 => rng.shuffle(edit places)
    1 => places.reverse()
    else => {}
  }

  // The first 300 to be born are a chain, of which every hundredth survives. The rest hang from it.
  var parents = List.filled(600, i32(-1)), stays = List.filled(600, false)
  var nearest = List.filled(600, -1)
  for born, place in places {
    stays[place] = born >= 300 or born % 100 == 1
    if born == 0 { continue }
    parent = places[if born < 300 { born - 1 } else { rng.below(300) }]
    parents[place] = i32(parent)
    nearest[place] = if stays[parent] { parent } else { nearest[parent] }
  }

  rows = List.filled_by(600, row => row).filter(row => stays[row])
  expected = rows.map(row => i32(rows.find(nearest[row]) else -1))
  expect relinked([parents], mask_where(0, 600, row => stays[row])) == expected
}

test "a dropped event is passed over" {
  var links = List.filled(4, i32(-9))
  spans = [Span { start: 0, size: 2 }, Span { start: 4, size: 3 }]
  relink([-1, 0, -1, 0, 2, -1, 1], spans, marks("xx..xx."), edit links)
  expect links == [-1, 0, 1, -1]
}

test "each link is what a walk toward the root finds" (seed: u64) {
  var rng = random.new(seed)
  events = List.filled_by(6, _ => rng.below(90)).map(size => awkward.forest(edit rng, size))
  density = rng.float()
  stays = events.map(parents => parents.map(_ => rng.chance(density)))

  var expected = List<i32>()
  for event, parents in events {
    for particle, parent in parents {
      if not stays[event][particle] { continue }
      var at = parent
      while at != -1 and not stays[event][at] { at = parents[at] }
      expected.push(if at == -1 { -1 } else { i32(stays[event][..at].count(flag => flag)) })
    }
  }

  flags = stays.flatten()
  expect relinked(events, mask_where(0, flags.size, row => flags[row])) == expected
}
