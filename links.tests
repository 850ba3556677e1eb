import random
import ./tests/awkward
import ./tests/slow_masks { mask_where }

// Returns the new link of each particle in a block, whether or not it survives.
fn relinked(events: [List<i32>], keep: Mask) -> List<i32> {
  var relinker = Relinker(keep)
  var links = List.filled(events.sum(parents => parents.size), i32(-9))
  var start = 0
  for parents in events {
    end = start + parents.size
    relinker.relink(start, u32(keep.ranks([start])[0]), parents, edit links[start..end])
    start = end
  }

  links
}

fn marks(picture: Str) -> Mask { mask_where(0, picture.size, row => picture[row] == 'x') }

test "a link passes over removed ancestors, in either direction" {
  expect relinked([[-1, 0, 1, 2, 3]], marks(".x..x")) == [-1, -1, 0, 0, 0]
  expect relinked([[1, 2, 3, 4, -1]], marks("x..x.")) == [1, 1, 1, -1, -1]
}

test "an orphan isn't adopted by the event before it" {
  expect relinked([[-1, 0], [], [-1, 0, 1]], marks("xx.xx")) == [-1, 0, -1, -1, 0]
}

test "a long removed chain is climbed once" {
  size = 300_000
  parents =
    List.filled_by(size, particle => if particle + 1 < size { i32(particle + 1) } else { -1 })
  links = relinked([parents], mask_where(0, size, row => row == 0 or row == size - 1))
  expect links[..size - 1].all(link => link == 1) and links.last() == -1
}

test "each link is what a walk toward the root finds" (seed: u64) {
  var rng = random.new(seed)
  events = List.filled_by(6, _ => rng.below(90)).map(size => awkward.forest(edit rng, size))
  density = rng.float()
  stays = events.map(parents => parents.map(_ => rng.chance(density)))

  var expected = List<i32>()
  for event, parents in events {
    for parent in parents {
      var at = parent
      while at != -1 and not stays[event][at] { at = parents[at] }
      expected.push(if at == -1 { -1 } else { i32(stays[event][..at].count(flag => flag)) })
    }
  }

  flags = stays.flatten()
  expect relinked(events, mask_where(0, flags.size, row => flags[row])) == expected
}
