import random
import ./tests/helpers/awkward

fn is_accepted(events: [List<i32>]) -> Bool {
  var offsets: List<Int> = [0]
  for index, parents in events { offsets.push(offsets[index] + parents.size) }

  // The rows on either side belong to other blocks, and aren't valid here.
  parent = List.filled(5, i32(-7)) + events.flatten() + List.filled(20, i32(-7))
  are_surely_valid(parent, offsets.map(offset => offset + 5))
}

fn reaches_a_root(parents: [i32], particle: Int) -> Bool {
  var at = particle
  for _ in 0..parents.size {
    at = parents[at]
    if not 0 <= at < parents.size { return at == -1 }
  }

  false
}

test "small events are accepted exactly if each particle reaches a root" (seed: u64) {
  var rng = random.new(seed)
  for _ in 0..30 {
    var events = List.filled_by(3, _ => rng.below(17)).map(size => awkward.forest(edit rng, size))
    edit changed = events[rng.below(3)]
    size = changed.size
    if size > 0 { changed[rng.below(size)] = i32(rng.below(size + 3) - 2) }
    is_valid = events.all(parents => every at in 0..parents.size { reaches_a_root(parents, at) })
    expect is_accepted(events) == is_valid
  }
}

test "one bad link is found in any lane" {
  (particle, link) = (each(0..40), each(-2, 40, i32.min_value(), i32.max_value()))
  var parents = List.filled_by(40, at => i32(at - 1))
  expect is_accepted([[1, -1], copy parents])
  parents[particle] = i32(link)
  expect not is_accepted([[1, -1], copy parents])

  // This closes a cycle through the event's last particle.
  parents[particle] = 39
  expect not is_accepted([[1, -1], parents])
}

test "it gives up on a long chain of late parents, where it would take quadratic time" {
  // The chain is either the whole event, or so little of it that the climbs are tried.
  length = each(2000, 500)
  chain = List.filled_by(2000, at => if at + 1 < length { i32(at + 1) } else { -1 })
  expect not is_accepted([chain])
}
