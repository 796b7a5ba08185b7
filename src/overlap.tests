import random

fn patch(min_x: Int, min_y: Int, max_x: Int, max_y: Int) -> Patch {
  Patch { min_x, min_y, max_x, max_y }
}

fn members(patch: Patch) -> Set<(Int, Int)> {
  var found = Set<(Int, Int)>()
  for x in patch.min_x..=patch.max_x {
    for y in patch.min_y..=patch.max_y { found.add((x, y)) }
  }

  found
}

expect find_overlap([]) is none

test "patches that share only a corner overlap, and neighbors don't" {
  expect find_overlap([patch(2, 2, 4, 4), patch(0, 0, 2, 2)]) == (0, 1)
  expect find_overlap([patch(0, 0, 2, 2), patch(3, 0, 4, 2), patch(0, 3, 4, 4)]) is none
}

test "a tall patch is found behind short ones" {
  posts = [patch(0, 0, 0, 9), patch(1, 0, 1, 1), patch(2, 0, 2, 1), patch(0, 5, 3, 5)]
  expect find_overlap(posts) == (0, 3)
}

test "a patch that's added to separate ones is reported exactly if it overlaps one" (seed: u32) {
  var rng = random.new(seed), patches = List<Patch>(), taken = Set<(Int, Int)>()
  for _ in 0..30 {
    (x, y) = (rng.below(10), rng.below(10))
    added = patch(x, y, x + rng.below(4), y + rng.below(4))
    if find_overlap(patches + [added]) is some((first, second)) {
      expect second == patches.size and members(patches[first]).has_any(members(added))
    } else {
      expect not taken.has_any(members(added))
      taken.add_all(members(added))
      patches.push(added)
    }
  }
}
