import graph
import /tests/samples { horizontal, random_chords, share_a_point, vertical }

expect select([], []).chosen.is_empty()

test "of two chords that share an endpoint, only one is chosen" {
  expect select([horizontal(0, 0, 2)], [vertical(2, 0, 2)]).chosen.size == 1
}

test "a chord gives way to two that cross it" {
  horizontals = [horizontal(1, 0, 3), horizontal(2, 0, 3)]
  verticals = [vertical(1, 0, 3), vertical(2, 0, 3)]
  expect Set.of(select(horizontals, verticals[..1]).chosen) == Set.of(horizontals)
  expect Set.of(select(horizontals[..1], verticals).chosen) == Set.of(verticals)
}

// Each step first takes the riser on its left, so the last one in the list has to move them all.
test "a path can run the whole length of a long staircase" {
  steps = List.filled_by(2_000, i => horizontal(i, i - 1, i)).reversed()
  risers = List.filled_by(2_000, i => vertical(i, i, i + 1))
  selection = select(steps, risers)
  expect selection.chosen.size == 2_000
  expect selection.partners.all(partner => partner is not none)
}

// This lists every pair that meets, and uses the graph library's own method.
fn largest_matching_size(horizontals: [Chord], verticals: [Chord]) -> Int {
  var pairs = List<(Int, Int)>()
  for i, across in horizontals {
    for j, rising in verticals {
      if share_a_point(across, rising) { pairs.push((i, horizontals.size + j)) }
    }
  }

  node_count = horizontals.size + verticals.size
  network = graph.Network.undirected(node_count, pairs) else panic("the nodes are in range")
  network.maximum_matching().count(partner => partner is not none) / 2
}

fn expect_largest_choice(horizontals: [Chord], verticals: [Chord]) {
  selection = select(horizontals, verticals)

  pair_count = largest_matching_size(horizontals, verticals)
  expect selection.partners.count(partner => partner is not none) == pair_count
  expect selection.chosen.size == horizontals.size + verticals.size - pair_count
  for index, chord in selection.chosen {
    expect horizontals.has(chord) or verticals.has(chord)
    expect not selection.chosen[..index].any(other => share_a_point(chord, other))
  }
}

test "the chosen chords don't meet, and each pair of a largest matching loses one" (seed: u32) {
  (horizontals, verticals) = random_chords(seed)
  expect_largest_choice(horizontals, verticals)
}

test "that holds for a shifted lattice too, whose slow rounds lead to an auction" {
  var horizontals = List<Chord>(), verticals = List<Chord>()
  side = 96
  for x in 0..side {
    for y in 0..side {
      if (x + 3 * y) % 8 != 0 { continue }

      // These go from the hole at (x, y) to four of its neighbors.
      if x + 3 < side and y > 0 { horizontals.push(horizontal(y, x + 1, x + 3)) }
      if x + 5 < side and y + 1 < side { horizontals.push(horizontal(y + 1, x + 1, x + 5)) }
      if y + 3 < side and x > 0 { verticals.push(vertical(x, y + 1, y + 3)) }
      if y + 5 < side and x + 1 < side { verticals.push(vertical(x + 1, y + 1, y + 5)) }
    }
  }

  expect_largest_choice(horizontals, verticals)
}
