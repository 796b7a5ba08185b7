import ./shapes { Chord }
import /tests/samples { horizontal, random_chords, share_a_point, vertical }

// Each vertical chord takes the first horizontal one that it can.
fn greedy(horizontals: [Chord], verticals: [Chord]) -> Matching {
  var unmatched = List.filled_by(horizontals.size, index => index), partners = List<Int?>()
  for chord in verticals {
    found = unmatched.find_where(index => share_a_point(horizontals[index], chord))
    partners.push(if found is some(at) { unmatched.remove(at) } else { none })
  }

  Matching { horizontals, verticals, partners, unmatched }
}

test "an auction never loses a pair" (seed: u32) {
  (horizontals, verticals) = random_chords(seed)
  var matching = greedy(horizontals, verticals)
  unmatched_before = matching.unmatched
  improve(edit matching, Pool.of_all(verticals))
  expect matching.unmatched.all(index => unmatched_before.has(index))
}

// Each riser first takes the step at its top, so the last one has to outbid them all in turn.
test "bids can run the whole length of a staircase" {
  steps = List.filled_by(500, i => horizontal(i, i - 1, i)).reversed()
  risers = List.filled_by(500, i => vertical(i, i, i + 1))
  var matching = greedy(steps, risers)
  expect matching.unmatched == [499]
  improve(edit matching, Pool.of_all(risers))
  expect matching.partners == List.filled_by(500, i => some(499 - i))
}

test "a bidder gives up once its only chord costs too much" {
  horizontals = [horizontal(1, 0, 3), horizontal(5, 0, 3)]
  verticals = [vertical(1, 0, 2), vertical(2, 0, 2)]
  var matching = Matching { horizontals, verticals, partners: [none, none], unmatched: [0, 1] }

  improve(edit matching, Pool.of_all(verticals))
  expect matching.partners == [some(0), none] and matching.unmatched == [1]
}
