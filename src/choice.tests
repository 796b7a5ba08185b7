import /tests/samples { horizontal, vertical }

test "chords that cross or share an endpoint are noticed" {
  across = horizontal(1, 0, 2)
  expect are_apart([across, vertical(3, 0, 2), horizontal(2, 0, 2)])
  expect not are_apart([across, each(vertical(1, 0, 2), vertical(2, 1, 4), across)])
}

test "only a pair that really meets lowers the bound, and a chord counts in one pair" {
  horizontals = [horizontal(1, 0, 3)]
  verticals = [vertical(1, 0, 2), vertical(5, 0, 2), vertical(2, 0, 2)]
  expect upper_bound(horizontals, verticals, [0, none, none]) == 3
  expect upper_bound(horizontals, verticals, [none, 0, none]) == 4
  expect upper_bound(horizontals, verticals, [0, none, 0]) == 3
}
