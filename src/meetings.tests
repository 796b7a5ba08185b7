import /tests/samples { horizontal, random_chords, share_a_point, vertical }

fn Meetings.list(self, index: Int) -> List<Int> {
  @groups_of(index).flat_map(group => copy @members(group))
}

fn expect_lists(meetings: Meetings, chords: [Chord], others: [Chord]) {
  numbers = List.filled_by(others.size, number => number)
  for index, chord in chords {
    expect meetings.list(index).sorted()
      == numbers.filter(number => share_a_point(chord, others[number]))
  }
}

test "each list has just the chords that a plain search finds" (seed: u32) {
  (horizontals, verticals) = random_chords(seed)
  expect_lists(Meetings.of_horizontals(horizontals, Pool.of_all(verticals)), horizontals, verticals)
  expect_lists(Meetings.of_verticals(verticals, horizontals), verticals, horizontals)
}

test "long lists are kept while the allowance lasts, and short ones always" {
  long = 2 * short_list
  verticals = List.filled_by(long, x => vertical(x + 1, 0, 9))
  horizontals = List.filled_by(4, y => horizontal(y, 0, if y < 3 { long } else { short_list }))
  meetings = Meetings.of_horizontals(horizontals, Pool.of_all(verticals))
  expect List.filled_by(4, index => meetings.list(index).size) == [long, long, 0, short_list]
}
