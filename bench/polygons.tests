import rectangles { partition }

test "a staircase of 100,000 corners takes a rectangle for each step" {
  expect partition(staircase(50_000)).rectangles.size == 50_000
}

test "a gear whose chords cross 150 million times takes one for each tooth, and one more" {
  expect partition(gear(6_250)).rectangles.size == 4 * 6_250 + 1
}

test "a full lattice of 22,500 holes takes one for each hole, and three more" {
  expect partition(sieve(150, 100)).rectangles.size == 22_500 + 3
}

test "the counts add up for a sparse lattice, whose matching takes many rounds" {
  cut = partition(sieve(200, 5))
  counts = cut.counts
  expect cut.rectangles.size == counts.inward_corners - counts.chosen_chords - counts.holes + 1
}
