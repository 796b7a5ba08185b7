// Worked examples of upright cuts.

import rectangles {
  Area, AreaPartition, Counts, EdgeId, Partition, Polygon, partition, partition_area,
}
import ./samples { box, horizontal, mask, rectangles_of, vertical, zeros }

test "a wall with a step at its foot has no seam across it, but only if that's asked for" {
  wall = Polygon.of([(0, 0), (4, 0), (4, 2), (2, 2), (2, 10), (0, 10)])
  expect partition(wall, upright: true) == Partition {
    rectangles: rectangles_of([(0, 0, 2, 10), (2, 0, 4, 2)]),
    chords: [],
    counts: Counts { ..zeros, inward_corners: 1 },
  }

  expect partition(wall).rectangles == rectangles_of([(0, 0, 4, 2), (0, 2, 2, 10)])
}

test "a frame gets the same upright cuts as a polygon and as a box with a cut-out" {
  parts = rectangles_of([(0, 0, 2, 6), (2, 0, 4, 2), (4, 0, 6, 6), (2, 4, 4, 6)])
  counts = Counts { ..zeros, inward_corners: 4, holes: 1 }
  expect partition(Polygon.of(box(0, 0, 6), [box(2, 2, 2)]), upright: true)
    == Partition { rectangles: parts, chords: [], counts }
  expect partition_area(Area.of_boxes([(0, 0, 6, 6)], [(2, 2, 4, 4)]), upright: true)
    == AreaPartition { rectangles: parts, chords: [], counts, pieces: 1, piece_of: [0, 0, 0, 0] }
}

test "an upright plus is cut along its vertical chords" {
  expect partition_area(mask([".#.", "###", ".#."]), upright: true) == AreaPartition {
    rectangles: rectangles_of([(1, 0, 2, 3), (0, 1, 1, 2), (2, 1, 3, 2)]),
    chords: [vertical(1, 1, 2), vertical(2, 1, 2)],
    counts: Counts {
      inward_corners: 4,
      holes: 0,
      horizontal_chords: 2,
      vertical_chords: 2,
      matched_pairs: 2,
      chosen_chords: 2,
    },
    pieces: 1,
    piece_of: [0, 0, 0],
  }
}

test "upright rectangles come in order of y, and then of x" {
  expect partition_area(mask(["..#", ".##", "###"]), upright: true) == AreaPartition {
    rectangles: rectangles_of([(2, 0, 3, 3), (1, 1, 2, 3), (0, 2, 1, 3)]),
    chords: [],
    counts: Counts { ..zeros, inward_corners: 2 },
    pieces: 1,
    piece_of: [0, 0, 0],
  }
}

test "pieces are numbered in the order of their first upright rectangles" {
  expect partition_area(mask(["##..#", "#..##", "..#.."]), upright: true) == AreaPartition {
    rectangles: rectangles_of([
      (0, 0, 1, 2),
      (1, 0, 2, 1),
      (4, 0, 5, 2),
      (3, 1, 4, 2),
      (2, 2, 3, 3),
    ]),
    chords: [],
    counts: Counts { ..zeros, inward_corners: 2 },
    pieces: 3,
    piece_of: [0, 0, 1, 1, 2],
  }
}

test "upright cuts take huge coordinates" {
  n = 4_000_000_000_000_000_000
  (low, high) = each((-n, n), (Int.min_value(), Int.max_value()))
  area = Area.of_boxes([(low, 0, high, 2), (0, 0, high, 5)])
  expect partition_area(area, upright: true) == AreaPartition {
    rectangles: rectangles_of([(low, 0, 0, 2), (0, 0, high, 5)]),
    chords: [],
    counts: Counts { ..zeros, inward_corners: 1 },
    pieces: 1,
    piece_of: [0, 0],
  }
}

test "a plain rectangle and an empty mask need no upright cuts" {
  expect partition(Polygon.of([(1, 2), (5, 2), (5, 3), (1, 3)]), upright: true)
    == Partition { rectangles: rectangles_of([(1, 2, 5, 3)]), chords: [], counts: zeros }
  expect partition_area(mask([]), upright: true)
    == AreaPartition { rectangles: [], chords: [], counts: zeros, pieces: 0, piece_of: [] }
}

test "an upright call refuses bad input by the same indexes" {
  expect partition(Polygon.of([(0, 0), (4, 0), (4, 4), (1, 5)]), upright: true) fails :slanted_edge(
    EdgeId { ring: :outline, index: 2 }
  )
  expect partition_area(
    Area.of_boxes([(0, 0, 1, 1), (5, 0, 4, 0)]),
    upright: true,
  ) fails :reversed_box(1)
  expect partition_area(mask(["##", "#"]), upright: true) fails :uneven_row(1)
}

// Vertical cuts alone would take five rectangles.
test "an H on its side keeps the level chords that the fewest rectangles need" {
  cut = partition_area(mask(["###", ".#.", "###"]), upright: true)
  expect cut.chords == [horizontal(1, 1, 2), horizontal(2, 1, 2)]
  expect cut.rectangles == rectangles_of([(0, 0, 3, 1), (1, 1, 2, 2), (0, 2, 3, 3)])
}

// Vertical cuts alone would take seven.
test "a wall with two windows at the same height keeps its level seams" {
  cut = partition_area(Area.of_boxes([(0, 0, 10, 6)], [(2, 2, 4, 4), (6, 2, 8, 4)]), upright: true)
  expect cut.chords == [horizontal(2, 4, 6), horizontal(4, 4, 6)]
  expect cut.rectangles
    == rectangles_of([(0, 0, 2, 6), (2, 0, 8, 2), (8, 0, 10, 6), (4, 2, 6, 4), (2, 4, 8, 6)])
}

test "an upright cut stops at a chosen chord" {
  cut = partition_area(mask(["#####", ".###.", ".#..."]), upright: true)
  expect cut.chords == [horizontal(1, 1, 4)]
  expect cut.rectangles == rectangles_of([(0, 0, 5, 1), (1, 1, 2, 3), (2, 1, 4, 2)])
}

test "a caller can still pass either function by name, and gets horizontal cuts" {
  flat = rectangles_of([(0, 0, 2, 1), (0, 1, 1, 2)])
  step = Polygon.of([(0, 0), (2, 0), (2, 1), (1, 1), (1, 2), (0, 2)])
  expect [step].map(partition)[0].rectangles == flat
  expect [mask(["##", "#."])].map(partition_area)[0].rectangles == flat
}
