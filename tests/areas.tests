// Worked examples of boxes and masks.

import rectangles { Area, AreaPartition, Counts, Polygon, partition, partition_area }
import ./samples { horizontal, mask, rectangles_of, vertical, zeros }

test "the room gets one answer as boxes, a mask, its own rectangles and a polygon" {
  parts = [(0, 0, 6, 1), (0, 1, 1, 2), (2, 1, 6, 2), (0, 2, 4, 4)]
  cut = partition_area(Area.of_boxes([(0, 0, 6, 2), (0, 0, 4, 4)], cut_outs: [(1, 1, 2, 2)]))
  expect cut == AreaPartition {
    rectangles: rectangles_of(parts),
    chords: [horizontal(2, 2, 4)],
    counts: Counts { ..zeros, inward_corners: 5, holes: 1, horizontal_chords: 1, chosen_chords: 1 },
    pieces: 1,
    piece_of: [0, 0, 0, 0],
  }

  expect partition_area(mask(["######", "#.####", "####..", "####.."])) == cut
  expect partition_area(Area.of_boxes(parts)) == cut

  traced = partition(Polygon.of([(0, 0), (6, 0), (6, 2), (4, 2), (4, 4), (0, 4)], holes: [
    [(1, 1), (2, 1), (2, 2), (1, 2)],
  ]))
  expect traced.rectangles == cut.rectangles and traced.chords == cut.chords
  expect traced.counts == cut.counts
}

test "cells that share only corners are separate pieces" {
  expect partition_area(mask(["#.#", ".#.", "#.#"])) == AreaPartition {
    rectangles: rectangles_of([
      (0, 0, 1, 1),
      (2, 0, 3, 1),
      (1, 1, 2, 2),
      (0, 2, 1, 3),
      (2, 2, 3, 3),
    ]),
    chords: [],
    counts: zeros,
    pieces: 5,
    piece_of: [0, 1, 2, 3, 4],
  }
}

test "empty cells that share a corner are one hole" {
  expect partition_area(mask(["####", "#.##", "##.#", "####"])) == AreaPartition {
    rectangles: rectangles_of([
      (0, 0, 4, 1),
      (0, 1, 1, 2),
      (2, 1, 4, 2),
      (0, 2, 2, 3),
      (3, 2, 4, 3),
      (0, 3, 4, 4),
    ]),
    chords: [],
    counts: Counts { ..zeros, inward_corners: 6, holes: 1 },
    pieces: 1,
    piece_of: [0, 0, 0, 0, 0, 0],
  }
}

test "an empty cell that reaches the outside by a corner is no hole" {
  expect partition_area(mask([".##", "#.#", "###"])) == AreaPartition {
    rectangles: rectangles_of([(1, 0, 3, 1), (0, 1, 1, 2), (2, 1, 3, 2), (0, 2, 3, 3)]),
    chords: [],
    counts: Counts { ..zeros, inward_corners: 3 },
    pieces: 1,
    piece_of: [0, 0, 0, 0],
  }
}

test "an island in a hole is a piece, and its rectangle keeps its place in the order" {
  expect partition_area(mask(["#####", "#...#", "#.#.#", "#...#", "#####"])) == AreaPartition {
    rectangles: rectangles_of([
      (0, 0, 5, 1),
      (0, 1, 1, 4),
      (4, 1, 5, 4),
      (2, 2, 3, 3),
      (0, 4, 5, 5),
    ]),
    chords: [],
    counts: Counts { ..zeros, inward_corners: 4, holes: 1 },
    pieces: 2,
    piece_of: [0, 0, 0, 1, 0],
  }
}

test "four cells around an empty one are four pieces, with no hole" {
  expect partition_area(mask([".#.", "#.#", ".#."])) == AreaPartition {
    rectangles: rectangles_of([(1, 0, 2, 1), (0, 1, 1, 2), (2, 1, 3, 2), (1, 2, 2, 3)]),
    chords: [],
    counts: zeros,
    pieces: 4,
    piece_of: [0, 1, 2, 3],
  }
}

test "a mask can be one cell wide" {
  expect partition_area(mask(["#", "#", ".", "#"]), upright: each(false, true)) == AreaPartition {
    rectangles: rectangles_of([(0, 0, 1, 2), (0, 3, 1, 4)]),
    chords: [],
    counts: zeros,
    pieces: 2,
    piece_of: [0, 1],
  }
}

const pinwheel: List<(Int, Int, Int, Int)> = [
  (0, 0, 2, 1),
  (2, 0, 3, 2),
  (1, 2, 3, 3),
  (0, 1, 1, 3),
]

test "a pinwheel and its hub make one rectangle, though no two of those boxes do" {
  area = Area.of_boxes(pinwheel + [(1, 1, 2, 2)])
  expect partition_area(area, upright: each(false, true)) == AreaPartition {
    rectangles: rectangles_of([(0, 0, 3, 3)]),
    chords: [],
    counts: zeros,
    pieces: 1,
    piece_of: [0],
  }
}

test "boxes can leave a hole with no cut-out" {
  expect partition_area(Area.of_boxes(pinwheel)) == AreaPartition {
    rectangles: rectangles_of([(0, 0, 3, 1), (0, 1, 1, 2), (2, 1, 3, 2), (0, 2, 3, 3)]),
    chords: [],
    counts: Counts { ..zeros, inward_corners: 4, holes: 1 },
    pieces: 1,
    piece_of: [0, 0, 0, 0],
  }
}

test "cut-outs that cross make one hole" {
  area = Area.of_boxes([(0, 0, 5, 5)], cut_outs: [(1, 2, 4, 3), (2, 1, 3, 4)])
  expect partition_area(area) == AreaPartition {
    rectangles: rectangles_of([
      (0, 0, 5, 1),
      (0, 1, 2, 2),
      (3, 1, 5, 2),
      (0, 2, 1, 3),
      (4, 2, 5, 3),
      (0, 3, 2, 4),
      (3, 3, 5, 4),
      (0, 4, 5, 5),
    ]),
    chords: [],
    counts: Counts { ..zeros, inward_corners: 8, holes: 1 },
    pieces: 1,
    piece_of: [0, 0, 0, 0, 0, 0, 0, 0],
  }
}

test "boxes that cross are cut along their vertical chords" {
  expect partition_area(Area.of_boxes([(3, 2, 5, 4), (0, 1, 3, 2), (1, 0, 2, 3)]))
    == AreaPartition {
      rectangles: rectangles_of([(1, 0, 2, 3), (0, 1, 1, 2), (2, 1, 3, 2), (3, 2, 5, 4)]),
      chords: [vertical(1, 1, 2), vertical(2, 1, 2)],
      counts: Counts {
        inward_corners: 4,
        holes: 0,
        horizontal_chords: 2,
        vertical_chords: 2,
        matched_pairs: 2,
        chosen_chords: 2,
      },
      pieces: 2,
      piece_of: [0, 0, 0, 1],
    }
}

test "a mask with scattered holes is cut along a chord each way" {
  cut = partition_area(mask([".######", "#####.#", "##.####", "#######", "####.##"]))
  expect cut.chords == [horizontal(1, 1, 5), vertical(5, 2, 4)]
  expect cut.rectangles == rectangles_of([
    (1, 0, 7, 1),
    (0, 1, 5, 2),
    (6, 1, 7, 2),
    (0, 2, 2, 3),
    (3, 2, 5, 3),
    (5, 2, 7, 5),
    (0, 3, 5, 4),
    (0, 4, 4, 5),
  ])
}

test "coordinates can be huge, and a box or a cut-out with no width changes nothing" {
  n = 4_000_000_000_000_000_000
  (low, high) = each((-n, n), (Int.min_value(), Int.max_value()))
  area = Area.of_boxes([(low, 0, high, 2), (7, 0, 7, 9)], [(0, low, 1, high), (3, 0, 3, 2)])
  expect partition_area(area) == AreaPartition {
    rectangles: rectangles_of([(low, 0, 0, 2), (1, 0, high, 2)]),
    chords: [],
    counts: zeros,
    pieces: 2,
    piece_of: [0, 1],
  }
}

test "an empty area has no rectangles, and every count is 0" {
  area = each(
    Area.of_boxes([]),
    Area.of_boxes([], [(0, 0, 2, 2)]),
    Area.of_boxes([(0, 1, 2, 1)]),
    Area.of_boxes([(0, 0, 2, 2)], [(-1, -1, 3, 3)]),
    mask([]),
    mask(["", ""]),
    mask(["..", ".."]),
  )

  expect partition_area(area)
    == AreaPartition { rectangles: [], chords: [], counts: zeros, pieces: 0, piece_of: [] }
}

fn message_for(area: Area) -> Text {
  _ = partition_area(area) catch problem { return "{problem}" }
  "accepted"
}

test "a refusal names its list and its index, in a plain sentence" {
  expect message_for(Area.of_boxes([(0, 0, 1, 1), (5, 0, 4, 0)], [(0, 3, 1, 2)]))
    == "box 1 has a least x or y that exceeds its greatest"
  expect message_for(Area.of_boxes([(0, 0, 1, 1)], [(0, 3, 1, 2)]))
    == "cut-out 0 has a least x or y that exceeds its greatest"
  expect message_for(mask(["##", "##", "#", "###"])) == "row 2 isn't the same length as row 0"
}
