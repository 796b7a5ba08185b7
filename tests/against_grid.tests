import random { Rng }
import rectangles { Chord, Counts, Point, Polygon, partition }
import ./grid { Grid }
import ./samples { rectangle, share_a_point }

fn is_vertical(chord: Chord) -> Bool { chord.from.x == chord.to.x }

// Tries every choice of chords that don't meet. Returns the largest size, and the most vertical
// chords that a choice of that size has.
fn best_choice(chords: [Chord]) -> (Int, Int) {
  [first, ..] = chords else return (0, 0)
  apart = chords[1..].filter(chord => not share_a_point(first, chord))
  (size, verticals) = best_choice(apart)
  with_first = (size + 1, verticals + Int(is_vertical(first)))
  if apart.size == chords.size - 1 { with_first } else { max(with_first, best_choice(chords[1..])) }
}

fn expect_best_partition(shape: Grid, polygon: Polygon) {
  cut = partition(polygon)
  expect cut.rectangles.size == shape.fewest_rectangles()

  var uncovered = shape
  for piece in cut.rectangles {
    for x in piece.min_x..piece.max_x {
      for y in piece.min_y..piece.max_y {
        expect uncovered.has(x, y)
        uncovered.cells ^= shape.bit(x, y)
      }
    }
  }

  expect uncovered.cells == 0

  chords = shape.chords()
  expect (cut.chords.size, cut.chords.count(is_vertical)) == best_choice(chords)
  for index, chord in cut.chords {
    expect chords.has(chord)
    expect not cut.chords[..index].any(other => share_a_point(chord, other))

    // A chosen chord is really cut, so it doesn't pass through any rectangle.
    expect not cut.rectangles.any(piece => {
      chord.from.x < piece.max_x
        and piece.min_x < chord.to.x
        and chord.from.y < piece.max_y
        and piece.min_y < chord.to.y
    })
  }

  counts = Counts {
    inward_corners: shape.inward_corners().size,
    holes: polygon.holes.size,
    horizontal_chords: chords.count(chord => chord.from.y == chord.to.y),
    vertical_chords: chords.count(chord => chord.from.x == chord.to.x),
    matched_pairs: chords.size - cut.chords.size,
    chosen_chords: cut.chords.size,
  }

  expect cut.counts == counts
  expect cut.rectangles.size == counts.inward_corners - counts.chosen_chords - counts.holes + 1
}

test "every polygon on a 4 by 4 grid gets a best partition" {
  set_time_limit(120s)

  var tried = 0
  for cells in 0..1 << 16 {
    shape = Grid { side: 4, cells: u64(cells) }
    polygon = shape.polygon() else continue
    expect_best_partition(shape, polygon)
    tried += 1
  }

  expect tried == 9_870
}

// Flips random cells of a full grid, as long as what's left is still a polygon.
fn eroded_grid(edit rng: Rng) -> Grid {
  var shape = Grid { side: 8, cells: ~u64(0) }
  for _ in 0..5 + rng.below(50) {
    flipped = Grid { side: 8, cells: shape.cells ^ shape.bit(rng.below(8), rng.below(8)) }
    if flipped.polygon() is not none { shape = flipped }
  }

  shape
}

// Returns the same ring with another start, a repeated point, and perhaps the other direction.
fn rewritten(ring: [Point], edit rng: Rng) -> List<Point> {
  (start, repeated) = (rng.below(ring.size), rng.below(ring.size))
  var points = ring[start..] + ring[..start]
  points.insert(repeated, points[repeated])
  if rng.below(2) == 0 { points.reverse() }
  points
}

test "a polygon on an 8 by 8 grid gets a best partition, however it's written" (seed: u32) {
  set_time_limit(120s)

  var rng = random.new(seed)
  shape = eroded_grid(edit rng)
  var polygon = shape.polygon() else panic("erosion leaves a polygon")
  polygon.outline = rewritten(polygon.outline, edit rng)
  for edit hole in polygon.holes { hole = rewritten(hole, edit rng) }
  rng.shuffle(edit polygon.holes)
  expect_best_partition(shape, polygon)
}

test "spacing the grid's lines unevenly only stretches the rectangles" (seed: u32) {
  var rng = random.new(seed)
  polygon = eroded_grid(edit rng).polygon() else panic("erosion leaves a polygon")
  xs = List.filled_by(9, line => (line - 4) * 1_000_000_000_000 + rng.below(1_000_000))
  ys = List.filled_by(9, line => (line - 4) * 3 + rng.below(3))
  stretched = Polygon.of(
    polygon.outline.map(point => (xs[point.x], ys[point.y])),
    polygon.holes.map(hole => hole.map(point => (xs[point.x], ys[point.y]))),
  )

  expected = partition(polygon).rectangles.map(piece => {
    rectangle(xs[piece.min_x], ys[piece.min_y], xs[piece.max_x], ys[piece.max_y])
  })

  expect partition(stretched).rectangles == expected
}
