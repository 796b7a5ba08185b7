import random { Rng }
import rectangles {
  Area, AreaPartition, Chord, Counts, Partition, Point, Polygon, partition, partition_area,
}
import ./grid { Grid, steps_of }
import ./samples { rectangle, share_a_point }

fn is_vertical(chord: Chord) -> Bool { chord.from.x == chord.to.x }

// Tries every choice of chords that don't meet. Returns the largest size, and the most vertical
// chords that a choice of that size has.
fn best_choice(chords: [Chord]) -> (Int, Int) {
  [first, ..] = chords else return (0, 0)
  apart = chords[1..].filter(chord => not share_a_point(first, chord))
  (size, verticals) = best_choice(apart)
  with_first = (size + 1, verticals + Int(is_vertical(first)))
  if apart.size == chords.size - 1 { with_first } else { max(with_first, best_choice(chords[1..])) }
}

fn expect_best_partition(shape: Grid, polygon: Polygon) {
  fewest = shape.fewest_rectangles()
  for upright in [false, true] {
    cut = partition(polygon, upright)
    expect_best(shape, cut, fewest, polygon.holes.size, 1)
    if upright { expect_upright(shape, cut, partition(polygon)) }
    expect cut == without_pieces(partition_area(shape.mask(), upright))
  }
}

fn expect_best_of_area(shape: Grid, area: Area) {
  (flat, upright) = (partition_area(area), partition_area(area, upright: true))
  (pieces, holes) = (shape.groups(true), shape.groups(false).size - 1)
  fewest = shape.fewest_rectangles()
  for cut in [flat, upright] {
    expect_in_order(cut, pieces)
    expect_best(shape, without_pieces(cut), fewest, holes, pieces.size)
  }

  expect_upright(shape, without_pieces(upright), without_pieces(flat))
}

fn without_pieces(cut: AreaPartition) -> Partition {
  Partition { rectangles: cut.rectangles, chords: cut.chords, counts: cut.counts }
}

// The model lists its pieces by their first cells, which is the order of their first rectangles.
fn expect_in_order(cut: AreaPartition, pieces: [List<Point>]) {
  expect cut.pieces == pieces.size and cut.piece_of.size == cut.rectangles.size
  for index, part in cut.rectangles {
    expect pieces[cut.piece_of[index]].has(Point { x: part.min_x, y: part.min_y })
  }

  expect cut.chords.map(chord => (chord.from.y, chord.from.x)).is_sorted()
  expect cut.rectangles.map(part => (part.min_y, part.min_x)).is_sorted()
}

fn expect_upright(shape: Grid, cut: Partition, flat: Partition) {
  expect cut.chords == flat.chords and cut.counts == flat.counts

  seams = shape.seams(cut.rectangles)
  expect seams == shape.upright_cuts(cut.chords)

  // A cut that joins two inward corners is a chosen chord.
  chords = shape.chords()
  for chord in chords {
    expect steps_of(chord).all(step => seams.has(step)) == cut.chords.has(chord)
  }

  // Without any one of the level cuts, fewer chords could be chosen.
  for level in cut.chords.filter(chord => not is_vertical(chord)) {
    expect best_choice(chords.filter(chord => chord != level)).0 < cut.chords.size
  }
}

fn expect_best(shape: Grid, cut: Partition, fewest: Int, holes: Size, pieces: Size) {
  expect cut.rectangles.size == fewest

  var uncovered = shape
  for part in cut.rectangles {
    for x in part.min_x..part.max_x {
      for y in part.min_y..part.max_y {
        expect uncovered.has(x, y)
        uncovered.cells ^= shape.bit(x, y)
      }
    }
  }

  expect uncovered.cells == 0

  chords = shape.chords()
  expect (cut.chords.size, cut.chords.count(is_vertical)) == best_choice(chords)
  for index, chord in cut.chords {
    expect chords.has(chord)
    expect not cut.chords[..index].any(other => share_a_point(chord, other))

    // A chosen chord is really cut, so it doesn't pass through any rectangle.
    expect not cut.rectangles.any(part => {
      chord.from.x < part.max_x
        and part.min_x < chord.to.x
        and chord.from.y < part.max_y
        and part.min_y < chord.to.y
    })
  }

  counts = Counts {
    inward_corners: shape.inward_corners().size,
    holes,
    horizontal_chords: chords.count(chord => chord.from.y == chord.to.y),
    vertical_chords: chords.count(chord => chord.from.x == chord.to.x),
    matched_pairs: chords.size - cut.chords.size,
    chosen_chords: cut.chords.size,
  }

  expect cut.counts == counts
  expect cut.rectangles.size == counts.inward_corners - counts.chosen_chords - counts.holes + pieces
}

test "every polygon on a 4 by 4 grid gets a best partition" {
  set_time_limit(120s)

  var tried = 0
  for cells in 0..1 << 16 {
    shape = Grid { side: 4, cells: u64(cells) }
    polygon = shape.polygon() else continue
    expect_best_partition(shape, polygon)
    tried += 1
  }

  expect tried == 9_870
}

// Flips random cells of a full grid, as long as what's left is still a polygon.
fn eroded_grid(edit rng: Rng) -> Grid {
  var shape = Grid { side: 8, cells: ~u64(0) }
  for _ in 0..5 + rng.below(50) {
    flipped = Grid { side: 8, cells: shape.cells ^ shape.bit(rng.below(8), rng.below(8)) }
    if flipped.polygon() is not none { shape = flipped }
  }

  shape
}

// Returns the same ring with another start, a repeated point, and perhaps the other direction.
fn rewritten(ring: [Point], edit rng: Rng) -> List<Point> {
  (start, repeated) = (rng.below(ring.size), rng.below(ring.size))
  var points = ring[start..] + ring[..start]
  points.insert(repeated, points[repeated])
  if rng.below(2) == 0 { points.reverse() }
  points
}

test "a polygon on an 8 by 8 grid gets a best partition, however it's written" (seed: u32) {
  set_time_limit(120s)

  var rng = random.new(seed)
  shape = eroded_grid(edit rng)
  var polygon = shape.polygon() else panic("erosion leaves a polygon")
  polygon.outline = rewritten(polygon.outline, edit rng)
  for edit hole in polygon.holes { hole = rewritten(hole, edit rng) }
  rng.shuffle(edit polygon.holes)
  expect_best_partition(shape, polygon)
}

test "spacing the grid's lines unevenly only stretches the rectangles" (seed: u32) {
  var rng = random.new(seed)
  polygon = eroded_grid(edit rng).polygon() else panic("erosion leaves a polygon")
  xs = List.filled_by(9, line => (line - 4) * 1_000_000_000_000 + rng.below(1_000_000))
  ys = List.filled_by(9, line => (line - 4) * 3 + rng.below(3))
  stretched = Polygon.of(
    polygon.outline.map(point => (xs[point.x], ys[point.y])),
    polygon.holes.map(hole => hole.map(point => (xs[point.x], ys[point.y]))),
  )

  upright = each(false, true)
  expected = partition(polygon, upright).rectangles.map(part => {
    rectangle(xs[part.min_x], ys[part.min_y], xs[part.max_x], ys[part.max_y])
  })

  expect partition(stretched, upright).rectangles == expected
}

test "every mask of 4 by 4 cells gets a best partition, and its own counts and pieces" {
  set_time_limit(240s)

  for cells in 0..1 << 16 {
    shape = Grid { side: 4, cells: u64(cells) }
    expect_best_of_area(shape, shape.mask())
  }
}

test "a mask of 8 by 8 cells gets a best partition, and its own counts and pieces" (seed: u32) {
  set_time_limit(120s)

  var rng = random.new(seed), shape = Grid { side: 8, cells: ~u64(0) }
  for _ in 0..rng.below(40) { shape.cells &= ~shape.bit(rng.below(8), rng.below(8)) }
  expect_best_of_area(shape, shape.mask())
}

fn random_boxes(edit rng: Rng, count: Int, reach: Int) -> List<(Int, Int, Int, Int)> {
  List.filled_by(count, _ => {
    (width, height) = (rng.below(reach + 1), rng.below(reach + 1))
    (x, y) = (rng.below(9 - width), rng.below(9 - height))
    (x, y, x + width, y + height)
  })
}

fn has_cell(boxes: [(Int, Int, Int, Int)], x: Int, y: Int) -> Bool {
  boxes.any(box => box.0 <= x < box.2 and box.1 <= y < box.3)
}

test "boxes and cut-outs get their mask's answer, however far apart the grid's lines are" (
  seed: u32,
) {
  set_time_limit(120s)

  var rng = random.new(seed), shape = Grid { side: 8, cells: 0 }
  boxes = random_boxes(edit rng, rng.below(16), 7)
  cut_outs = random_boxes(edit rng, rng.below(12), 3)
  for x in 0..8 {
    for y in 0..8 {
      if has_cell(boxes, x, y) and not has_cell(cut_outs, x, y) { shape.cells |= shape.bit(x, y) }
    }
  }

  expect_best_of_area(shape, Area.of_boxes(boxes, cut_outs))

  (low, high) = (Int.min_value(), Int.max_value())
  at = [low, low + 1, low / 2, -1, 0, 7, high / 2, high - 1, high]
  far_apart = Area.of_boxes(
    boxes.map(box => (at[box.0], at[box.1], at[box.2], at[box.3])),
    cut_outs.map(box => (at[box.0], at[box.1], at[box.2], at[box.3])),
  )

  for upright in [false, true] {
    cut = partition_area(shape.mask(), upright)
    expect partition_area(Area.of_boxes(boxes, cut_outs), upright) == cut

    stretched = partition_area(far_apart, upright)
    expect stretched.counts == cut.counts and stretched.piece_of == cut.piece_of
    expect stretched.rectangles == cut.rectangles.map(
      part => rectangle(at[part.min_x], at[part.min_y], at[part.max_x], at[part.max_y])
    )
  }
}
