// The terms in which the package's claims are stated. They use none of its code. The last of them
// say what a right answer is, for polygons and areas alike.

import ../rectangles { AreaPartition, Counts, Partition }
import ./problems { AreaProblem, EdgeId, Problem, RingId }
import ./shapes { Area, Bounds, Chord, Floor, Point, Polygon, Rectangle, Region }

// The point that follows `ring[index]`.
pub spec fn next_point(ring: [Point], index: Int) -> Point { ring[(index + 1) % ring.size] }

pub spec fn is_slanted_at(ring: [Point], index: Int) -> Bool {
  0 <= index < ring.size
    and ring[index].x != next_point(ring, index).x
    and ring[index].y != next_point(ring, index).y
}

// Whether the polygon has this edge, and it's neither horizontal nor vertical.
pub spec fn is_slanted(polygon: Polygon, edge: EdgeId) -> Bool {
  match edge.ring {
    :outline => is_slanted_at(polygon.outline, edge.index)
    :hole(hole) => hole < polygon.holes.size and is_slanted_at(polygon.holes[hole], edge.index)
  }
}

pub spec fn has_ring(polygon: Polygon, id: RingId) -> Bool {
  id is not :hole(hole) or hole < polygon.holes.size
}

// This is empty if the polygon has no such ring.
pub spec fn ring_of(polygon: Polygon, id: RingId) -> [Point] {
  match id {
    :outline => polygon.outline
    :hole(hole) => if hole < polygon.holes.size { polygon.holes[hole] } else { [] }
  }
}

// The outline's edges come first, and then each hole's.
pub spec fn comes_before(a: EdgeId, b: EdgeId) -> Bool {
  ring_number(a.ring) < ring_number(b.ring) or (a.ring == b.ring and a.index < b.index)
}

pub spec fn ring_number(id: RingId) -> Int {
  if id is :hole(hole) { hole + 1 } else { 0 }
}

// A repeated point doesn't make an edge.
pub spec fn edge_count(ring: [Point]) -> Int {
  range_list(0, ring.size).count(index => ring[index] != next_point(ring, index))
}

pub spec fn is_short(polygon: Polygon, id: RingId) -> Bool {
  has_ring(polygon, id) and edge_count(ring_of(polygon, id)) < 4
}

// Whether (x, y) is on the ring's edge, which isn't slanted. The edge's end is left to the next
// one.
pub spec fn passes(ring: [Point], index: Int, x: Int, y: Int) -> Bool {
  if not 0 <= index < ring.size { return false }

  (start, end) = (ring[index], next_point(ring, index))
  min(start.x, end.x) <= x <= max(start.x, end.x)
    and min(start.y, end.y) <= y <= max(start.y, end.y)
    and (x != end.x or y != end.y)
}

pub spec fn touch_at(polygon: Polygon, a: EdgeId, b: EdgeId, point: Point) -> Bool {
  a != b
    and passes(ring_of(polygon, a.ring), a.index, point.x, point.y)
    and passes(ring_of(polygon, b.ring), b.index, point.x, point.y)
}

pub spec fn touch(polygon: Polygon, a: EdgeId, b: EdgeId) -> Bool {
  any point: Point { touch_at(polygon, a, b, point) }
}

// A cell is a unit square, named by its lower left corner.
pub spec fn covers(rectangle: Rectangle, cell: Point) -> Bool {
  rectangle.min_x <= cell.x < rectangle.max_x and rectangle.min_y <= cell.y < rectangle.max_y
}

// Whether a ray that goes left from the middle of the cell (x, y) crosses the edge from `a` to `b`.
pub spec fn is_crossed(a: Point, b: Point, x: Int, y: Int) -> Bool {
  a.x == b.x and a.x <= x and min(a.y, b.y) <= y < max(a.y, b.y)
}

pub spec fn crossings(ring: [Point], x: Int, y: Int) -> Int {
  range_list(0, ring.size).count(index => is_crossed(ring[index], next_point(ring, index), x, y))
}

// Whether the ring goes around the cell (x, y).
pub spec fn surrounds(ring: [Point], x: Int, y: Int) -> Bool {
  opaque
  crossings(ring, x, y) % 2 == 1
}

// Whether the polygon has the cell (x, y), by the even-odd rule.
pub spec fn is_inside(polygon: Polygon, x: Int, y: Int) -> Bool {
  opaque
  (crossings(polygon.outline, x, y) + polygon.holes.sum(hole => crossings(hole, x, y))) % 2 == 1
}

// Whether one ring is inside another. If they don't touch, any point of it would do.
pub spec fn lies_in(polygon: Polygon, inner: RingId, outer: RingId) -> Bool {
  ring_of(polygon, inner).first() is some(point)
    and surrounds(ring_of(polygon, outer), point.x, point.y)
}

// No edge is slanted, no ring is short, and no two edges touch.
pub spec fn has_sound_edges(polygon: Polygon) -> Bool {
  opaque
  (every edge: EdgeId { not is_slanted(polygon, edge) })
    and (every id: RingId { not is_short(polygon, id) })
    and every a: EdgeId {
      every b: EdgeId { not touch(polygon, a, b) }
    }
}

// The hole is inside the outline, and outside every other hole.
pub spec fn is_in_place(polygon: Polygon, hole: Size) -> Bool {
  lies_in(polygon, :hole(hole), :outline) and every other in 0..polygon.holes.size {
    other == hole or not lies_in(polygon, :hole(hole), :hole(other))
  }
}

pub spec fn is_sound(polygon: Polygon) -> Bool {
  has_sound_edges(polygon) and every hole in 0..polygon.holes.size { is_in_place(polygon, hole) }
}

pub spec fn is_true_of(problem: Problem, polygon: Polygon) -> Bool {
  match problem {
    :slanted_edge(edge) => is_slanted(polygon, edge)
    :too_few_edges(id) => is_short(polygon, id)
    :edges_touch(a, b) => touch(polygon, a, b)
    :hole_outside(hole) => hole < polygon.holes.size and not lies_in(polygon, :hole(hole), :outline)
    :hole_in_hole(inner, outer) => inner != outer
      and max(inner, outer) < polygon.holes.size
      and lies_in(polygon, :hole(inner), :hole(outer))
  }
}

// Slanted edges are looked for first, in order. Then come short rings, edges that touch, and
// misplaced holes.
pub spec fn is_sought_before(a: Problem, b: Problem) -> Bool {
  stage(a) < stage(b)
    or (a is :slanted_edge(first) and b is :slanted_edge(second) and comes_before(first, second))
}

pub spec fn stage(problem: Problem) -> Int {
  match problem {
    :slanted_edge(_) => 1
    :too_few_edges(_) => 2
    :edges_touch(_, _) => 3
    :hole_outside(_) | :hole_in_hole(_, _) => 4
  }
}

pub spec fn is_first_problem(problem: Problem, polygon: Polygon) -> Bool {
  is_true_of(problem, polygon) and every other: Problem {
    if is_sought_before(other, problem) { not is_true_of(other, polygon) }
  }
}

pub spec fn is_reversed_at(boxes: [Bounds], index: Int) -> Bool {
  boxes.get(index) is some(box) and (box.min_x > box.max_x or box.min_y > box.max_y)
}

pub spec fn has_problem(area: Area, problem: AreaProblem) -> Bool {
  match problem {
    :reversed_box(index) => area is :floor(floor) and is_reversed_at(floor.boxes, index)
    :reversed_cut_out(index) => area is :floor(floor) and is_reversed_at(floor.cut_outs, index)
    :uneven_row(index) =>
      area is :mask(rows) and index < rows.size and rows[index].size != rows[0].size
  }
}

// Problems go by index, with boxes before cut-outs.
pub spec fn rank(problem: AreaProblem) -> (Int, Int) {
  match problem {
    :reversed_box(index) | :uneven_row(index) => (0, index)
    :reversed_cut_out(index) => (1, index)
  }
}

pub spec fn has_first_problem(area: Area, problem: AreaProblem) -> Bool {
  has_problem(area, problem) and every other: AreaProblem {
    if rank(other) < rank(problem) { not has_problem(area, other) }
  }
}

pub spec fn is_in_box(box: Bounds, x: Int, y: Int) -> Bool {
  box.min_x <= x < box.max_x and box.min_y <= y < box.max_y
}

// Whether the cell (x, y) is in some box and in no cut-out.
pub spec fn is_on_floor(floor: Floor, x: Int, y: Int) -> Bool {
  opaque
  (any box in floor.boxes { is_in_box(box, x, y) })
    and not any cut_out in floor.cut_outs { is_in_box(cut_out, x, y) }
}

pub spec fn is_in_mask(rows: [List<Bool>], x: Int, y: Int) -> Bool {
  0 <= y < rows.size and 0 <= x < rows[y].size and rows[y][x]
}

// Whether the region has the cell (x, y). The terms below know nothing else of a region.
pub spec fn is_filled(region: Region, x: Int, y: Int) -> Bool {
  opaque
  match region {
    :polygon(polygon) => is_inside(polygon, x, y)
    :area(:floor(floor)) => is_on_floor(floor, x, y)
    :area(:mask(rows)) => is_in_mask(rows, x, y)
  }
}

pub spec fn have_same_cells(a: Region, b: Region) -> Bool {
  opaque
  every x: Int {
    every y: Int { is_filled(a, x, y) == is_filled(b, x, y) }
  }
}

// Each cell of the region is in one rectangle, and every other cell is in none.
pub spec fn covers_exactly(rectangles: [Rectangle], region: Region) -> Bool {
  every cell: Point {
    rectangles.count(rectangle => covers(rectangle, cell)) == Int(is_filled(region, cell.x, cell.y))
  }
}

// Whether the cell is inside the outline, and in none of the holes.
pub spec fn is_in_outline_only(polygon: Polygon, x: Int, y: Int) -> Bool {
  surrounds(polygon.outline, x, y) and every hole in polygon.holes { not surrounds(hole, x, y) }
}

// Every way to cut the region into rectangles has at least `count` of them.
pub spec fn needs_at_least(region: Region, count: Int) -> Bool {
  every rectangles: List<Rectangle> {
    if covers_exactly(rectangles, region) { rectangles.size >= count }
  }
}

// The polygon is just the rectangle's four corners, from any of them and in either direction.
pub spec fn is_plain(polygon: Polygon, rectangle: Rectangle) -> Bool {
  Rectangle { min_x, min_y, max_x, max_y } = rectangle
  ring = polygon.outline
  polygon.holes.is_empty()
    and ring.size == 4
    and (every point in ring {
      (point.x == min_x or point.x == max_x) and (point.y == min_y or point.y == max_y)
    })
    and ring.all_distinct(point => point)
    and every index in 0..4 { not is_slanted_at(ring, index) }
}

// Three of the four cells around the point are inside.
pub spec fn is_inward_corner(region: Region, point: Point) -> Bool {
  Point { x, y } = point
  Int(is_filled(region, x, y))
      + Int(is_filled(region, x - 1, y))
      + Int(is_filled(region, x, y - 1))
      + Int(is_filled(region, x - 1, y - 1))
    == 3
}

pub spec fn is_horizontal(chord: Chord) -> Bool { chord.from.y == chord.to.y }

// It joins two inward corners, and has the inside on both sides all the way.
pub spec fn is_chord_of(region: Region, chord: Chord) -> Bool {
  Chord { from, to } = chord
  is_inward_corner(region, from)
    and is_inward_corner(region, to)
    and (every x in from.x..to.x {
      is_filled(region, x, from.y) and is_filled(region, x, from.y - 1)
    })
    and every y in from.y..to.y {
      is_filled(region, from.x, y) and is_filled(region, from.x - 1, y)
    }
}

// The list has each of the region's inward corners once, and nothing else.
pub spec fn lists_inward_corners(points: [Point], region: Region) -> Bool {
  points.all_distinct(point => point)
    and every point: Point { points.has(point) == is_inward_corner(region, point) }
}

// The same, of its horizontal chords or else its vertical ones.
pub spec fn lists_chords(chords: [Chord], region: Region, are_horizontal: Bool) -> Bool {
  chords.all_distinct(chord => chord) and every chord: Chord {
    chords.has(chord) == (is_horizontal(chord) == are_horizontal and is_chord_of(region, chord))
  }
}

pub spec fn has_inward_corners(region: Region, count: Int) -> Bool {
  any points: List<Point> {
    lists_inward_corners(points, region) and points.size == count
  }
}

pub spec fn has_chords(region: Region, are_horizontal: Bool, count: Int) -> Bool {
  any list: List<Chord> {
    lists_chords(list, region, are_horizontal) and list.size == count
  }
}

// A chord includes both of its ends.
pub spec fn is_on(point: Point, chord: Chord) -> Bool {
  chord.from.x <= point.x <= chord.to.x and chord.from.y <= point.y <= chord.to.y
}

pub spec fn meet(a: Chord, b: Chord) -> Bool {
  max(a.from.x, b.from.x) <= min(a.to.x, b.to.x) and max(a.from.y, b.from.y) <= min(a.to.y, b.to.y)
}

pub spec fn never_meet(chords: [Chord]) -> Bool {
  every j in 0..chords.size {
    every i in 0..j {
      every point: Point { not (is_on(point, chords[i]) and is_on(point, chords[j])) }
    }
  }
}

pub spec fn can_be_chosen(chords: [Chord], region: Region) -> Bool {
  never_meet(chords) and every chord in chords { is_chord_of(region, chord) }
}

// The chord runs between the rectangles, and through none of them.
pub spec fn is_cut_along(rectangles: [Rectangle], chord: Chord) -> Bool {
  not any rectangle in rectangles {
    chord.from.x < rectangle.max_x
      and rectangle.min_x < chord.to.x
      and chord.from.y < rectangle.max_y
      and rectangle.min_y < chord.to.y
  }
}

// No more than `limit` of the region's chords can be chosen.
pub spec fn allows_at_most(region: Region, limit: Int) -> Bool {
  every chords: List<Chord> {
    if can_be_chosen(chords, region) { chords.size <= limit }
  }
}

// No other choice of chords that's as large has a vertical one that this lacks.
pub spec fn prefers_vertical(chosen: [Chord], region: Region) -> Bool {
  every other: List<Chord> {
    if can_be_chosen(other, region) and other.size >= chosen.size {
      every chord in other { is_horizontal(chord) or chosen.has(chord) }
    }
  }
}

// Each pair is a horizontal chord and a vertical one that meet, and no chord is in two pairs.
pub spec fn can_be_paired(pairs: [(Chord, Chord)], region: Region) -> Bool {
  pairs.all_distinct(pair => pair.0)
    and pairs.all_distinct(pair => pair.1)
    and every pair in pairs {
      is_chord_of(region, pair.0)
        and is_chord_of(region, pair.1)
        and is_horizontal(pair.0)
        and not is_horizontal(pair.1)
        and meet(pair.0, pair.1)
    }
}

// The region's chords can make `count` pairs, and no more.
pub spec fn is_most_pairs(region: Region, count: Int) -> Bool {
  (any pairs: List<(Chord, Chord)> { can_be_paired(pairs, region) and pairs.size == count })
    and every pairs: List<(Chord, Chord)> {
      if can_be_paired(pairs, region) { pairs.size <= count }
    }
}

// A region and its chosen chords, seen as *lines* of cells. Those are its rows, or its columns if
// the cuts are `upright`. The edges and the chords divide each line into *spans*. A *block* is a
// stack of equal spans in neighboring lines, which can grow at neither end.
//
// So an ordinary block is as wide as the edges and the vertical chords allow, and as tall as that
// width lasts. An upright one is the same, with x and y swapped.
pub spec data Layout { region: Region, chords: List<Chord>, upright: Bool = false }

// Whether the region has the cell that's at this place along the line.
pub spec fn Layout.has(self, at: Int, line: Int) -> Bool {
  if @upright { is_filled(@region, line, at) } else { is_filled(@region, at, line) }
}

// Whether the chord runs between that cell and the one before it.
pub spec fn Layout.is_cut_by(self, chord: Chord, at: Int, line: Int) -> Bool {
  if @upright {
    chord.from.y == at and chord.from.x <= line < chord.to.x
  } else {
    chord.from.x == at and chord.from.y <= line < chord.to.y
  }
}

pub spec fn Layout.is_cut(self, at: Int, line: Int) -> Bool {
  opaque
  any chord in @chords { @is_cut_by(chord, at, line) }
}

// Whether the cell and the one before it are in the same span.
pub spec fn Layout.is_joined(self, at: Int, line: Int) -> Bool {
  @has(at - 1, line) and @has(at, line) and not @is_cut(at, line)
}

pub spec fn Layout.starts_span(self, at: Int, line: Int) -> Bool {
  @has(at, line) and not @is_joined(at, line)
}

pub spec fn Layout.ends_span(self, at: Int, line: Int) -> Bool {
  @has(at - 1, line) and not @is_joined(at, line)
}

pub spec fn Layout.is_span(self, start: Int, end: Int, line: Int) -> Bool {
  opaque

  claim if result {
    start < end and @starts_span(start, line) and @ends_span(end, line)
  }

  start < end
    and @starts_span(start, line)
    and @ends_span(end, line)
    and every at in start + 1..end { @is_joined(at, line) }
}

// The span is in each of the lines `from..to`, and not in the one before them.
pub spec fn Layout.is_stack(self, start: Int, end: Int, from: Int, to: Int) -> Bool {
  opaque

  claim if result {
    from < to
      and @is_span(start, end, from)
      and @is_span(start, end, to - 1)
      and not @is_span(start, end, from - 1)
  }

  from < to
    and not @is_span(start, end, from - 1)
    and every line in from..to { @is_span(start, end, line) }
}

// Where the rectangle starts and ends along the lines, and then across them.
pub spec fn Layout.extent_of(self, rectangle: Rectangle) -> (Int, Int, Int, Int) {
  Rectangle { min_x, min_y, max_x, max_y } = rectangle
  if @upright { (min_y, max_y, min_x, max_x) } else { (min_x, max_x, min_y, max_y) }
}

pub spec fn Layout.is_block(self, rectangle: Rectangle) -> Bool {
  (start, end, from, to) = @extent_of(rectangle)
  @is_stack(start, end, from, to) and not @is_span(start, end, to)
}

// The list has each block once, and nothing else.
pub spec fn Layout.lists_blocks(self, rectangles: [Rectangle]) -> Bool {
  every block: Rectangle {
    rectangles.count(rectangle => rectangle == block) == Int(@is_block(block))
  }
}

pub spec fn is_ascending(keys: [(Int, Int)]) -> Bool {
  every j in 0..keys.size {
    every i in 0..j { keys[i] <= keys[j] }
  }
}

// `b` is against the right side of `a`, along more than a point.
pub spec fn abuts(a: Rectangle, b: Rectangle) -> Bool {
  a.max_x == b.min_x and max(a.min_y, b.min_y) < min(a.max_y, b.max_y)
}

// The same, against its right side or its top.
pub spec fn share_an_edge(a: Rectangle, b: Rectangle) -> Bool {
  abuts(a, b) or (a.max_y == b.min_y and max(a.min_x, b.min_x) < min(a.max_x, b.max_x))
}

// Each rectangle has a label, and any two that share an edge have the same one.
pub spec fn keeps_together(labels: [Size], rectangles: [Rectangle]) -> Bool {
  labels.size == rectangles.size and every i, a in rectangles {
    every j, b in rectangles {
      if share_an_edge(a, b) { labels[i] == labels[j] }
    }
  }
}

// Shared edges lead from one rectangle to the other, so no such labels can tell them apart.
pub spec fn are_joined(rectangles: [Rectangle], i: Int, j: Int) -> Bool {
  opaque
  every labels: List<Size> {
    if keeps_together(labels, rectangles) { labels.get(i) == labels.get(j) }
  }
}

// The numbers are all of those below `count`, and each first comes after all the lesser ones.
pub spec fn are_numbered_in_order(numbers: [Size], count: Int) -> Bool {
  (every number: Size { numbers.has(number) == (number < count) })
    and every index, number in numbers {
      every lesser in 0..number { numbers[..index].has(lesser) }
    }
}

// The chords are a largest set, with the vertical ones preferred, in order of y and then of x.
pub spec fn is_best_choice(chords: [Chord], region: Region) -> Bool {
  can_be_chosen(chords, region)
    and allows_at_most(region, chords.size)
    and prefers_vertical(chords, region)
    and is_ascending(chords.map(chord => (chord.from.y, chord.from.x)))
}

pub spec fn lists_blocks_in_order(blocks: [Rectangle], layout: Layout) -> Bool {
  layout.lists_blocks(blocks) and is_ascending(blocks.map(block => (block.min_y, block.min_x)))
}

pub spec fn has_corners_and_chords(region: Region, counts: Counts) -> Bool {
  has_inward_corners(region, counts.inward_corners)
    and has_chords(region, true, counts.horizontal_chords)
    and has_chords(region, false, counts.vertical_chords)
}

// The rectangles are the fewest that cover the region exactly. It's cut along the best choice of
// chords, and otherwise the way that was asked for. Each count but `holes` is right.
pub spec fn is_answer(cut: Partition, region: Region, upright: Bool) -> Bool {
  Partition { rectangles, chords, counts } = cut
  covers_exactly(rectangles, region)
    and needs_at_least(region, rectangles.size)
    and is_best_choice(chords, region)
    and (every chord in chords { is_cut_along(rectangles, chord) })
    and lists_blocks_in_order(rectangles, Layout { region, chords, upright })
    and has_corners_and_chords(region, counts)
    and is_most_pairs(region, counts.matched_pairs)
    and counts.chosen_chords == chords.size
}

pub spec fn counts_add_up(cut: Partition, pieces: Int) -> Bool {
  Partition { rectangles, chords, counts } = cut
  rectangles.size == counts.inward_corners - counts.chosen_chords - counts.holes + pieces
    and chords.size == counts.chosen_chords
    and chords.size == counts.horizontal_chords + counts.vertical_chords - counts.matched_pairs
}

pub spec fn without_pieces(cut: AreaPartition) -> Partition {
  Partition { rectangles: cut.rectangles, chords: cut.chords, counts: cut.counts }
}
