// The shapes that callers pass in and get back.

pub data Point { x: Int, y: Int }

pub Point is Ordered

// A ring is a closed path, given by its points in either direction. The outline is one ring, and so
// is each hole.
pub data Polygon { outline: List<Point>, holes: List<List<Point>> = [] }

// A box or a cut-out. Unlike a Rectangle, it may have no width or no height, or be reversed.
pub data Bounds { min_x: Int, min_y: Int, max_x: Int, max_y: Int }

// All that's in some box and in no cut-out.
pub data Floor { boxes: List<Bounds>, cut_outs: List<Bounds> }

pub type Area = floor(Floor) | mask(List<List<Bool>>)

// Whatever is being cut, as it was given.
pub type Region = polygon(Polygon) | area(Area)

pub data Rectangle { min_x: Int, min_y: Int, max_x: Int, max_y: Int }
  where min_x < max_x and min_y < max_y

// A straight cut through the inside of a polygon or an area, from one inward corner to another. It
// runs toward greater x or greater y.
pub data Chord { from: Point, to: Point }
  where (from.x < to.x and from.y == to.y) or (from.x == to.x and from.y < to.y)

// Builds a polygon from (x, y) pairs.
pub fn Polygon.of(outline: [(Int, Int)], holes: [List<(Int, Int)>] = []) -> Polygon {
  claim result.outline.map(point => (point.x, point.y)) == outline
  claim result.holes.size == holes.size
    and every index, hole in holes { result.holes[index].map(point => (point.x, point.y)) == hole }

  Polygon { outline: points_of(outline), holes: holes.map(hole => points_of(hole)) }
}

fn points_of(pairs: [(Int, Int)]) -> List<Point> { pairs.map(((x, y)) => Point { x, y }) }

// Builds the area that's in some box and in no cut-out. Each is (least x, least y, greatest x,
// greatest y).
pub fn Area.of_boxes(boxes: [(Int, Int, Int, Int)], cut_outs: [(Int, Int, Int, Int)] = []) -> Area {
  claim result is :floor(floor)
    and floor.boxes.map(box => (box.min_x, box.min_y, box.max_x, box.max_y)) == boxes
    and floor.cut_outs.map(box => (box.min_x, box.min_y, box.max_x, box.max_y)) == cut_outs

  :floor(Floor { boxes: bounds_of(boxes), cut_outs: bounds_of(cut_outs) })
}

fn bounds_of(boxes: [(Int, Int, Int, Int)]) -> List<Bounds> {
  boxes.map(((min_x, min_y, max_x, max_y)) => Bounds { min_x, min_y, max_x, max_y })
}

// Builds the area that has the square from (x, y) to (x + 1, y + 1) wherever `rows[y][x]` is true.
// The rows are only copied if the caller goes on to use them.
pub fn Area.of_mask(take rows: List<List<Bool>>) -> Area {
  claim result is :mask(kept) and kept == rows

  :mask(rows)
}

// Returns the point with x and y swapped.
internal fn Point.transposed(self) -> Point { Point { x: @y, y: @x } }

internal fn Chord.transposed(self) -> Chord {
  Chord { from: @from.transposed(), to: @to.transposed() }
}

internal fn Polygon.transposed(self) -> Polygon {
  Polygon {
    outline: @outline.map(point => point.transposed()),
    holes: @holes.map(hole => hole.map(point => point.transposed())),
  }
}

internal fn Rectangle.transposed(self) -> Rectangle {
  Rectangle { min_x: @min_y, min_y: @min_x, max_x: @max_y, max_y: @max_x }
}

internal fn Bounds.transposed(self) -> Bounds {
  Bounds { min_x: @min_y, min_y: @min_x, max_x: @max_y, max_y: @max_x }
}

internal fn Floor.transposed(self) -> Floor {
  Floor {
    boxes: @boxes.map(box => box.transposed()),
    cut_outs: @cut_outs.map(box => box.transposed()),
  }
}

// Returns the point at which a ring's edge ends. The edge starts at `ring[index]`.
pub fn edge_end(ring: [Point], index: Int) -> Point {
  require 0 <= index < ring.size

  ring[if index + 1 == ring.size { 0 } else { index + 1 }]
}
