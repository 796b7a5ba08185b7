// Checks that rectangles cover a polygon exactly, in O(n log n) time however large its area is.
//
// A rectangle covers a cell exactly if an odd number of its corners are below and to the left of
// the cell's middle, and the same goes for a polygon. So if all the corners pair off, the
// rectangles cover just the polygon's cells an odd number of times. If they don't overlap, that's
// once.

import ./overlap { Patch, find_overlap }
import ./shapes { Point, Polygon, Rectangle, edge_end }
import ./terms { covers, covers_exactly, crossings, is_crossed, is_inside, next_point }

pub fn is_exact(rectangles: [Rectangle], polygon: Polygon) -> Bool {
  claim never panics
  claim terminates
  claim result == covers_exactly(rectangles, :polygon(polygon))

  are_disjoint(rectangles) and pair_off(rectangle_corners(rectangles) + polygon_corners(polygon))
}

// Whether an odd number of the points are below and to the left of the cell's middle.
spec fn is_odd_at(points: [Point], cell: Point) -> Bool {
  points.count(point => point.x <= cell.x and point.y <= cell.y) % 2 == 1
}

fn are_disjoint(rectangles: [Rectangle]) -> Bool {
  claim result == every cell: Point { rectangles.count(rectangle => covers(rectangle, cell)) <= 1 }

  (first, second) = find_overlap(rectangles.map(rectangle => cells_of(rectangle))) else return true
  spec (a, b) = (rectangles[first], rectangles[second])
  spec shared = Point { x: max(a.min_x, b.min_x), y: max(a.min_y, b.min_y) }
  prove covers(a, shared) and covers(b, shared)

  false
}

fn cells_of(rectangle: Rectangle) -> Patch {
  Rectangle { min_x, min_y, max_x, max_y } = rectangle
  Patch { min_x, min_y, max_x: max_x - 1, max_y: max_y - 1 }
}

fn rectangle_corners(rectangles: [Rectangle]) -> List<Point> {
  claim every cell: Point {
    is_odd_at(result, cell) == (rectangles.count(rectangle => covers(rectangle, cell)) % 2 == 1)
  }

  var corners = List<Point>()
  for index, rectangle in rectangles {
    invariant every cell: Point {
      is_odd_at(corners, cell)
        == (rectangles[..index].count(rectangle => covers(rectangle, cell)) % 2 == 1)
    }

    corners.push(Point { x: rectangle.min_x, y: rectangle.min_y })
    corners.push(Point { x: rectangle.min_x, y: rectangle.max_y })
    corners.push(Point { x: rectangle.max_x, y: rectangle.min_y })
    corners.push(Point { x: rectangle.max_x, y: rectangle.max_y })
  }

  corners
}

fn polygon_corners(polygon: Polygon) -> List<Point> {
  claim every cell: Point {
    is_odd_at(result, cell) == is_inside(polygon, cell.x, cell.y)
  }

  var corners = ring_corners(polygon.outline)
  for index, ring in polygon.holes {
    invariant every cell: Point {
      is_odd_at(corners, cell)
        == ((
          crossings(polygon.outline, cell.x, cell.y)
            + polygon.holes[..index].sum(hole => crossings(hole, cell.x, cell.y))
        ) % 2 == 1)
    }

    corners.append(ring_corners(ring))
  }

  corners
}

// Returns both ends of each vertical edge. A point that isn't a corner comes an even number of
// times.
fn ring_corners(ring: [Point]) -> List<Point> {
  claim every cell: Point {
    is_odd_at(result, cell) == (crossings(ring, cell.x, cell.y) % 2 == 1)
  }

  var corners = List<Point>()
  for edge, start in ring {
    invariant every cell: Point {
      is_odd_at(corners, cell)
        == (range_list(0, edge)
              .count(index => is_crossed(ring[index], next_point(ring, index), cell.x, cell.y))
            % 2
          == 1)
    }

    end = edge_end(ring, edge)
    if start.x == end.x { corners.extend([start, end]) }
  }

  corners
}

// Whether each point comes an even number of times.
fn pair_off(take points: List<Point>) -> Bool {
  claim result == every cell: Point { not is_odd_at(old points, cell) }

  points.sort_by_int(point => point.y)
  points.sort_by_int(point => point.x)

  // The second sort is stable, so equal points end up together.
  prove every j in 0..points.size {
    every i in 0..j {
      points[i].x < points[j].x or (points[i].x == points[j].x and points[i].y <= points[j].y)
    }
  }

  var paired = 0
  while paired + 1 < points.size and points[paired] == points[paired + 1] {
    invariant every cell: Point { not is_odd_at(points[..paired], cell) }

    paired += 2
  }

  // The first point that has no pair is below and to the left of none of the rest.
  proof if paired < points.size {
    odd = points[paired]
    prove every later in paired + 1..points.size {
      points[later].x > odd.x or points[later].y > odd.y
    }

    prove is_odd_at(points[paired..], odd)
    prove points == points[..paired] + points[paired..]
    prove is_odd_at(points, odd)
  }

  paired == points.size
}
