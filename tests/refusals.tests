// Compares what's accepted and refused with a plain model that walks each ring a step at a time.

import random { Rng }
import rectangles { EdgeId, Point, Polygon, Problem, RingId, partition }

// Returns an edge's grid points, with both of its ends.
fn walk_edge(ring: [Point], index: Int) -> List<Point> {
  end = ring[(index + 1) % ring.size]
  var point = ring[index], points: List<Point> = [ring[index]]
  while point != end {
    point = Point { x: point.x + (end.x - point.x).sign(), y: point.y + (end.y - point.y).sign() }
    points.push(point)
  }

  points
}

fn walk(ring: [Point]) -> List<Point> {
  var points = List<Point>()
  for index in 0..ring.size { points.extend(walk_edge(ring, index)[1..]) }
  points
}

// Whether the ring goes around the cell that has this point as its lower left corner.
fn surrounds(ring: [Point], cell: Point) -> Bool {
  var crossings = 0
  for index, start in ring {
    end = ring[(index + 1) % ring.size]
    if start.y > cell.y and min(start.x, end.x) <= cell.x < max(start.x, end.x) { crossings += 1 }
  }

  crossings % 2 == 1
}

fn is_sound(polygon: Polygon) -> Bool {
  walks = polygon.holes.map(hole => walk(hole)) + [walk(polygon.outline)]
  points = walks.flat_map(steps => steps)
  if walks.any(steps => steps.size < 4) or Set.of(points).size < points.size { return false }

  polygon.holes.all(hole => {
    surrounds(polygon.outline, hole[0])
      and not polygon.holes.any(other => other != hole and surrounds(other, hole[0]))
  })
}

fn ring_at(polygon: Polygon, id: RingId) -> List<Point> {
  match id {
    :outline => polygon.outline
    :hole(index) => polygon.holes[index]
  }
}

fn points_on(polygon: Polygon, edge: EdgeId) -> Set<Point> {
  Set.of(walk_edge(ring_at(polygon, edge.ring), edge.index))
}

fn is_true_of(problem: Problem, polygon: Polygon) -> Bool {
  match problem {
    :slanted_edge(_) => false  // This file makes no slanted edges.
    :too_few_edges(id) => {
      ring = ring_at(polygon, id)
      List.filled_by(ring.size, index => walk_edge(ring, index)).count(edge => edge.size > 1) < 4
    }
    :edges_touch(first, second) => {
      visits = walk(polygon.outline) + polygon.holes.flat_map(hole => walk(hole))
      shared = points_on(polygon, first).intersection(points_on(polygon, second))
      first != second and shared.any(point => visits.count(visit => visit == point) > 1)
    }
    :hole_outside(hole) => not surrounds(polygon.outline, polygon.holes[hole][0])
    :hole_in_hole(inner, outer) =>
      inner != outer and surrounds(polygon.holes[outer], polygon.holes[inner][0])
  }
}

// Returns four or six edges that are horizontal and vertical by turns. They may cross or collapse.
fn random_ring(edit rng: Rng) -> List<Point> {
  reach = 2 + rng.below(12)
  (x, y) = (rng.below(16) - reach / 2, rng.below(16) - reach / 2)
  stops = List.filled_by(2 + rng.below(2), _ => (x + rng.below(reach), y + rng.below(reach)))

  var ring = List<Point>()
  for index, stop in stops {
    ring.push(Point { x: stop.0, y: stop.1 })
    ring.push(Point { x: stops[(index + 1) % stops.size].0, y: stop.1 })
  }

  ring
}

fn upright_refusal(polygon: Polygon) -> Problem? {
  _ = partition(polygon, upright: true) catch problem { return problem }
  none
}

test "a polygon is refused exactly if it's unsound, and for a true reason" {
  set_time_limit(120s)

  notched = Polygon.of(
    [(0, 0), (16, 0), (16, 10), (10, 10), (10, 16), (0, 16)],
    [[(1, 1), (8, 1), (8, 8), (1, 8)]],
  )

  var rng = random.new(1), outcomes = Set<Text>()
  for _ in 0..20_000 {
    var polygon = copy notched
    if rng.below(4) == 0 { polygon = Polygon { outline: random_ring(edit rng) } }
    for _ in 0..rng.below(4) { polygon.holes.push(random_ring(edit rng)) }
    rng.shuffle(edit polygon.holes)

    _ = partition(polygon) catch problem {
      expect not is_sound(polygon) and is_true_of(problem, polygon)
      expect upright_refusal(polygon) == problem
      outcomes.add("{problem}")
      continue
    }

    expect is_sound(polygon) and upright_refusal(polygon) is none
    outcomes.add("accepted with {polygon.holes.size} holes")
  }

  // The random polygons have to reach every kind of outcome.
  expect outcomes.has("accepted with 4 holes")
  expect outcomes.has("the outline has fewer than four edges")
  expect outcomes.has("edge 0 of hole 0 touches edge 1 of hole 1")
  expect outcomes.has("hole 2 isn't inside the outline")
  expect outcomes.has("hole 2 is inside hole 0")
}
