// The proof that no partition has fewer rectangles.
//
// Some of a region's corners are *seeds*. In any partition, a seed is either the lower left corner
// of a rectangle, or has a cut that leads left or down from it. That cut ends at the lower left
// corner of a rectangle, or else it's a chord. No two seeds lead to the same rectangle, or to
// chords that meet. So there are at least as many rectangles as there are seeds, less the most
// chords that can be chosen.

import ../boundary { Boundary, inward_ends }
import ./regions { has_wall_beside }
import ./tallies { have_no_repeats }
import ../shapes { Chord, Point, Region, Rectangle }
import ../terms {
  allows_at_most, covers_exactly, is_chord_of, is_filled, is_inward_corner, is_on,
  lists_inward_corners, needs_at_least,
}
import ../tracing { Edge, count_edges_beside, euler_share, is_beside, is_true_edge }
import ../walls { Wall }

// No partition beats the formula, given the most chords that can be chosen.
pub proof fn formula_is_lower_bound(boundary: Boundary, corners: [Point], chord_limit: Int) {
  require allows_at_most(boundary.region, chord_limit)
  require lists_inward_corners(corners, boundary.region), corners.size <= Size.max_items()

  spec region = boundary.region

  claim needs_at_least(region, boundary.inward_count() - chord_limit + boundary.euler_number())

  seeds = seeds_of(boundary.edges)
  lists_seeds(boundary)
  prove every rectangles: List<Rectangle> {
    if covers_exactly(rectangles, region) { seeds.size <= rectangles.size + chord_limit }
  } by {
    with_chords = seeds.filter(seed => leads_to_chord(rectangles, region, seed))
    prove every seed in with_chords { corners.has(seed) } by {
      seed_leads_somewhere(rectangles, region, seed)
    }

    pigeonhole(with_chords, seed => seed, corners)
    chords_are_enough(rectangles, region, with_chords, chord_limit)
    rectangles_are_enough(
      rectangles,
      region,
      seeds.filter(seed => not leads_to_chord(rectangles, region, seed)),
    )
  }
}

pub spec fn seeds_of(edges: [Edge]) -> [Point] {
  decreases edges.size

  edge = edges.last() else return []
  Wall { x, min_y, max_y, inside } = edge.wall
  var seeds = seeds_of(edges[..edges.size - 1])
  if inside is :right or edge.is_bottom_inward { seeds.push(Point { x, y: min_y }) }
  if inside is :left and edge.is_top_inward { seeds.push(Point { x, y: max_y }) }
  seeds
}

pub proof fn lists_seeds(boundary: Boundary) {
  spec (region, seeds) = (boundary.region, seeds_of(boundary.edges))

  claim seeds.all_distinct(seed => seed)
    and every point: Point { seeds.has(point) == is_seed(region, point) }
  claim seeds.size == boundary.inward_count() + boundary.euler_number()

  count_seeds(boundary.edges)
  prove every point: Point {
    seeds.count(seed => seed == point) == Int(is_seed(region, point))
  } by {
    count_seeds_at(boundary.edges, region, point)
    count_edges_beside(boundary.edges, region, point.x, row_of(region, point))
  }

  have_no_repeats(seeds)
}

proof fn count_seeds(edges: [Edge]) {
  decreases edges.size

  claim seeds_of(edges).size
    == edges.sum(edge => inward_ends(edge)) + edges.sum(edge => euler_share(edge))

  if edges.size > 0 { count_seeds(edges[..edges.size - 1]) }
}

proof fn count_seeds_at(edges: [Edge], region: Region, point: Point) {
  require every edge in edges { is_true_edge(edge, region) }
  decreases edges.size

  claim seeds_of(edges).count(seed => seed == point)
    == if is_seed(region, point) {
      edges.count(edge => is_beside(edge.wall, point.x, row_of(region, point)))
    } else {
      0
    }

  if edges.last() is some(edge) { count_seeds_at(edges[..edges.size - 1], region, point) }
}

// The row of cells, above a corner or below it, in which its vertical edge is.
spec fn row_of(region: Region, corner: Point) -> Int {
  if has_wall_beside(region, corner.x, corner.y) { corner.y } else { corner.y - 1 }
}

// A seed is the bottom of an edge that has the inside on its right, or an inward corner that has
// the inside on its left.
pub spec fn is_seed(region: Region, point: Point) -> Bool {
  Point { x, y } = point
  if is_filled(region, x - 1, y) {
    is_filled(region, x - 1, y - 1) and is_inward_corner(region, point)
  } else {
    is_filled(region, x, y) and (is_filled(region, x - 1, y - 1) or not is_filled(region, x, y - 1))
  }
}

spec fn has_cell(rectangle: Rectangle, x: Int, y: Int) -> Bool {
  rectangle.min_x <= x < rectangle.max_x and rectangle.min_y <= y < rectangle.max_y
}

// The index of the rectangle that has the cell (x, y), or else -1.
spec fn owner(rectangles: [Rectangle], x: Int, y: Int) -> Int {
  opaque

  claim -1 <= result < rectangles.size
  claim result == -1 or has_cell(rectangles[result], x, y)

  rectangles.find_where(rectangle => has_cell(rectangle, x, y)) else -1
}

spec fn is_cut_under(rectangles: [Rectangle], x: Int, y: Int) -> Bool {
  (above, below) = (owner(rectangles, x, y), owner(rectangles, x, y - 1))
  above >= 0 and below >= 0 and above != below
}

spec fn is_cut_beside(rectangles: [Rectangle], x: Int, y: Int) -> Bool {
  (left, right) = (owner(rectangles, x - 1, y), owner(rectangles, x, y))
  left >= 0 and right >= 0 and left != right
}

spec fn starts_rectangle(rectangles: [Rectangle], x: Int, y: Int) -> Bool {
  here = owner(rectangles, x, y)
  here >= 0 and here != owner(rectangles, x - 1, y) and here != owner(rectangles, x, y - 1)
}

spec fn is_cut_across(rectangles: [Rectangle], x: Int, y: Int) -> Bool {
  is_cut_under(rectangles, x - 1, y) and is_cut_under(rectangles, x, y)
}

// Follows a horizontal cut to its left end.
spec fn follow_left(rectangles: [Rectangle], x: Int, y: Int) -> Int {
  opaque

  decreases x - Int.min_value()
  claim min(x, Int.min_value()) <= result <= x and not is_cut_under(rectangles, result - 1, y)
  claim every at in result..x { is_cut_under(rectangles, at, y) }

  if is_cut_under(rectangles, x - 1, y) { follow_left(rectangles, x - 1, y) } else { x }
}

spec fn goes_on_down(rectangles: [Rectangle], x: Int, y: Int) -> Bool {
  is_cut_beside(rectangles, x, y - 1) and not is_cut_across(rectangles, x, y)
}

// Follows a vertical cut down until it ends, or a horizontal one crosses it.
spec fn follow_down(rectangles: [Rectangle], x: Int, y: Int) -> Int {
  opaque

  decreases y - Int.min_value()
  claim min(y, Int.min_value()) <= result <= y and not goes_on_down(rectangles, x, result)
  claim every at in result + 1..y + 1 { goes_on_down(rectangles, x, at) }

  if goes_on_down(rectangles, x, y) { follow_down(rectangles, x, y - 1) } else { y }
}

// Where a seed leads.
spec fn end_of(rectangles: [Rectangle], seed: Point) -> Point {
  Point { x, y } = seed
  if starts_rectangle(rectangles, x, y) { return seed }
  if is_cut_under(rectangles, x - 1, y) { return Point { x: follow_left(rectangles, x, y), y } }
  Point { x, y: follow_down(rectangles, x, y) }
}

// If two cuts end at one inward corner, the horizontal one is the chord.
spec fn leads_to_chord(rectangles: [Rectangle], region: Region, seed: Point) -> Bool {
  end = end_of(rectangles, seed)
  end != seed
    and is_inward_corner(region, end)
    and (end.y == seed.y or not is_cut_under(rectangles, end.x, end.y))
}

proof fn owns_its_cells(rectangles: [Rectangle], region: Region, x: Int, y: Int) {
  require covers_exactly(rectangles, region), x <= Int.max_value(), y <= Int.max_value()

  claim (owner(rectangles, x, y) >= 0) == is_filled(region, x, y)
  claim every index, rectangle in rectangles {
    if has_cell(rectangle, x, y) { owner(rectangles, x, y) == index }
  }
}

// What the rectangles can be like around a point. A rectangle that has two opposite cells has all
// four.
proof fn look_at(rectangles: [Rectangle], region: Region, point: Point) {
  require covers_exactly(rectangles, region)

  spec (x, y) = (point.x, point.y)
  spec (upper_left, upper_right) = (owner(rectangles, x - 1, y), owner(rectangles, x, y))
  spec (lower_left, lower_right) = (owner(rectangles, x - 1, y - 1), owner(rectangles, x, y - 1))

  claim (upper_left >= 0) == is_filled(region, x - 1, y),
    (upper_right >= 0) == is_filled(region, x, y)
  claim (lower_left >= 0) == is_filled(region, x - 1, y - 1),
    (lower_right >= 0) == is_filled(region, x, y - 1)
  claim if upper_left == lower_right >= 0 or upper_right == lower_left >= 0 {
    upper_left == upper_right == lower_left == lower_right
  }

  claim if starts_rectangle(rectangles, x, y) {
    rectangles[upper_right].min_x == x and rectangles[upper_right].min_y == y
  }

  owns_its_cells(rectangles, region, x, y)
  owns_its_cells(rectangles, region, x - 1, y)
  owns_its_cells(rectangles, region, x, y - 1)
  owns_its_cells(rectangles, region, x - 1, y - 1)
}

spec fn rectangle_of(rectangles: [Rectangle], seed: Point) -> Int {
  end = end_of(rectangles, seed)
  owner(rectangles, end.x, end.y)
}

proof fn seed_leads_somewhere(rectangles: [Rectangle], region: Region, seed: Point) {
  require covers_exactly(rectangles, region), is_seed(region, seed)

  spec end = end_of(rectangles, seed)

  claim if leads_to_chord(rectangles, region, seed) {
    is_chord_of(region, Chord { from: end, to: seed })
  } else {
    starts_rectangle(rectangles, end.x, end.y)
  }

  look_at(rectangles, region, end)
  prove every x in end.x..seed.x {
    is_filled(region, x, end.y) and is_filled(region, x, end.y - 1)
  } by {
    look_at(rectangles, region, Point { x, y: end.y })
  }

  prove every y in end.y..seed.y {
    is_filled(region, end.x, y) and is_filled(region, end.x - 1, y)
  } by {
    look_at(rectangles, region, Point { x: end.x, y })
  }
}

// The point is on the way from the seed to its end.
spec fn is_on_way(rectangles: [Rectangle], seed: Point, point: Point) -> Bool {
  end = end_of(rectangles, seed)
  end.x <= point.x <= seed.x and end.y <= point.y <= seed.y
}

// What's known at a point on a seed's way.
proof fn look_along(rectangles: [Rectangle], seed: Point, point: Point) {
  require is_on_way(rectangles, seed, point)

  spec end = end_of(rectangles, seed)

  claim if point.x < seed.x { is_cut_under(rectangles, point.x, point.y) }
  claim if end.x < point.x { is_cut_under(rectangles, point.x - 1, point.y) }
  claim if point.y < seed.y { goes_on_down(rectangles, point.x, point.y + 1) }
  claim if end.y < point.y { goes_on_down(rectangles, point.x, point.y) }
}

proof fn ways_meet_harmlessly(
  rectangles: [Rectangle],
  region: Region,
  a: Point,
  b: Point,
  point: Point,
) {
  require covers_exactly(rectangles, region), is_seed(region, a), is_seed(region, b), a != b
  require is_on_way(rectangles, a, point), is_on_way(rectangles, b, point)

  claim not (leads_to_chord(rectangles, region, a) and leads_to_chord(rectangles, region, b))
  claim if end_of(rectangles, a) == point == end_of(rectangles, b) {
    leads_to_chord(rectangles, region, a) or leads_to_chord(rectangles, region, b)
  }

  look_at(rectangles, region, a)
  look_at(rectangles, region, b)
  look_at(rectangles, region, point)
  look_along(rectangles, a, point)
  look_along(rectangles, b, point)
  if is_on_way(rectangles, a, b) { look_along(rectangles, a, b) }
  if is_on_way(rectangles, b, a) { look_along(rectangles, b, a) }
}

proof fn rectangles_are_enough(rectangles: [Rectangle], region: Region, seeds: [Point]) {
  require covers_exactly(rectangles, region), seeds.all_distinct(seed => seed)
  require every seed in seeds {
    is_seed(region, seed) and not leads_to_chord(rectangles, region, seed)
  }

  claim seeds.size <= rectangles.size

  prove every i in 0..seeds.size {
    every j in 0..i {
      rectangle_of(rectangles, seeds[i]) != rectangle_of(rectangles, seeds[j])
    }
  } by {
    seed_leads_somewhere(rectangles, region, seeds[j])
    look_at(rectangles, region, end_of(rectangles, seeds[i]))
    look_at(rectangles, region, end_of(rectangles, seeds[j]))
    ways_meet_harmlessly(rectangles, region, seeds[i], seeds[j], end_of(rectangles, seeds[i]))
  }

  pigeonhole_in_range(seeds, seed => rectangle_of(rectangles, seed), 0, rectangles.size)
}

proof fn chords_are_enough(rectangles: [Rectangle], region: Region, seeds: [Point], limit: Int) {
  require covers_exactly(rectangles, region),
    seeds.all_distinct(seed => seed),
    seeds.size <= 1 << 48
  require every seed in seeds {
    is_seed(region, seed) and leads_to_chord(rectangles, region, seed)
  }

  require allows_at_most(region, limit)

  claim seeds.size <= limit

  chords = seeds.map(seed => Chord { from: end_of(rectangles, seed), to: seed })
  prove every index in 0..seeds.size { is_chord_of(region, chords[index]) } by {
    seed_leads_somewhere(rectangles, region, seeds[index])
  }

  prove every j in 0..chords.size {
    every i in 0..j {
      every point: Point { not (is_on(point, chords[i]) and is_on(point, chords[j])) }
    }
  } by {
    ways_meet_harmlessly(rectangles, region, seeds[i], seeds[j], point)
  }
}
