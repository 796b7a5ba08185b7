part of holes

proof fn ray_crosses_no_ring(
  edges: [Edge],
  polygon: Polygon,
  id: RingId,
  origin: Point,
  hit: Size?,
  x: Int,
  y: Int,
) {
  require are_traced(edges, polygon),
    has_ring(polygon, id),
    is_first_hit(edges.map(edge => edge.wall), origin, hit)
  require hit is not some(index) or edges[index].wall.x <= x,
    x < origin.x,
    origin.y - 1 <= y <= origin.y
  decreases origin.x - x

  claim surrounds(ring_of(polygon, id), x, y) == surrounds(ring_of(polygon, id), origin.x - 1, y)

  if x + 1 < origin.x {
    ray_crosses_no_ring(edges, polygon, id, origin, hit, x + 1, y)
    ray_is_clear(edges, :polygon(polygon), origin, hit, x + 1, y)
    no_ring_without_wall(polygon, id, x + 1, y)
  }
}

proof fn hole_sees(
  edges: [Edge],
  rings: [RingId],
  polygon: Polygon,
  hole: Size,
  origin: Point,
  hit: Size?,
) {
  require are_traced(edges, polygon), are_on_rings(edges, rings, polygon), hole < polygon.holes.size
  require polygon.holes[hole].has(origin), origin.x == left_end(polygon.holes[hole])
  require is_first_hit(edges.map(edge => edge.wall), origin, hit)

  claim if hit is none { not lies_in(polygon, :hole(hole), :outline) }
  claim if hit is some(index) {
    (wall, ring) = (edges[index].wall, rings[index])
    is_next_to(polygon, hole, ring)
      and lies_in(polygon, :hole(hole), ring) == ((wall.inside is :right) == (ring is :outline))
  }

  if polygon.holes[hole].find(origin) is some(at) { passes_its_points(polygon, :hole(hole), at) }
  if hit is some(index) {
    (wall, id) = (edges[index].wall, rings[index])
    row = min(origin.y, wall.max_y - 1)
    ring_is_simple(polygon, id)
    look_around(ring_of(polygon, id), wall.x, row)
    surrounds_nothing_further_left(ring_of(polygon, id), wall.x, row)
    surrounds_nothing_further_left(ring_of(polygon, id), wall.x - 1, row)
    ray_crosses_no_ring(edges, polygon, id, origin, hit, wall.x, row)
    seen_from_ring(polygon, :hole(hole), id, origin.x, origin.y)
    prove every other: RingId {
      if has_ring(polygon, other) and other != id and other != :hole(hole) {
        lies_in(polygon, :hole(hole), other) == lies_in(polygon, id, other)
      }
    } by {
      ray_crosses_no_ring(edges, polygon, other, origin, hit, wall.x, row)
      seen_from_ring(polygon, :hole(hole), other, origin.x, origin.y)
      seen_from_ring(polygon, id, other, wall.x, row)
    }
  } else {
    ray_crosses_no_ring(edges, polygon, :outline, origin, hit, Int.min_value() - 1, origin.y)
    surrounds_nothing_further_left(polygon.outline, Int.min_value() - 1, origin.y)
    seen_from_ring(polygon, :hole(hole), :outline, origin.x, origin.y)
  }
}

proof fn outline_is_leftmost(polygon: Polygon, hole: Size) {
  require hole < polygon.holes.size,
    every each in 0..polygon.holes.size { has_support(polygon, each) }
  decreases left_end(polygon.holes[hole]) - Int.min_value()

  claim left_end(polygon.outline) < left_end(polygon.holes[hole])

  prove every support: RingId {
    if rests_on(polygon, hole, support) {
      left_end(polygon.outline) < left_end(polygon.holes[hole])
    }
  } by {
    if support is :hole(next) { outline_is_leftmost(polygon, next) }
  }
}

proof fn supports_lead_to_outline(polygon: Polygon, hole: Size) {
  require has_sound_edges(polygon), hole < polygon.holes.size
  require every each in 0..polygon.holes.size { has_support(polygon, each) }
  decreases left_end(polygon.holes[hole]) - Int.min_value()

  claim is_in_place(polygon, hole)

  prove every other in 0..polygon.holes.size { not lies_in(polygon, :outline, :hole(other)) } by {
    outline_is_leftmost(polygon, other)
    outer_reaches_further_left(polygon, :outline, :hole(other))
  }

  prove every support: RingId {
    if rests_on(polygon, hole, support) { is_in_place(polygon, hole) }
  } by {
    if support is :hole(next) { supports_lead_to_outline(polygon, next) }
  }
}
