// How the rings of a polygon with sound edges make up its inside, for proofs.

import ../problems { EdgeId, RingId }
import ./jordan {
  is_level_at, is_simple, look_around, never_touch, stays_on_one_side, steps_part_cells,
}
import ./regions { has_wall_beside }
import ./steps {
  crossings_rise_at_steps, departures, departures_are_passes, is_right_angled, steps_beside,
}
import ../shapes { Point, Polygon }
import ../terms {
  crossings, has_ring, has_sound_edges, is_crossed, is_in_outline_only, is_inside, is_slanted,
  is_sound, lies_in, next_point, passes, ring_of, surrounds, touch,
}

pub proof fn ring_is_right_angled(polygon: Polygon, id: RingId) {
  require has_sound_edges(polygon)

  claim is_right_angled(ring_of(polygon, id))

  prove every index in 0..ring_of(polygon, id).size {
    not is_slanted(polygon, EdgeId { ring: id, index })
  }
}

proof fn one_edge_passes(polygon: Polygon, a: RingId, b: RingId, point: Point) {
  require has_sound_edges(polygon)

  claim every i in 0..ring_of(polygon, a).size {
    every j in 0..ring_of(polygon, b).size {
      if passes(ring_of(polygon, a), i, point.x, point.y)
          and passes(ring_of(polygon, b), j, point.x, point.y) {
        a == b and i == j
      }
    }
  } by {
    prove not touch(polygon, EdgeId { ring: a, index: i }, EdgeId { ring: b, index: j })
  }
}

proof fn passes_once(polygon: Polygon, id: RingId, count: Int, point: Point) {
  require has_sound_edges(polygon), 0 <= count <= ring_of(polygon, id).size
  decreases count

  spec ring = ring_of(polygon, id)
  spec total = range_list(0, count).count(index => passes(ring, index, point.x, point.y))

  claim total == Int(any index in 0..count { passes(ring, index, point.x, point.y) })

  one_edge_passes(polygon, id, id, point)
  if count > 0 { passes_once(polygon, id, count - 1, point) }
}

pub proof fn ring_is_simple(polygon: Polygon, id: RingId) {
  require has_sound_edges(polygon), has_ring(polygon, id)

  spec ring = ring_of(polygon, id)

  claim is_simple(ring) and ring.size > 0

  ring_is_right_angled(polygon, id)
  prove every point: Point { departures(ring, point.x, point.y) <= 1 } by {
    departures_are_passes(ring, point.x, point.y)
    passes_once(polygon, id, ring.size, point)
  }
}

proof fn rings_never_touch(polygon: Polygon, a: RingId, b: RingId) {
  require has_sound_edges(polygon), a != b

  spec (ring, other) = (ring_of(polygon, a), ring_of(polygon, b))

  claim never_touch(ring, other)

  ring_is_right_angled(polygon, a)
  prove every point: Point {
    departures(ring, point.x, point.y) == 0 or departures(other, point.x, point.y) == 0
  } by {
    departures_are_passes(ring, point.x, point.y)
    departures_are_passes(other, point.x, point.y)
    one_edge_passes(polygon, a, b, point)
  }
}

pub spec fn is_on_ring(polygon: Polygon, id: RingId, x: Int, y: Int) -> Bool {
  has_ring(polygon, id) and departures(ring_of(polygon, id), x, y) > 0
}

// What another ring is like around a point of this one.
pub proof fn seen_from_ring(polygon: Polygon, id: RingId, other: RingId, x: Int, y: Int) {
  require has_sound_edges(polygon),
    is_on_ring(polygon, id, x, y),
    has_ring(polygon, other),
    other != id

  claim departures(ring_of(polygon, other), x, y) == 0
    and is_level_at(ring_of(polygon, other), x, y)
  claim surrounds(ring_of(polygon, other), x, y) == lies_in(polygon, id, other)

  ring_is_simple(polygon, id)
  rings_never_touch(polygon, id, other)
  stays_on_one_side(ring_of(polygon, id), ring_of(polygon, other), x, y)
}

// Counts the steps along the left side of a cell, by the outline and the first `count` holes.
pub spec fn all_steps_beside(polygon: Polygon, count: Int, x: Int, y: Int) -> Int {
  require 0 <= count <= polygon.holes.size

  steps_beside(polygon.outline, x, y) + polygon.holes[..count].sum(hole => steps_beside(hole, x, y))
}

proof fn one_ring_steps_beside(polygon: Polygon, a: RingId, b: RingId, x: Int, y: Int) {
  require has_sound_edges(polygon), has_ring(polygon, a), has_ring(polygon, b), a != b

  claim steps_beside(ring_of(polygon, a), x, y) + steps_beside(ring_of(polygon, b), x, y) <= 1

  ring_is_simple(polygon, a)
  look_around(ring_of(polygon, a), x, y)
  look_around(ring_of(polygon, b), x, y)
  if is_on_ring(polygon, a, x, y) { seen_from_ring(polygon, a, b, x, y) }
}

proof fn steps_beside_so_far(polygon: Polygon, count: Int, x: Int, y: Int) {
  require has_sound_edges(polygon), 0 <= count <= polygon.holes.size
  decreases count

  spec total = all_steps_beside(polygon, count, x, y)

  claim 0 <= total <= 1
  claim every later in count..polygon.holes.size {
    total + steps_beside(polygon.holes[later], x, y) <= 1
  } by {
    if count > 0 {
      steps_beside_so_far(polygon, count - 1, x, y)
      one_ring_steps_beside(polygon, :hole(count - 1), :hole(later), x, y)
    }

    one_ring_steps_beside(polygon, :outline, :hole(later), x, y)
  }

  ring_is_simple(polygon, :outline)
  steps_part_cells(polygon.outline, x, y)
  if count > 0 { steps_beside_so_far(polygon, count - 1, x, y) }
}

pub proof fn steps_make_walls(polygon: Polygon, x: Int, y: Int) {
  require has_sound_edges(polygon)

  claim all_steps_beside(polygon, polygon.holes.size, x, y)
    == Int(has_wall_beside(:polygon(polygon), x, y))

  steps_beside_so_far(polygon, polygon.holes.size, x, y)
  crossings_rise_at_steps(polygon.outline, x, y)
  prove every hole in polygon.holes {
    crossings(hole, x, y) == crossings(hole, x - 1, y) + steps_beside(hole, x, y)
  } by {
    crossings_rise_at_steps(hole, x, y)
  }

  prove polygon.holes.sum(hole => crossings(hole, x, y))
    == polygon.holes.sum(hole => crossings(hole, x - 1, y))
      + polygon.holes.sum(hole => steps_beside(hole, x, y))
}

pub proof fn no_ring_without_wall(polygon: Polygon, id: RingId, x: Int, y: Int) {
  require has_sound_edges(polygon),
    has_ring(polygon, id),
    not has_wall_beside(:polygon(polygon), x, y)

  claim surrounds(ring_of(polygon, id), x, y) == surrounds(ring_of(polygon, id), x - 1, y)

  steps_make_walls(polygon, x, y)
  crossings_rise_at_steps(ring_of(polygon, id), x, y)
}

pub spec fn left_end(ring: [Point]) -> Int {
  opaque

  claim Int.min_value() <= result
  claim every point in ring { result <= point.x }
  claim ring.is_empty() or any point in ring { result == point.x }

  last = ring.last() else return 0
  if ring.size == 1 { last.x } else { min(left_end(ring[..ring.size - 1]), last.x) }
}

pub proof fn surrounds_nothing_further_left(ring: [Point], x: Int, y: Int) {
  claim if surrounds(ring, x, y) { left_end(ring) <= x }
}

// A ring that has an edge passes through each of its points, even one that's repeated.
pub proof fn passes_its_points(polygon: Polygon, id: RingId, index: Int) {
  require has_sound_edges(polygon), has_ring(polygon, id), 0 <= index < ring_of(polygon, id).size

  spec ring = ring_of(polygon, id)

  claim is_on_ring(polygon, id, ring[index].x, ring[index].y)

  ring_is_simple(polygon, id)
  jordan.leaves_each_point(ring, index)
}

pub proof fn outer_reaches_further_left(polygon: Polygon, inner: RingId, outer: RingId) {
  require has_sound_edges(polygon),
    has_ring(polygon, inner),
    has_ring(polygon, outer),
    inner != outer

  spec ring = ring_of(polygon, inner)

  claim if lies_in(polygon, inner, outer) { left_end(ring_of(polygon, outer)) < left_end(ring) }

  if ring.find_where(point => point.x == left_end(ring)) is some(index) {
    passes_its_points(polygon, inner, index)
    seen_from_ring(polygon, inner, outer, ring[index].x, ring[index].y)
    surrounds_nothing_further_left(ring_of(polygon, outer), ring[index].x - 1, ring[index].y)
  }
}

// Whether the cell is on the side of this ring where the polygon should be.
pub spec fn is_allowed_by(ring: [Point], id: RingId, x: Int, y: Int) -> Bool {
  surrounds(ring, x, y) == (id is :outline)
}

proof fn holes_so_far(polygon: Polygon, id: RingId, count: Int, x: Int, y: Int) {
  require 0 <= count <= polygon.holes.size
  require every hole in 0..polygon.holes.size {
    id == :hole(hole) or not surrounds(polygon.holes[hole], x, y)
  }

  decreases count

  claim (polygon.holes[..count].sum(hole => crossings(hole, x, y)) % 2 == 1)
    == (id is :hole(hole) and hole < count and surrounds(polygon.holes[hole], x, y))

  if count > 0 { holes_so_far(polygon, id, count - 1, x, y) }
}

// Next to a ring of a sound polygon, that ring alone says what's inside.
pub proof fn ring_decides(polygon: Polygon, id: RingId, x: Int, y: Int, cell_x: Int, cell_y: Int) {
  require is_sound(polygon),
    is_on_ring(polygon, id, x, y),
    x - 1 <= cell_x <= x,
    y - 1 <= cell_y <= y

  claim is_inside(polygon, cell_x, cell_y)
    == is_allowed_by(ring_of(polygon, id), id, cell_x, cell_y)
  claim is_inside(polygon, cell_x, cell_y) == is_in_outline_only(polygon, cell_x, cell_y)

  prove every hole in 0..polygon.holes.size {
    id == :hole(hole) or not surrounds(polygon.holes[hole], cell_x, cell_y)
  } by {
    seen_from_ring(polygon, id, :hole(hole), x, y)
    outer_reaches_further_left(polygon, :hole(hole), :outline)
    outer_reaches_further_left(polygon, :outline, :hole(hole))
  }

  if id is :hole(hole) { seen_from_ring(polygon, id, :outline, x, y) }

  holes_so_far(polygon, id, polygon.holes.size, cell_x, cell_y)
}

// For a sound polygon, the even-odd rule gives what's inside the outline and outside the holes.
pub proof fn holes_are_left_out(polygon: Polygon, x: Int, y: Int) {
  require is_sound(polygon)
  decreases max(x - Int.min_value() + 1, 0)

  claim is_inside(polygon, x, y) == is_in_outline_only(polygon, x, y)

  if x < Int.min_value() {
    nothing_is_off_grid(polygon, x, y)
    surrounds_nothing_further_left(polygon.outline, x, y)
  } else if steps_beside(polygon.outline, x, y) > 0 {
    ring_is_simple(polygon, :outline)
    look_around(polygon.outline, x, y)
    ring_decides(polygon, :outline, x, y, x, y)
  } else if polygon.holes.find_where(hole => steps_beside(hole, x, y) > 0) is some(hole) {
    ring_decides(polygon, :hole(hole), x, y, x, y)
  } else {
    holes_are_left_out(polygon, x - 1, y)
    steps_make_walls(polygon, x, y)
    crossings_rise_at_steps(polygon.outline, x, y)
    prove every hole in polygon.holes { surrounds(hole, x, y) == surrounds(hole, x - 1, y) } by {
      crossings_rise_at_steps(hole, x, y)
    }
  }
}

pub proof fn nothing_is_off_grid(polygon: Polygon, x: Int, y: Int) {
  claim if x < Int.min_value() or y < Int.min_value() { not is_inside(polygon, x, y) }
}

pub proof fn nothing_is_at_top(polygon: Polygon, x: Int) {
  claim not is_inside(polygon, x, Int.max_value())

  prove every hole in polygon.holes { crossings(hole, x, Int.max_value()) == 0 }
}

// A ray from the right of everything crosses each ring upward as often as downward.
proof fn crossings_so_far(ring: [Point], count: Int, y: Int) {
  require is_right_angled(ring), 0 <= count <= ring.size
  decreases count

  spec total = range_list(0, count)
    .count(index => is_crossed(ring[index], next_point(ring, index), Int.max_value(), y))

  claim count == 0 or (total % 2 == 0) == ((ring[0].y <= y) == (next_point(ring, count - 1).y <= y))

  if count > 0 { crossings_so_far(ring, count - 1, y) }
}

pub proof fn nothing_is_at_right(polygon: Polygon, y: Int) {
  require has_sound_edges(polygon)

  claim not is_inside(polygon, Int.max_value(), y)

  prove every hole in 0..polygon.holes.size {
    not surrounds(polygon.holes[hole], Int.max_value(), y)
  } by {
    ring_is_right_angled(polygon, :hole(hole))
    crossings_so_far(polygon.holes[hole], polygon.holes[hole].size, y)
  }

  crossings_so_far(polygon.outline, polygon.outline.size, y)
  holes_so_far(polygon, :outline, polygon.holes.size, Int.max_value(), y)
}
