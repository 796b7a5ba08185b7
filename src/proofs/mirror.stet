// Swapping x and y keeps a polygon sound, and mirrors its inside. So what's proved of horizontal
// chords holds of vertical ones too.

import ../problems { EdgeId, RingId }
import ./nesting { ring_is_right_angled }
import ./steps { is_right_angled }
import ../shapes { Point, Polygon }
import ../terms {
  crossings, has_sound_edges, is_crossed, is_in_place, is_inside, is_short, is_sound, lies_in,
  next_point, ring_of, touch, touch_at,
}

spec fn mirrors_ring(image: [Point], ring: [Point]) -> Bool {
  image.size == ring.size and every index, point in ring { image[index] == point.transposed() }
}

pub spec fn mirrors(image: Polygon, polygon: Polygon) -> Bool {
  mirrors_ring(image.outline, polygon.outline)
    and image.holes.size == polygon.holes.size
    and every index, hole in polygon.holes { mirrors_ring(image.holes[index], hole) }
}

// The rays left and down from a cell fence off a quarter of the plane. A path crosses them an even
// number of times, unless just one end is in that quarter.
proof fn crossings_so_far(image: [Point], ring: [Point], count: Int, x: Int, y: Int) {
  require mirrors_ring(image, ring), is_right_angled(ring), 0 <= count <= ring.size
  decreases count

  spec total = range_list(0, count)
      .count(index => is_crossed(ring[index], next_point(ring, index), x, y))
    + range_list(0, count).count(index => is_crossed(image[index], next_point(image, index), y, x))

  claim count == 0
    or (total % 2 == 0)
      == (is_in_quarter(ring[0], x, y) == is_in_quarter(next_point(ring, count - 1), x, y))

  if count > 0 { crossings_so_far(image, ring, count - 1, x, y) }
}

spec fn is_in_quarter(point: Point, x: Int, y: Int) -> Bool { point.x <= x and point.y <= y }

proof fn crossings_agree(image: Polygon, polygon: Polygon, id: RingId, x: Int, y: Int) {
  require mirrors(image, polygon), has_sound_edges(polygon)

  claim crossings(ring_of(image, id), y, x) % 2 == crossings(ring_of(polygon, id), x, y) % 2

  ring_is_right_angled(polygon, id)
  crossings_so_far(ring_of(image, id), ring_of(polygon, id), ring_of(polygon, id).size, x, y)
}

proof fn holes_so_far(image: Polygon, polygon: Polygon, count: Int, x: Int, y: Int) {
  require mirrors(image, polygon), has_sound_edges(polygon), 0 <= count <= polygon.holes.size
  decreases count

  claim image.holes[..count].sum(hole => crossings(hole, y, x)) % 2
    == polygon.holes[..count].sum(hole => crossings(hole, x, y)) % 2

  if count > 0 {
    holes_so_far(image, polygon, count - 1, x, y)
    crossings_agree(image, polygon, :hole(count - 1), x, y)
  }
}

pub proof fn inside_is_mirrored(image: Polygon, polygon: Polygon, x: Int, y: Int) {
  require mirrors(image, polygon), has_sound_edges(polygon)

  claim is_inside(image, y, x) == is_inside(polygon, x, y)

  crossings_agree(image, polygon, :outline, x, y)
  holes_so_far(image, polygon, polygon.holes.size, x, y)
}

proof fn nesting_is_mirrored(image: Polygon, polygon: Polygon, inner: RingId, outer: RingId) {
  require mirrors(image, polygon), has_sound_edges(polygon)

  claim lies_in(image, inner, outer) == lies_in(polygon, inner, outer)

  if ring_of(polygon, inner).first() is some(point) {
    crossings_agree(image, polygon, outer, point.x, point.y)
  }
}

proof fn touching_is_mirrored(image: Polygon, polygon: Polygon, a: EdgeId, b: EdgeId) {
  require mirrors(image, polygon), not touch(polygon, a, b)

  claim every point: Point { not touch_at(image, a, b, point) } by {
    prove not touch_at(polygon, a, b, point.transposed())
  }
}

pub proof fn image_is_sound(image: Polygon, polygon: Polygon) {
  require mirrors(image, polygon), is_sound(polygon)

  claim is_sound(image)

  unfold has_sound_edges(polygon)

  prove every id: RingId { not is_short(image, id) }

  prove every a: EdgeId {
    every b: EdgeId { not touch(image, a, b) }
  } by {
    touching_is_mirrored(image, polygon, a, b)
  }

  prove every hole in 0..image.holes.size { is_in_place(image, hole) } by {
    nesting_is_mirrored(image, polygon, :hole(hole), :outline)
  }
}
