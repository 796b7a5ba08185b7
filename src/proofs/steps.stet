// A ring seen as unit steps along the grid, for proofs. The cells on either side of a unit segment
// differ just where the ring steps along it, and a ring leaves each point as often as it arrives.

import ../headings { Heading, heading_of }
import ../shapes { Point }
import ../terms { crossings, is_crossed, is_slanted_at, next_point, passes, surrounds }

pub spec fn is_right_angled(ring: [Point]) -> Bool {
  every index in 0..ring.size { not is_slanted_at(ring, index) }
}

// Whether the edge from `a` to `b` leaves (x, y) with this heading.
pub spec fn has_step(a: Point, b: Point, x: Int, y: Int, heading: Heading) -> Bool {
  match heading {
    :east => a.y == y and b.y == y and a.x <= x < b.x
    :north => a.x == x and b.x == x and a.y <= y < b.y
    :west => a.y == y and b.y == y and b.x < x <= a.x
    :south => a.x == x and b.x == x and b.y < y <= a.y
  }
}

// Counts the step among the edges `from..to`.
pub spec fn steps_in(ring: [Point], from: Int, to: Int, x: Int, y: Int, heading: Heading) -> Int {
  require 0 <= from <= to <= ring.size

  range_list(from, to).count(index => has_step(ring[index], next_point(ring, index), x, y, heading))
}

pub spec fn steps(ring: [Point], x: Int, y: Int, heading: Heading) -> Int {
  opaque

  claim result >= 0

  steps_in(ring, 0, ring.size, x, y, heading)
}

pub spec fn departures(ring: [Point], x: Int, y: Int) -> Int {
  steps(ring, x, y, :east)
    + steps(ring, x, y, :north)
    + steps(ring, x, y, :west)
    + steps(ring, x, y, :south)
}

pub spec fn arrivals(ring: [Point], x: Int, y: Int) -> Int {
  steps(ring, x - 1, y, :east)
    + steps(ring, x, y - 1, :north)
    + steps(ring, x + 1, y, :west)
    + steps(ring, x, y + 1, :south)
}

// Counts the steps, either way, along the left side of the cell (x, y).
pub spec fn steps_beside(ring: [Point], x: Int, y: Int) -> Int {
  steps(ring, x, y, :north) + steps(ring, x, y + 1, :south)
}

// The same, along its bottom.
pub spec fn steps_under(ring: [Point], x: Int, y: Int) -> Int {
  steps(ring, x, y, :east) + steps(ring, x + 1, y, :west)
}

pub proof fn step_is_counted(ring: [Point], index: Int, x: Int, y: Int, heading: Heading) {
  require 0 <= index < ring.size, has_step(ring[index], next_point(ring, index), x, y, heading)

  claim steps(ring, x, y, heading) > 0

  prove range_list(0, ring.size)[index] == index
}

pub proof fn departures_are_passes(ring: [Point], x: Int, y: Int) {
  require is_right_angled(ring)

  claim departures(ring, x, y) == range_list(0, ring.size).count(index => passes(ring, index, x, y))

  departures_so_far(ring, ring.size, x, y)
}

proof fn departures_so_far(ring: [Point], count: Int, x: Int, y: Int) {
  require is_right_angled(ring), 0 <= count <= ring.size
  decreases count

  spec left = steps_in(ring, 0, count, x, y, :east)
    + steps_in(ring, 0, count, x, y, :north)
    + steps_in(ring, 0, count, x, y, :west)
    + steps_in(ring, 0, count, x, y, :south)
  spec arrived = steps_in(ring, 0, count, x - 1, y, :east)
    + steps_in(ring, 0, count, x, y - 1, :north)
    + steps_in(ring, 0, count, x + 1, y, :west)
    + steps_in(ring, 0, count, x, y + 1, :south)

  claim left == range_list(0, count).count(index => passes(ring, index, x, y))
  claim count == 0
    or left - arrived == Int(is_at(ring[0], x, y)) - Int(is_at(next_point(ring, count - 1), x, y))

  if count > 0 { departures_so_far(ring, count - 1, x, y) }
}

spec fn is_at(point: Point, x: Int, y: Int) -> Bool { point.x == x and point.y == y }

pub proof fn leaves_as_it_arrives(ring: [Point], x: Int, y: Int) {
  require is_right_angled(ring)

  claim departures(ring, x, y) == arrivals(ring, x, y)

  departures_so_far(ring, ring.size, x, y)
}

pub proof fn crossings_rise_at_steps(ring: [Point], x: Int, y: Int) {
  claim crossings(ring, x, y) == crossings(ring, x - 1, y) + steps_beside(ring, x, y)
  claim (surrounds(ring, x, y) != surrounds(ring, x - 1, y)) == (steps_beside(ring, x, y) % 2 == 1)

  unfold steps(ring, x, y, :north)
  unfold steps(ring, x, y + 1, :south)
}

pub proof fn rows_differ_at_steps(ring: [Point], x: Int, y: Int) {
  require is_right_angled(ring)

  claim (surrounds(ring, x, y) != surrounds(ring, x, y - 1)) == (steps_under(ring, x, y) % 2 == 1)

  rows_so_far(ring, ring.size, x, y)
}

// A path crosses the box between two rays an even number of times, unless just one end is in it.
proof fn rows_so_far(ring: [Point], count: Int, x: Int, y: Int) {
  require is_right_angled(ring), 0 <= count <= ring.size
  decreases count

  spec total = range_list(0, count)
      .count(index => is_crossed(ring[index], next_point(ring, index), x, y))
    + range_list(0, count)
      .count(index => is_crossed(ring[index], next_point(ring, index), x, y - 1))
    + steps_in(ring, 0, count, x, y, :east)
    + steps_in(ring, 0, count, x + 1, y, :west)

  claim count == 0
    or (total % 2 == 0)
      == (is_in_row(ring[0], x, y) == is_in_row(next_point(ring, count - 1), x, y))

  if count > 0 { rows_so_far(ring, count - 1, x, y) }
}

spec fn is_in_row(point: Point, x: Int, y: Int) -> Bool { point.x <= x and point.y == y }

// No step changes `test`.
pub spec fn is_kept_by_steps(ring: [Point], test: fn(Int, Int) -> Bool) -> Bool {
  every point: Point {
    every heading: Heading {
      if steps(ring, point.x, point.y, heading) > 0 {
        test(point.x, point.y) == test(point.x + heading.dx, point.y + heading.dy)
      }
    }
  }
}

// What no step changes is the same all around the ring.
pub proof fn is_same_all_around(ring: [Point], test: fn(Int, Int) -> Bool, x: Int, y: Int) {
  require is_right_angled(ring), is_kept_by_steps(ring, test), departures(ring, x, y) > 0

  claim ring.size > 0 and test(x, y) == test(ring[0].x, ring[0].y)

  departures_are_passes(ring, x, y)
  if range_list(0, ring.size).first_where(index => passes(ring, index, x, y)) is some(index) {
    is_same_as_far_as(ring, test, index, Point { x, y })
  }
}

proof fn is_same_as_far_as(ring: [Point], test: fn(Int, Int) -> Bool, index: Int, point: Point) {
  require is_right_angled(ring), is_kept_by_steps(ring, test), 0 <= index < ring.size
  require passes(ring, index, point.x, point.y) or point == next_point(ring, index)
  decreases (index, (point.x - ring[index].x).abs() + (point.y - ring[index].y).abs())

  claim test(point.x, point.y) == test(ring[0].x, ring[0].y)

  if point != ring[index] {
    heading = heading_of(ring[index], point)
    before = Point { x: point.x - heading.dx, y: point.y - heading.dy }
    step_is_counted(ring, index, before.x, before.y, heading)
    is_same_as_far_as(ring, test, index, before)
  } else if index > 0 {
    is_same_as_far_as(ring, test, index - 1, point)
  }
}
