// The Jordan curve theorem for rings on a grid. A ring that doesn't touch itself has its inside on
// the same hand all the way around, and is wholly inside or outside any ring that it doesn't touch.

import ../headings { Heading }
import ./steps {
  arrivals, crossings_rise_at_steps, departures, departures_are_passes, is_same_all_around,
  is_right_angled, leaves_as_it_arrives, rows_differ_at_steps, steps, steps_beside, steps_under,
}
import ../shapes { Point }
import ../terms { edge_count, next_point, passes, surrounds }

pub spec fn is_simple(ring: [Point]) -> Bool {
  opaque
  is_right_angled(ring)
    and edge_count(ring) >= 4
    and every point: Point { departures(ring, point.x, point.y) <= 1 }
}

pub spec fn never_touch(ring: [Point], other: [Point]) -> Bool {
  opaque
  every point: Point {
    departures(ring, point.x, point.y) == 0 or departures(other, point.x, point.y) == 0
  }
}

pub spec fn is_on_grid(x: Int, y: Int) -> Bool {
  Int.min_value() <= x <= Int.max_value() and Int.min_value() <= y <= Int.max_value()
}

pub proof fn stays_on_grid(ring: [Point], x: Int, y: Int) {
  require is_right_angled(ring), departures(ring, x, y) > 0

  claim is_on_grid(x, y)

  departures_are_passes(ring, x, y)
}

pub proof fn leaves_once(ring: [Point], x: Int, y: Int) {
  require is_simple(ring)

  claim is_right_angled(ring)
    and departures(ring, x, y) <= 1
    and arrivals(ring, x, y) == departures(ring, x, y)

  leaves_as_it_arrives(ring, x, y)
}

// A ring that stepped from (x, y) to (far_x, far_y) and back could go nowhere else, and so would
// have only two edges.
proof fn never_turns_back(ring: [Point], x: Int, y: Int, heading: Heading, back: Heading) {
  require is_simple(ring), back.dx == -heading.dx, back.dy == -heading.dy

  claim steps(ring, x, y, heading) == 0 or steps(ring, x + heading.dx, y + heading.dy, back) == 0

  (far_x, far_y) = (x + heading.dx, y + heading.dy)
  if steps(ring, x, y, heading) > 0 and steps(ring, far_x, far_y, back) > 0 {
    leaves_once(ring, x, y)
    leaves_once(ring, far_x, far_y)
    is_same_all_around(ring, (a, b) => (a == x and b == y) or (a == far_x and b == far_y), x, y)
    prove every index in 0..ring.size {
      if ring[index] != next_point(ring, index) {
        passes(ring, index, x, y) or passes(ring, index, far_x, far_y)
      }
    } by {
      leaves_its_start(ring, index)
      is_same_all_around(
        ring,
        (a, b) => (a == x and b == y) or (a == far_x and b == far_y),
        ring[index].x,
        ring[index].y,
      )
    }

    departures_are_passes(ring, x, y)
    departures_are_passes(ring, far_x, far_y)
    few_edges_pass(ring, ring.size, x, y, far_x, far_y)
    unfold is_simple(ring)
  }
}

proof fn few_edges_pass(ring: [Point], count: Int, x: Int, y: Int, far_x: Int, far_y: Int) {
  require 0 <= count <= ring.size
  require every index in 0..ring.size {
    if ring[index] != next_point(ring, index) {
      passes(ring, index, x, y) or passes(ring, index, far_x, far_y)
    }
  }

  decreases count

  claim range_list(0, count).count(index => ring[index] != next_point(ring, index))
    <= range_list(0, count).count(index => passes(ring, index, x, y))
      + range_list(0, count).count(index => passes(ring, index, far_x, far_y))

  if count > 0 { few_edges_pass(ring, count - 1, x, y, far_x, far_y) }
}

pub proof fn leaves_its_start(ring: [Point], index: Int) {
  require is_right_angled(ring), 0 <= index < ring.size

  claim if ring[index] != next_point(ring, index) {
    departures(ring, ring[index].x, ring[index].y) > 0
  }

  prove range_list(0, ring.size)[index] == index
}

// The ring leaves each of its points, even one that's repeated.
pub proof fn leaves_each_point(ring: [Point], index: Int) {
  require is_simple(ring), 0 <= index < ring.size

  spec point = ring[index]

  claim departures(ring, point.x, point.y) > 0

  if departures(ring, point.x, point.y) == 0 {
    prove ring[0] == point by { stays_put(ring, index, ring.size - 1) }
    prove every at in 0..ring.size { ring[at] == next_point(ring, at) } by {
      stays_put(ring, 0, at)
    }
  }
}

proof fn stays_put(ring: [Point], from: Int, to: Int) {
  require is_right_angled(ring), 0 <= from <= to < ring.size
  require departures(ring, ring[from].x, ring[from].y) == 0
  decreases to - from

  claim ring[to] == ring[from] and next_point(ring, to) == ring[from]

  if from < to { stays_put(ring, from, to - 1) }
  leaves_its_start(ring, to)
}

// A simple ring steps once along each side of a cell at which its inside ends, and along no other.
pub proof fn steps_part_cells(ring: [Point], x: Int, y: Int) {
  require is_simple(ring)

  claim steps_beside(ring, x, y) == Int(surrounds(ring, x, y) != surrounds(ring, x - 1, y))
  claim steps_under(ring, x, y) == Int(surrounds(ring, x, y) != surrounds(ring, x, y - 1))

  leaves_once(ring, x, y)
  never_turns_back(ring, x, y, :north, :south)
  never_turns_back(ring, x, y, :east, :west)
  crossings_rise_at_steps(ring, x, y)
  rows_differ_at_steps(ring, x, y)
}

// All that's known about the four cells and the four segments that meet at a point.
pub proof fn look_around(ring: [Point], x: Int, y: Int) {
  require is_simple(ring)

  claim is_right_angled(ring)
    and departures(ring, x, y) <= 1
    and arrivals(ring, x, y) == departures(ring, x, y)
  claim steps_beside(ring, x, y) == Int(surrounds(ring, x, y) != surrounds(ring, x - 1, y))
  claim steps_beside(ring, x, y - 1)
    == Int(surrounds(ring, x, y - 1) != surrounds(ring, x - 1, y - 1))
  claim steps_under(ring, x, y) == Int(surrounds(ring, x, y) != surrounds(ring, x, y - 1))
  claim steps_under(ring, x - 1, y)
    == Int(surrounds(ring, x - 1, y) != surrounds(ring, x - 1, y - 1))

  leaves_once(ring, x, y)
  steps_part_cells(ring, x, y)
  steps_part_cells(ring, x, y - 1)
  steps_part_cells(ring, x - 1, y)
}

// Whether the ring surrounds the cell on the left of this step.
pub spec fn surrounds_left(ring: [Point], x: Int, y: Int, heading: Heading) -> Bool {
  match heading {
    :east => surrounds(ring, x, y)
    :north => surrounds(ring, x - 1, y)
    :west => surrounds(ring, x - 1, y - 1)
    :south => surrounds(ring, x, y - 1)
  }
}

spec fn leaves_with_inside_on_left(ring: [Point], x: Int, y: Int) -> Bool {
  (steps(ring, x, y, :east) > 0 and surrounds(ring, x, y))
    or (steps(ring, x, y, :north) > 0 and surrounds(ring, x - 1, y))
    or (steps(ring, x, y, :west) > 0 and surrounds(ring, x - 1, y - 1))
    or (steps(ring, x, y, :south) > 0 and surrounds(ring, x, y - 1))
}

pub spec fn is_counterclockwise(ring: [Point]) -> Bool {
  opaque
  ring.size > 0 and leaves_with_inside_on_left(ring, ring[0].x, ring[0].y)
}

pub proof fn keeps_inside_on_one_hand(ring: [Point], x: Int, y: Int, heading: Heading) {
  require is_simple(ring)

  claim if steps(ring, x, y, heading) > 0 {
    surrounds_left(ring, x, y, heading) == is_counterclockwise(ring)
  }

  leaves_once(ring, x, y)
  prove every point: Point {
    every way: Heading {
      if steps(ring, point.x, point.y, way) > 0 {
        leaves_with_inside_on_left(ring, point.x, point.y)
          == leaves_with_inside_on_left(ring, point.x + way.dx, point.y + way.dy)
      }
    }
  } by {
    step_keeps_hand(ring, point.x, point.y, way)
  }

  if steps(ring, x, y, heading) > 0 {
    is_same_all_around(ring, (a, b) => leaves_with_inside_on_left(ring, a, b), x, y)
  }
}

proof fn step_keeps_hand(ring: [Point], x: Int, y: Int, heading: Heading) {
  require is_simple(ring), steps(ring, x, y, heading) > 0

  claim leaves_with_inside_on_left(ring, x, y)
    == leaves_with_inside_on_left(ring, x + heading.dx, y + heading.dy)

  leaves_once(ring, x, y)
  look_around(ring, x + heading.dx, y + heading.dy)
}

// Whether the ring surrounds all of the four cells around (x, y), or else none.
pub spec fn is_level_at(ring: [Point], x: Int, y: Int) -> Bool {
  surrounds(ring, x - 1, y) == surrounds(ring, x, y)
    and surrounds(ring, x, y - 1) == surrounds(ring, x, y)
    and surrounds(ring, x - 1, y - 1) == surrounds(ring, x, y)
}

proof fn is_level_along(ring: [Point], other: [Point], x: Int, y: Int) {
  require is_simple(ring), is_simple(other), never_touch(ring, other), departures(ring, x, y) > 0

  claim departures(other, x, y) == 0 and is_level_at(other, x, y)

  stays_on_grid(ring, x, y)
  look_around(other, x, y)
}

pub proof fn stays_on_one_side(ring: [Point], other: [Point], x: Int, y: Int) {
  require is_simple(ring), is_simple(other), never_touch(ring, other), departures(ring, x, y) > 0

  claim departures(other, x, y) == 0 and is_level_at(other, x, y)
  claim ring.size > 0 and surrounds(other, x, y) == surrounds(other, ring[0].x, ring[0].y)

  leaves_once(ring, x, y)
  prove every point: Point {
    every way: Heading {
      if steps(ring, point.x, point.y, way) > 0 {
        surrounds(other, point.x, point.y) == surrounds(other, point.x + way.dx, point.y + way.dy)
      }
    }
  } by {
    is_level_along(ring, other, point.x, point.y)
    is_level_along(ring, other, point.x + way.dx, point.y + way.dy)
  }

  is_same_all_around(ring, (a, b) => surrounds(other, a, b), x, y)
}
