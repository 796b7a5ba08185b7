// The proof that a simple ring turns around exactly once, by Hopf's argument. The line from one
// point of a path to a later one is never zero, so it turns as much when the two walk together as
// when the later one walks first. Turns are counted by how often such a line swings past due west.

import ../headings { Heading }
import ./jordan { is_simple, look_around }
import ./steps { departures, departures_are_passes }
import ../runs { Run, Step, go_around, is_least, retrace, run_before, takes_its_steps, takes_step }
import ../shapes { Point }

// How the line from `a` to `b` swings past due west when it becomes the one from `c` to `d`.
spec fn swing(a: Point, b: Point, c: Point, d: Point) -> Int {
  if b.x < a.x and d.x < c.x { Int(d.y > c.y) - Int(b.y > a.y) } else { 0 }
}

// The swing of the line to `end`, while its start walks the first `count` runs.
spec fn swing_along(path: [Run], count: Int, end: Point) -> Int {
  require 0 <= count <= path.size

  path[..count].sum(run => swing(run.from, end, run.to, end))
}

spec fn share_a_point(a: Run, b: Run) -> Bool {
  max(min(a.from.x, a.to.x), min(b.from.x, b.to.x))
      <= min(max(a.from.x, a.to.x), max(b.from.x, b.to.x))
    and max(min(a.from.y, a.to.y), min(b.from.y, b.to.y))
      <= min(max(a.from.y, a.to.y), max(b.from.y, b.to.y))
}

spec fn is_vertical(run: Run) -> Bool { run.from.x == run.to.x }

// The path turns a corner between runs, never touches itself, and is never left of its start.
spec fn is_open_path(path: [Run]) -> Bool {
  path.size > 0
    and (every index in 1..path.size {
      path[index - 1].to == path[index].from
        and is_vertical(path[index - 1]) != is_vertical(path[index])
    })
    and (every j in 0..path.size {
      every i in 0..j - 1 { not share_a_point(path[i], path[j]) }
    })
    and every run in path { path[0].from.x <= min(run.from.x, run.to.x) }
}

// This is 1 for a turn from west to `heading`, and -1 for one from `heading` to west.
spec fn turn(before: Run, after: Run, heading: Heading) -> Int {
  Int(before.heading() is :west and after.heading() == heading)
    - Int(before.heading() == heading and after.heading() is :west)
}

proof fn ends_move_in_any_order(path: [Run], count: Int, later: Int) {
  require is_open_path(path), 0 <= count < later < path.size
  decreases count

  spec (from, to) = (path[later].from, path[later].to)

  claim swing_along(path, count, to)
    == swing_along(path, count, from) + swing(path[count].from, from, path[count].from, to)

  if count > 0 {
    ends_move_in_any_order(path, count - 1, later)
    prove not share_a_point(path[count - 1], path[later])
  }
}

// Adds up the turns at the starts of the runs `from..to`.
spec fn turns(runs: [Run], from: Int, to: Int, heading: Heading) -> Int {
  require 0 <= from <= to <= runs.size

  range_list(from, to).sum(index => turn(run_before(runs, index), runs[index], heading))
}

proof fn turns_are_swings(path: [Run], last: Int) {
  require is_open_path(path), 0 <= last < path.size
  decreases last

  claim swing_along(path, last, path[last].to) == turns(path, 1, last + 1, :north)

  if last > 0 {
    turns_are_swings(path, last - 1)
    ends_move_in_any_order(path, last - 1, last)
  }
}

proof fn swings_to_leftmost(path: [Run], count: Int) {
  require is_open_path(path), 0 <= count < path.size, path[path.size - 1].to.x == path[0].from.x
  decreases count

  spec end = path[path.size - 1].to

  claim swing_along(path, count, end)
    == Int(end.y > path[count].from.y) - Int(end.y > path[0].from.y)

  if count > 0 { swings_to_leftmost(path, count - 1) }
}

// Without its leftmost vertical run, a ring is an open path.
proof fn path_turns(runs: [Run], ring: [Point], from: Int, to: Int) {
  require is_simple(ring),
    go_around(runs, ring),
    0 <= from < to <= runs.size,
    to - from == runs.size - 1
  require runs[from].from.x == runs[0].from.x,
    runs[to - 1].to.x == runs[0].from.x,
    not is_vertical(runs[to - 1])

  claim turns(runs, from + 1, to, :north) == -Int(runs[to - 1].to.y > runs[from].from.y)

  path = runs[from..to]
  prove every index in 1..path.size {
    is_vertical(path[index - 1]) != is_vertical(path[index])
  } by {
    turns_a_corner(runs, ring, from + index)
  }

  prove every j in 0..path.size {
    every i in 0..j - 1 { not share_a_point(path[i], path[j]) }
  } by {
    runs_are_apart(runs, ring, from + i, from + j)
  }

  prove every index, run in path { path[0].from.x <= min(run.from.x, run.to.x) } by {
    is_after_least(runs, ring, from + index)
  }

  turns_are_swings(path, path.size - 1)
  swings_to_leftmost(path, path.size - 1)
  turns_of_part(runs, from, to, path.size)
}

proof fn turns_of_part(runs: [Run], from: Int, to: Int, count: Int) {
  require 0 <= from, to <= runs.size, 1 <= count <= to - from
  decreases count

  claim turns(runs[from..to], 1, count, :north) == turns(runs, from + 1, from + count, :north)

  if count > 1 { turns_of_part(runs, from, to, count - 1) }
}

proof fn turns_a_corner(runs: [Run], ring: [Point], index: Int) {
  require is_simple(ring), go_around(runs, ring), 0 <= index < runs.size

  claim is_vertical(run_before(runs, index)) != is_vertical(runs[index])

  takes_its_steps(runs, ring, if index == 0 { runs.size - 1 } else { index - 1 })
  takes_its_steps(runs, ring, index)
  look_around(ring, runs[index].from.x, runs[index].from.y)
}

proof fn is_after_least(runs: [Run], ring: [Point], index: Int) {
  require is_simple(ring), go_around(runs, ring), 0 <= index < runs.size

  claim is_least(runs[0].from, [runs[index].from, runs[index].to])

  after = if index + 1 == runs.size { 0 } else { index + 1 }
  passes_after_least(ring, runs[0].from, runs[index].from)
  passes_after_least(ring, runs[0].from, runs[after].from)
}

proof fn passes_after_least(ring: [Point], least: Point, point: Point) {
  require is_simple(ring), is_least(least, ring), departures(ring, point.x, point.y) > 0

  claim is_least(least, [point])

  departures_are_passes(ring, point.x, point.y)
}

// The point is on the run, and isn't its end.
spec fn leaves(run: Run, x: Int, y: Int) -> Bool { run.has(Step { x, y, heading: run.heading() }) }

proof fn one_run_leaves(runs: [Run], ring: [Point], i: Int, j: Int, x: Int, y: Int) {
  require is_simple(ring), retrace(runs, ring), 0 <= i < runs.size, 0 <= j < runs.size

  claim if leaves(runs[i], x, y) and leaves(runs[j], x, y) { i == j }

  if leaves(runs[i], x, y) and leaves(runs[j], x, y) {
    step = Step { x, y, heading: runs[i].heading() }
    takes_step(runs, ring, j, Step { x, y, heading: runs[j].heading() })
    prove runs.count(run => run.has(step)) <= 1
  }
}

proof fn runs_are_apart(runs: [Run], ring: [Point], i: Int, j: Int) {
  require is_simple(ring),
    go_around(runs, ring),
    0 <= i,
    i + 1 < j < runs.size,
    j - i < runs.size - 1

  claim not share_a_point(runs[i], runs[j])

  (a, b) = (runs[i], runs[j])
  x = max(min(a.from.x, a.to.x), min(b.from.x, b.to.x))
  y = max(min(a.from.y, a.to.y), min(b.from.y, b.to.y))
  first = if leaves(a, x, y) { i } else { i + 1 }
  second = if leaves(b, x, y) { j } else if j + 1 == runs.size { 0 } else { j + 1 }
  one_run_leaves(runs, ring, first, second, x, y)
}

proof fn turns_once(runs: [Run], ring: [Point]) {
  require is_simple(ring), go_around(runs, ring)

  claim turns(runs, 0, runs.size, :north) == if runs[0].heading() is :east { -1 } else { 1 }

  last = runs.size - 1
  turns_a_corner(runs, ring, 0)
  turns_a_corner(runs, ring, 1)
  turns_a_corner(runs, ring, last)
  is_after_least(runs, ring, 0)
  is_after_least(runs, ring, 1)
  is_after_least(runs, ring, last)
  range_list_join(0, 1, runs.size)
  if runs[0].heading() is :east {
    path_turns(runs, ring, 0, last)
  } else {
    path_turns(runs, ring, 1, runs.size)
    range_list_join(1, 2, runs.size)
  }
}

// This is 1 if the run has this heading and both of its neighbors are on its east, and -1 if both
// are on its west.
pub spec fn bulge(runs: [Run], index: Int, heading: Heading) -> Int {
  require 0 <= index < runs.size

  if runs[index].heading() != heading { return 0 }
  Int(run_before(runs, index).heading() is :west)
    - Int(runs[(index + 1) % runs.size].heading() is :west)
}

pub spec fn bulges(runs: [Run], count: Int, heading: Heading) -> Int {
  require 0 <= count <= runs.size

  range_list(0, count).sum(index => bulge(runs, index, heading))
}

proof fn bulges_so_far(runs: [Run], ring: [Point], count: Int) {
  require is_simple(ring), go_around(runs, ring), 0 <= count <= runs.size
  decreases count

  spec (last, first) = (run_before(runs, 0), runs[0])
  spec (done, next) = (run_before(runs, count % runs.size), runs[count % runs.size])

  claim every heading: Heading {
    if heading is :north | :south {
      bulges(runs, count, heading)
        == turns(runs, 0, count, heading)
          + Int(last.heading() == heading and first.heading() is :west)
          - Int(done.heading() == heading and next.heading() is :west)
    }
  }

  claim turns(runs, 0, count, :north) + turns(runs, 0, count, :south)
    == Int(last.heading() is :west) - Int(done.heading() is :west)

  if count > 0 {
    bulges_so_far(runs, ring, count - 1)
    turns_a_corner(runs, ring, count - 1)
  }
}

// On the side of a ring that faces west, one more run bulges out than in.
pub proof fn bulges_add_up(runs: [Run], ring: [Point]) {
  require is_simple(ring), go_around(runs, ring)

  claim bulges(runs, runs.size, :south) == if runs[0].heading() is :east { 1 } else { -1 }
  claim bulges(runs, runs.size, :north) == -bulges(runs, runs.size, :south)

  turns_once(runs, ring)
  bulges_so_far(runs, ring, runs.size)
}
