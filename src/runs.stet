// Joins a ring's edges into straight runs, which go from one corner to the next.

import ./headings { Heading, heading_of }
import ./proofs/jordan {
  is_counterclockwise, is_simple, keeps_inside_on_one_hand, leaves_its_start, look_around,
}
import ./proofs/steps { has_step, is_right_angled, steps, steps_in }
import ./shapes { Point, edge_end }
import ./terms { edge_count, next_point, surrounds }

part proofs/runs

pub data Run { from: Point, to: Point } where (from.x == to.x) != (from.y == to.y)

pub fn Run.heading(self) -> Heading { heading_of(@from, @to) }

pub spec data Step { x: Int, y: Int, heading: Heading }

pub spec fn Run.has(self, step: Step) -> Bool { has_step(@from, @to, step.x, step.y, step.heading) }

pub spec fn turns_into(run: Run, next: Run) -> Bool {
  run.to == next.from and run.heading() != next.heading()
}

// The runs take the same steps as the ring.
pub spec fn retrace(runs: [Run], ring: [Point]) -> Bool {
  every step: Step {
    runs.count(run => run.has(step)) == steps(ring, step.x, step.y, step.heading)
  }
}

pub spec fn run_before(runs: [Run], index: Int) -> Run {
  require 0 <= index < runs.size

  runs[if index == 0 { runs.size - 1 } else { index - 1 }]
}

pub spec fn go_around(runs: [Run], ring: [Point]) -> Bool {
  retrace(runs, ring)
    and runs.size > 0
    and is_least(runs[0].from, ring)
    and every index, run in runs { turns_into(run_before(runs, index), run) }
}

// Returns the runs in the ring's own direction, from its least point. So the first one heads east
// if the ring is counterclockwise, and north if it isn't.
pub fn runs_of(ring: [Point]) -> List<Run> {
  proved require is_simple(ring)

  claim go_around(result, ring)
  claim (result[0].heading() is :east) == is_counterclockwise(ring)

  start = ring.find_min_by(point => (point.x, point.y)) else panic("a checked ring has points")
  spec least = ring[start]

  var runs = List<Run>()
  add_edges(edit runs, ring, start, ring.size, proof_only(least))
  add_edges(edit runs, ring, 0, start, proof_only(least))

  prove every step: Step {
    runs.count(run => run.has(step)) == steps(ring, step.x, step.y, step.heading)
  }

  proof {
    has_runs(runs, ring)
    nothing_is_before(ring, least)
    look_around(ring, least.x, least.y)
    takes_its_steps(runs, ring, 0)
    takes_its_steps(runs, ring, runs.size - 1)
    keeps_inside_on_one_hand(ring, least.x, least.y, runs[0].heading())
  }

  runs
}

// The runs lead from `first` to `last`, and turn wherever one meets the next.
spec fn is_path(runs: [Run], first: Point, last: Point) -> Bool {
  if runs.is_empty() { return first == last }
  runs[0].from == first
    and runs[runs.size - 1].to == last
    and every index in 1..runs.size { turns_into(runs[index - 1], runs[index]) }
}

spec fn point_at(ring: [Point], index: Int) -> Point {
  require 0 <= index <= ring.size, ring.size > 0

  ring[if index == ring.size { 0 } else { index }]
}

fn add_edges(edit runs: List<Run>, ring: [Point], from: Int, to: Int, first: ProofOnly<Point>) {
  proved require is_right_angled(ring) and ring.size > 0 and 0 <= from <= to <= ring.size
  proved require is_path(runs, first, point_at(ring, from))

  claim is_path(runs, first, point_at(ring, to))
  claim every step: Step {
    runs.count(run => run.has(step))
      == (old runs).count(run => run.has(step))
        + steps_in(ring, from, to, step.x, step.y, step.heading)
  }

  for index in from..to {
    invariant is_path(runs, first, point_at(ring, index))
    invariant every step: Step {
      runs.count(run => run.has(step))
        == (old runs).count(run => run.has(step))
          + steps_in(ring, from, index, step.x, step.y, step.heading)
    }

    (start, end) = (ring[index], edge_end(ring, index))
    if start != end { add_edge(edit runs, Run { from: start, to: end }, first) }
  }
}

fn add_edge(edit runs: List<Run>, edge: Run, first: ProofOnly<Point>) {
  proved require is_path(runs, first, edge.from)

  claim is_path(runs, first, edge.to)
  claim every step: Step {
    runs.count(run => run.has(step)) == (old runs).count(run => run.has(step)) + Int(edge.has(step))
  }

  if runs.last() is some(last) and last.heading() == edge.heading() {
    runs[runs.size - 1] = Run { from: last.from, to: edge.to }
  } else {
    runs.push(edge)
  }
}

pub spec fn is_least(least: Point, ring: [Point]) -> Bool {
  every point in ring {
    least.x < point.x or (least.x == point.x and least.y <= point.y)
  }
}
