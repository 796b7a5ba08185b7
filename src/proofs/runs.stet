part of runs

proof fn has_runs(runs: [Run], ring: [Point]) {
  require retrace(runs, ring), is_right_angled(ring), edge_count(ring) >= 4

  claim runs.size > 0

  if range_list(0, ring.size).first_where(index => ring[index] != next_point(ring, index))
      is some(index) {
    leaves_its_start(ring, index)
  }
}

pub proof fn takes_step(runs: [Run], ring: [Point], index: Int, step: Step) {
  require retrace(runs, ring), 0 <= index < runs.size, runs[index].has(step)

  claim steps(ring, step.x, step.y, step.heading) > 0
}

// The ring takes a run's first step and its last.
pub proof fn takes_its_steps(runs: [Run], ring: [Point], index: Int) {
  require retrace(runs, ring), 0 <= index < runs.size

  spec (from, to) = (runs[index].from, runs[index].to)
  spec heading = runs[index].heading()

  claim steps(ring, from.x, from.y, heading) > 0
  claim steps(ring, to.x - heading.dx, to.y - heading.dy, heading) > 0
}

pub proof fn nothing_is_before(ring: [Point], least: Point) {
  require is_least(least, ring)

  claim not surrounds(ring, least.x - 1, least.y)
  claim not surrounds(ring, least.x - 1, least.y - 1)
  claim not surrounds(ring, least.x, least.y - 1)
}
