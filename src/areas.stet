// Checks an area, and turns a mask into boxes, so that the rest has only boxes to deal with.

import ./problems { AreaProblem }
import ./shapes { Area, Bounds, Floor, Point, Region }
import ./terms { has_first_problem, has_problem, is_filled, is_in_box, is_in_mask, is_on_floor }

// The floor has just the region's cells.
pub spec fn is_floor_of(floor: Floor, region: Region) -> Bool {
  opaque
  every cell: Point {
    is_on_floor(floor, cell.x, cell.y) == is_filled(region, cell.x, cell.y)
  }
}

pub fn floor_of(area: Area) -> Floor fails AreaProblem {
  claim every problem: AreaProblem {
    if has_problem(area, problem) { fails }
  }

  claim if fails problem { has_first_problem(area, problem) }
  claim if succeeds { is_floor_of(result, :area(area)) }

  match area {
    :floor(floor) => {
      if floor.boxes.find_where(is_reversed) is some(index) { fail :reversed_box(index) }
      if floor.cut_outs.find_where(is_reversed) is some(index) { fail :reversed_cut_out(index) }
      floor
    }
    :mask(rows) => {
      if rows.find_where(row => row.size != rows[0].size) is some(index) { fail :uneven_row(index) }
      Floor { boxes: stacks_of_runs(rows), cut_outs: [] }
    }
  }
}

fn is_reversed(box: Bounds) -> Bool { box.min_x > box.max_x or box.min_y > box.max_y }

// Returns a box for each stack of like runs of filled cells. The area has a corner along the bottom
// of each, so their number goes by its corners and not by its size.
fn stacks_of_runs(rows: [List<Bool>]) -> List<Bounds> {
  claim every cell: Point {
    (any box in result { is_in_box(box, cell.x, cell.y) }) == is_in_mask(rows, cell.x, cell.y)
  }

  var boxes = List<Bounds>(), open = Deque<Int>()
  for y, row in rows {
    var start = 0
    for x, is_set in row {
      // The cells from `start` to `x` are filled, and have no box yet.
      invariant 0 <= start <= x and every at in start..x { row[at] }
      invariant start == x or (x < row.size and row[x])
      invariant every cell: Point {
        (any box in boxes { is_in_box(box, cell.x, cell.y) })
          == ((cell.y < y or (cell.y == y and cell.x < start)) and is_in_mask(rows, cell.x, cell.y))
      }

      if is_set and x + 1 < row.size and row[x + 1] { continue }
      if is_set {
        add_run(edit boxes, edit open, Bounds {
          min_x: start,
          min_y: y,
          max_x: x + 1,
          max_y: y + 1,
        })
      }

      start = x + 1
    }
  }

  boxes
}

// Extends the box that the run sits exactly on, or else adds one. `open` has the indexes of the
// boxes that may still be extended, in the order in which the runs will come to them.
fn add_run(edit boxes: List<Bounds>, edit open: Deque<Int>, run: Bounds) {
  proved require are_stacks(boxes, open) and run.min_y < run.max_y

  claim terminates
  claim are_stacks(boxes, open)
  claim every cell: Point {
    (any box in boxes { is_in_box(box, cell.x, cell.y) })
      == (is_in_box(run, cell.x, cell.y) or any box in old boxes { is_in_box(box, cell.x, cell.y) })
  }

  while open.first() is some(index) {
    decreases open.size

    box = boxes[index]
    if (box.max_y, box.min_x) > (run.min_y, run.min_x) { break }
    _ = open.pop_front()
    if box.max_y == run.min_y and box.min_x == run.min_x and box.max_x == run.max_x {
      boxes[index].max_y = run.max_y
      open.push_back(index)
      return
    }
  }

  open.push_back(boxes.size)
  boxes.push(run)
}

spec fn are_stacks(boxes: [Bounds], open: Deque<Int>) -> Bool {
  (every box in boxes { box.min_y < box.max_y }) and every index in open { 0 <= index < boxes.size }
}
