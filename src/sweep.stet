// Finds the vertical edges of a floor, by moving a cross-section of it from left to right. For n
// boxes and cut-outs whose area has k corners, that takes O((n + k) log n) time.

import ./areas { is_floor_of }
import ./mixes { Ingredient, ingredient_of }
import ./proofs/regions { has_wall_beside, nothing_is_off_grid }
import ./sections { Section }
import ./shapes { Bounds, Floor, Point, Region }
import ./terms { is_filled, is_in_box }
import ./tracing { Edge, is_beside, is_true_edge, line_the_walls }
import ./walls { Side, Wall }

part proofs/sweep

// The left side of a box or a cut-out, whose `step` is 1, or its right side, whose `step` is -1.
data Change { x: Int, min_y: Int, max_y: Int, is_cut_out: Bool, step: Int } where min_y < max_y

pub fn find_edges(floor: Floor, region: ProofOnly<Region>) -> List<Edge> {
  proved require is_floor_of(floor, region)

  claim terminates
  claim line_the_walls(result, region)
  claim every edge in result { is_true_edge(edge, region) }

  changes = changes_of(floor, region)
  proof walls_are_at_changes(changes, region)
  if changes.is_empty() { return [] }

  var section = section_for(changes), edges = List<Edge>(), start = 0
  while start < changes.size {
    // Both sides have had the same changes. The right side then gets those at the next x first, so
    // the two differ just where the area has an edge there.
    invariant has_had(section, :left, changes[..start])
      and has_had(section, :right, changes[..start])

    // The edges are those to the left of the next change.
    invariant every cell: Point {
      edges.count(edge => is_beside(edge.wall, cell.x, cell.y)) == Int(
        has_wall_beside(region, cell.x, cell.y)
          and (start == changes.size or cell.x < changes[start].x)
      )
    }

    decreases changes.size - start

    end = next_break(changes, start)
    apply(edit section, :right, changes, start, end)
    proof section_shows_region(section, changes, region, start, end)
    add_edges(edit edges, section, changes[start].x, region)
    apply(edit section, :left, changes, start, end)
    start = end
  }

  edges
}

spec fn share(change: Change, is_cut_out: Bool, y: Int) -> Int {
  if change.is_cut_out == is_cut_out and change.min_y <= y < change.max_y { change.step } else { 0 }
}

// How many boxes, or else cut-outs, the changes put over the cell (x, y).
spec fn depth_at(changes: [Change], is_cut_out: Bool, x: Int, y: Int) -> Int {
  changes.sum(change => if change.x <= x { share(change, is_cut_out, y) } else { 0 })
}

spec fn add_up_to(changes: [Change], region: Region) -> Bool {
  opaque
  every cell: Point {
    is_filled(region, cell.x, cell.y)
      == (depth_at(changes, false, cell.x, cell.y) > 0
        and depth_at(changes, true, cell.x, cell.y) <= 0)
  }
}

spec fn are_in_order(changes: [Change]) -> Bool {
  every j in 0..changes.size {
    every i in 0..j { changes[i].x <= changes[j].x }
  }
}

fn changes_of(floor: Floor, region: ProofOnly<Region>) -> List<Change> {
  proved require is_floor_of(floor, region)

  claim are_in_order(result) and add_up_to(result, region)

  var changes = sides_of(floor.boxes, false) + sides_of(floor.cut_outs, true)
  changes.sort_by_int(change => change.x)
  prove every cell: Point {
    depth_at(changes, false, cell.x, cell.y)
        == floor.boxes.count(box => is_in_box(box, cell.x, cell.y))
      and depth_at(changes, true, cell.x, cell.y)
        == floor.cut_outs.count(box => is_in_box(box, cell.x, cell.y))
  }

  changes
}

fn sides_of(boxes: [Bounds], is_cut_out: Bool) -> List<Change> {
  claim every cell: Point {
    depth_at(result, is_cut_out, cell.x, cell.y)
        == boxes.count(box => is_in_box(box, cell.x, cell.y))
      and depth_at(result, not is_cut_out, cell.x, cell.y) == 0
  }

  var changes = List<Change>()
  for done, box in boxes {
    invariant every cell: Point {
      depth_at(changes, is_cut_out, cell.x, cell.y)
          == boxes[..done].count(each => is_in_box(each, cell.x, cell.y))
        and depth_at(changes, not is_cut_out, cell.x, cell.y) == 0
    }

    Bounds { min_x, min_y, max_x, max_y } = box
    if min_x < max_x and min_y < max_y {
      changes.push(Change { x: min_x, min_y, max_y, is_cut_out, step: 1 })
      changes.push(Change { x: max_x, min_y, max_y, is_cut_out, step: -1 })
    }
  }

  changes
}

spec fn has_room(section: Section, changes: [Change]) -> Bool {
  section.is_valid()
    and every change in changes { section.low <= change.min_y and change.max_y <= section.high }
}

// These are the changes that have been applied to this side of the section.
spec fn has_had(section: Section, side: Side, changes: [Change]) -> Bool {
  every is_cut_out: Bool {
    every y: Int {
      section.depth(ingredient_of(side, is_cut_out), y)
        == changes.sum(change => share(change, is_cut_out, y))
    }
  }
}

fn section_for(changes: [Change]) -> Section {
  proved require changes.size > 0

  claim has_room(result, changes) and has_had(result, :left, []) and has_had(result, :right, [])

  var limits = changes.map(change => change.min_y) + changes.map(change => change.max_y)
  limits.sort_by_int(limit => limit)
  limits.dedup()
  prove every change in changes { limits.has(change.min_y) and limits.has(change.max_y) }
  Section.between(limits)
}

// No x has changes both before the index and from it on.
spec fn is_break(changes: [Change], index: Int) -> Bool {
  not 0 < index < changes.size or changes[index - 1].x < changes[index].x
}

fn next_break(changes: [Change], start: Int) -> Int {
  proved require 0 <= start < changes.size and are_in_order(changes)

  claim start < result <= changes.size and is_break(changes, result)
  claim changes[result - 1].x == changes[start].x

  var end = start + 1
  while end < changes.size and changes[end].x == changes[start].x { end += 1 }
  end
}

fn apply(edit section: Section, side: Side, changes: [Change], start: Int, end: Int) {
  proved require 0 <= start <= end <= changes.size
  proved require has_room(section, changes) and has_had(section, side, changes[..start])

  claim has_room(section, changes) and has_had(section, side, changes[..end])
  claim differ_only_on(section, old section, side)

  for at in start..end {
    change = changes[at]
    section.change(ingredient_of(side, change.is_cut_out), change.min_y, change.max_y, change.step)
  }
}

spec fn differ_only_on(a: Section, b: Section, side: Side) -> Bool {
  every ingredient: Ingredient {
    every y: Int {
      ingredient == ingredient_of(side, false)
        or ingredient == ingredient_of(side, true)
        or a.depth(ingredient, y) == b.depth(ingredient, y)
    }
  }
}

// The section is the region's, at `x`.
spec fn shows(section: Section, region: Region, x: Int) -> Bool {
  section.is_valid() and every y in Int.min_value() - 1..Int.max_value() + 1 {
    section.mix(y).fills(:left) == is_filled(region, x - 1, y)
      and section.mix(y).fills(:right) == is_filled(region, x, y)
  }
}

fn add_edges(edit edges: List<Edge>, section: Section, x: Int, region: ProofOnly<Region>) {
  proved require shows(section, region, x) and every edge in edges { is_true_edge(edge, region) }

  claim terminates
  claim every edge in edges { is_true_edge(edge, region) }
  claim every cell: Point {
    edges.count(edge => is_beside(edge.wall, cell.x, cell.y))
      == (old edges).count(edge => is_beside(edge.wall, cell.x, cell.y))
        + Int(cell.x == x and has_wall_beside(region, x, cell.y))
  }

  var min_y = section.low
  while min_y < section.high {
    invariant section.low <= min_y <= section.high
    invariant section.mix(min_y).wall() is none
      or section.mix(min_y).wall() != section.mix(min_y - 1).wall()
    invariant every cell: Point {
      edges.count(edge => is_beside(edge.wall, cell.x, cell.y))
        == (old edges).count(edge => is_beside(edge.wall, cell.x, cell.y))
          + Int(cell.x == x and cell.y < min_y and has_wall_beside(region, x, cell.y))
    }

    decreases section.high - min_y

    wall = section.mix_at(min_y).wall()
    max_y = section.end_of_stretch(min_y, wall)
    if wall is some(inside) {
      // A corner is inward if the inside carries on past it.
      edge = Edge {
        wall: Wall { x, min_y, max_y, inside },
        is_bottom_inward: min_y > section.low and section.mix_at(min_y - 1).fills(inside),
        is_top_inward: section.mix_at(max_y).fills(inside),
      }

      proof stretch_is_edge(section, region, edge)
      edges.push(edge)
    }

    min_y = max_y
  }
}
