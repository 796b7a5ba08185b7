part of sweep

// `add_up_to` holds of the column that's just off the grid, too.
proof fn look_at_sides(changes: [Change], region: Region, cell: Point) {
  require add_up_to(changes, region)

  spec (x, y) = (cell.x, cell.y)

  claim is_filled(region, x, y)
    == (depth_at(changes, false, x, y) > 0 and depth_at(changes, true, x, y) <= 0)
  claim is_filled(region, x - 1, y)
    == (depth_at(changes, false, x - 1, y) > 0 and depth_at(changes, true, x - 1, y) <= 0)

  nothing_is_off_grid(region, x - 1, y)
}

proof fn walls_are_at_changes(changes: [Change], region: Region) {
  require add_up_to(changes, region)

  claim every cell: Point {
    if has_wall_beside(region, cell.x, cell.y) {
      any change in changes { change.x == cell.x }
    }
  } by {
    look_at_sides(changes, region, cell)
  }
}

proof fn first_changes_give_depth(changes: [Change], count: Int, is_cut_out: Bool, x: Int, y: Int) {
  require 0 <= count <= changes.size,
    every at, change in changes { (at < count) == (change.x <= x) }

  claim depth_at(changes, is_cut_out, x, y)
    == changes[..count].sum(change => share(change, is_cut_out, y))
}

proof fn section_shows_region(
  section: Section,
  changes: [Change],
  region: Region,
  start: Int,
  end: Int,
) {
  require add_up_to(changes, region), are_in_order(changes), 0 <= start < end <= changes.size
  require is_break(changes, start), is_break(changes, end), changes[end - 1].x == changes[start].x
  require section.is_valid(),
    has_had(section, :left, changes[..start]),
    has_had(section, :right, changes[..end])

  spec x = changes[start].x

  claim shows(section, region, x)

  prove every y in Int.min_value() - 1..Int.max_value() + 1 {
    section.mix(y).fills(:left) == is_filled(region, x - 1, y)
      and section.mix(y).fills(:right) == is_filled(region, x, y)
  } by {
    if y < Int.min_value() {
      nothing_is_off_grid(region, x, y)
      nothing_is_off_grid(region, x - 1, y)
    } else {
      look_at_sides(changes, region, Point { x, y })
      first_changes_give_depth(changes, start, false, x - 1, y)
      first_changes_give_depth(changes, start, true, x - 1, y)
      first_changes_give_depth(changes, end, false, x, y)
      first_changes_give_depth(changes, end, true, x, y)
    }
  }
}

proof fn stretch_is_edge(section: Section, region: Region, edge: Edge) {
  spec (min_y, max_y, inside) = (edge.wall.min_y, edge.wall.max_y, edge.wall.inside)

  require shows(section, region, edge.wall.x)
  require every y in min_y..max_y { section.mix(y).wall() == inside }
  require section.mix(min_y - 1).wall() != inside, section.mix(max_y).wall() != inside
  require edge.is_bottom_inward == section.mix(min_y - 1).fills(inside)
  require edge.is_top_inward == section.mix(max_y).fills(inside)

  claim is_true_edge(edge, region)
}
