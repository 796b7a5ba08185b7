// A slow, plain model of the package, on shapes that are made of unit cells. It's written from the
// spec, and shares only types with the real code.

import rectangles { Area, Chord, Point, Polygon, Rectangle }

// Bit `y * side + x` is set if the cell whose lower left corner is (x, y) is in the shape.
pub data Grid { side: Int, cells: u64 } where 1 <= side <= 8

pub fn Grid.bit(self, x: Int, y: Int) -> u64 { u64(1) << (y * @side + x) }

pub fn Grid.has(self, x: Int, y: Int) -> Bool {
  0 <= x < @side and 0 <= y < @side and (@cells & @bit(x, y)) != 0
}

// Returns the shape's rings, with a point at every unit step. Returns none unless the shape is in
// one piece, and its boundary never touches itself.
pub fn Grid.polygon(self) -> Polygon? {
  var next = Map<Point, Point>()
  for y in 0..@side {
    for x in 0..@side {
      if not @has(x, y) { continue }

      corners =
        [(x, y), (x + 1, y), (x + 1, y + 1), (x, y + 1)].map(at => Point { x: at.0, y: at.1 })
      for edge, (dx, dy) in [(0, -1), (1, 0), (0, 1), (-1, 0)] {
        if @has(x + dx, y + dy) { continue }
        if next.put(corners[edge], corners[(edge + 1) % 4]) is not none { return none }
      }
    }
  }

  var outlines = List<List<Point>>(), holes = List<List<Point>>()
  while next.keys().min() is some(start) {
    var ring = List<Point>(), point = start
    while next.swap_remove(point) is some(after) {
      ring.push(point)
      point = after
    }

    if @has(start.x, start.y) { outlines.push(ring) } else { holes.push(ring) }
  }

  [outline] = outlines else return none
  Polygon { outline, holes }
}

pub fn Grid.mask(self) -> Area {
  Area.of_mask(List.filled_by(@side, y => List.filled_by(@side, x => @has(x, y))))
}

// Floods the filled cells, which edges join, or else the empty ones, which corners join too. Those
// include a border around the grid, so the first empty group is the outside.
pub fn Grid.groups(self, are_filled: Bool) -> List<List<Point>> {
  var seen = Set<Point>(), groups = List<List<Point>>()
  for y in -1..=@side {
    for x in -1..=@side {
      var waiting: List<Point> = [Point { x, y }], group = List<Point>()
      while waiting.pop() is some(cell) {
        if not (-1 <= cell.x <= @side and -1 <= cell.y <= @side) { continue }
        if @has(cell.x, cell.y) != are_filled or seen.has(cell) { continue }

        seen.add(cell)
        group.push(cell)
        for (dx, dy) in [(1, 0), (0, 1), (-1, 0), (0, -1)] {
          waiting.push(Point { x: cell.x + dx, y: cell.y + dy })
          if not are_filled {
            waiting.push(Point { x: cell.x + dx - dy, y: cell.y + dy + dx })
          }
        }
      }

      if not group.is_empty() { groups.push(group) }
    }
  }

  groups
}

pub fn Grid.inward_corners(self) -> List<Point> {
  var corners = List<Point>()
  for y in 0..@side {
    for x in 0..@side {
      around = [@has(x, y), @has(x - 1, y), @has(x, y - 1), @has(x - 1, y - 1)]
      if around.count(is_inside => is_inside) == 3 { corners.push(Point { x, y }) }
    }
  }

  corners
}

// Returns each straight line between two inward corners that has the shape on both sides.
pub fn Grid.chords(self) -> List<Chord> {
  corners = @inward_corners()
  var chords = List<Chord>()
  for from in corners {
    for (dx, dy) in [(1, 0), (0, 1)] {
      var to = from
      while @has(to.x, to.y) and @has(to.x - dy, to.y - dx) {
        to = Point { x: to.x + dx, y: to.y + dy }
        if corners.has(to) { chords.push(Chord { from, to }) }
      }
    }
  }

  chords
}

// Returns the sides of cells that upright cuts run along, as unit steps. Those are the chosen
// chords, and a cut straight up or down from each other inward corner, to an edge or a chord.
pub fn Grid.upright_cuts(self, chosen: [Chord]) -> Set<Chord> {
  var cuts = Set.of(chosen.flat_map(steps_of))
  stops = Set.of(cuts.keys().flat_map(step => [step.from, step.to]))
  for corner in @inward_corners() {
    for dy in [1, -1] {
      var at = corner
      while not stops.has(at) {
        next = Point { x: at.x, y: at.y + dy }
        step = Chord { from: min(at, next), to: max(at, next) }
        if not @is_inside(step) { break }
        cuts.add(step)
        at = next
      }
    }
  }

  cuts
}

// Returns the unit steps at which one of the rectangles is against another.
pub fn Grid.seams(self, rectangles: [Rectangle]) -> Set<Chord> {
  var seams = Set<Chord>()
  for part in rectangles {
    from = Point { x: part.min_x, y: part.min_y }
    bottom = Chord { from, to: Point { ..from, x: part.max_x } }
    left = Chord { from, to: Point { ..from, y: part.max_y } }
    seams.extend((steps_of(bottom) + steps_of(left)).filter(step => @is_inside(step)))
  }

  seams
}

// Whether the shape is on both sides of a unit step.
fn Grid.is_inside(self, step: Chord) -> Bool {
  @has(step.from.x, step.from.y) and @has(step.to.x - 1, step.to.y - 1)
}

pub fn steps_of(line: Chord) -> List<Chord> {
  Chord { from, to } = line
  (dx, dy) = ((to.x - from.x).sign(), (to.y - from.y).sign())
  List.filled_by(to.x - from.x + to.y - from.y, done => {
    start = Point { x: from.x + done * dx, y: from.y + done * dy }
    Chord { from: start, to: Point { x: start.x + dx, y: start.y + dy } }
  })
}

// Tries every way to cut the shape along grid lines. It knows nothing of chords.
pub fn Grid.fewest_rectangles(self) -> Int {
  var remainders = Set.of([@cells]), seen = Set<u64>(), count = 0
  while not remainders.has(0) {
    var smaller = Set<u64>()
    for cells in remainders {
      smaller.extend(Grid { side: @side, cells }.after_first_rectangle())
    }

    remainders = smaller.difference(seen)
    seen.add_all(remainders)
    count += 1
  }

  count
}

// The first cell has to be some rectangle's lower left one. Returns what each such rectangle
// leaves.
fn Grid.after_first_rectangle(self) -> List<u64> {
  first = Int(@cells.trailing_zeros())
  var x = first % @side, row = u64(0), remainders = List<u64>()
  while @has(x, first / @side) {
    row |= @bit(x, 0)
    var left = @cells
    for y in first / @side..@side {
      strip = row << (y * @side)
      if (left & strip) != strip { break }
      left ^= strip
      remainders.push(left)
    }

    x += 1
  }

  remainders
}
