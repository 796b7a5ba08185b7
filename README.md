# rectangles

A Stet package that cuts a right-angled polygon with holes into the fewest possible rectangles.

Add it to a program with `stet add PATH/TO/THIS/FOLDER local/rectangles`, and then:

```stet
import local/rectangles { Polygon, partition }

fn main() {
  room = Polygon.of(
    [(0, 0), (6, 0), (6, 2), (4, 2), (4, 4), (0, 4)],
    holes: [[(1, 1), (2, 1), (2, 2), (1, 2)]],
  )

  for piece in partition(room).rectangles {
    Console.print("({piece.min_x}, {piece.min_y}) to ({piece.max_x}, {piece.max_y})")
  }
}
```

```text
(0, 0) to (6, 1)
(0, 1) to (1, 2)
(2, 1) to (6, 2)
(0, 2) to (4, 4)
```

demo/main.stet draws a partition and handles a refusal. Build it with
`stet build demo/main.stet -o tmp/demo`, and run `tmp/demo`.

## What goes in

The outline and each hole are *rings*: lists of points, in either direction. A ring may repeat a
point, end with its first point again, or have points partway along an edge. A coordinate can be any
Int, so scale fractions to a unit such as millimeters first.

If the polygon isn't sound, `partition` fails with a `Problem`, which prints as, say, "edge 1 of hole
0 is slanted". Indexes count from 0, and edge `i` runs from point `i` to the next.

| Problem | Meaning |
|-|-|
| `:slanted_edge(edge)` | The edge at `edge.index` of `edge.ring` is neither horizontal nor vertical. |
| `:too_few_edges(ring)` | The ring, which is `:outline` or `:hole(index)`, has fewer than four edges. |
| `:edges_touch(first, second)` | A ring crosses or touches itself or another, even at one point. |
| `:hole_outside(hole)` | The hole isn't inside the outline. |
| `:hole_in_hole(inner, outer)` | One hole is inside another. |

## What comes back

A `Partition` has the `rectangles`, the chosen `chords` and the `counts`.

Every inward corner needs a cut. A *chord* is a straight cut between two inward corners, so it does
for both and saves a rectangle, unless it meets another chosen chord. The package finds a largest
matching between horizontal and vertical chords that meet, and gives up one chord of each pair:

    chosen_chords = horizontal_chords + vertical_chords - matched_pairs
    rectangles    = inward_corners - chosen_chords - holes + 1

## What's proved, checked and tested

**Proved:** a polygon with a slanted edge never gets rectangles or another `Problem`, and an edge
that's named as slanted really is.

**Checked on every call.** It's proved that any answer which comes back keeps these rules, because
`partition` panics rather than return one that doesn't:

- The rectangles cover the polygon exactly, with no overlap. Here a point is inside if a ray from it
  crosses an odd number of the edges that you gave.
- The chosen chords never cross or share an endpoint.
- No larger set could be chosen from the chords that were found. Finding them is only tested.
- The counts satisfy both equations above.

**Only tested:**

- No partition has fewer rectangles. That follows from a known theorem (Lipski and others, 1979),
  which isn't proved here. The answers are compared with an exhaustive search on all 9,870 polygons
  of a 4 by 4 grid, and on random ones of an 8 by 8 grid. A plain model checks their chords and counts.
- A plain rectangle comes back as itself.
- A sound polygon gets an answer, with no panic, and any other is refused for a true reason.

## Speed

For n corners it takes O(n^1.5 log² n) time at worst, and O(n log n) memory, however many chords
cross. These times are from bench/main.stet, which peaked at 280 MB.

| Shape | 100,000 corners | 1,000,000 corners |
|-|-:|-:|
| A staircase, with no chords | 0.03 s | 0.3 s |
| A toothed square, whose long chords all cross | 0.05 s | 0.7 s |
| A full lattice of holes | 0.07 s | 1.8 s |
| Holes at a random half of a lattice's places | 0.5 s | 17 s |
| Holes at a random twentieth of them | 3.4 s | 176 s |
