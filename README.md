# rectangles

A Stet package that cuts a right-angled polygon with holes into the fewest possible rectangles. It
does the same for [boxes or a mask](#boxes-and-masks), and can make the cuts
[upright](#upright-cuts).

Add it to a program with `stet add PATH/TO/THIS/FOLDER local/rectangles`, and then:

```stet
import local/rectangles { Polygon, partition }

fn main() {
  room = Polygon.of(
    [(0, 0), (6, 0), (6, 2), (4, 2), (4, 4), (0, 4)],
    holes: [[(1, 1), (2, 1), (2, 2), (1, 2)]],
  )

  for part in partition(room).rectangles {
    Console.print("({part.min_x}, {part.min_y}) to ({part.max_x}, {part.max_y})")
  }
}
```

```text
(0, 0) to (6, 1)
(0, 1) to (1, 2)
(2, 1) to (6, 2)
(0, 2) to (4, 4)
```

demo/main.stet draws a partition and handles a refusal. Build it with
`stet build demo/main.stet -o tmp/demo`, and run `tmp/demo`.

## What goes in

The outline and each hole are *rings*: lists of points, in either direction. A ring may repeat a
point, end with its first point again, or have points partway along an edge. A coordinate can be any
Int, so scale fractions to a unit such as millimeters first.

If the polygon isn't sound, `partition` fails with a `Problem`, which prints as, say, "edge 1 of hole
0 is slanted". Indexes count from 0, and edge `i` runs from point `i` to the next.

| Problem | Meaning |
|-|-|
| `:slanted_edge(edge)` | The edge at `edge.index` of `edge.ring` is neither horizontal nor vertical. |
| `:too_few_edges(ring)` | The ring, which is `:outline` or `:hole(index)`, has fewer than four edges. |
| `:edges_touch(first, second)` | A ring crosses or touches itself or another, even at one point. |
| `:hole_outside(hole)` | The hole isn't inside the outline. |
| `:hole_in_hole(inner, outer)` | One hole is inside another. |

## What comes back

A `Partition` has the `rectangles`, the chosen `chords` and the `counts`.

Every inward corner needs a cut. A *chord* is a straight cut between two inward corners, so it does
for both and saves a rectangle, unless it meets another chosen chord. The package finds a largest
matching between horizontal and vertical chords that meet, and gives up one chord of each pair:

    chosen_chords = horizontal_chords + vertical_chords - matched_pairs
    rectangles    = inward_corners - chosen_chords - holes + 1

## Boxes and masks

`partition_area` takes an *area* as it comes, with no rings to trace. Separate pieces, islands inside
holes and contact at corners are all fine.

```stet
import local/rectangles { Area, partition_area }

fn main() {
  room = Area.of_boxes([(0, 0, 6, 2), (0, 0, 4, 4)], cut_outs: [(1, 1, 2, 2)])
  Console.print("the room takes {partition_area(room).rectangles.size} rectangles")

  rows = ["##.", "..#"].map(row => row.bytes.map(cell => cell == '#'))
  cut = partition_area(Area.of_mask(rows))
  for index, part in cut.rectangles {
    piece = cut.piece_of[index]
    Console.print("({part.min_x}, {part.min_y}) to ({part.max_x}, {part.max_y}) in piece {piece}")
  }
}
```

```text
the room takes 4 rectangles
(0, 0) to (2, 1) in piece 0
(2, 1) to (3, 2) in piece 1
```

- **`Area.of_boxes`** gives all that's in some box and in no cut-out. Each is (least x, least y,
  greatest x, greatest y), in any Ints. They may overlap, touch, repeat and come in any order, and one
  with no width or no height changes nothing. The cut-outs can be left out.
- **`Area.of_mask`** takes rows of Bools. If `rows[y][x]` is true, the area has the square from (x, y)
  to (x + 1, y + 1). It takes the rows over, and only copies them if you go on to use them.

It fails only with an `AreaProblem`, which prints as, say, "row 2 isn't the same length as row 0". The
first is named, and boxes come before cut-outs.

| AreaProblem | Meaning |
|-|-|
| `:reversed_box(index)` | The box's least x or y exceeds its greatest. |
| `:reversed_cut_out(index)` | The same, of a cut-out. |
| `:uneven_row(index)` | The row's length differs from row 0's. |

An `AreaPartition` has `rectangles`, `chords` and `counts` as a `Partition` does, in one order across
the whole area. It also has the number of `pieces`, and `piece_of`, which gives each rectangle's piece.
An empty area has no rectangles, and every count is 0.

    rectangles = inward_corners - chosen_chords - holes + pieces

Filled parts are one *piece* if they're joined along edges, and pieces are numbered from 0 in the order
of their first rectangles. Empty parts are joined by a corner too, and a *hole* is a joined empty region
that doesn't reach the outside. A point where filled parts meet only diagonally isn't an inward corner.

## Upright cuts

Rectangles mostly come out wide and flat. For columns, pass `upright: true` to `partition` or
`partition_area`.

```stet
import local/rectangles { Polygon, partition }

fn main() {
  wall = Polygon.of([(0, 0), (4, 0), (4, 2), (2, 2), (2, 10), (0, 10)])
  for part in partition(wall, upright: true).rectangles {
    Console.print("({part.min_x}, {part.min_y}) to ({part.max_x}, {part.max_y})")
  }
}
```

```text
(0, 0) to (2, 10)
(2, 0) to (4, 2)
```

The chords are chosen just as without it, with vertical ones preferred. Each inward corner that's left
is then cut straight up or down, to an edge or a chosen chord. So each rectangle is as tall as those
allow, and as wide as that height lasts. A cut that joins two inward corners is a chosen chord.

**You still get the fewest rectangles, so a level seam stays where they need one.** The mask `###`,
`.#.`, `###` comes back as its 3 rows, and not as 5 columns. Each such seam is a horizontal chord in
`chords`, so you can tell where they are.

The chords, the counts and the refusals are the same either way. So are the rules for the order of the
rectangles and the numbering of the pieces.

## What's proved, checked and tested

All of this covers calls with and without upright cuts.

**Proved for every polygon and every area:**

- The rectangles cover exactly the shape that you gave, with no overlap.
- No partition has fewer rectangles.
- Each chosen chord runs through the inside from one inward corner to another, and through no
  rectangle. Chosen chords never cross or share an endpoint, and no more could have been chosen.
- Vertical chords are preferred: each one that's in any largest set is chosen.
- By default, each rectangle is as wide as the edges and the chosen vertical chords allow, and as tall
  as that width lasts. So the only vertical cuts are chosen chords.
- With upright cuts, each is as tall as the edges and the chosen horizontal chords allow, and as wide as
  that height lasts. So the only level seams are chosen chords.
- The rectangles and the chords are each in order of their least y, and then their least x.
- The counts of inward corners, chords and matched pairs are right, and the equations above hold.
- Asking for upright cuts doesn't change a refusal, the chords or those counts.
- Every call comes to an end.

**Also proved for polygons:**

- `partition` never panics.
- A polygon is refused just if it has one of the five problems, and it really has the one that's named.
  If any edges are slanted, the first is named. NOTES.md gives the order of the other problems.
- A plain rectangle comes back as itself.
- The count of holes is right.

**Also proved for areas:**

- An area is refused just if it has one of the three problems, and the first is named.
- Two rectangles are in the same piece just if shared edges lead from one to the other. The pieces are
  numbered in the order of their first rectangles, and `pieces` is how many there are.
- Any boxes or mask for the same area give the same answer.
- A sound polygon of that area gives the same rectangles and chords, and the same counts of inward
  corners, chords and matched pairs.

**Two gaps for areas:**

- It's only tested that `partition_area` doesn't panic. The proofs are about the calls that don't.
- It's only tested that `holes` is right. It isn't counted, but worked out from the equation for
  rectangles, so that equation is no check on it.

The claims are at the top of `partition` and `partition_area`, and in proved.stet. Their words, such as
*sound*, *inside* and *chord*, are defined in src/terms.stet and src/proofs/spans.stet, without the
package's code. The lemmas are in src/proofs/, where minimum.stet has the argument that no partition
has fewer.

**Where the proofs stop:**

- A point counts as inside a ring if a ray from it crosses the ring an odd number of times.
- "No partition has fewer" is about rectangles whose corners are whole numbers.
- The proofs suppose that memory and time don't run out, and that Stet's library, such as its sorts,
  SortedMap and UnionFind, works as it says.
- Code under `must not panic` can't call either function. A caller of `partition` can prove
  `claim never panics` instead, but a caller of `partition_area` can't.

**Checked on every call,** as a second line of defense: the exact cover, the choice of chords and the
equations. It's proved that these checks always pass. For an area, only the choice of chords is checked.

**Only tested:**

- How a `Problem` or an `AreaProblem` prints.
- The two gaps for areas. The answers are compared with flood fills and an exhaustive search on all
  65,536 masks of 4 by 4 cells, and on random masks and boxes of an 8 by 8 grid. The boxes are also
  stretched to Int's limits.
- That the definitions mean what SPEC.md does. The answers are compared with a plain model and an
  exhaustive search on all 9,870 polygons of a 4 by 4 grid, and on random ones of an 8 by 8 grid.
  The refusals are compared with a model that walks each ring.
- That upright cuts leave a level seam only where the fewest rectangles need it, that a cut which joins
  two inward corners is always a chosen chord, and that an area has as many pieces either way. All of
  those grids are also cut upright, and their seams are compared with a model that draws each cut.

The bounds on time and memory below aren't proved. The scripts in test/ time lattices and noisy masks,
some drawn at random, and tests/memory.tests limits the memory for masks with few corners.

## Speed

For n corners it takes O(n^1.5 log² n) time at worst, and O(n log n) memory, however many chords
cross. Upright cuts take about as long as ordinary ones, here and for areas. These times are single
runs of the programs in bench/. The polygons peaked at 340 MB.

| Shape | 100,000 corners | 1,000,000 corners |
|-|-:|-:|
| A staircase, with no chords | 0.03 s | 0.4 s |
| A toothed square, whose long chords all cross | 0.05 s | 0.9 s |
| An unshifted lattice of holes | 0.08 s | 1.3 s |
| A shifted one, with a hole wherever x + 3y is a multiple of 8 | | 2.4 s |
| Holes at a random half of a lattice's places | 0.2 s | 6.5 s |
| Holes at a random twentieth of them | 0.4 s | 12 s |

An area takes the same for its corners, once they're found. For b boxes and cut-outs, finding them takes
O((b + n) log b) time and O(b + n) memory, however large the coordinates are and however often the boxes
cross. A mask is read once, and becomes O(n) boxes. So beyond the mask itself, its memory goes by its
corners. The peaks here include the mask.

| Mask | Size | Time | Peak |
|-|-|-:|-:|
| Vertical stripes, each one cell wide | 2,000 by 2,000 | 0.01 s | 5 MB |
| Empty where x + 3y is a multiple of 8, or its mirror image | 2,000 by 2,000 | 9 s | 450 MB |
| The same with 11, or with x + 5y and 13 | 1,000 by 1,000 | 1 s | 100 MB |
| An evenly dithered gray, 10% empty | 2,000 by 2,000 | 10 s | 380 MB |
| A random 5% empty | 1,000 by 1,000 | 0.7 s | 56 MB |
| A random 5% empty | 3,840 by 2,160 | 11 s | 400 MB |

At 2,000 by 2,000, the slowest lattice with any shift and a spacing from 4 to 17 took 13 s. These other
areas peaked at about 160 MB.

| Area | Time |
|-|-:|
| A 1,000 by 1,000 checkerboard | 1.3 s |
| 100,000 separate boxes that share no coordinate | 1 s |
| The 100,000 boxes (i, i, i + 1000000, i + 1000000) | 0.6 s |
| 100,000 strips that cross 2.5 billion times, with all but one cut out | 0.3 s |

**Two patterns are known to take over a minute:**

- An evenly dithered gray with 20% empty takes 65 s at 3,840 by 2,160, where it has over six million
  corners. At 2,000 by 2,000 it takes 32 s.
- A shifted lattice is slow if it lies in the way of a great many long chords that all cross. One of
  1,400 by 1,400, in the middle of a square with 30,000 teeth on each side, takes 98 s.
