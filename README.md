# rectangles

This Stet package cuts a right-angled shape into the fewest possible rectangles. Floor areas, masks
and merged tiles are cheaper to handle that way. You can give the shape as a polygon with holes, as
boxes, or as a mask of cells.

## Cutting a polygon

Add the package to your program with `stet add PATH/TO/THIS/FOLDER local/rectangles`. Then put this
in src/main.stet, and run it with `stet run src/main.stet`. It cuts an L-shaped room with a pillar.

```stet
import local/rectangles { Polygon, partition }

fn main() {
  room = Polygon.of(
    [(0, 0), (6, 0), (6, 2), (4, 2), (4, 4), (0, 4)],
    holes: [[(1, 1), (2, 1), (2, 2), (1, 2)]],
  )

  for tile in partition(room).rectangles {
    Console.print("({tile.min_x}, {tile.min_y}) to ({tile.max_x}, {tile.max_y})")
  }
}
```

```text
(0, 0) to (6, 1)
(0, 1) to (1, 2)
(2, 1) to (6, 2)
(0, 2) to (4, 4)
```

The outline and each hole are *rings*, which are lists of points in either direction. A ring may
repeat a point, end with its first point again, or have points partway along an edge. A coordinate
can be any 64-bit Int, so scale fractions to a unit such as millimeters first.

The answer has the `rectangles` and the chosen `chords`, each in order of least y and then least x,
and the `counts` that explain them. Every inward corner needs a cut. A *chord* is a straight cut
between two inward corners, so it does for both and saves a rectangle, unless it meets another chosen
chord. The package pairs up as many meeting chords as it can, and gives up one of each pair. It
prefers to keep vertical ones, and cuts horizontally from the corners that are left.

    chosen_chords = horizontal_chords + vertical_chords - matched_pairs
    rectangles    = inward_corners - chosen_chords - holes + 1

A longer example, demo/main.stet, draws its answer and handles a refusal.

## Cutting boxes or a mask

`partition_area` takes an *area*, which may have separate pieces, islands inside holes and parts that
meet at a corner. There are two ways to make one.

- `Area.of_boxes([(0, 0, 6, 2), (0, 0, 4, 4)], cut_outs: [(1, 1, 2, 2)])` is the room above. It has
  all that's in some box and in no cut-out. Each is (least x, least y, greatest x, greatest y), in
  any Ints. They may overlap, touch, repeat and come in any order, and one with no width or no height
  changes nothing. The cut-outs can be left out.
- `Area.of_mask(rows)` has the square from (x, y) to (x + 1, y + 1) wherever `rows[y][x]` is true. It
  takes the rows over, and only copies them if you go on to use them.

The answer is like a polygon's, with one order across the whole area. It also has the number of
`pieces`, which replaces the 1 in the equation above, and `piece_of`, which gives each rectangle's
piece. An empty area has no rectangles, and every count is 0.

Filled parts are one *piece* if they're joined along edges, and pieces are numbered from 0 in the
order of their first rectangles. Empty parts are joined by a corner too, and a *hole* is a joined
empty region that doesn't reach the outside. A point where filled parts meet only diagonally isn't an
inward corner.

## Upright cuts

Rectangles mostly come out wide and flat. For columns, pass `upright: true` to either function. Each
inward corner with no chosen chord is then cut straight up or down, to an edge or a chosen chord. The
chords, the counts and the refusals stay the same, as do the rules for order and numbering.

**You still get the fewest rectangles, so a level seam stays where they need one.** The mask `###`,
`.#.`, `###` comes back as its 3 rows, and not as 5 columns. Each such seam is a horizontal chord in
`chords`, so you can tell where they are.

## Refusals

`partition` fails with a `Problem` unless the polygon is *sound*, which means that it has none of the
first five faults below. `partition_area` fails with an `AreaProblem` for the last three. Either one
prints as a sentence, such as "edge 1 of hole 0 is slanted". Indexes count from 0, and edge `i` runs
from point `i` to the next.

| Refusal | Meaning |
|-|-|
| `:slanted_edge(edge)` | The edge at `edge.index` of `edge.ring` is neither horizontal nor vertical. |
| `:too_few_edges(ring)` | The ring, which is `:outline` or `:hole(index)`, has fewer than four edges. |
| `:edges_touch(first, second)` | A ring crosses or touches itself or another, even at one point. |
| `:hole_outside(hole)` | The hole isn't inside the outline. |
| `:hole_in_hole(inner, outer)` | One hole is inside another. |
| `:reversed_box(index)` | The box's least x or y exceeds its greatest. |
| `:reversed_cut_out(index)` | The cut-out's least x or y exceeds its greatest. |
| `:uneven_row(index)` | The row's length differs from row 0's. |

Only one fault is reported. For an area it's the first, and boxes come before cut-outs. For a polygon
it's the first slanted edge if there is one, and NOTES.md gives the order of the others.

## What's proved and what's only tested

These things are proved for every input, with and without upright cuts.

- The rectangles cover exactly the shape that you gave, with no overlap, and no partition into
  rectangles with whole-number corners has fewer. So a plain rectangle comes back as itself.
- The chosen chords are real ones that never cross or share an endpoint, and no more could have been
  chosen. They include each vertical chord that's in any largest set.
- The shape is cut along each chosen chord. Each rectangle is as wide as the edges and those chords
  allow, and as tall as that width lasts. With upright cuts, width and height swap places.
- The rectangles and the chords are in order, and the equations hold. Each count is right, apart from
  an area's `holes`, which is only tested.
- Two of an area's rectangles are in one piece just if shared edges lead from one to the other, and
  the pieces are numbered in order.
- An input is refused just if it has one of the faults above, and the right one is named.
- Any boxes or mask for the same area give the same answer. A sound polygon of that area gives the
  same rectangles and chords, and asking for upright cuts changes no chord or refusal.
- Every call comes to an end, and `partition` never panics.

These things are only tested.

- `partition_area` doesn't panic. The proofs about it cover the calls that don't. So a caller can
  prove `claim never panics` only around `partition`, and `must not panic` rules out both.
- An area's `holes` is right. It's worked out from the equation, so that's no check on it.
- With upright cuts, a level seam stays only where the fewest rectangles need it, a cut that joins
  two inward corners is always a chosen chord, and an area has as many pieces as without them.
- Refusals print as they should.
- Large inputs are cut in good time, and masks with few corners need little memory.

The tests also compare the answers with a plain model and an exhaustive search, on every polygon and
mask of a 4 by 4 grid and on random ones of an 8 by 8 grid. `stet test --scripts` runs them all.

`stet prove` proves the claims, which are in rectangles.stet and proved.stet. Their words are defined
in src/terms.stet, where `is_answer` says what a right answer is, and a point is inside a ring if a
ray from it crosses the ring an odd number of times. The proofs suppose that memory and time don't
run out, and that Stet's library works as it says.

## Speed

For n corners, a call takes O(n^1.5 log² n) time at worst and O(n log n) memory, however many chords
cross. Finding the corners of b boxes and cut-outs takes O((b + n) log b) time and O(b + n) memory,
however large the coordinates are. Beyond the mask itself, a mask's memory goes by its corners, even
if no two neighboring rows are alike. These bounds aren't proved.

The times below are single runs, and upright cuts take about as long. To repeat one, run
`stet build bench/main.stet -o tmp/bench`, and then `tmp/bench NAME` or `tmp/bench NAME upright`. All
the names are in bench/inputs.stet, which is where a new input belongs.

| Name | Input | Time | Peak |
|-|-|-:|-:|
| `gear` | A toothed square with a million corners, whose long chords all cross | 0.6 s | 300 MB |
| `sheet` | A polygon with a shifted lattice of holes, and a million corners | 2 s | 260 MB |
| `sieve-5` | A polygon with thinly scattered holes, and a million corners | 12 s | 320 MB |
| `separate` | 100,000 separate boxes that share no coordinate | 1 s | 70 MB |
| `stripes` | A 2,000 by 2,000 mask of vertical stripes | 0.01 s | 5 MB |
| `eighths` | That size, and empty where x + 3y is a multiple of 8 | 7 s | 460 MB |
| `dithered` | That size, and evenly dithered with 10% empty | 10 s | 390 MB |
| `photo` | A 3,840 by 2,160 mask with a random 5% empty | 10 s | 410 MB |

**Two patterns are still slow.**

- An evenly dithered gray with 20% empty takes 50 to 65 s at 3,840 by 2,160, where it has over six
  million corners. Its name is `dithered-photo`.
- A shifted lattice is slow if it lies in the way of a great many long chords that all cross. One of
  1,400 by 1,400, in the middle of a square with 30,000 teeth on each side, takes 60 to 100 s. Its
  name is `perforated-gear`.
