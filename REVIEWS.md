# Reviews

## 2027-01-08, at 4d4b947
**No bug found.** The package was called from a separate program, with and without upright cuts.

- 20,000 random areas of up to 60 by 60 cells: speckles, lattices, nested islands and overlapping
  boxes. Each was given as a mask, as boxes less cut-outs, and as its own answer, and about half as
  polygons too. All but the masks were moved or stretched, often to Int's limits. Every rectangle,
  chord, count and piece matched an independent model, including the holes, which it flood-fills.
  Nothing panicked.
- 100,000 random polygons, most of them unsound. Each was accepted or refused as a model that walks
  the rings said it should be.
- About 55 large inputs, such as diagonal bands, discs, fractals, gratings, very thin masks and a
  million copies of one box. Only the speckled masks below took over 15 s. Where both were timed,
  upright calls took about as long as ordinary ones.
- README.md's three examples print what it shows. A caller that passes or stores the functions by
  name builds and gets the same answers before and after upright cuts were added.

### For the owner to decide
README.md allows each of these, so they aren't counted as bugs.

1. **An upright wall with two windows at the same height still has level seams.** Box (0,0,10,6) with
   cut-outs (2,2,4,4), (6,2,8,4) and `upright: true` gives (0,0,2,6), (2,0,8,2), (8,0,10,6), (4,2,6,4),
   (2,4,8,6). So the strip between the windows is cut across twice, and two rectangles are 6 wide and
   2 high. Vertical cuts alone would take 7 rectangles, with no such seam. This is the open question
   in NOTES.md, but it's met on an ordinary wall, which is what the ticket wants upright cuts for.
2. **A speckled mask of a photo's size takes minutes.** With a random 5% empty, 1,000 by 1,000 took
   7 s, 1,920 by 1,080 took 21 s, 2,000 by 2,000 took 58 s, and 3,840 by 2,160 took 180 s. These are
   single runs on a busy machine. The speed on scattered holes was accepted for polygons, but masks
   make such input easy to come by, and README.md times none above 1,000 by 1,000.
3. **A mask's memory goes by its runs of filled cells, however simple its shape.** A 2,000 by 2,000
   mask of vertical stripes, each one cell wide, gives 1,000 rectangles, and its caller peaked at
   500 MB.

## 2027-01-08, a second review, at 1a5d737
**One bug, which is of speed. No wrong answer or panic was found.** The review above checked answers
up to 60 by 60 cells, so this one looked at large inputs, and at what a caller sees.

### Bug: a regular lattice of holes takes minutes if its rows are shifted
**Input.** A 2,000 by 2,000 mask in which every eighth cell is empty, and each row is shifted by 3,
as in a satin weave or a perforated sheet:

    rows = List.filled_by(2000, y => List.filled_by(2000, x => (x + 3 * y) % 8 != 0))
    cut = partition_area(Area.of_mask(rows))

**The right answer** is 501,500 rectangles, in seconds. An unshifted lattice of that size with as many
holes, empty where `x % 4 == 1 and y % 2 == 1`, takes 2.1 s. This review's plain model, in C++ on one
core, gave the very same answer for the shifted one in 1.8 s.

**What it did.** It gave that answer after 165 s, and after 171 s in a release, on an idle machine.

- The same mask takes 1.7 s at 500 by 500, and 17 s at 1,000 by 1,000, with or without upright cuts.
- Polygons are slow too. The square from (0,0) to (1416,1416), with a hole at each such cell that's
  clear of its edge, has a million corners and takes 36 s. README.md gives 1.6 s for "a full lattice
  of holes" of that size.
- It depends on the shift. At 1,000 by 1,000, `(x + 3 * y) % 11` takes 17 s and `(x + 5 * y) % 13` takes
  10 s, but `(x + 3 * y) % 10` takes 0.7 s.

These times don't contradict README.md's worst-case bound. They count as a bug because the speed that
the owner accepted was on scattered holes, and README.md shows a full lattice as a fast case.

### What else was tried
- 41 masks of a million cells, such as dithered grays, halftones, lattices, mazes and text, with and
  without upright cuts. Each was also given as shuffled and repeated boxes or cut-outs, mostly stretched
  to Int's limits. Every rectangle, chord, count and piece matched the model, including the holes.
- Three polygons with up to 85,000 holes, whose rings ran either way and had repeated and extra points.
  They matched it too. Each of the five problems was rightly named in one hole among 100,000.
- About 100 large areas were timed, among them mirror images and hard pieces beside easy ones. Upright
  calls took about as long as ordinary ones. The polygon benchmark from before areas were added still
  builds, and gives the same counts about as fast.
- A caller was made with `stet add` and shipped with `stet release`. It proved `claim never panics`
  around `partition`, printed all eight refusals rightly, and got the same answers from 64 tasks as from
  one call at a time.

### For the owner to decide
The three points above still stand. On the second, an evenly dithered gray is slower than the random
speckles timed there: a 2,000 by 2,000 mask with 10% empty by Floyd-Steinberg took 199 s on a busy
machine, where the model took 14 s. Those holes are scattered, so it isn't counted as a bug.
