# Reviews

## 2027-01-08, at 4d4b947
**No bug found.** The package was called from a separate program, with and without upright cuts.

- 20,000 random areas of up to 60 by 60 cells: speckles, lattices, nested islands and overlapping
  boxes. Each was given as a mask, as boxes less cut-outs, and as its own answer, and about half as
  polygons too. All but the masks were moved or stretched, often to Int's limits. Every rectangle,
  chord, count and piece matched an independent model, including the holes, which it flood-fills.
  Nothing panicked.
- 100,000 random polygons, most of them unsound. Each was accepted or refused as a model that walks
  the rings said it should be.
- About 55 large inputs, such as diagonal bands, discs, fractals, gratings, very thin masks and a
  million copies of one box. Only the speckled masks below took over 15 s. Where both were timed,
  upright calls took about as long as ordinary ones.
- README.md's three examples print what it shows. A caller that passes or stores the functions by
  name builds and gets the same answers before and after upright cuts were added.

### For the owner to decide
README.md allows each of these, so they aren't counted as bugs.

1. **An upright wall with two windows at the same height still has level seams.** Box (0,0,10,6) with
   cut-outs (2,2,4,4), (6,2,8,4) and `upright: true` gives (0,0,2,6), (2,0,8,2), (8,0,10,6), (4,2,6,4),
   (2,4,8,6). So the strip between the windows is cut across twice, and two rectangles are 6 wide and
   2 high. Vertical cuts alone would take 7 rectangles, with no such seam. This is the open question
   in NOTES.md, but it's met on an ordinary wall, which is what the ticket wants upright cuts for.
2. **A speckled mask of a photo's size takes minutes.** With a random 5% empty, 1,000 by 1,000 took
   7 s, 1,920 by 1,080 took 21 s, 2,000 by 2,000 took 58 s, and 3,840 by 2,160 took 180 s. These are
   single runs on a busy machine. The speed on scattered holes was accepted for polygons, but masks
   make such input easy to come by, and README.md times none above 1,000 by 1,000.
3. **A mask's memory goes by its runs of filled cells, however simple its shape.** A 2,000 by 2,000
   mask of vertical stripes, each one cell wide, gives 1,000 rectangles, and its caller peaked at
   500 MB.
