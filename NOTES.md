# Notes

## Open questions
None.

## Rules that must always hold
An *area* is given as boxes less cut-outs, or as a mask. The rules hold whether or not I ask for
*upright* cuts.

1. The rectangles cover all of my polygon or area and nothing else, and no two of them overlap.
2. There's no way to cut it into fewer rectangles, so a plain rectangle comes back as itself.
3. The chosen chords never cross or share an endpoint, and no more could have been chosen.
4. The counts, and an area's pieces, are my shape's own. They add up to the number of rectangles.
5. The answer depends on the area alone, and on whether I ask for upright cuts. Any boxes or mask for
   the same area give the same answer, and a sound polygon of that area gives the same rectangles,
   chords and counts.
6. A polygon is refused just if it isn't sound. If an edge is slanted, I'm told which one.
7. An area is refused only for a box or a cut-out whose least x or y exceeds its greatest, or for a
   row whose length differs from row 0's.

## Other rules
- Of a polygon's problems, slanted edges are looked for first, then short rings, then edges that
  touch, and then misplaced holes. The outline's slanted edges come before the holes'.
- A box that's reversed one way is refused even if it has no width or height the other way.
- At 2,000 by 2,000, a lattice of holes should take under 20 s, whatever its shift and spacing. A
  dithered or speckled mask of a photo's size should take under a minute.
