# Notes

## Open questions
None.

## Rules that must always hold
An *area* is given as boxes less cut-outs, or as a mask. The rules hold whether or not I ask for
*upright* cuts.

1. The rectangles cover all of my polygon or area and nothing else, and no two of them overlap.
2. There's no way to cut it into fewer rectangles, and the counts add up to their number.
3. The chosen chords never cross or share an endpoint, and no more could have been chosen.
4. If an edge is slanted, I'm told which one.
5. A plain rectangle comes back as itself.
6. A sound polygon is never refused, and I never get rectangles for one that isn't sound.
7. The counts and the pieces are the area's own.
8. The answer depends on the area alone, and on whether I ask for upright cuts. Any boxes or mask for
   the same area give the same answer, and a sound polygon of that area gives the same rectangles,
   chords and counts.
9. An area is refused only for a box or a cut-out whose least x or y exceeds its greatest, or for a
   row whose length differs from row 0's.

## Other rules
- Coordinates are whole numbers of 64 bits, for boxes as for polygons.
- A polygon whose rings touch themselves or each other is refused, even if they only share a corner.
- Where several partitions have the fewest rectangles, vertical chords are preferred to horizontal
  ones. The remaining inward corners are cut horizontally, or vertically if I ask for upright cuts.
- Rectangles come back in order of their least y, and then their least x, across all of an area's
  pieces. So do chords.
- Only one problem is reported. Slanted edges are looked for first, then short rings, then edges that
  touch, and then misplaced holes. Of several slanted edges, the first is named, and the outline's
  come before the holes'. For an area it's the first bad box, or else the first bad cut-out or row.
- A box that's reversed one way is refused even if it has no width or height the other way.
- Filled parts are one piece if they're joined along edges, and empty parts are joined by corners
  too. A point where filled parts meet only diagonally isn't an inward corner.
- Beyond the mask itself, a mask's memory goes by the area's corners, even if no two neighboring rows
  are alike.
- At 2,000 by 2,000, a lattice of holes should take under 20 s, whatever its shift and spacing. A
  dithered or speckled mask of a photo's size should take under a minute.
- For boxes, time and memory go by their number and the area's corners, never by the coordinates.
