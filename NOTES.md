# Notes

## Open questions
- SPEC.md says that holes don't touch, but not what happens if they do. Such a polygon is refused,
  even if they only share a corner, since the count of rectangles would no longer be explained. So is
  one in which a hole touches the outline, or a ring touches itself.
- SPEC.md doesn't say what a coordinate is. It's a whole number here, because a chord only exists
  where two corners line up exactly.

## Rules that must always hold
1. The rectangles cover all of my polygon and nothing else, and no two of them overlap.
2. There's no way to cut my polygon into fewer rectangles, and the counts add up to their number.
3. The chosen chords never cross or share an endpoint, and no more could have been chosen.
4. If an edge is slanted, I'm told which one.
5. A plain rectangle comes back as itself.
6. A sound polygon is never refused, and I never get rectangles for one that isn't sound.

## Other rules
- Where several partitions have the fewest rectangles, vertical chords are preferred to horizontal
  ones, and the remaining inward corners are cut horizontally.
- Rectangles come back in order of their least y, and then their least x. So do chords.
- Only one problem is reported. Slanted edges are looked for first, then short rings, then edges that
  touch, and then misplaced holes. Of several slanted edges, the first is named, and the outline's
  come before the holes'.
