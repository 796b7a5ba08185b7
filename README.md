# rectangles

Cuts a right-angled polygon with holes into the fewest possible rectangles.
