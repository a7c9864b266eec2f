import ./samples { area, at }

type Tick = Int where 0 <= it <= 4
data Corners { left: Tick, bottom: Tick, right: Tick, top: Tick }

// The areas' sides are at even numbers, so each cell between them has an odd point in its middle.
test "a seam protects no paper that the areas don't" (drawn: [Corners; 12]) {
  areas = drawn
    .map(c => area(2 * c.left, 2 * c.bottom, 2 * c.right, 2 * c.top))
    .filter(rect => not rect.is_empty())
  for seam in seams(areas) {
    for x in 1..8 by 2 {
      for y in 1..8 by 2 {
        expect not seam.has(at(x, y)) or areas.any(rect => rect.has(at(x, y)))
      }
    }
  }
}

test "each area is joined to the neighbor that runs furthest along it" {
  areas = [area(0, 2, 4, 9), area(4, 0, 8, 5), area(4, 1, 6, 7), area(4, 0, 5, 3)]
  expect seams(areas) == [area(0, 2, 6, 7)]
}
