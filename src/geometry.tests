import ./samples { area, at }

fn line(x: Int, y: Int, to_x: Int, to_y: Int) -> Line {
  Line.through(at(x, y), at(to_x, to_y)) else panic("the points differ")
}

test "two diagonals cross at an exact fraction" {
  expect line(0, 0, 4, 3).crossing(line(0, 4, 4, 0)) == Point { x: Ratio(16, 7), y: Ratio(12, 7) }
}

test "parallel lines have no crossing, and one point makes no line" {
  expect line(0, 0, 2, 1).crossing(line(0, 1, 4, 3)) is none
  expect Line.through(at(1, 2), at(1, 2)) is none
}

test "only a line that's square to an axis has a position on it" {
  expect line(3, 0, 3, 5).position(:width) == Ratio(3)
  expect line(3, 0, 3, 5).position(:height) is none
  expect line(0, 0, 3, 5).position(each(Axis.all)) is none
}

test "steepness is the squared sine of the smaller angle" {
  flat = line(0, 0, 1, 0)
  expect flat.steepness(line(0, 0, 0, 1)) == Ratio(1)
  expect flat.steepness(line(0, 0, each(-1, 1), 1)) == Ratio(1, 2)
  expect flat.steepness(line(0, 0, 4, 3)) == Ratio(9, 25)
  expect flat.steepness(line(5, 1, 0, 1)) == Ratio(0)
}

test "a line that only touches a rectangle doesn't cut it" {
  square = area(1, 1, 3, 3)
  expect line(0, 0, 1, 1).cuts(square)
    and line(0, 3, 3, 0).cuts(square)
    and line(2, 0, 2, 1).cuts(square)
  expect not line(0, 2, 2, 0).cuts(square)
  expect not line(3, 0, 3, 1).cuts(square)
}

test "only the part of a line that's inside its extent counts" {
  diagonal = line(0, 0, 1, 1)
  expect not diagonal.enters(Rect.around(at(2, 2), Ratio(1)), area(3, 3, 5, 5))
  expect diagonal.enters(Rect.around(at(2, 2), Ratio(101, 100)), area(3, 3, 5, 5))
  expect not diagonal.enters(Rect.around(at(2, 2), Ratio(2)), area(3, 0, 5, 3))
}
