import ./geometry { Rect }
import ./samples { area, sheet_of }

fn shares(target: Ratio, areas: [Rect] = [], enough: Int = 9) -> Text {
  found = approaches(Sketch(sheet_of(70, 70, areas), :width), :width, target, enough)
  found.map(approach => "{approach.share}").join(" ")
}

test "the way back ends when it repeats, reaches an edge or is long enough" {
  expect shares(Ratio(1, 7)) == "1/7 2/7 4/7"
  expect shares(Ratio(3, 8)) == "3/8 3/4 1/2"
  expect shares(Ratio(1, 13), enough: 2) == "1/13 2/13 4/13 8/13"
  expect shares(Ratio(5, 12), enough: 1) == "5/12 5/6 2/3"
}

test "a mark that has no room for a straight fold can only be the crossing" {
  expect shares(Ratio(1, 7), [area(19, 0, 21, 70)]) == "1/7 2/7"
  expect shares(Ratio(2, 7), [area(19, 0, 21, 70)]) == ""
}

test "a target on the border that two panels share isn't searched for" {
  expect shares(Ratio(2, 7), [area(19, 0, 20, 70), area(20, 0, 21, 70)]) == ""
}

test "the moves lead to the target" {
  target = Ratio(each(1..26), 26)
  for approach in approaches(Sketch(sheet_of(70, 70), :height), :height, target, 9) {
    var share = approach.share
    for edge in approach.moves { share = share.midway_to(Ratio(Int(edge == :top))) }
    expect share == target
  }
}
