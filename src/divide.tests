import ./paper { Fold }
import ./ratio { Ratio }
import ./samples { area, sheet_of }

fn steps_of(marking: Marking) -> List<Size?> { marking.divisions.map(division => division.step) }

fn pinched_twice(marking: Marking) -> List<Ratio> {
  marking.divisions
    .filter(
      division => division.step is some(step) and marking.paper.creases[step].step.presses.size > 1
    )
    .map(division => division.share)
}

fn fold_at(marking: Marking, step: Size) -> Fold { marking.paper.creases[step].step.fold }

test "halving alone takes one fold for each division" {
  parts = each(2, 4, 8, 16, 32, 64)
  marking = divide(sheet_of(210, 297), each(Axis.all), parts)
  expect marking.is_complete() and marking.paper.creases.size == parts - 1
}

test "the lowest division comes next, by an edge if one will do" {
  marking = divide(sheet_of(160, 100), :width, 16)
  expect steps_of(marking)[..8] == [3, 2, 4, 1, 5, 6, 7, 0]
  expect fold_at(marking, 4) == :pinch_to_pinch(2, 1, :bottom)

  // 5/16 lies midway between 1/8 and 1/2, so it doesn't wait for 3/8.
  expect fold_at(marking, 5) == :pinch_to_pinch(2, 0, :bottom)
  expect fold_at(marking, 8) == :edge_to_line(:right, :crease(2))
}

test "a division isn't pinched at both edges if that saves nothing" {
  marking = divide(sheet_of(160, 100, [area(35, 0, 45, 30)]), :width, 8)
  expect steps_of(marking) == [2, 1, 4, 0, 3, 5, 6]
  expect fold_at(marking, 4) == :pinch_to_pinch(2, 3, :bottom)
  expect pinched_twice(marking) == []
}

// 1/4 has room only at the top, and nothing to the right of 1/2 has any.
test "a division is pinched at both edges if a later one needs it" {
  marking = divide(sheet_of(160, 100, [area(35, 0, 45, 30), area(90, 0, 160, 100)]), :width, 8)
  expect steps_of(marking) == [2, 1, 3, 0, none, none, none]
  expect fold_at(marking, 3) == :pinch_to_pinch(1, 0, :top)
  expect pinched_twice(marking) == [Ratio(1, 2)]
}

test "a division with no room is left out" {
  expect steps_of(divide(sheet_of(400, 120, [area(280, 0, 320, 120)]), :width, 4)) == [1, 0, none]
}
