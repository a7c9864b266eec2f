import ./exact { find_exact }
import ./guides { guides }
import ./paper { Fold }
import ./ratio { Ratio }
import ./samples { a4_with_margin, area, sheet_of }

fn steps_of(marking: Marking) -> List<Size?> { marking.divisions.map(division => division.step) }

fn opposite_pinches(marking: Marking) -> List<Ratio> {
  marking.divisions
    .filter(
      division => division.step is some(step) and marking.paper.creases[step].step.presses.size > 1
    )
    .map(division => division.share)
}

fn fold_at(marking: Marking, step: Size) -> Fold { marking.paper.creases[step].step.fold }

test "halving alone takes one fold for each division" {
  parts = each(2, 4, 8, 16, 32, 64)
  marking = divide(sheet_of(210, 297), each(Axis.all), parts)
  expect marking.is_complete() and marking.paper.creases.size == parts - 1
}

test "the lowest division comes next, by an edge if one will do" {
  marking = divide(sheet_of(160, 100), :width, 16)
  expect steps_of(marking)[..8] == [3, 2, 4, 1, 5, 6, 7, 0]
  expect fold_at(marking, 4) == :pinch_to_pinch(2, 1, :bottom)

  // 5/16 lies midway between 1/8 and 1/2, so it doesn't wait for 3/8.
  expect fold_at(marking, 5) == :pinch_to_pinch(2, 0, :bottom)
  expect fold_at(marking, 8) == :edge_to_line(:right, :crease(2))
}

test "a division isn't pinched at both edges if that saves nothing" {
  marking = divide(sheet_of(160, 100, [area(35, 0, 45, 30)]), :width, 8)
  expect steps_of(marking) == [2, 1, 4, 0, 3, 5, 6]
  expect fold_at(marking, 4) == :pinch_to_pinch(2, 3, :bottom)
  expect opposite_pinches(marking) == []
}

// 1/4 has room only at the top, and nothing to the right of 1/2 has any.
test "a division is pinched at both edges if a later one needs it" {
  marking = divide(sheet_of(160, 100, [area(35, 0, 45, 30), area(90, 0, 160, 100)]), :width, 8)
  expect steps_of(marking) == [2, 1, 3, 0, none, none, none]
  expect fold_at(marking, 3) == :pinch_to_pinch(1, 0, :top)
  expect opposite_pinches(marking) == [Ratio(1, 2)]
}

test "a division isn't pinched at both edges if another crossing does without that" {
  marking = divide(a4_with_margin(), :width, 18)
  expect marking.is_complete() and marking.paper.creases.size <= 22
  expect opposite_pinches(marking) == []
}

test "doing without a pinch at the opposite edge can save a fold" {
  areas = [area(35, 0, 143, 20), area(65, 0, 136, 200), area(127, 0, 138, 180)]
  marking = divide(sheet_of(320, 200, areas, reach: 5), :width, 22)
  expect steps_of(marking).count(step => step is not none) == 15
  expect marking.paper.creases.size <= 23 and opposite_pinches(marking) == []
}

test "a division with no room is left out" {
  expect steps_of(divide(sheet_of(400, 120, [area(280, 0, 320, 120)]), :width, 4)) == [1, 0, none]
}

test "sevenths of A4 take at most 13 folds, and thirteenths 19" {
  (parts, most) = each((7, 13), (13, 19))
  marking = divide(a4_with_margin(), :width, parts)
  expect marking.is_complete() and marking.paper.creases.size <= most
  expect opposite_pinches(marking) == []
}

test "divisions that need no guides come before any guide" {
  marking = divide(sheet_of(210, 297), :width, 12)
  expect [5, 2, 8].map(index => marking.divisions[index].step) == [0, 1, 2]
  expect marking.is_complete() and guides(marking.paper, marking.marks()).size <= 3
}

// 2/7 and 6/7 have no room at the bottom, where the others are usually pinched.
test "one crossing is enough if the divisions can all be pinched at the top" {
  sheet = sheet_of(140, 100, [area(35, 0, 45, 5), area(115, 0, 125, 5)])
  marking = divide(sheet, :width, 7)
  runs = shares(7).filter_map(share => find_exact(sheet, :width, share)?.fold_count())
  shortest = runs.min() else panic("the sheet is nearly bare")
  expect marking.is_complete() and marking.paper.creases.size <= shortest + 5
}

// Only pinches by eye fit, so no two can be brought together, and 1/7 doesn't lead to 3/7.
test "a second run is followed if the first doesn't lead to every division" {
  sheet = sheet_of(140, 100, [area(15, 0, 125, 5), area(15, 95, 125, 100)])
  marking = divide(sheet, :width, 7)
  expect marking.is_complete()
  expect marking.paper.creases.count(
    crease => crease.step.fold is :edge_to_landmark(_, _) | :square_to(_, _)
  ) == 2

  // The second run makes no guide that the first has made.
  expect Set.of(marking.paper.creases.map(crease => crease.line)).size == marking.paper.creases.size
}

// There's room only along the left half of the bottom edge. Runs of their own mark just 1/2, 1/4,
// 1/8, 1/16 and 1/32, in 15 folds together.
test "it marks divisions that no run can, in one fold each" {
  sheet = sheet_of(320, 100, [area(0, 2, 320, 100), area(165, 0, 320, 2)])
  (parts, folds) = each((16, 8), (32, 16), (64, 33))  // 33/64 runs along the border at 165.
  marking = divide(sheet, :width, parts)
  expect marking.paper.creases.size == folds and guides(marking.paper, marking.marks()) == []
  for division in marking.divisions {
    expect division.step is not none or find_exact(sheet, :width, division.share) is none
  }
}
