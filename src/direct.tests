import ./approach { approaches }
import ./samples { area, sheet_of }

type Part = Int where 1 <= it <= 100_000
type Side = Int where 3 <= it <= 3000

test "each proposal that the paper takes is exact, in as many folds as it says" (
  before: Part,
  after: Part,
  width: Side,
  height: Side,
  axis: Axis,
) {
  (sheet, target) = (sheet_of(width, height), Ratio(before, before + after))
  sketch = Sketch(sheet, axis)
  for proposal in proposals(sheet, sketch, axis, approaches(sketch, axis, target, 1)) {
    plan = proposal.recipe.plan(sheet, axis) catch _ { continue }
    expect plan.share == target and plan.fold_count() == proposal.folds
  }
}

test "no proposal ends where there's no room to pinch" {
  sheet = sheet_of(100, 100, [area(0, 99, 100, 100), area(0, 0, 1, 100)])
  sketch = Sketch(sheet, :width)
  found = proposals(sheet, sketch, :width, approaches(sketch, :width, Ratio(1, 7), 8))
  expect not found.is_empty()
  for proposal in found {
    expect proposal.recipe.plan(sheet, :width).share == Ratio(1, 7)
  }
}
