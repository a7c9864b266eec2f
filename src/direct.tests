import ./approach { approaches }
import ./samples { sheet_of }

type Part = Int where 1 <= it <= 100_000
type Side = Int where 3 <= it <= 3000

test "each proposal that the paper takes is exact, in as many folds as it says" (
  before: Part,
  after: Part,
  width: Side,
  height: Side,
  axis: Axis,
) {
  (sheet, target) = (sheet_of(width, height), Ratio(before, before + after))
  sketch = Sketch(sheet, axis)
  for proposal in proposals(sheet, sketch, axis, approaches(sketch, axis, target, 1)) {
    plan = proposal.recipe.plan(sheet, axis) catch _ { continue }
    expect plan.share == target and plan.fold_count() == proposal.folds
  }
}
