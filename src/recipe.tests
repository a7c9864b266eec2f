import ./samples { area, at, sheet_of }

// The ends are in quarters of the sheet.
fn chord(x: Int, y: Int, to_x: Int, to_y: Int) -> Chord {
  Chord {
    start: Point { x: Ratio(x, 4), y: Ratio(y, 4) },
    end: Point { x: Ratio(to_x, 4), y: Ratio(to_y, 4) },
  }
}

fn outcome(recipe: Recipe, axis: Axis = :width) -> (Ratio, Int) {
  plan = recipe.plan(sheet_of(210, 297), axis)
  (plan.share, plan.fold_count())
}

fn presses(plan: Plan) -> List<List<Press>> {
  plan.paper.creases.map(crease => crease.step.presses)
}

test "halving takes one fold for each power of two" {
  share = Ratio(2 * each(0..16) + 1, 32)
  expect outcome(:halving(share), each(Axis.all)) == (share, 5)
}

test "crossing diagonals give sevenths on both axes" {
  (first, second) = (chord(0, 0, 4, 3), chord(0, 4, 4, 0))
  expect outcome(:crossing(first, second, [])) == (Ratio(4, 7), 5)
  expect outcome(:crossing(first, second, []), :height) == (Ratio(3, 7), 5)
  expect outcome(:crossing(first, second, [:left])) == (Ratio(2, 7), 5)
  expect outcome(:crossing(first, second, [:left, :right])) == (Ratio(9, 14), 6)
}

test "a line that halving makes can be crossed, and shares its folds with the diagonal" {
  expect outcome(:crossing(chord(0, 2, 4, 2), chord(0, 0, 4, 3), [])) == (Ratio(2, 3), 4)
}

test "one fold can be pinched at both edges" {
  plan = Recipe.crossing(chord(0, 2, 4, 0), chord(0, 0, 4, 2), []).plan(sheet_of(100, 100), :height)
  expect (plan.share, plan.fold_count()) == (Ratio(1, 4), 4)
  expect presses(plan)[0] == [:pinch(:edge(:right)), :pinch(:edge(:left))]
}

test "a pinch moves to the other edge, or between two areas, to stay clean" {
  (low, high) = (area(40, 0, 60, 30), area(40, 50, 60, 100))
  half = Recipe.halving(Ratio(1, 2))
  expect presses(half.plan(sheet_of(100, 100), :width)) == [[:pinch(:edge(:bottom))]]
  expect presses(half.plan(sheet_of(100, 100, [low]), :width)) == [[:pinch(:edge(:top))]]
  expect presses(half.plan(sheet_of(100, 100, [high, low]), :width)) == [[:by_eye(at(50, 40))]]
  expect half.plan(
    sheet_of(100, 100, [low, high, area(0, 35, 100, 45)]),
    :width,
  ) fails :enters_protected_area
}

test "a plan knows its error" {
  plan = Recipe.halving(Ratio(3, 8)).plan(sheet_of(210, 297), :width)
  expect plan.is_exact(Ratio(3, 8)) and not plan.is_exact(Ratio(3, 7))
  expect plan.error(Ratio(3, 7)) == Ratio(-3, 56)
}
