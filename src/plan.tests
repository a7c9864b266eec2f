import ./samples { area, bring, sheet_of }

fn to_a_quarter() -> List<Step> { [bring(:left, :edge(:right)), bring(:left, :crease(0))] }

test "a step can't use a crease that a later one makes" {
  expect Plan(sheet_of(100, 100), :width, to_a_quarter().reversed()) fails :no_such_mark
}

test "a plan has to end with a fold that's square to its axis" {
  expect Plan(sheet_of(100, 100), :width, []) fails :nothing_pressed
  expect Plan(sheet_of(100, 100), :height, to_a_quarter()) fails :no_such_fold
}

fn is_creased_on(sheet: Sheet) -> Bool {
  plan = Plan(sheet, :width, to_a_quarter()).finished(Finish { full_crease: true })
  plan.paper.creases[1].is_full()
}

test "a full crease may run along one area, but not through it or between two" {
  (left, right) = (area(10, 40, 25, 60), area(25, 50, 60, 70))
  expect is_creased_on(sheet_of(100, 100, [each(left, right)]))

  blocked = each(sheet_of(100, 100, [left, right]), sheet_of(100, 100, [area(24, 99, 26, 100)]))
  expect not is_creased_on(blocked)
}
