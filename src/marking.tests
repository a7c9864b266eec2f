import ./guides { guides }
import ./samples { area, bring, sheet_of }

// These lie at 1/2 up, and at 1/2, 1/4 and 1/8 across.
fn halvings() -> List<Step> {
  [
    bring(:bottom, :edge(:top)),
    bring(:left, :edge(:right)),
    bring(:left, :crease(1)),
    bring(:left, :crease(2)),
  ]
}

test "each division names the step that lies on it, and the other steps are guides" {
  marking = Marking(sheet_of(100, 100), :width, 4, halvings())
  expect marking.divisions == [
    Division { share: Ratio(1, 4), step: 2 },
    Division { share: Ratio(1, 2), step: 1 },
    Division { share: Ratio(3, 4), step: none },
  ]

  expect guides(marking.paper, marking.marks()) == [0, 3] and not marking.is_complete()
}

test "only a step that's square to the axis marks a division" {
  marking = Marking(sheet_of(100, 100), :height, 2, halvings())
  expect guides(marking.paper, marking.marks()) == [1, 2, 3] and marking.is_complete()
}

test "a division is creased in full if that stays clean, and a guide never is" {
  sheet = sheet_of(100, 100, [area(20, 70, 30, 80)])
  marking = Marking(sheet, :width, 4, halvings()).finished(Finish { full_crease: true })
  expect marking.paper.creases.map(crease => crease.is_full()) == [false, true, false, false]
}

test "a marking is refused if one of its steps is" {
  expect Marking(sheet_of(100, 100), :width, 4, halvings().reversed()) fails :no_such_mark
}
