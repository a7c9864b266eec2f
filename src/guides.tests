import ./samples { bring, sheet_of }

// These lie at 1/2 up, and at 40, 20, 60 and 30 across a sheet that's 80 wide.
fn folded(reach: Int) -> Paper {
  var paper = Paper(sheet_of(80, 80, reach: reach))
  paper.fold(bring(:bottom, :edge(:top)))
  paper.fold(bring(:left, :edge(:right)))
  paper.fold(bring(:left, :crease(1)))
  paper.fold(bring(:right, :crease(1)))
  paper.fold(bring(:left, :crease(3)))
  paper
}

test "a guide is warned of once, by its nearest mark, or the lower on a tie" {
  expect warnings(folded(70), :width, [2, 3]) == [
    Warning { guide: 1, mark: 2, offset: Ratio(20) },
    Warning { guide: 4, mark: 2, offset: Ratio(10) },
  ]

  expect warnings(folded(70), :width, [2, 1, 3]).map(warning => warning.guide) == [4]
  expect warnings(folded(70), :width, [2, 4])[0] == Warning { guide: 1, mark: 4, offset: Ratio(10) }
}

test "a guide that's just half a pinch from a mark isn't warned of" {
  expect warnings(folded(20), :width, [1]) == []
  expect warnings(folded(21), :width, [1]) == [Warning { guide: 4, mark: 1, offset: Ratio(-10) }]
}
