import ./paper { Step, Trace }
import ./samples { sheet_of }
import ./sheet { Edge }

// These lie at 1/2 up, and at 40, 20, 60 and 30 across a sheet that's 80 wide.
fn folded(reach: Int) -> Paper {
  var paper = Paper(sheet_of(80, 80, reach: reach))
  folds: List<(Edge, Trace)> = [
    (:bottom, :edge(:top)),
    (:left, :edge(:right)),
    (:left, :crease(1)),
    (:right, :crease(1)),
    (:left, :crease(3)),
  ]
  for (edge, trace) in folds {
    paper.fold(Step {
      fold: :edge_to_line(edge, trace),
      presses: [:pinch(:edge(Edge.usual_end(edge.axis)))],
    })
  }

  paper
}

test "a guide is warned of once, by its nearest mark, or the lower on a tie" {
  expect warnings(folded(70), :width, [2, 3]) == [
    Warning { guide: 1, mark: 2, offset: Ratio(20) },
    Warning { guide: 4, mark: 2, offset: Ratio(10) },
  ]

  expect warnings(folded(70), :width, [2, 1, 3]).map(warning => warning.guide) == [4]
  expect warnings(folded(70), :width, [2, 4])[0] == Warning { guide: 1, mark: 4, offset: Ratio(10) }
}

test "a guide that's just half a pinch from a mark isn't warned of" {
  expect warnings(folded(20), :width, [1]) == []
  expect warnings(folded(21), :width, [1]) == [Warning { guide: 4, mark: 1, offset: Ratio(-10) }]
}
