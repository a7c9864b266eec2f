import ./paper { Step }
import ./plan { Plan }
import ./samples { area, at, sheet_of }

test "a gap that's too narrow for a pinch by eye can still be marked" {
  sheet = sheet_of(100, 100, [area(40, 0, 60, 48), area(40, 52, 60, 100)])
  steps = [
    Step { fold: :edge_to_line(:bottom, :edge(:top)), presses: [:by_eye(at(50, 50))] },
    Step { fold: :edge_to_line(:left, :edge(:right)), presses: [:pinch(:crease(0))] },
  ]

  expect Plan(sheet, :width, steps).share == Ratio(1, 2)
  expect place_pinch(sheet, :width, Ratio(1, 2)) is none
  expect fits_usual_pinch(sheet, :width, Ratio(1, 2))
}
