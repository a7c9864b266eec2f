import ./samples { area, at, sheet_of }

fn corner(side: Edge, end: Edge) -> Landmark { Landmark { first: :edge(side), second: :edge(end) } }

fn mark(index: Size, edge: Edge) -> Landmark {
  Landmark { first: :crease(index), second: :edge(edge) }
}

const crossing = Landmark { first: :crease(1), second: :crease(2) }

fn half_height() -> Step {
  Step { fold: :edge_to_line(:bottom, :edge(:top)), presses: [:pinch(:edge(:right))] }
}

// On a sheet of 120 by 120, the diagonals cross at (80, 40), at 71.6 degrees.
fn with_two_diagonals(sheet: Sheet, first_pinch: Point = at(80, 40)) -> Paper {
  var paper = Paper(sheet)
  paper.fold(half_height())
  paper.fold(Step {
    fold: :through(corner(:left, :bottom), mark(0, :right)),
    presses: [:by_eye(first_pinch)],
  })

  paper.fold(Step {
    fold: :through(corner(:left, :top), corner(:right, :bottom)),
    presses: [:by_eye(at(80, 40))],
  })

  paper
}

fn at_bottom(fold: Fold) -> Step { Step { fold, presses: [:pinch(:edge(:bottom))] } }

test "a crossing can be carried to an edge, or halved toward one" {
  var paper = with_two_diagonals(sheet_of(120, 120))
  expect paper.locate(crossing) == at(80, 40)

  paper.fold(at_bottom(:square_to(:width, crossing)))
  paper.fold(at_bottom(:edge_to_landmark(:right, crossing)))
  paper.fold(at_bottom(:edge_to_line(:left, :crease(4))))
  expect [3, 4, 5].map(index => paper.creases[index].line.position(:width))
    == [Ratio(80), Ratio(100), Ratio(50)]
}

test "a fold can't use a crease that hasn't been made" {
  var paper = Paper(sheet_of(120, 120))
  expect paper.fold(at_bottom(:edge_to_line(:left, :crease(0)))) fails :no_such_mark
  expect paper.fold(at_bottom(:square_to(:width, mark(0, :top)))) fails :no_such_mark
}

test "a pinch or a landmark needs two lines that exist and cross" {
  var paper = Paper(sheet_of(120, 120, degrees: 0))
  guide = each(Trace.crease(0), Trace.edge(:top))
  expect paper.fold(Step { ..half_height(), presses: [:pinch(guide)] }) fails :no_such_mark
  expect paper.locate(Landmark { first: :edge(:top), second: guide }) fails :no_such_mark
}

test "a fold can't use a part of an earlier fold that wasn't pressed" {
  var paper = with_two_diagonals(sheet_of(120, 120), first_pinch: at(20, 10))
  expect paper.locate(mark(0, :right)) == at(120, 60)
  expect paper.locate(mark(0, :left)) fails :no_such_mark
  expect paper.fold(at_bottom(:square_to(:width, crossing))) fails :no_such_mark

  across_first = Step { fold: :edge_to_line(:left, :edge(:right)), presses: [:pinch(:crease(1))] }
  expect paper.fold(across_first) fails :no_such_mark
}

test "a crossing that's shallower than the limit isn't a landmark" {
  expect with_two_diagonals(sheet_of(120, 120, degrees: 71)).locate(crossing) == at(80, 40)

  var paper = with_two_diagonals(sheet_of(120, 120, degrees: 72))
  expect paper.fold(at_bottom(:square_to(:width, crossing))) fails :too_shallow
}

test "a pinch can't enter a protected area, and one by eye needs more room" {
  expect with_two_diagonals(sheet_of(120, 120, [area(86, 30, 100, 50)])).creases.size == 3
  expect with_two_diagonals(sheet_of(120, 120, [
    area(each(83, 84, 85), 30, 100, 50),
  ])) fails :enters_protected_area

  var paper = Paper(sheet_of(120, 120, [area(10, 10, 119, 110)]))
  expect paper.fold(half_height()) fails :enters_protected_area
  expect paper.creases.is_empty()
}

test "a straight pinch by eye keeps three lengths from an area, but may run off the sheet" {
  step = Step { ..half_height(), presses: [:by_eye(at(1, 60))] }
  var roomy = Paper(sheet_of(120, 120, [area(7, 0, 120, 120)]))
  roomy.fold(step)
  expect roomy.creases[0].extents == [area(-3, 56, 5, 64)]

  var tight = Paper(sheet_of(120, 120, [area(6, 0, 120, 120)]))
  expect tight.fold(step) fails :enters_protected_area
}

test "a step has to crease the sheet" {
  var paper = Paper(sheet_of(120, 120))
  origin = corner(:left, :bottom)
  expect paper.fold(at_bottom(:through(origin, origin))) fails :no_such_fold
  expect paper.fold(at_bottom(:through(origin, corner(:left, :top)))) fails :no_such_fold
  expect paper.fold(
    at_bottom(:edge_to_line(:left, :edge(each(Edge.left, Edge.top))))
  ) fails :no_such_fold
  expect paper.fold(Step { ..half_height(), presses: [] }) fails :nothing_pressed
  expect paper.fold(Step { ..half_height(), presses: [:by_eye(at(5, 5))] }) fails :nothing_pressed
}

// Crease 0 is at 60 and is pinched at the bottom. Crease 1 is at 30.
fn with_a_quarter(presses: [Press]) -> Paper {
  var paper = Paper(sheet_of(120, 120))
  paper.fold(at_bottom(:edge_to_line(:left, :edge(:right))))
  paper.fold(Step { fold: :edge_to_line(:left, :crease(0)), presses })
  paper
}

test "two pinches at one edge can be brought together, the lower first" {
  var paper = with_a_quarter([each(Press.pinch(:edge(:bottom)), Press.full)])
  expect paper.fold(at_bottom(:pinch_to_pinch(0, each(0, 1), :bottom))) fails :no_such_fold

  paper.fold(at_bottom(:pinch_to_pinch(1, 0, :bottom)))
  expect paper.creases[2].line.position(:width) == Ratio(45)
}

test "two pinches can't be brought together unless both are at the edge that's named" {
  var paper = with_a_quarter([each(Press.pinch(:edge(:top)), Press.by_eye(at(30, 3)))])
  expect paper.fold(at_bottom(:pinch_to_pinch(1, each(0, 2), each(Edge.all)))) fails :no_such_mark
}

test "a slanted pinch can't be brought to another" {
  var paper = with_a_quarter([:full])
  paper.fold(at_bottom(:through(corner(:left, :bottom), corner(:right, :top))))
  expect paper.fold(at_bottom(:pinch_to_pinch(2, 0, :bottom))) fails :no_such_fold
}

const bottom_pinch = Press.pinch(:edge(:bottom))
const top_pinch = Press.pinch(:edge(:top))

test "an earlier step can be pinched at its other end, just once" {
  var paper = with_a_quarter([bottom_pinch])
  for _ in 0..each(1, 2) { paper.pinch_ends(0, :width) }
  expect paper.creases.map(crease => crease.step.presses)
    == [[bottom_pinch, top_pinch], [bottom_pinch]]
  expect paper.creases[0].extents == [area(58, -2, 62, 2), area(58, 118, 62, 122)]
}

test "pinching the ends keeps a pinch by eye, and adds nothing to a full crease" {
  var by_eye = with_a_quarter([:by_eye(at(30, 60))]), full = with_a_quarter([:full])
  by_eye.pinch_ends(1, :width)
  full.pinch_ends(1, :width)
  expect by_eye.creases[1].step.presses == [:by_eye(at(30, 60)), bottom_pinch, top_pinch]
  expect full.creases[1].step.presses == [:full]
}

test "an end is left bare if its pinch would enter a protected area, but may touch one" {
  (left_alone, touched) = (area(119, 50, 120, 70), area(50, 50, 118, 70))
  blocked = each(true, false)
  var paper = Paper(sheet_of(120, 120, [if blocked { left_alone } else { touched }]))
  paper.fold(Step { ..half_height(), presses: [:pinch(:edge(:left))] })
  paper.pinch_ends(0, :height)
  expect paper.creases[0].bare_ends(:height) == if blocked { [:right] } else { [] }
}
