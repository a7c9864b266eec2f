import ./geometry { Point, Rect }
import ./recipe { Chord }
import ./samples { a4_with_margin, area, sheet_of }
import ./sheet { Edge }

fn folds_for(sheet: Sheet, target: Ratio, axis: Axis = :width, effort: Int = grid_depth) -> Int? {
  find_exact(sheet, axis, target, effort).map(plan => plan.fold_count())
}

test "halving alone marks eighths" {
  expect folds_for(sheet_of(210, 297), Ratio(each(1, 3, 5, 7), 8)) == 3
}

// The textbook way to 8/13 halves three times to 5/8, folds two diagonals and carries their
// crossing to an edge.
test "thirds, sevenths and thirteenths take no more folds than the textbook way" {
  (power, denominator, most) = each((2, 3, 4), (4, 5, 5), (4, 7, 5), (8, 13, 6))
  for numerator in 1..denominator {
    expect folds_for(sheet_of(210, 297), Ratio(numerator, denominator)) is some(folds)
      and folds <= most + Int(numerator != power)
  }
}

test "the crossing moves into the margin to keep a face clean" {
  sheet = sheet_of(210, 297, [area(25, 25, 185, 272)], reach: 5)
  expect find_exact(sheet, each(Axis.all), Ratio(3, each(7, 13))) is not none
}

test "fifths of A4 take seven folds, and their pinch by eye can be a pinch length off" {
  sheet = a4_with_margin()
  plan = find_exact(sheet, :width, Ratio(1, 5)) else panic("there's room in the margin")
  expect plan.fold_count() == 7
  for crease in plan.paper.creases {
    for press in crease.step.presses {
      :by_eye(center) = press else continue
      expect sheet.may_crease(crease.line, Rect.around(center, sheet.reach.mul(Ratio(3))))
    }
  }
}

test "a crossing stands in for a halving that has no room" {
  sheet = sheet_of(100, 100, [area(45, 0, 55, 100)])
  expect folds_for(sheet, Ratio(1, 4)) is some(folds) and folds > 2
  expect folds_for(sheet, Ratio(1, 2)) is none
}

test "searches that are made together find what each would alone" {
  sheet = sheet_of(210, 297, [area(20, 20, 190, 277), area(100, 0, 110, 297)], reach: 5)
  targets = [Ratio(1, 7), Ratio(1, 4), Ratio(1, 2), Ratio(8, 13)]
  var budget = Budget.unlimited
  together = find_each_exact(sheet, Sketch(sheet, :width), :width, targets, edit budget)
  expect together.map(found => found?.paper.creases)
    == targets.map(target => find_exact(sheet, :width, target)?.paper.creases)
}

test "a budget can be spent to the last try, and one that's overdrawn refuses even the least" {
  var exact = Budget.tries(5), overdrawn = Budget.tries(5), unlimited = Budget.unlimited
  expect exact.spend(2) and exact.spend(3) and not exact.spend(1)
  expect not overdrawn.spend(6) and not overdrawn.spend(0)
  expect unlimited.spend(Int.max_value()) and unlimited.spend(1)
}

type Part = Int where 1 <= it <= 1_000_000
type Side = Int where 3 <= it <= 3000

test "any fraction of a bare sheet can be marked, even beyond the grid" (
  before: Part,
  after: Part,
  width: Side,
  height: Side,
  axis: Axis,
) {
  expect folds_for(sheet_of(width, height), Ratio(before, before + after), axis, 0) is not none
}

test "a tiny fraction is halved down from a crossing in the middle" {
  expect folds_for(sheet_of(5, 3), Ratio(2, 27467), effort: 0) is not none
}

test "the shortest crossing that's worked out from the fraction is the one chosen" {
  strip = sheet_of(4000, 40, reach: 1)
  expect folds_for(strip, Ratio(105, 1753)) is some(folds) and folds <= 28
}

test "a long crossing on the grid gives way to a shorter one that's worked out" {
  sheet = sheet_of(840, 1188, degrees: 60, reach: 21)
  expect folds_for(sheet, Ratio(38_568, 100_000)) is some(folds) and folds <= 16
}

type SmallPart = Int where 1 <= it <= 500

// The paper counts each rival's folds, so this doesn't trust the search's idea of their cost.
test "no crossing that's worked out from the fraction beats what the search finds" (
  before: SmallPart,
  after: SmallPart,
  width: Side,
  height: Side,
  axis: Axis,
) {
  (sheet, target) = (sheet_of(width, height), Ratio(before, before + after))
  fewest = folds_for(sheet, target, axis, effort: 3) else panic("the sheet is bare")
  sketch = Sketch(sheet, axis)
  for proposal in proposals(sheet, sketch, axis, approaches(sketch, axis, target, 1)) {
    rival = proposal.recipe.plan(sheet, axis) catch _ { continue }
    expect fewest <= rival.fold_count()
  }
}

// Every chord between marks at the halves of the edges, with no thought for symmetry or order.
fn chords_between_halves() -> List<Chord> {
  var marks = List<Point>()
  for x in 0..=2 {
    for y in 0..=2 {
      if (x, y) != (1, 1) { marks.push(Point { x: Ratio(x, 2), y: Ratio(y, 2) }) }
    }
  }

  marks
    .flat_map(start => marks.map(end => Chord { start, end }))
    .filter(
      chord => (chord.start.x, chord.start.y) != (chord.end.x, chord.end.y)
        and not chord.end.x.is_below(chord.start.x)
    )
}

table Layout | width: Int | degrees: Int | left: Int | bottom: Int | right: Int | top: Int {
  corner     | 100        | 30           | 0         | 0           | 1          | 1
  steep      | 160        | 60           | 70        | 60          | 90         | 100
  middle     | 70         | 45           | 20        | 30          | 40         | 70
  low_half   | 100        | 20           | 0         | 0           | 100        | 45
}

// This tries recipes on the exact paper, and so uses neither the sketch nor the grid.
test "no two simple chords beat what the search finds" {
  layout = each(Layout.all)
  protected = area(layout.left, layout.bottom, layout.right, layout.top)
  sheet = sheet_of(layout.width, 100, [protected], layout.degrees)

  var fewest = Map<Ratio, Int>()
  chords = chords_between_halves()
  endings: List<List<Edge>> = [[], [:left], [:right]]
  for first in chords {
    for second in chords.filter(chord => chord.start.y != chord.end.y) {
      for moves in endings {
        plan = Recipe.crossing(first, second, moves).plan(sheet, :width) catch _ { continue }
        edit folds = fewest.get_or_insert(plan.share, plan.fold_count())
        folds = min(folds, plan.fold_count())
      }
    }
  }

  expect fewest.size >= 10
  for target, most in fewest {
    expect folds_for(sheet, target, effort: 2) is some(folds) and folds <= most
  }
}
