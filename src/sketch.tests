import ./angle { AngleLimit }
import ./geometry { Line, Point, Rect }
import ./samples { area, at, sheet_of }

// On a small grid, lines often touch areas exactly, or miss or enter them by the last of 17 digits.
// That's where rounding could go wrong.
type Tick = Int where 0 <= it <= 10
type Slant = Int where -3 <= it <= 3
type Hairs = Int where -1 <= it <= 1
data Border { tick: Tick, hairs: Hairs }
data Patchwork { left: Border, bottom: Border, right: Border, top: Border }

fn Border.at(self, unit: Int) -> Ratio { Ratio(unit * @tick).add(Ratio(@hairs, 10.pow(16))) }

fn sheet_with(patches: [Patchwork], degrees: Int = 30, reach: Int = 7) -> Sheet {
  areas = patches.map(p => {
    rect = Rect {
      left: p.left.at(3),
      bottom: p.bottom.at(7),
      right: p.right.at(3),
      top: p.top.at(7),
    }

    rect.overlap(area(0, 0, 30, 70))
  })

  sheet_of(30, 70, areas.filter(rect => not rect.is_empty()), degrees, reach)
}

// These take tenths of the sheet's width and height.
fn spot(axis: Axis, x: Int, y: Int) -> Vector { Vector.of(Point(axis, Ratio(x, 10), Ratio(y, 10))) }

fn heading(axis: Axis, run: Int, rise: Int) -> Heading {
  way = Point(axis, Ratio(run, 10), Ratio(rise, 10))
  Heading.of(way.x, way.y)
}

test "agrees with the exact sheet about a pinch" (
  patches: [Patchwork; 4],
  axis: Axis,
  x: Tick,
  y: Tick,
  run: Slant,
  rise: Slant,
) {
  sheet = sheet_with(patches)
  center = at(3 * x, 7 * y)
  line = Line.through(center, at(3 * (x + run), 7 * (y + rise))) else return
  expect Sketch(sheet, axis).can_pinch(spot(axis, x, y), heading(axis, run, rise))
    == sheet.may_crease(line, sheet.pinch_at(center))
}

// A sketch that's too strict would lose a sequence, and one that's too lax would slow the search.
test "agrees with the exact sheet about a crossing's pinch by eye" (
  patch: Patchwork,
  axis: Axis,
  x: Tick,
  y: Tick,
  run: Slant,
  rise: Slant,
) {
  sheet = sheet_with([patch], degrees: 0, reach: 3)
  center = at(3 * x, 7 * y)
  first = Line.through(center, at(3 * (x + run), 7 * (y + rise))) else return
  second = Line.through(center, at(3 * (x - rise), 7 * (y + run))) else return
  rating = Sketch(sheet, axis)
    .rate_crossing(spot(axis, x, y), heading(axis, run, rise), heading(axis, -rise, run))
  expect (rating is not none)
    == (sheet.may_crease(first, sheet.allowance_at(center))
      and sheet.may_crease(second, sheet.pinch_at(center)))
}

// Wherever the sketch sees room that isn't there, a search folds each hopeless candidate in full.
test "agrees with the exact sheet about room for a straight fold" (
  patches: [Patchwork; 8],
  axis: Axis,
) {
  sheet = sheet_with(patches)
  sketch = Sketch(sheet, axis)
  for tick in 1..20 {
    share = Ratio(tick, 20)
    expect sketch.has_room_at_x(share) == (place_pinch(sheet, axis, share) is not none)
    expect sketch.has_room_at_y(share) == (place_pinch(sheet, axis.other(), share) is not none)
  }
}

// On a square, many crossings are right at one of these limits. A hair more or less height tips
// them.
test "agrees with the exact sheet about a crossing's angle" (
  hairs: Hairs,
  axis: Axis,
  run: Slant,
  rise: Slant,
) {
  limit = AngleLimit.of(Ratio(each(45, 90))) else panic("it's from 0 to 90")
  height = Border { tick: 10, hairs }.at(1)
  sketch = Sketch(Sheet(Ratio(10), height, [], limit, none), axis)
  first = line_toward(height, run, rise) else return
  for other_run in -3..=3 {
    for other_rise in -3..=3 {
      second = line_toward(height, other_run, other_rise) else continue
      rating = sketch.rate_crossing(
        spot(axis, 5, 5),
        heading(axis, run, rise),
        heading(axis, other_run, other_rise),
      )
      expect (rating is not none) == limit.allows(first, second)
    }
  }
}

fn line_toward(height: Ratio, run: Int, rise: Int) -> Line? {
  Line.through(at(0, 0), Point { x: Ratio(run), y: height.mul(Ratio(rise, 10)) })
}

test "knows where a straight fold has no room" {
  sketch = Sketch(sheet_of(100, 200, [area(20, 0, 60, 120), area(40, 100, 80, 200)]), :width)
  expect [3, 4, 5, 6].map(x => sketch.has_room_at_x(Ratio(x, 10))) == [true, true, false, true]
  expect sketch.has_room_at_y(Ratio(55, 100))
}

test "measures angles on the real proportions" {
  (center, flat, diagonal) = (spot(:width, 5, 5), heading(:width, 10, 0), heading(:width, 10, 10))
  wide = sheet_of(300, 100)
  expect Sketch(wide, :width).rate_crossing(center, flat, diagonal) is none
  expect Sketch(wide, :height).rate_crossing(center, flat, diagonal) is some(steepness)
    and (steepness - 0.9).abs() < 1e-12
}
