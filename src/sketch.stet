// A quick copy of the sheet in floats, which lets a search drop hopeless candidates. It gives each
// the benefit of any doubt, since the exact paper has the last word.
//
// Positions are shares of the sheet, turned so that the target is measured along x.
import ./geometry { Axis, Rect }
import ./ratio { Ratio }
import ./recipe { place_pinch }
import ./sheet { Sheet, allowance_factor }

// This is well above the rounding error of a few operations on shares.
const doubt = 1e-12

// A position, or the direction of a line.
pub data Vector { x: F64, y: F64 }

data Span { low: F64, high: F64 }
data Patch { x: Span, y: Span }

pub type Sketch {
  protected: List<Patch>,
  reach: Vector,
  proportions: Vector,
  least_steepness: F64,
  blocked_x: List<Span>,
  blocked_y: List<Span>,
}

pub fn Sketch.new(sheet: Sheet, axis: Axis) -> Sketch {
  (along, across) = (sheet.length(axis), sheet.length(axis.other()))
  total = along.add(across)
  Sketch {
    protected: sheet.protected.map(area => Patch {
      x: span_of(sheet, area, axis),
      y: span_of(sheet, area, axis.other()),
    }),
    reach: Vector { x: sheet.reach.div(along).to_float(), y: sheet.reach.div(across).to_float() },
    proportions: Vector { x: along.div(total).to_float(), y: across.div(total).to_float() },
    least_steepness: sheet.limit.least_steepness.to_float(),
    blocked_x: blocked_spans(sheet, axis),
    blocked_y: blocked_spans(sheet, axis.other()),
  }
}

fn span_of(sheet: Sheet, area: Rect, axis: Axis) -> Span {
  (low, high) = area.span(axis)
  length = sheet.length(axis)
  Span { low: low.div(length).to_float(), high: high.div(length).to_float() }
}

// Returns where a fold that's square to the axis has no room for a pinch. That can only change at
// the side of an area, so it's enough to try at each side, and once between each two.
fn blocked_spans(sheet: Sheet, axis: Axis) -> List<Span> {
  var sides = List<Ratio>()
  for area in sheet.protected {
    (low, high) = area.span(axis)
    sides.extend([low.div(sheet.length(axis)), high.div(sheet.length(axis))])
  }

  sides.sort_with((a, b) => a.is_below(b))
  sides.dedup()

  var blocked = List<Span>()
  for index in 1..sides.size {
    (low, high) = (sides[index - 1], sides[index])
    if place_pinch(sheet, axis, low.midway_to(high)) is not none { continue }

    // A span leaves out its ends, so it has to run on through a side that has no room either.
    if place_pinch(sheet, axis, low) is none {
      edit previous = blocked.last() else panic("what blocks a side also blocks just before it")
      previous.high = high.to_float()
    } else {
      blocked.push(Span { low: low.to_float(), high: high.to_float() })
    }
  }

  blocked
}

fn Span.surely_has(self, share: F64) -> Bool { @low + doubt < share < @high - doubt }

// These say whether a fold that's parallel to an edge can be pinched anywhere.
pub fn Sketch.has_room_at_x(self, x: F64) -> Bool { not @blocked_x.any(span => span.surely_has(x)) }
pub fn Sketch.has_room_at_y(self, y: F64) -> Bool { not @blocked_y.any(span => span.surely_has(y)) }

pub fn Sketch.can_pinch(self, center: Vector, heading: Vector) -> Bool {
  @can_press(center, heading, 1.0)
}

// Returns the steepness of a crossing, if it may be made and used. Its first line is pinched by
// eye, and so needs an allowance.
pub fn Sketch.rate_crossing(self, center: Vector, first: Vector, second: Vector) -> F64? {
  steepness = @steepness(first, second)
  is_usable = steepness >= @least_steepness - doubt
    and @can_press(center, first, F64(allowance_factor))
    and @can_pinch(center, second)
  if is_usable { steepness } else { none }
}

fn Sketch.steepness(self, first: Vector, second: Vector) -> F64 {
  (ax, ay) = (first.x * @proportions.x, first.y * @proportions.y)
  (bx, by) = (second.x * @proportions.x, second.y * @proportions.y)
  (ax * by - ay * bx).powi(2) / ((ax * ax + ay * ay) * (bx * bx + by * by))
}

fn Sketch.can_press(self, center: Vector, heading: Vector, factor: F64) -> Bool {
  for area in @protected {
    x = area.x.near(center.x, @reach.x * factor) else continue
    y = area.y.near(center.y, @reach.y * factor) else continue

    // The line cuts that part of the area if it has corners on both sides.
    (left, right) = (heading.y * x.low, heading.y * x.high)
    (bottom, top) = (heading.x * y.low, heading.x * y.high)
    if min(left, right) - max(bottom, top) < -doubt
        and max(left, right) - min(bottom, top) > doubt {
      return false
    }
  }

  true
}

// Returns the part of the span that's within reach of the center, measured from there, or none if
// there may be no such part.
fn Span.near(self, center: F64, reach: F64) -> Span? {
  (low, high) = (@low - center, @high - center)
  if low >= reach - doubt or high <= doubt - reach { return none }
  Span { low: max(low, -reach), high: min(high, reach) }
}
