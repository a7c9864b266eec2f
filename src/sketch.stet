// A quick copy of the sheet in rounded numbers, which lets a search drop hopeless candidates. It
// gives each the benefit of any doubt, since the exact paper has the last word. But the paper is
// slow to refuse one, so the doubt has to be far finer than a designer's borders.
//
// Positions are shares of the sheet, turned so that the target is measured along x.
import ./cluster { Cluster }
import ./fixed { Fixed, product }
import ./gaps
import ./geometry { Axis, Point, Rect }
import ./ratio { Ratio }
import ./room { place_pinch }
import ./sheet { Sheet, allowance_factor }

// Both are well above the rounding error. For a share, that's up to 2,000 units, in the height of a
// steep chord, so the doubt starts at about the 32nd digit.
const doubt: Fixed = 1 << 14
const steepness_doubt = 1e-12

// The sketch overlooks a patch that's entered by no more than the doubt, so a speck has to reach
// well beyond that to block the fold through its center. It's still far too small to block a
// neighbor.
const speck_reach = 4 * doubt

pub data Vector { x: Fixed, y: Fixed }

pub fn Vector.of(point: Point) -> Vector { Vector { x: fixed.of(point.x), y: fixed.of(point.y) } }

// The direction of a line, with no part above 1. Angles are worked out from the floats, which keep
// their precision however thin the sheet is.
pub data Heading { way: Vector, run: F64, rise: F64 }

pub fn Heading.of(run: Ratio, rise: Ratio) -> Heading {
  Heading { way: Vector.of(Point { x: run, y: rise }), run: run.to_float(), rise: rise.to_float() }
}

data Span { low: Fixed, high: Fixed }
data Patch { x: Span, y: Span }

// The sheet's cluster of areas.
type Patches = nothing | area(Patch) | pair(bounds: Patch, Patches, Patches)

// The shares strictly between these two.
data Stretch { low: Ratio, high: Ratio }

// A crossing's angle is judged twice, so the sheet's proportions and the angle limit are held
// twice. Floats rate it, and quickly refuse most that are too shallow. But they can't tell that one
// misses the limit by a hair, as many do if a side was rounded, and the paper is slow to refuse
// those. Fixed numbers can tell. In both, the proportions are the two sides as shares of their sum.
data FloatAngles {
  proportions: (F64, F64),
  limit: F64,  // the steepness of the shallowest crossing
}

data FixedAngles {
  proportions: Vector,
  limit: Vector,  // the cosine and the sine of the shallowest crossing
}

pub type Sketch {
  protected: Frozen<Patches>,
  reach: Vector,
  allowance: Vector,
  float_angles: FloatAngles,
  fixed_angles: FixedAngles,
  blocked_x: List<Stretch>,
  blocked_y: List<Stretch>,
}

pub fn Sketch.new(sheet: Sheet, axis: Axis) -> Sketch {
  (along, across) = (sheet.length(axis), sheet.length(axis.other()))
  (total, least) = (along.add(across), sheet.limit.least_steepness)
  proportions = Point { x: along.div(total), y: across.div(total) }
  reach = Vector.of(Point { x: sheet.reach.div(along), y: sheet.reach.div(across) })
  Sketch {
    protected: Frozen.of(patches_of(sheet, sheet.cluster, axis)),
    reach,
    allowance: Vector { x: reach.x * allowance_factor, y: reach.y * allowance_factor },
    float_angles: FloatAngles {
      proportions: (proportions.x.to_float(), proportions.y.to_float()),
      limit: least.to_float(),
    },
    fixed_angles: FixedAngles {
      proportions: Vector.of(proportions),
      limit: Vector { x: fixed.square_root(Ratio(1).sub(least)), y: fixed.square_root(least) },
    },
    blocked_x: blocked_stretches(sheet, axis),
    blocked_y: blocked_stretches(sheet, axis.other()),
  }
}

// Returns the sketch with a speck protected too, where the fold at `x` would get an opposite pinch.
pub fn Sketch.protecting_opposite_end(self, x: Ratio) -> Sketch {
  speck = Patch { x: Span.around(fixed.of(x), speck_reach), y: Span.around(fixed.one, speck_reach) }
  whole = Span { low: 0, high: fixed.one }
  Sketch {
    ..self,
    protected: Frozen.of(:pair(Patch { x: whole, y: whole }, :area(speck), @protected.value)),
  }
}

fn Span.around(center: Fixed, reach: Fixed) -> Span {
  Span { low: center - reach, high: center + reach }
}

fn patches_of(sheet: Sheet, cluster: Cluster, axis: Axis) -> Patches {
  match cluster {
    :nothing => :nothing
    :area(area) => :area(patch_of(sheet, area, axis))
    :pair(bounds, first, second) => :pair(
      patch_of(sheet, bounds, axis),
      patches_of(sheet, first, axis),
      patches_of(sheet, second, axis),
    )
  }
}

fn patch_of(sheet: Sheet, area: Rect, axis: Axis) -> Patch {
  Patch { x: span_of(sheet, area, axis), y: span_of(sheet, area, axis.other()) }
}

fn span_of(sheet: Sheet, area: Rect, axis: Axis) -> Span {
  (low, high) = area.span(axis)
  length = sheet.length(axis)
  Span { low: fixed.of(low.div(length)), high: fixed.of(high.div(length)) }
}

// Returns where a fold that's square to the axis has no room for a pinch, in order. That can only
// change at the side of an area, so it's enough to try at each side, and once between each two.
fn blocked_stretches(sheet: Sheet, axis: Axis) -> List<Stretch> {
  sides = gaps.sides(sheet.protected, axis).map(side => side.div(sheet.length(axis)))
  var blocked = List<Stretch>()
  for index in 1..sides.size {
    (low, high) = (sides[index - 1], sides[index])
    if place_pinch(sheet, axis, low.midway_to(high)) is not none { continue }

    // A stretch leaves out its ends, so it has to run on through a side that has no room either.
    if place_pinch(sheet, axis, low) is none {
      edit previous = blocked.last() else panic("what blocks a side also blocks just before it")
      previous.high = high
    } else {
      blocked.push(Stretch { low, high })
    }
  }

  blocked
}

fn is_blocked(blocked: [Stretch], share: Ratio) -> Bool {
  count = blocked.partition_point(stretch => stretch.low.is_below(share))
  count > 0 and share.is_below(blocked[count - 1].high)
}

// These say exactly whether a fold that's parallel to an edge can be pinched anywhere.
pub fn Sketch.has_room_at_x(self, x: Ratio) -> Bool { not is_blocked(@blocked_x, x) }
pub fn Sketch.has_room_at_y(self, y: Ratio) -> Bool { not is_blocked(@blocked_y, y) }

pub fn Sketch.can_pinch(self, center: Vector, heading: Heading) -> Bool {
  not @protected.is_entered(center, heading.way, @reach)
}

// Returns true if a point of the border is a corner, or may be pinched by a fold that's square to
// its edge.
pub fn Sketch.can_mark(self, spot: Vector) -> Bool {
  (is_at_side, is_at_end) = (spot.x == 0 or spot.x == fixed.one, spot.y == 0 or spot.y == fixed.one)
  way = if is_at_side { Vector { x: fixed.one, y: 0 } } else { Vector { x: 0, y: fixed.one } }
  (is_at_side and is_at_end) or not @protected.is_entered(spot, way, @reach)
}

// Returns the steepness of a crossing, if it may be made and used. Its first line is pinched by
// eye, and so needs an allowance.
pub fn Sketch.rate_crossing(self, center: Vector, first: Heading, second: Heading) -> F64? {
  steepness = @float_angles.steepness(first, second)
  is_usable = steepness >= @float_angles.limit - steepness_doubt
    and not @fixed_angles.is_surely_shallow(first.way, second.way)
    and not @protected.is_entered(center, first.way, @allowance)
    and @can_pinch(center, second)
  if is_usable { steepness } else { none }
}

fn FloatAngles.steepness(self, first: Heading, second: Heading) -> F64 {
  (ax, ay) = (first.run * @proportions.0, first.rise * @proportions.1)
  (bx, by) = (second.run * @proportions.0, second.rise * @proportions.1)
  (ax * by - ay * bx).powi(2) / ((ax * ax + ay * ay) * (bx * bx + by * by))
}

fn FixedAngles.is_surely_shallow(self, first: Vector, second: Vector) -> Bool {
  (ax, ay) = (product(first.x, @proportions.x), product(first.y, @proportions.y))
  (bx, by) = (product(second.x, @proportions.x), product(second.y, @proportions.y))
  (cosine, sine) = (product(ax, bx) + product(ay, by), product(ax, by) - product(ay, bx))
  product(cosine.abs(), @limit.y) - product(sine.abs(), @limit.x) > doubt
}

fn Patches.is_entered(self, center: Vector, heading: Vector, reach: Vector) -> Bool {
  match self {
    :nothing => false
    :area(area) => area.is_entered(center, heading, reach)
    :pair(bounds, first, second) => bounds.is_entered(center, heading, reach)
      and (first.is_entered(center, heading, reach) or second.is_entered(center, heading, reach))
  }
}

fn Patch.is_entered(self, center: Vector, heading: Vector, reach: Vector) -> Bool {
  x = @x.near(center.x, reach.x) else return false
  y = @y.near(center.y, reach.y) else return false
  if max(x.low, y.low) < -doubt and min(x.high, y.high) > doubt { return true }

  // With its center outside, the line cuts that part of the patch if it has corners on both sides.
  (left, right) = (product(heading.y, x.low), product(heading.y, x.high))
  (bottom, top) = (product(heading.x, y.low), product(heading.x, y.high))
  min(left, right) - max(bottom, top) < -doubt and max(left, right) - min(bottom, top) > doubt
}

// Returns the part of the span that's within reach of the center, measured from there, or none if
// there may be no such part.
fn Span.near(self, center: Fixed, reach: Fixed) -> Span? {
  (low, high) = (@low - center, @high - center)
  if low >= reach - doubt or high <= doubt - reach { return none }
  Span { low: max(low, -reach), high: min(high, reach) }
}
