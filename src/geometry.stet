// Exact points, lines and rectangles. x runs to the right and y runs up.
part proofs/geometry

import big { Integer }
import ./ratio {
  Ratio, close_if_between, is_close, keeps_sign, larger, less, order_chains, same, smaller,
}

pub type Axis = width | height
pub data Point { x: Ratio, y: Ratio }

// The points where a*x + b*y + c is 0.
pub data Line { a: Integer, b: Integer, c: Integer } where not (a.is_zero() and b.is_zero())

// The points strictly between these sides. It's empty if they're in the wrong order.
pub data Rect { left: Ratio, bottom: Ratio, right: Ratio, top: Ratio }

// a*x + b*y + c, multiplied by both denominators, which leaves its sign alone.
pub spec fn offset(line: Line, x: Ratio, y: Ratio) -> Int {
  line.a.value() * x.n() * y.d() + line.b.value() * y.n() * x.d() + line.c.value() * x.d() * y.d()
}

pub spec fn is_on(line: Line, point: Point) -> Bool { offset(line, point.x, point.y) == 0 }

pub spec fn same_point(p: Point, q: Point) -> Bool { same(p.x, q.x) and same(p.y, q.y) }

pub spec fn coordinate(point: Point, axis: Axis) -> Ratio {
  match axis {
    :width => point.x
    :height => point.y
  }
}

// The line is all of the points that are at this position along the axis, and no others.
pub spec fn lies_at(line: Line, axis: Axis, position: Ratio) -> Bool {
  every point: Point {
    is_on(line, point) == same(coordinate(point, axis), position)
  }
}

pub spec fn are_parallel(first: Line, second: Line) -> Bool {
  first.a.value() * second.b.value() == first.b.value() * second.a.value()
}

// The point is inside the rectangle or on its border.
pub spec fn is_within(rect: Rect, point: Point) -> Bool {
  not less(point.x, rect.left)
    and not less(rect.right, point.x)
    and not less(point.y, rect.bottom)
    and not less(rect.top, point.y)
}

pub spec fn is_inside(rect: Rect, point: Point) -> Bool {
  less(rect.left, point.x)
    and less(point.x, rect.right)
    and less(rect.bottom, point.y)
    and less(point.y, rect.top)
}

pub spec fn is_near(point: Point, center: Point, count: Int, reach: Ratio) -> Bool {
  is_close(point.x, center.x, count, reach) and is_close(point.y, center.y, count, reach)
}

// The rectangle is the square that runs `count` times `reach` each way from the center.
pub spec fn is_around(rect: Rect, center: Point, count: Int, reach: Ratio) -> Bool {
  every point: Point {
    is_inside(rect, point) == is_near(point, center, count, reach)
  }
}

// No point of the line that's inside `extent` is inside `area` too.
pub spec fn stays_out(line: Line, extent: Rect, area: Rect) -> Bool {
  every point: Point {
    not (is_on(line, point) and is_inside(extent, point) and is_inside(area, point))
  }
}

pub fn Axis.other(self) -> Axis {
  if self == :width { :height } else { :width }
}

pub fn Point.new(axis: Axis, along: Ratio, across: Ratio) -> Point {
  if axis == :width { Point { x: along, y: across } } else { Point { x: across, y: along } }
}

pub fn Point.along(self, axis: Axis) -> read Ratio {
  if axis == :width { @x } else { @y }
}

// Returns the line that's square to the axis at this position.
pub fn Line.square_to(axis: Axis, position: Ratio) -> Line {
  claim lies_at(result, axis, position)

  (zero, c) = (Integer.from_int(0), position.numerator.neg())
  line = match axis {
    :width => Line { a: position.denominator, b: zero, c }
    :height => Line { a: zero, b: position.denominator, c }
  }

  proof square_line_lies_at(line, axis, position)
  line
}

// Returns where the line is along the axis, or none if it isn't square to that axis.
pub fn Line.position(self, axis: Axis) -> Ratio? {
  claim if result is some(position) { lies_at(self, axis, position) }
  claim if result is none {
    every position: Ratio { not lies_at(self, axis, position) }
  }

  (along, across) = if axis == :width { (@a, @b) } else { (@b, @a) }
  proof slanted_lies_nowhere(self, axis)
  if not across.is_zero() { return none }
  position = Ratio.reduced(@c.neg(), along)
  proof square_line_lies_at(self, axis, position)
  position
}

// Returns none if the two points are the same.
pub fn Line.through(p: Point, q: Point) -> Line? {
  claim if result is some(line) { is_on(line, p) and is_on(line, q) }
  claim (result is none) == same_point(p, q)

  (px, py, pw) = p.over_one_denominator()
  (qx, qy, qw) = q.over_one_denominator()
  a = py.mul(qw).sub(pw.mul(qy))
  b = pw.mul(qx).sub(px.mul(qw))
  proof keeps_sign(p.y.n() * q.y.d() - q.y.n() * p.y.d(), p.x.d() * q.x.d())
  proof keeps_sign(q.x.n() * p.x.d() - p.x.n() * q.x.d(), p.y.d() * q.y.d())
  if a.is_zero() and b.is_zero() { return none }
  Line { a, b, c: px.mul(qy).sub(py.mul(qx)) }
}

fn Point.over_one_denominator(self) -> (Integer, Integer, Integer) {
  (x, y) = (@x.numerator.mul(@y.denominator), @y.numerator.mul(@x.denominator))
  (x, y, @x.denominator.mul(@y.denominator))
}

// Returns none if the lines are parallel.
pub fn Line.crossing(self, other: Line) -> Point? {
  claim if result is some(point) { is_on(self, point) and is_on(other, point) }
  claim (result is none) == are_parallel(self, other)

  turn = @turn_to(other)
  if turn.is_zero() { return none }
  x = Ratio.reduced(@b.mul(other.c).sub(@c.mul(other.b)), turn)
  y = Ratio.reduced(@c.mul(other.a).sub(@a.mul(other.c)), turn)
  proof cramers_rule(self, other, x, y)
  Point { x, y }
}

fn Line.turn_to(self, other: Line) -> Integer { @a.mul(other.b).sub(@b.mul(other.a)) }

// The squared sine of the angle between two lines. Unlike the angle, it's an exact fraction, and it
// grows with the angle from 0 to 90 degrees.
pub fn Line.steepness(self, other: Line) -> Ratio {
  spec exact_turn = @a.value() * other.b.value() - @b.value() * other.a.value()
  claim result.n() * (squared_norm(self) * squared_norm(other))
    == exact_turn * exact_turn * result.d()

  turn = @turn_to(other)
  Ratio.reduced(turn.mul(turn), @squared_norm().mul(other.squared_norm()))
}

pub spec fn squared_norm(line: Line) -> Int {
  claim result > 0

  line.a.value() * line.a.value() + line.b.value() * line.b.value()
}

fn Line.squared_norm(self) -> Integer { @a.mul(@a).add(@b.mul(@b)) }

// Returns -1 or 1 for a point on either side of the line, and 0 for one that's on it.
fn Line.side(self, x: Ratio, y: Ratio) -> Int {
  claim result == offset(self, x, y).sign()

  (px, py, pw) = Point { x, y }.over_one_denominator()
  @a.mul(px).add(@b.mul(py)).add(@c.mul(pw)).sign()
}

pub fn Line.has(self, point: Point) -> Bool {
  claim result == is_on(self, point)

  @side(point.x, point.y) == 0
}

// Returns true if the line passes through the rectangle, and doesn't just touch it.
pub fn Line.cuts(self, rect: Rect) -> Bool {
  claim if not result {
    every point: Point { not (is_on(self, point) and is_inside(rect, point)) }
  }

  if rect.is_empty() { return false }

  // These are the corners where a*x + b*y + c is lowest and highest.
  (low_x, high_x) = if @a.negative { (rect.right, rect.left) } else { (rect.left, rect.right) }
  (low_y, high_y) = if @b.negative { (rect.top, rect.bottom) } else { (rect.bottom, rect.top) }
  prove every point: Point {
    if is_on(self, point) and is_inside(rect, point) {
      offset(self, low_x, low_y) < 0 and offset(self, high_x, high_y) > 0
    }
  } by {
    offset_grows(self, low_x, low_y, point.x, point.y)
    offset_grows(self, point.x, point.y, high_x, high_y)
  }

  @side(low_x, low_y) < 0 and @side(high_x, high_y) > 0
}

// Returns true if the part of the line that's inside `extent` passes through `area`.
pub fn Line.enters(self, extent: Rect, area: Rect) -> Bool {
  claim if not result { stays_out(self, extent, area) }

  @cuts(extent.overlap(area))
}

pub fn Rect.around(center: Point, reach: Ratio) -> Rect {
  claim is_around(result, center, 1, reach)

  square = Rect { left: center.x, bottom: center.y, right: center.x, top: center.y }.grown(reach)

  // On each axis, being between the two sides is being within reach of the center.
  prove every point: Point { is_inside(square, point) == is_near(point, center, 1, reach) } by {
    close_if_between(point.x, center.x, reach, square.left, square.right)
    close_if_between(point.y, center.y, reach, square.bottom, square.top)
  }

  square
}

pub fn Rect.grown(self, margin: Ratio) -> Rect {
  claim every point: Point {
    if margin.n() > 0 and is_within(self, point) { is_inside(result, point) }
  }

  Rect {
    left: @left.sub(margin),
    bottom: @bottom.sub(margin),
    right: @right.add(margin),
    top: @top.add(margin),
  }
}

pub fn Rect.overlap(self, other: Rect) -> Rect {
  claim every point: Point {
    if is_inside(self, point) and is_inside(other, point) { is_inside(result, point) }
  }

  Rect {
    left: larger(@left, other.left),
    bottom: larger(@bottom, other.bottom),
    right: smaller(@right, other.right),
    top: smaller(@top, other.top),
  }
}

// Returns the smallest rectangle that holds both.
pub fn Rect.hull(self, other: Rect) -> Rect {
  claim every point: Point {
    if is_inside(self, point) or is_inside(other, point) { is_inside(result, point) }
  }

  hull = Rect {
    left: smaller(@left, other.left),
    bottom: smaller(@bottom, other.bottom),
    right: larger(@right, other.right),
    top: larger(@top, other.top),
  }

  proof inside_if_within(self, hull)
  proof inside_if_within(other, hull)
  hull
}

pub fn Rect.is_empty(self) -> Bool {
  claim if result {
    every point: Point { not is_inside(self, point) }
  }

  not (@left.is_below(@right) and @bottom.is_below(@top))
}

// Returns the low and the high side along the axis.
pub fn Rect.span(self, axis: Axis) -> (Ratio, Ratio) {
  if axis == :width { (@left, @right) } else { (@bottom, @top) }
}

pub fn Rect.low(self, axis: Axis) -> read Ratio {
  if axis == :width { @left } else { @bottom }
}

pub fn Rect.high(self, axis: Axis) -> read Ratio {
  if axis == :width { @right } else { @top }
}

pub fn Rect.has(self, point: Point) -> Bool {
  claim result == is_inside(self, point)

  @left.is_below(point.x)
    and point.x.is_below(@right)
    and @bottom.is_below(point.y)
    and point.y.is_below(@top)
}

pub fn Rect.has_or_touches(self, point: Point) -> Bool {
  claim result == is_within(self, point)

  not (point.x.is_below(@left)
    or @right.is_below(point.x)
    or point.y.is_below(@bottom)
    or @top.is_below(point.y))
}
