// The algebra behind geometry's claims.
part of geometry

// `a * along + c == 0` has just one solution.
proof fn one_solution(a: Int, c: Int, along: Ratio, across: Ratio, position: Ratio) {
  require a != 0, position.n() * a == -c * position.d()
  claim (a * along.n() * across.d() + c * along.d() * across.d() == 0) == same(along, position)
}

proof fn square_line_lies_at(line: Line, axis: Axis, position: Ratio) {
  spec along = if axis == :width { line.a.value() } else { line.b.value() }
  spec across = if axis == :width { line.b.value() } else { line.a.value() }

  require across == 0, position.n() * along == -line.c.value() * position.d()

  claim lies_at(line, axis, position)

  prove every point: Point {
    is_on(line, point) == same(coordinate(point, axis), position)
  } by {
    one_solution(along, line.c.value(), point.x, point.y, position)
    one_solution(along, line.c.value(), point.y, point.x, position)
  }
}

const sample_low = Ratio(0)
const sample_high = Ratio(1)

// A line that isn't square to the axis can't have two different points at one position along it.
proof fn slanted_lies_nowhere(line: Line, axis: Axis) {
  spec along = if axis == :width { line.a.value() } else { line.b.value() }
  spec across = if axis == :width { line.b.value() } else { line.a.value() }
  claim every position: Ratio { across == 0 or not lies_at(line, axis, position) }

  prove every position: Ratio { across == 0 or not lies_at(line, axis, position) } by {
    one_height(along, across, line.c.value(), position, sample_low, sample_high)
    prove across == 0
      or not (is_on(line, Point(axis, position, sample_low))
        and is_on(line, Point(axis, position, sample_high)))
  }
}

proof fn one_height(a: Int, b: Int, c: Int, x: Ratio, y: Ratio, other: Ratio) {
  spec at_y = a * x.n() * y.d() + b * y.n() * x.d() + c * x.d() * y.d()
  spec at_other = a * x.n() * other.d() + b * other.n() * x.d() + c * x.d() * other.d()
  claim if b != 0 and less(y, other) { at_y != 0 or at_other != 0 }

  gap = other.n() * y.d() - y.n() * other.d()
  prove at_other * y.d() - at_y * other.d() == b * (gap * x.d())
  keeps_sign(gap, x.d())
  keeps_sign(b, gap * x.d())
}

pub proof fn has_one_position(line: Line, axis: Axis, a: Ratio, b: Ratio) {
  claim if lies_at(line, axis, a) and lies_at(line, axis, b) { same(a, b) }

  prove if lies_at(line, axis, a) { is_on(line, Point { x: a, y: a }) }
}

// If the point (px/w, py/w) is on the line, so is the same point in lowest terms.
proof fn on_when_reduced(line: Line, px: Int, py: Int, w: Int, x: Ratio, y: Ratio) {
  require w != 0, x.n() * w == px * x.d(), y.n() * w == py * y.d()
  require line.a.value() * px + line.b.value() * py + line.c.value() * w == 0
  claim offset(line, x, y) == 0
}

spec fn minor(a: Integer, b: Integer, c: Integer, d: Integer) -> Int {
  a.value() * d.value() - b.value() * c.value()
}

proof fn cramers_rule(first: Line, second: Line, x: Ratio, y: Ratio) {
  spec w = minor(first.a, first.b, second.a, second.b)
  spec px = minor(first.b, first.c, second.b, second.c)
  spec py = minor(first.c, first.a, second.c, second.a)

  require w != 0, x.n() * w == px * x.d(), y.n() * w == py * y.d()

  claim offset(first, x, y) == 0 and offset(second, x, y) == 0

  on_when_reduced(first, px, py, w, x, y)
  on_when_reduced(second, px, py, w, x, y)
}

// The step from `from` to `to` doesn't go against the sign of the coefficient.
spec fn is_uphill(coefficient: Integer, from: Ratio, to: Ratio) -> Bool {
  if coefficient.value() < 0 { less(to, from) } else { less(from, to) }
}

// Going uphill in both x and y makes a*x + b*y + c larger.
proof fn offset_grows(line: Line, x: Ratio, y: Ratio, next_x: Ratio, next_y: Ratio) {
  spec before = offset(line, x, y)
  spec after = offset(line, next_x, next_y)
  claim if is_uphill(line.a, x, next_x) and is_uphill(line.b, y, next_y) {
    (before < 0 or after > 0)
  }

  if is_uphill(line.a, x, next_x) and is_uphill(line.b, y, next_y) {
    x_gain = line.a.value() * (next_x.n() * x.d() - x.n() * next_x.d())
    y_gain = line.b.value() * (next_y.n() * y.d() - y.n() * next_y.d())
    prove x_gain >= 0 and y_gain >= 0 and (x_gain > 0 or y_gain > 0)
    keeps_sign(x_gain, y.d() * next_y.d())
    keeps_sign(y_gain, x.d() * next_x.d())
    keeps_sign(before, next_x.d() * next_y.d())
    keeps_sign(after, x.d() * y.d())
    prove after * (x.d() * y.d()) - before * (next_x.d() * next_y.d())
      == x_gain * (y.d() * next_y.d()) + y_gain * (x.d() * next_x.d())
  }
}

proof fn inside_if_within(inner: Rect, outer: Rect) {
  require not less(inner.left, outer.left), not less(outer.right, inner.right)
  require not less(inner.bottom, outer.bottom), not less(outer.top, inner.top)
  claim every point: Point {
    if is_inside(inner, point) { is_inside(outer, point) }
  } by {
    order_chains(outer.left, inner.left, point.x)
    order_chains(point.x, inner.right, outer.right)
    order_chains(outer.bottom, inner.bottom, point.y)
    order_chains(point.y, inner.top, outer.top)
  }
}

// The way from p to q, multiplied by all four denominators.
spec fn run_between(p: Point, q: Point) -> Int {
  (q.x.n() * p.x.d() - p.x.n() * q.x.d()) * (p.y.d() * q.y.d())
}

spec fn rise_between(p: Point, q: Point) -> Int {
  (q.y.n() * p.y.d() - p.y.n() * q.y.d()) * (p.x.d() * q.x.d())
}

proof fn stays_on(line: Line, p: Point, q: Point) {
  require is_on(line, p)
  claim is_on(line, q)
    == (line.a.value() * run_between(p, q) + line.b.value() * rise_between(p, q) == 0)

  prove offset(line, q.x, q.y) * (p.x.d() * p.y.d()) - offset(line, p.x, p.y) * (q.x.d() * q.y.d())
    == line.a.value() * run_between(p, q) + line.b.value() * rise_between(p, q)

  keeps_sign(offset(line, q.x, q.y), p.x.d() * p.y.d())
}

// Two vectors that are square to a third are parallel, and the other way around.
proof fn square_to_both(a: Int, b: Int, c: Int, d: Int, run: Int, rise: Int) {
  require a != 0 or b != 0, a * run + b * rise == 0
  claim (c * run + d * rise == 0) == (a * d == b * c or (run == 0 and rise == 0))
}

pub proof fn cross_just_once(first: Line, second: Line, p: Point, q: Point) {
  require is_on(first, p), is_on(second, p), is_on(first, q)
  claim is_on(second, q) == (are_parallel(first, second) or same_point(p, q))

  stays_on(first, p, q)
  stays_on(second, p, q)
  square_to_both(
    first.a.value(),
    first.b.value(),
    second.a.value(),
    second.b.value(),
    run_between(p, q),
    rise_between(p, q),
  )
  keeps_sign(q.x.n() * p.x.d() - p.x.n() * q.x.d(), p.y.d() * q.y.d())
  keeps_sign(q.y.n() * p.y.d() - p.y.n() * q.y.d(), p.x.d() * q.x.d())
}
