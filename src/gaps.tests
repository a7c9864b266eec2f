import ./geometry { Line, Point }
import ./samples { area }

type Tick = Int where 0 <= it <= 40
type Side = Int where 1 <= it <= 8

// Tries the spot midway from the end of each area to the start of the next, the lowest area first.
fn slow_spot(areas: [Rect], axis: Axis, position: Ratio, reach: Ratio) -> Ratio? {
  line = Line.square_to(axis, position)
  var spans = areas.filter(rect => line.cuts(rect)).map(rect => rect.span(axis.other()))
  spans.sort_with((a, b) => a.0.is_below(b.0))
  for (_, start) in spans {
    (end, _) = spans.first_where(span => start.is_below(span.0)) else continue
    extent = Rect.around(Point(axis, position, start.midway_to(end)), reach)
    if not areas.any(rect => line.enters(extent, rect)) { return start.midway_to(end) }
  }

  none
}

test "finds the spot that trying each area in turn would" (
  drawn: [(Side, Side, Tick, Side); 12],
  axis: Axis,
  length: Side,
) {
  areas = drawn.map(((near, width, low, height)) => if axis == :width {
    area(near, low, near + width, low + height)
  } else {
    area(low, near, low + height, near + width)
  })

  gaps = Gaps(areas, axis, Ratio(length))
  for halves in 1..=32 {
    position = Ratio(halves, 2)
    expect gaps.first_spot(position) == slow_spot(areas, axis, position, Ratio(length, 2))
  }
}
