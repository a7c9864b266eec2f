// The sheet, and what the designer allows on it. Its bottom left corner is at (0, 0).
import ./angle { AngleLimit }
import ./cluster { Cluster, holds_all }
import ./gaps { Gaps }
import ./geometry { Axis, Line, Point, Rect, is_around, is_inside, lies_at, stays_out }
import ./ratio { Ratio, close_if_scaled, is_close, smaller }
import ./seams { covers_shared_borders, seams }

pub table Edge | axis: Axis | is_far: Bool {
  left         | :width     | false
  right        | :width     | true
  bottom       | :height    | false
  top          | :height    | true
}

// Returns the edge at the near or the far end of the axis.
pub fn Edge.of(axis: Axis, is_far: Bool) -> Edge {
  claim result.axis == axis and result.is_far == is_far

  match axis {
    :width => if is_far { :right } else { :left }
    :height => if is_far { :top } else { :bottom }
  }
}

pub fn Edge.near(axis: Axis) -> Edge { Edge.of(axis, false) }
pub fn Edge.far(axis: Axis) -> Edge { Edge.of(axis, true) }

// A fold that's square to the axis ends at two edges. It's usually pinched at the bottom or left
// one.
pub fn Edge.usual_end(axis: Axis) -> Edge { Edge.near(axis.other()) }
pub fn Edge.opposite_end(axis: Axis) -> Edge { Edge.far(axis.other()) }
pub fn Edge.both_ends(axis: Axis) -> [Edge; 2] { [Edge.usual_end(axis), Edge.opposite_end(axis)] }

// A pinch that's placed by eye is this many times as long, so that it can be a little off.
const by_eye_factor = 2

// It can be off by one length either way, so its fold has to be clean for this many.
pub const allowance_factor = by_eye_factor + 1

pub type Sheet {
  pub readonly bounds: Rect,
  // Each plan has a copy of the sheet, and shares these.
  pub readonly protected: Frozen<List<Rect>>,
  pub readonly cluster: Frozen<Cluster>,
  gaps: Frozen<(Gaps, Gaps)>,  // for a pinch by eye, along the width and along the height
  pub readonly limit: AngleLimit,
  pub readonly reach: Ratio,  // how far a pinch runs from its center, along each axis
}
  claim @bounds.left.n() == 0 and @bounds.bottom.n() == 0
  claim @bounds.right.n() > 0 and @bounds.top.n() > 0 and @reach.n() > 0
  claim holds_all(@cluster, @protected)

pub table SheetError | message: LogLine {
  no_size            | "the sheet's width and height have to be above 0"
  bad_pinch          | "a pinch has to be above 0, and shorter than the sheet's shorter side"
  empty_area         | "a protected area's left has to be below its right, and its bottom below its top"
  area_off_sheet     | "a protected area has to be inside the sheet"
}

// With no `reach`, a pinch runs 1/40 of the shorter side, which is about 5 mm on A4.
pub fn Sheet.new(
  width: Ratio,
  height: Ratio,
  areas: [Rect],
  limit: AngleLimit,
  reach: Ratio?,
) -> Sheet {
  claim if succeeds {
    areas.is_prefix_of(result.protected) and result.limit == limit
  }

  claim if succeeds { covers_shared_borders(result.protected, areas) }
  claim if succeeds { result.protected.size <= 5 * areas.size }
  claim if succeeds { result.bounds.right == width and result.bounds.top == height }
  claim if succeeds and reach is some(given) { result.reach == given }

  shorter = smaller(width, height)
  if not shorter.is_positive() { fail SheetError.no_size }
  pinch = reach else shorter.div(Ratio(40))
  if not (pinch.is_positive() and pinch.is_below(shorter)) { fail SheetError.bad_pinch }

  bounds = Rect { left: Ratio(0), bottom: Ratio(0), right: width, top: height }
  for area in areas {
    if area.is_empty() { fail SheetError.empty_area }
    if area.overlap(bounds) != area { fail SheetError.area_off_sheet }
  }

  var protected = copy areas
  protected.append(seams(areas))
  cluster = Frozen.of(Cluster.of(protected))
  allowance = pinch.mul(Ratio(2 * allowance_factor))
  gaps = Frozen.of((Gaps(protected, :width, allowance), Gaps(protected, :height, allowance)))
  Sheet { bounds, protected: Frozen.of(protected), cluster, gaps, limit, reach: pinch }
}

pub fn Sheet.length(self, axis: Axis) -> Ratio { @bounds.span(axis).1 }

pub spec fn edge_position(sheet: Sheet, edge: Edge) -> Ratio {
  match edge {
    :left => sheet.bounds.left
    :right => sheet.bounds.right
    :bottom => sheet.bounds.bottom
    :top => sheet.bounds.top
  }
}

pub fn Sheet.position_of(self, edge: Edge) -> Ratio {
  claim result == edge_position(self, edge)

  (near, far) = @bounds.span(edge.axis)
  if edge.is_far { far } else { near }
}

pub fn Sheet.line_of(self, edge: Edge) -> Line {
  claim lies_at(result, edge.axis, edge_position(self, edge))

  Line.square_to(edge.axis, @position_of(edge))
}

// A pinch is the part of its fold that's inside this square.
pub fn Sheet.pinch_at(self, center: Point) -> Rect {
  claim is_around(result, center, 1, @reach)

  Rect.around(center, @reach)
}

pub fn Sheet.pinch_by_eye_at(self, center: Point) -> Rect {
  claim is_around(result, center, 2, @reach)

  @square_around(center, by_eye_factor)
}

// A pinch by eye may land on any part of its fold that's inside this square.
pub fn Sheet.allowance_at(self, center: Point) -> Rect {
  claim is_around(result, center, 3, @reach)

  @square_around(center, allowance_factor)
}

fn Sheet.square_around(self, center: Point, lengths: Int) -> Rect {
  claim is_around(result, center, lengths, @reach)

  longer = @reach.mul(Ratio(lengths))

  // Being within the longer reach is being within that many of the usual ones.
  prove every a: Ratio {
    every b: Ratio { is_close(a, b, 1, longer) == is_close(a, b, lengths, @reach) }
  } by {
    close_if_scaled(a, b, lengths, @reach, longer)
  }

  Rect.around(center, longer)
}

pub fn Sheet.reach_by_eye(self) -> Ratio {
  claim result.n() * @reach.d() == 2 * @reach.n() * result.d()

  @reach.mul(Ratio(by_eye_factor))
}

pub fn Sheet.gaps_by_eye(self, axis: Axis) -> read Gaps {
  if axis == :width { @gaps.value.0 } else { @gaps.value.1 }
}

pub spec fn keeps_clean(sheet: Sheet, line: Line, extent: Rect) -> Bool {
  every area in sheet.protected { stays_out(line, extent, area) }
}

// Returns true if the part of the line that's inside `extent` may be creased.
pub fn Sheet.may_crease(self, line: Line, extent: Rect) -> Bool {
  claim if result { keeps_clean(self, line, extent) }

  not @cluster.is_entered(line, extent)
}
