// What a step means to the designer who follows it. The paper's claims are stated in these terms,
// so they call none of the code that folds it. `earlier` is the creases that she has made so far.
import ./angle { is_steep_enough }
import ./geometry {
  Line, Point, Rect, are_parallel, coordinate, cross_just_once, is_around, is_inside, is_near,
  is_on, is_within, lies_at, same_point,
}
import ./paper { Crease, Fold, Landmark, Press, Trace }
import ./ratio { Ratio, is_midway, is_no_further, less, same }
import ./sheet { Edge, Sheet, edge_position }

pub spec fn is_creased_at(crease: Crease, point: Point) -> Bool {
  is_on(crease.line, point) and any extent in crease.extents { is_inside(extent, point) }
}

// The trace exists, and this is its line.
pub spec fn runs_along(sheet: Sheet, earlier: [Crease], trace: Trace, line: Line) -> Bool {
  match trace {
    :edge(edge) => lies_at(line, edge.axis, edge_position(sheet, edge))
    :crease(index) => index < earlier.size and line == earlier[index].line
  }
}

// The point is on the sheet, and if the trace is a crease, the paper was pressed there.
pub spec fn is_seen_at(sheet: Sheet, earlier: [Crease], trace: Trace, point: Point) -> Bool {
  is_within(sheet.bounds, point) and match trace {
    :edge(edge) => same(coordinate(point, edge.axis), edge_position(sheet, edge))
    :crease(index) => index < earlier.size and is_creased_at(earlier[index], point)
  }
}

// Both traces can be seen at the point, and they cross no shallower than the limit.
pub spec fn is_landmark_at(
  sheet: Sheet,
  earlier: [Crease],
  landmark: Landmark,
  point: Point,
) -> Bool {
  is_seen_at(sheet, earlier, landmark.first, point)
    and is_seen_at(sheet, earlier, landmark.second, point)
    and any first: Line {
      any second: Line {
        runs_along(sheet, earlier, landmark.first, first)
          and runs_along(sheet, earlier, landmark.second, second)
          and not are_parallel(first, second)
          and is_steep_enough(sheet.limit, first, second)
      }
    }
}

// Folding along the line lays the edge at this position.
pub spec fn brings_edge_to(sheet: Sheet, line: Line, edge: Edge, position: Ratio) -> Bool {
  any middle: Ratio {
    is_midway(middle, edge_position(sheet, edge), position) and lies_at(line, edge.axis, middle)
  }
}

// The crease is square to the edge, at this position along it, and its step pressed it there. A
// pinch by eye doesn't count, since it may have fallen short.
pub spec fn is_pressed_on_edge(
  earlier: [Crease],
  index: Size,
  edge: Edge,
  position: Ratio,
) -> Bool {
  index < earlier.size
    and lies_at(earlier[index].line, edge.axis.other(), position)
    and any press in earlier[index].step.presses { press == :pinch(:edge(edge)) or press == :full }
}

// All of the fold's guides are on the paper, and lining it up by them folds it along `line`.
pub spec fn is_lined_up(sheet: Sheet, earlier: [Crease], fold: Fold, line: Line) -> Bool {
  match fold {
    :edge_to_line(edge, trace) => any guide: Line {
      any position: Ratio {
        runs_along(sheet, earlier, trace, guide)
          and lies_at(guide, edge.axis, position)
          and brings_edge_to(sheet, line, edge, position)
      }
    }
    :edge_to_landmark(edge, landmark) => any point: Point {
      is_landmark_at(sheet, earlier, landmark, point)
        and brings_edge_to(sheet, line, edge, coordinate(point, edge.axis))
    }
    :pinch_to_pinch(lower, higher, edge) => any from: Ratio {
      any to: Ratio {
        is_pressed_on_edge(earlier, lower, edge, from)
          and is_pressed_on_edge(earlier, higher, edge, to)
          and less(from, to)
          and any middle: Ratio {
            is_midway(middle, from, to) and lies_at(line, edge.axis.other(), middle)
          }
      }
    }
    :square_to(axis, landmark) => any point: Point {
      is_landmark_at(sheet, earlier, landmark, point)
        and lies_at(line, axis, coordinate(point, axis))
    }
    :through(start, end) => any from: Point {
      any to: Point {
        is_landmark_at(sheet, earlier, start, from)
          and is_landmark_at(sheet, earlier, end, to)
          and not same_point(from, to)
          and is_on(line, from)
          and is_on(line, to)
      }
    }
  }
}

// The press can be made on this line, and creases just the part of it that's inside `extent`.
pub spec fn is_extent_of(
  sheet: Sheet,
  earlier: [Crease],
  line: Line,
  press: Press,
  extent: Rect,
) -> Bool {
  match press {
    :pinch(trace) => any center: Point {
      is_on(line, center)
        and is_seen_at(sheet, earlier, trace, center)
        and is_around(extent, center, 1, sheet.reach)
        and any other: Line {
          runs_along(sheet, earlier, trace, other) and not are_parallel(line, other)
        }
    }
    :by_eye(center) => is_on(line, center)
      and is_inside(sheet.bounds, center)
      and is_around(extent, center, 2, sheet.reach)
    :full => every point: Point {
      if is_within(sheet.bounds, point) { is_inside(extent, point) }
    }
  }
}

// The crease is what following its step leaves on the paper.
pub spec fn follows_its_step(sheet: Sheet, earlier: [Crease], crease: Crease) -> Bool {
  is_lined_up(sheet, earlier, crease.step.fold, crease.line)
    and crease.step.presses.size > 0
    and crease.extents.size == crease.step.presses.size
    and every index, press in crease.step.presses {
      is_extent_of(sheet, earlier, crease.line, press, crease.extents[index])
    }
}

// It's the same fold along the same line, and it's still pressed wherever it was.
pub spec fn keeps_presses(was: Crease, now: Crease) -> Bool {
  now.step.fold == was.step.fold
    and now.line == was.line
    and was.step.presses.is_prefix_of(now.step.presses)
    and was.extents.is_prefix_of(now.extents)
}

// The same folds are made in the same order, and each keeps its presses.
pub spec fn only_adds_presses(was: [Crease], now: [Crease]) -> Bool {
  now.size == was.size and every turn, crease in was { keeps_presses(crease, now[turn]) }
}

// It's the same fold along the same line, but it's now pressed all along.
pub spec fn is_creased_in_full(was: Crease, now: Crease) -> Bool {
  now.step.fold == was.step.fold and now.line == was.line and now.step.presses == [:full]
}

// A landmark names just one spot, so the designer can't find it anywhere else.
pub proof fn landmark_is_unique(
  sheet: Sheet,
  earlier: [Crease],
  landmark: Landmark,
  p: Point,
  q: Point,
) {
  require is_landmark_at(sheet, earlier, landmark, p), is_landmark_at(sheet, earlier, landmark, q)
  claim same_point(p, q)

  prove every first: Line {
    every second: Line {
      if runs_along(sheet, earlier, landmark.first, first)
          and runs_along(sheet, earlier, landmark.second, second)
          and not are_parallel(first, second) {
        same_point(p, q)
      }
    }
  } by {
    cross_just_once(first, second, p, q)
  }
}

// If the press is by eye, its fold is clean for three pinch lengths each way from the center.
pub spec fn has_allowance(sheet: Sheet, line: Line, press: Press) -> Bool {
  if press is :by_eye(center) {
    every point: Point {
      if is_on(line, point) and is_near(point, center, 3, sheet.reach) {
        every area in sheet.protected { not is_inside(area, point) }
      }
    }
  }
}

// A designer who folds along the line and makes this press may crease the paper at this point. By
// eye, she can miss the center by up to one pinch length.
pub spec fn is_pressed_at(
  sheet: Sheet,
  earlier: [Crease],
  line: Line,
  press: Press,
  point: Point,
) -> Bool {
  is_on(line, point) and is_within(sheet.bounds, point) and match press {
    :pinch(trace) => any center: Point {
      is_on(line, center)
        and is_seen_at(sheet, earlier, trace, center)
        and is_near(point, center, 1, sheet.reach)
    }
    :by_eye(center) => any placed: Point {
      is_no_further(placed.x, center.x, sheet.reach)
        and is_no_further(placed.y, center.y, sheet.reach)
        and is_near(point, placed, 2, sheet.reach)
    }
    :full => true
  }
}
