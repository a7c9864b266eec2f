// Why a press creases nothing beyond its extent, or by eye, beyond its allowance, and why an extra
// pinch or a full crease spoils no later step.
part of paper

proof fn pinch_has_one_center(
  sheet: Sheet,
  earlier: [Crease],
  line: Line,
  trace: Trace,
  p: Point,
  q: Point,
) {
  require any other: Line {
    runs_along(sheet, earlier, trace, other) and not are_parallel(line, other)
  }

  require is_on(line, p), is_seen_at(sheet, earlier, trace, p)
  require is_on(line, q), is_seen_at(sheet, earlier, trace, q)
  claim same_point(p, q)

  prove every other: Line {
    if runs_along(sheet, earlier, trace, other) and not are_parallel(line, other) {
      same_point(p, q)
    }
  } by {
    cross_just_once(line, other, p, q)
  }
}

proof fn extent_has_all_pressed(
  sheet: Sheet,
  earlier: [Crease],
  line: Line,
  press: Press,
  extent: Rect,
  point: Point,
) {
  require press is not :by_eye(_), is_extent_of(sheet, earlier, line, press, extent)
  claim if is_pressed_at(sheet, earlier, line, press, point) { is_inside(extent, point) }

  // The designer's center is the paper's, so the same points are near it on each axis.
  if press is :pinch(trace) {
    prove every p: Point {
      every q: Point {
        if is_on(line, p)
            and is_seen_at(sheet, earlier, trace, p)
            and is_around(extent, p, 1, sheet.reach)
            and is_on(line, q)
            and is_seen_at(sheet, earlier, trace, q)
            and is_near(point, q, 1, sheet.reach) {
          is_inside(extent, point)
        }
      }
    } by {
      pinch_has_one_center(sheet, earlier, line, trace, p, q)
      close_to_same(point.x, p.x, q.x, sheet.reach)
      close_to_same(point.y, p.y, q.y, sheet.reach)
    }
  }
}

proof fn allowance_has_all_pressed(
  sheet: Sheet,
  earlier: [Crease],
  line: Line,
  center: Point,
  point: Point,
) {
  claim if is_pressed_at(sheet, earlier, line, :by_eye(center), point) {
    is_near(point, center, 3, sheet.reach)
  }

  // On each axis, one length of slip and two of pinch make three.
  prove every placed: Point {
    if is_no_further(placed.x, center.x, sheet.reach)
        and is_no_further(placed.y, center.y, sheet.reach)
        and is_near(point, placed, 2, sheet.reach) {
      is_near(point, center, 3, sheet.reach)
    }
  } by {
    close_if_slid(point.x, placed.x, center.x, sheet.reach)
    close_if_slid(point.y, placed.y, center.y, sheet.reach)
  }
}

// Each crease can still be seen wherever it could.
spec fn hides_nothing(sheet: Sheet, was: [Crease], now: [Crease]) -> Bool {
  now.size == was.size and every turn, crease in was {
    keeps_presses(crease, now[turn])
      or (is_creased_in_full(crease, now[turn])
        and now[turn].extents.size == 1
        and is_extent_of(sheet, [], crease.line, :full, now[turn].extents[0]))
  }
}

proof fn still_follows(sheet: Sheet, was: [Crease], now: [Crease], crease: Crease) {
  require hides_nothing(sheet, was, now), follows_its_step(sheet, was, crease)
  claim follows_its_step(sheet, now, crease)

  prove every trace: Trace {
    every point: Point {
      if is_seen_at(sheet, was, trace, point) { is_seen_at(sheet, now, trace, point) }
    }
  }

  prove every trace: Trace {
    every line: Line {
      runs_along(sheet, was, trace, line) == runs_along(sheet, now, trace, line)
    }
  }

  prove every landmark: Landmark {
    every point: Point {
      if is_landmark_at(sheet, was, landmark, point) { is_landmark_at(sheet, now, landmark, point) }
    }
  }
}
