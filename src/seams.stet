// A crease may run along an area's border, so each border that two areas share is covered by a
// seam, which is an area that straddles it.
import ./geometry { Axis, Point, Rect, is_inside }
import ./ratio { Ratio, larger, less, order_chains, same, same_chains, smaller }
import ./sheet { Edge }

// The point is between the ends of a border that has `first` to its left or below it, and `second`
// on its other side.
spec fn is_between(first: Rect, second: Rect, point: Point) -> Bool {
  is_level = less(first.bottom, point.y)
    and less(point.y, first.top)
    and less(second.bottom, point.y)
    and less(point.y, second.top)
  is_in_column = less(first.left, point.x)
    and less(point.x, first.right)
    and less(second.left, point.x)
    and less(point.x, second.right)
  (is_level and same(point.x, first.right) and same(point.x, second.left))
    or (is_in_column and same(point.y, first.top) and same(point.y, second.bottom))
}

spec fn covers(rects: [Rect], point: Point) -> Bool {
  any rect in rects { is_inside(rect, point) }
}

pub spec fn covers_border(rects: [Rect], first: Rect, second: Rect) -> Bool {
  every point: Point {
    if is_between(first, second, point) { covers(rects, point) }
  }
}

pub spec fn covers_shared_borders(rects: [Rect], areas: [Rect]) -> Bool {
  every first in areas {
    every second in areas { covers_border(rects, first, second) }
  }
}

// A shared stretch starts where one of its two areas does. So one seam for each side of an area is
// enough, however many others lie against it.
pub fn seams(areas: [Rect]) -> List<Rect> {
  proved require every area in areas { has_size(area) }
  claim covers_shared_borders(result, areas)
  claim result.size <= 4 * areas.size

  var found = List<Rect>()
  for count, area in areas {
    // Each earlier area's sides stay covered as more seams are added.
    invariant found.size <= 4 * count
    invariant every a in areas[..count] {
      every side in Edge.all { covers_side(found, areas, a, side) }
    }

    for done, side in Edge.all {
      invariant every a in areas[..count] {
        every each_side in Edge.all { covers_side(found, areas, a, each_side) }
      }

      invariant every earlier in Edge.all[..done] { covers_side(found, areas, area, earlier) }

      if seam_along(areas, area, side) is some(seam) { found.push_unique(seam) }
    }
  }

  prove every first in areas {
    every second in areas { covers_border(found, first, second) }
  } by {
    covered_from_either_start(found, areas, first, second)
  }

  found
}

spec fn has_size(area: Rect) -> Bool { less(area.left, area.right) and less(area.bottom, area.top) }

spec fn side_of(area: Rect, side: Edge) -> Ratio {
  if side.is_far { area.high(side.axis) } else { area.low(side.axis) }
}

spec fn facing_side(other: Rect, side: Edge) -> Ratio {
  if side.is_far { other.low(side.axis) } else { other.high(side.axis) }
}

// `other` lies against this side of the area, and starts no further along it than the area does.
spec fn is_neighbor(area: Rect, side: Edge, other: Rect) -> Bool {
  same(side_of(area, side), facing_side(other, side))
    and not less(area.low(side.axis.other()), other.low(side.axis.other()))
}

// The point is on a stretch of this side that's shared with `other` from the side's very start.
spec fn is_shared(area: Rect, side: Edge, other: Rect, point: Point) -> Bool {
  across = side.axis.other()
  is_neighbor(area, side, other)
    and same(point.along(side.axis), side_of(area, side))
    and less(area.low(across), point.along(across))
    and less(point.along(across), area.high(across))
    and less(point.along(across), other.high(across))
}

spec fn covers_side(rects: [Rect], areas: [Rect], area: Rect, side: Edge) -> Bool {
  every other in areas {
    every point: Point {
      if is_shared(area, side, other, point) { covers(rects, point) }
    }
  }
}

proof fn covered_from_either_start(rects: [Rect], areas: [Rect], first: Rect, second: Rect) {
  require areas.has(first), areas.has(second)
  require covers_side(rects, areas, first, :right), covers_side(rects, areas, second, :left)
  require covers_side(rects, areas, first, :top), covers_side(rects, areas, second, :bottom)
  claim covers_border(rects, first, second)

  prove every point: Point {
    if is_between(first, second, point) { covers(rects, point) }
  } by {
    same_chains(first.right, point.x, second.left)
    same_chains(first.top, point.y, second.bottom)
    prove is_shared(first, :right, second, point)
      or is_shared(second, :left, first, point)
      or is_shared(first, :top, second, point)
      or is_shared(second, :bottom, first, point)
  }
}

fn seam_along(areas: [Rect], area: Rect, side: Edge) -> Rect? {
  proved require has_size(area) and every other in areas { has_size(other) }
  claim every other in areas {
    every point: Point {
      if is_shared(area, side, other, point) { result is some(seam) and is_inside(seam, point) }
    }
  }

  longest = try longest_neighbor(areas, area, side)
  spec across = side.axis.other()
  prove every other in areas {
    every point: Point {
      if is_shared(area, side, other, point) { is_shared(area, side, longest, point) }
    }
  } by {
    order_chains(point.along(across), other.high(across), longest.high(across))
  }

  seam = straddling(area, side, longest)
  if seam.is_empty() { none } else { seam }
}

// Returns the neighbor that runs furthest along the side.
fn longest_neighbor(areas: [Rect], area: Rect, side: Edge) -> Rect? {
  claim if result is some(longest) { areas.has(longest) and is_neighbor(area, side, longest) }
  claim outruns(result, areas, area, side)

  (axis, across) = (side.axis, side.axis.other())
  var found: Rect? = none
  for count, next in areas {
    invariant outruns(found, areas[..count], area, side)

    is_against = if side.is_far {
      area.high(axis).equals(next.low(axis))
    } else {
      area.low(axis).equals(next.high(axis))
    }

    if not is_against or area.low(across).is_below(next.low(across)) { continue }
    if found is some(longest) {
      if not longest.high(across).is_below(next.high(across)) { continue }
      prove outruns(next, areas[..count], area, side) by {
        prove every other in areas[..count] {
          if less(next.high(across), other.high(across)) {
            less(longest.high(across), other.high(across))
          }
        }
      }
    }

    found = next
  }

  found
}

// No neighbor among the areas runs further along the side than the one that was found.
spec fn outruns(found: Rect?, areas: [Rect], area: Rect, side: Edge) -> Bool {
  across = side.axis.other()
  every other in areas {
    if is_neighbor(area, side, other) {
      found is some(longest) and not less(longest.high(across), other.high(across))
    }
  }
}

fn straddling(area: Rect, side: Edge, other: Rect) -> Rect {
  proved require has_size(area) and has_size(other)
  claim every point: Point {
    if is_shared(area, side, other, point) { is_inside(result, point) }
  }

  seam = match side {
    :left => Rect { ..area.overlap(other), left: other.left, right: area.right }
    :right => Rect { ..area.overlap(other), left: area.left, right: other.right }
    :bottom => Rect { ..area.overlap(other), bottom: other.bottom, top: area.top }
    :top => Rect { ..area.overlap(other), bottom: area.bottom, top: other.top }
  }

  // The point is on a side of each area, so it's short of each one's opposite side.
  spec axis = side.axis
  prove every point: Point {
    if is_shared(area, side, other, point) { is_inside(seam, point) }
  } by {
    same_chains(point.along(axis), side_of(area, side), facing_side(other, side))
    order_chains(area.low(axis), area.high(axis), point.along(axis))
    order_chains(point.along(axis), area.low(axis), area.high(axis))
    order_chains(other.low(axis), other.high(axis), point.along(axis))
    order_chains(point.along(axis), other.low(axis), other.high(axis))
  }

  seam
}
