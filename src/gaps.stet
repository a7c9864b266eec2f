// Finds room for a pinch between the protected areas, on a fold that's square to one axis. A search
// asks this thousands of times, so each side is known by its rank, which is quick to compare.
import ./geometry { Axis, Rect }
import ./ratio { Ratio }

// An area. `near` and `far` are its ranks along the axis, and `low` and `high` those along the
// fold. Another area leaves enough of a gap after this one if it starts at `clear` or beyond.
data Bar { near: Size, far: Size, low: Size, high: Size, clear: Size }

// `bars` has the lowest first.
pub type Gaps { length: Ratio, along: List<Ratio>, across: List<Ratio>, bars: List<Bar> }

// Only a gap that's at least `length` long counts.
pub fn Gaps.new(areas: [Rect], axis: Axis, length: Ratio) -> Gaps {
  (along, across) = (sides(areas, axis), sides(areas, axis.other()))
  bars = areas.map(area => Bar {
    near: rank(along, area.low(axis)),
    far: rank(along, area.high(axis)),
    low: rank(across, area.low(axis.other())),
    high: rank(across, area.high(axis.other())),
    clear: rank(across, area.high(axis.other()).add(length)),
  })

  Gaps { length, along, across, bars: bars.sorted_by(bar => bar.low) }
}

// Returns each position along the axis where an area has a side, lowest first.
pub fn sides(areas: [Rect], axis: Axis) -> List<Ratio> {
  var found = List<Ratio>()
  for area in areas { found.extend([area.low(axis), area.high(axis)]) }

  found.sort_with((a, b) => a.is_below(b))
  found.dedup()
  found
}

fn rank(sorted: [Ratio], value: Ratio) -> Size {
  sorted.partition_point(side => side.is_below(value))
}

// Returns how far along the fold at this position to pinch its first gap, if it has one.
pub fn Gaps.first_spot(self, position: Ratio) -> Ratio? {
  before = rank(@along, position)
  after = @along.partition_point(side => not position.is_below(side))
  crossed = @bars.filter(bar => bar.near < before and bar.far >= after)

  var furthest = try crossed.first()
  for count, bar in crossed {
    if bar.low >= furthest.clear { return @spot_between(crossed[..count], furthest, bar) }
    if bar.high > furthest.high { furthest = bar }
  }

  none
}

// Returns where to pinch the gap between `furthest` and `next`. `earlier` is all that come before
// it.
//
// The rule is to try each area in turn, lowest first, and to take the first spot with room that's
// midway from an area's end to the next start beyond it. The sweep is only a quicker way to that
// answer. So where areas overlap, the spot may be measured from one that ends short of the gap, and
// is then short of the gap's middle. It still has `length` of room, half on each side.
fn Gaps.spot_between(self, earlier: [Bar], furthest: Bar, next: Bar) -> Ratio {
  (gap_start, gap_end) = (@across[furthest.high], @across[next.low])

  // In the middle, the spot has half of the slack to spare on each side. An area that ends short
  // moves it back by half as much, and so may end short by all of the slack.
  slack = gap_end.sub(gap_start).sub(@length)
  lowest_end = rank(@across, gap_start.sub(slack))

  // If an area ends before the last one starts, its next start isn't the one beyond this gap.
  last_start = earlier[earlier.size - 1].low
  from = earlier.first_where(bar => bar.high >= lowest_end and bar.high >= last_start)
    else panic("the furthest will do")
  @across[from.high].midway_to(gap_end)
}
