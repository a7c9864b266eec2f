// The protected areas, gathered into nested boxes. A crease that misses a box misses all of the
// areas in it, so only a few of them have to be tried.
import ./geometry { Line, Point, Rect, is_inside, is_on }
import ./sheet { Edge }

pub type Cluster = nothing | area(Rect) | pair(bounds: Rect, Cluster, Cluster)

// The point is inside one of the areas, and inside each box on the way to it.
pub spec fn holds(cluster: Cluster, point: Point) -> Bool {
  match cluster {
    :nothing => false
    :area(area) => is_inside(area, point)
    :pair(bounds, first, second) =>
      is_inside(bounds, point) and (holds(first, point) or holds(second, point))
  }
}

pub spec fn holds_all(cluster: Cluster, areas: [Rect]) -> Bool {
  every area in areas {
    every point: Point {
      if is_inside(area, point) { holds(cluster, point) }
    }
  }
}

// Splits the areas in half, in the order of whichever side gives the smallest boxes.
pub fn Cluster.of(areas: [Rect]) -> Cluster {
  claim holds_all(result, areas)

  if areas.is_empty() { return :nothing }
  if areas.size == 1 { return :area(areas[0]) }

  half = areas.size / 2
  best = Edge.all.min_by(side => {
    trial = sorted_by_side(areas, side)
    box_size(trial[..half]) + box_size(trial[half..])
  }) else panic("there are four sides")

  sorted = sorted_by_side(areas, best)
  Cluster.of(sorted[..half]).joined_to(Cluster.of(sorted[half..]))
}

fn sorted_by_side(areas: [Rect], side: Edge) -> List<Rect> {
  areas.sorted_by(
    area => (if side.is_far { area.high(side.axis) } else { area.low(side.axis) }).to_float()
  )
}

fn box_size(areas: [Rect]) -> F64 {
  var box = areas[0]
  for area in areas { box = box.hull(area) }

  box.right.sub(box.left).mul(box.top.sub(box.bottom)).to_float()
}

fn Cluster.joined_to(take self, take other: Cluster) -> Cluster {
  claim every point: Point {
    if holds(old self, point) or holds(old other, point) { holds(result, point) }
  }

  first = @bounds() else return other
  second = other.bounds() else return self
  :pair(first.hull(second), self, other)
}

fn Cluster.bounds(self) -> Rect? {
  match self {
    :nothing => none
    :area(rect) | :pair(rect, _, _) => rect
  }
}

// Returns true if the part of the line that's inside `extent` passes through one of the areas.
pub fn Cluster.is_entered(self, line: Line, extent: Rect) -> Bool {
  claim if not result {
    every point: Point {
      not (is_on(line, point) and is_inside(extent, point) and holds(self, point))
    }
  }

  match self {
    :nothing => false
    :area(area) => line.enters(extent, area)
    :pair(bounds, first, second) => line.enters(extent, bounds)
      and (first.is_entered(line, extent) or second.is_entered(line, extent))
  }
}
