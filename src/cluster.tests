import ./samples { area, at }
import ./ratio { Ratio }

type Tick = Int where 0 <= it <= 12
type Side = Int where 1 <= it <= 3
type Slant = Int where -3 <= it <= 3

test "a crease enters a cluster just when it enters one of its areas" (
  drawn: List<(Tick, Tick, Side, Side)>,
  x: Tick,
  y: Tick,
  run: Slant,
  rise: Slant,
  reach: Side,
) {
  areas =
    drawn.map(((left, bottom, width, height)) => area(left, bottom, left + width, bottom + height))
  line = Line.through(at(x, y), at(x + run, y + rise)) else return
  extent = Rect.around(at(x, y), Ratio(reach))
  expect Cluster.of(areas).is_entered(line, extent) == areas.any(rect => line.enters(extent, rect))
}
