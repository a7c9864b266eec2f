// Short ways to write the values that several modules' tests use.
import ./angle { AngleLimit }
import ./geometry { Point, Rect }
import ./paper { Step, Trace }
import ./ratio { Ratio }
import ./sheet { Edge, Sheet }

pub fn at(x: Int, y: Int) -> Point { Point { x: Ratio(x), y: Ratio(y) } }

pub fn area(left: Int, bottom: Int, right: Int, top: Int) -> Rect {
  Rect { left: Ratio(left), bottom: Ratio(bottom), right: Ratio(right), top: Ratio(top) }
}

pub fn sheet_of(
  width: Int,
  height: Int,
  areas: [Rect] = [],
  degrees: Int = 30,
  reach: Int = 2,
) -> Sheet {
  limit = AngleLimit.of(Ratio(degrees)) else panic("it's from 0 to 90")
  Sheet(Ratio(width), Ratio(height), areas, limit, Ratio(reach))
}

// This is A4 with a 20 mm margin and the default pinch, in quarters of a millimetre.
pub fn a4_with_margin() -> Sheet { sheet_of(840, 1188, [area(80, 80, 760, 1108)], reach: 21) }

// Returns a halving step that's pinched at the bottom or left edge.
pub fn bring(edge: Edge, trace: Trace) -> Step {
  Step { fold: :edge_to_line(edge, trace), presses: [:pinch(:edge(Edge.usual_end(edge.axis)))] }
}
