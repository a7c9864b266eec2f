// Short ways to write the values that several modules' tests use.
import ./angle { AngleLimit }
import ./geometry { Point, Rect }
import ./ratio { Ratio }
import ./sheet { Sheet }

pub fn at(x: Int, y: Int) -> Point { Point { x: Ratio(x), y: Ratio(y) } }

pub fn area(left: Int, bottom: Int, right: Int, top: Int) -> Rect {
  Rect { left: Ratio(left), bottom: Ratio(bottom), right: Ratio(right), top: Ratio(top) }
}

pub fn sheet_of(
  width: Int,
  height: Int,
  areas: [Rect] = [],
  degrees: Int = 30,
  reach: Int = 2,
) -> Sheet {
  limit = AngleLimit.of(Ratio(degrees)) else panic("it's from 0 to 90")
  Sheet(Ratio(width), Ratio(height), areas, limit, Ratio(reach))
}
