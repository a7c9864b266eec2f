// The designer's limit on how shallow a crossing may be.
import ./geometry { Line, squared_norm }
import ./ratio { Ratio, compares_alike, parse, smaller }

pub type AngleLimit { pub readonly degrees: Ratio, pub readonly least_steepness: Ratio }

pub spec fn is_steep_enough(limit: AngleLimit, first: Line, second: Line) -> Bool {
  turn = first.a.value() * second.b.value() - first.b.value() * second.a.value()
  turn * turn * limit.least_steepness.d()
    >= limit.least_steepness.n() * (squared_norm(first) * squared_norm(second))
}

// Returns none unless the angle is from 0 to 90 degrees.
pub fn AngleLimit.of(degrees: Ratio) -> AngleLimit? {
  if degrees.is_below(Ratio(0)) or Ratio(90).is_below(degrees) { return none }
  AngleLimit { degrees, least_steepness: squared_sine_rounded_up(degrees) }
}

// Five angles have a squared sine that's a fraction, and a crossing can meet those limits exactly.
// For the rest, the margin is several times the float's error, so a limit errs on the steep side.
fn squared_sine_rounded_up(degrees: Ratio) -> Ratio {
  for quarters, special in [0, 30, 45, 60, 90] {
    if degrees == Ratio(special) { return Ratio(quarters, 4) }
  }

  scale = 1 << 50
  scaled = degrees.to_float().to_radians().sin().powi(2) * F64(scale)
  smaller(Ratio((scaled.to_int() else panic("a sine is at most 1")) + 8, scale), Ratio(1))
}

pub fn AngleLimit.allows(self, first: Line, second: Line) -> Bool {
  claim result == is_steep_enough(self, first, second)

  steepness = first.steepness(second)
  spec turn = first.a.value() * second.b.value() - first.b.value() * second.a.value()
  proof compares_alike(
    steepness,
    turn * turn,
    squared_norm(first) * squared_norm(second),
    @least_steepness,
  )
  not steepness.is_below(@least_steepness)
}

// Returns the smaller angle between the lines, for showing to the designer.
pub fn degrees_between(first: Line, second: Line) -> F64 {
  first.steepness(second).to_float().sqrt().asin().to_degrees()
}

pub AngleLimit is Shown {
  fn text(self) -> Text { "{@degrees}" }
}

pub AngleLimit is FromText {
  misfit = "has to be a number of degrees from 0 to 90"
  fn read(text: Str) -> AngleLimit? { AngleLimit.of(try parse(text)) }
}
