import ./samples { at }

fn slope(run: Int, rise: Int) -> Line {
  Line.through(at(0, 0), at(run, rise)) else panic("the points differ")
}

fn allows(degrees: Ratio, run: Int, rise: Int) -> Bool {
  limit = AngleLimit.of(degrees) else panic("it's from 0 to 90")
  limit.allows(slope(1, 0), slope(run, rise))
}

test "a crossing at just the limit is allowed, and one a hair under it isn't" {
  expect allows(Ratio(45), 1, 1) and not allows(Ratio(45), 1 << 60, (1 << 60) - 1)
  expect allows(Ratio(90), 0, 1) and not allows(Ratio(90), 1, 1 << 60)
  expect allows(Ratio(0), 1 << 60, 1)
}

test "a limit that's a hair over a special angle refuses that angle" {
  expect not allows(Ratio(45).add(Ratio(1, 1 << 60)), 1, 1)
  expect not allows(Ratio(1, 1 << 62), 1, 0)
  expect allows(Ratio(90).sub(Ratio(1, 1 << 60)), 0, 1)
}

test "every limit falls between the slopes on either side of it" {
  tenths = each(1..900)
  rise = ((F64(tenths) / 10.0).to_radians().tan() * 1e6).to_int() else panic("it's under 90")
  expect allows(Ratio(tenths, 10), 1_000_000, rise + 2)
  expect not allows(Ratio(tenths, 10), 1_000_000, rise - 1)
}

test "an obtuse crossing is judged by its acute side" { expect not allows(Ratio(30), -10, 1) }
test "a limit over 90 degrees is refused" { expect AngleLimit.of(Ratio(901, 10)) is none }
