// Numbers with 120 binary places, which is about 36 digits. They're nearly as quick as floats, but
// can tell a border of 17 digits from the fraction that it was rounded from.
import ./ratio { Ratio }

pub const places = 120
const half_places = places / 2

// This is in units of the last place, and has room for anything between -8 and 8.
pub type Fixed = i128

pub const one: Fixed = 1 << places

// Each of these rounds down, by less than one unit.
pub fn of(value: Ratio) -> Fixed {
  scaled = value.numerator.shl(places).div_rem_floor(value.denominator)
  scaled?.quotient.to_i128() else panic("nothing larger than a share of the sheet is held this way")
}

pub fn square_root(value: Ratio) -> Fixed {
  require not value.numerator.negative

  scaled = value.numerator.shl(2 * places).div_rem_floor(value.denominator)
  scaled?.quotient.magnitude.sqrt().to_integer().to_i128() else panic("it's at most 1")
}

pub fn quotient(numerator: Int, denominator: Int) -> Fixed {
  require denominator > 0

  scaled = i128(numerator) << half_places
  high = scaled.floor_div(denominator)
  (high << half_places) + ((scaled - high * denominator) << half_places) / denominator
}

// This is less than two units short.
pub fn product(a: Fixed, b: Fixed) -> Fixed {
  ((a_high, a_low), (b_high, b_low)) = (halves(a), halves(b))
  i128(a_high) * b_high + ((i128(a_high) * b_low + i128(a_low) * b_high) >> half_places)
}

fn halves(value: Fixed) -> (Int, Int) {
  (Int(value >> half_places), Int(value & ((1 << half_places) - 1)))
}
