// Exact fractions of any size.
part proofs/ratio

import big { Integer, Nat }

// A fraction in lowest terms, so `==` compares values.
pub type Ratio { pub readonly numerator: Integer, pub readonly denominator: Integer }
  claim @denominator.value() > 0

pub Ratio is Equal

// A Ratio's two parts as plain numbers, for claims.
pub spec fn Ratio.n(self) -> Int { @numerator.value() }
pub spec fn Ratio.d(self) -> Int { @denominator.value() }

pub spec fn less(a: Ratio, b: Ratio) -> Bool { a.n() * b.d() < b.n() * a.d() }
pub spec fn same(a: Ratio, b: Ratio) -> Bool { a.n() * b.d() == b.n() * a.d() }

// `middle` is as far from `a` as it is from `b`.
pub spec fn is_midway(middle: Ratio, a: Ratio, b: Ratio) -> Bool {
  (middle.n() * a.d() - a.n() * middle.d()) * b.d()
    == (b.n() * middle.d() - middle.n() * b.d()) * a.d()
}

// The distance from `a` to `b` is less than `count` times `length`.
pub spec fn is_close(a: Ratio, b: Ratio, count: Int, length: Ratio) -> Bool {
  gap = (a.n() * b.d() - b.n() * a.d()) * length.d()
  most = count * length.n() * (a.d() * b.d())
  -most < gap < most
}

// The distance from `a` to `b` is `length` or less.
pub spec fn is_no_further(a: Ratio, b: Ratio, length: Ratio) -> Bool {
  gap = (a.n() * b.d() - b.n() * a.d()) * length.d()
  most = length.n() * (a.d() * b.d())
  -most <= gap <= most
}

// The distance from `a` to `b` is less than half of `length`.
pub spec fn is_under_half_apart(a: Ratio, b: Ratio, length: Ratio) -> Bool {
  gap = 2 * (a.n() * b.d() - b.n() * a.d()) * length.d()
  most = length.n() * (a.d() * b.d())
  -most < gap < most
}

pub fn Ratio.reduced(numerator: Integer, denominator: Integer) -> Ratio {
  require not denominator.is_zero()
  claim result.n() * denominator.value() == numerator.value() * result.d()

  common = numerator.magnitude.gcd(denominator.magnitude)
  factor = Integer.from_sign_and_magnitude(denominator.negative, common)
  Ratio { numerator: divided(numerator, factor), denominator: divided(denominator, factor) }
}

fn divided(number: Integer, factor: Integer) -> Integer {
  claim result.value() * factor.value() == number.value()

  division = number.div_rem_floor(factor) else panic("a common factor is never 0")
  if not division.remainder.is_zero() { panic("a common factor leaves no remainder") }
  division.quotient
}

pub fn Ratio.new(numerator: Int, denominator: Int = 1) -> Ratio {
  require denominator != 0
  claim result.n() * denominator == numerator * result.d()

  Ratio.reduced(Integer.from_int(numerator), Integer.from_int(denominator))
}

pub fn Ratio.add(self, other: Ratio) -> Ratio {
  claim result.n() * (@d() * other.d()) == (@n() * other.d() + other.n() * @d()) * result.d()
  claim if other.n() > 0 { less(self, result) }

  sum = @numerator.mul(other.denominator).add(other.numerator.mul(@denominator))
  Ratio.reduced(sum, @denominator.mul(other.denominator))
}

pub fn Ratio.sub(self, other: Ratio) -> Ratio {
  claim result.n() * (@d() * other.d()) == (@n() * other.d() - other.n() * @d()) * result.d()
  claim if other.n() > 0 { less(result, self) }

  difference = @numerator.mul(other.denominator).sub(other.numerator.mul(@denominator))
  Ratio.reduced(difference, @denominator.mul(other.denominator))
}

pub fn Ratio.mul(self, other: Ratio) -> Ratio {
  claim result.n() * (@d() * other.d()) == @n() * other.n() * result.d()

  Ratio.reduced(@numerator.mul(other.numerator), @denominator.mul(other.denominator))
}

pub fn Ratio.div(self, other: Ratio) -> Ratio {
  require not other.is_zero()
  claim result.n() * (@d() * other.n()) == @n() * other.d() * result.d()

  Ratio.reduced(@numerator.mul(other.denominator), @denominator.mul(other.numerator))
}

pub fn Ratio.midway_to(self, other: Ratio) -> Ratio {
  claim is_midway(result, self, other)

  sum = @numerator.mul(other.denominator).add(other.numerator.mul(@denominator))
  Ratio.reduced(sum, @denominator.mul(other.denominator).mul_int(2))
}

pub fn Ratio.abs(self) -> Ratio {
  Ratio { numerator: @numerator.abs(), denominator: @denominator }
}

pub fn Ratio.is_zero(self) -> Bool { @numerator.is_zero() }
pub fn Ratio.is_positive(self) -> Bool { @numerator.sign() > 0 }

pub fn Ratio.is_below(self, other: Ratio) -> Bool {
  claim result == less(self, other)

  @numerator.mul(other.denominator).compare(other.numerator.mul(@denominator)) < 0
}

pub fn Ratio.is_under_half_from(self, other: Ratio, length: Ratio) -> Bool {
  claim result == is_under_half_apart(self, other, length)

  gap = @numerator.mul(other.denominator).sub(other.numerator.mul(@denominator)).abs()
  most = length.numerator.mul(@denominator.mul(other.denominator))
  gap.mul_int(2).mul(length.denominator).compare(most) < 0
}

// This agrees with `==`, but only this can be proved to, since lowest terms rest on an unproved
// gcd.
pub fn Ratio.equals(self, other: Ratio) -> Bool {
  claim result == same(self, other)

  @numerator.mul(other.denominator).compare(other.numerator.mul(@denominator)) == 0
}

// A fraction compares the same way before and after it's reduced.
pub proof fn compares_alike(reduced: Ratio, n: Int, d: Int, other: Ratio) {
  require d > 0, reduced.n() * d == n * reduced.d()
  claim less(reduced, other) == (n * other.d() < other.n() * d)
  claim less(other, reduced) == (other.n() * d < n * other.d())
}

pub proof fn order_chains(a: Ratio, b: Ratio, c: Ratio) {
  claim if less(a, b) and not less(c, b) { less(a, c) }
  claim if not less(b, a) and less(b, c) { less(a, c) }
}

pub proof fn same_chains(a: Ratio, b: Ratio, c: Ratio) {
  claim if same(a, b) and same(b, c) { same(a, c) }
}

pub fn smaller(a: Ratio, b: Ratio) -> Ratio {
  if b.is_below(a) { b } else { a }
}

pub fn larger(a: Ratio, b: Ratio) -> Ratio {
  if a.is_below(b) { b } else { a }
}

// Returns the nearest float, or an infinity if the value is beyond every float.
pub fn Ratio.to_float(self) -> F64 {
  @numerator.divide_to_float(@denominator) else (F64(@numerator.sign()) * F64.infinity())
}

pub Ratio is Shown {
  fn text(self) -> Text {
    if @denominator.to_int() == 1 { "{@numerator}" } else { "{@numerator}/{@denominator}" }
  }
}

// Reads 12, 8.5 or 3/7. No measure of a sheet is negative, so there's no sign.
pub Ratio is FromText {
  misfit = "has to be a number with no sign, such as 12, 8.5 or 3/7"
  fn read(text: Str) -> Ratio? { parse(text) }
}

pub fn parse(text: Str) -> Ratio? {
  (before, after) = text.cut('/')
  dividend = try parse_decimal(before)
  divisor = try parse_decimal(after else "1")
  if divisor.is_zero() { none } else { dividend.div(divisor) }
}

fn parse_decimal(text: Str) -> Ratio? {
  (whole, after_point) = text.cut('.')
  places = after_point else ""
  digits = try Nat.parse_decimal("{whole}{places}", max_digits: text.size)
  Ratio.reduced(digits.to_integer(), Integer.from_int(10).pow(places.size))
}

// Rounds to this many decimal places, and leaves out trailing zeros. The value can't be negative.
pub fn Ratio.decimal(self, places: Size) -> Text {
  require not @numerator.negative

  scaled = @numerator.mul(Integer.from_int(10).pow(places))
  rounded = scaled.div_rounded(@denominator, :half_even) else panic("a denominator is never 0")
  digits = rounded.decimal().pad_start(places + 1, '0')
  var text = "{digits[..digits.size - places]}.{digits[digits.size - places..]}"
  while text.ends_with("0") { _ = text.pop() }
  text.trim_suffix(".")
}
