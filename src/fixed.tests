type Top = Int where -1000 <= it <= 1000
type Bottom = Int where 500 <= it <= 1 << 52

test "a quotient is rounded just as its fraction is" (numerator: Top, denominator: Bottom) {
  expect quotient(numerator, denominator) == of(Ratio(numerator, denominator))
}

test "a product is within a few units" (a: Top, b: Bottom, c: Top, d: Bottom) {
  (left, right) = (Ratio(a, b), Ratio(c, d))
  expect (product(of(left), of(right)) - of(left.mul(right))).abs() <= 6
}

test "a square's root is what was squared" (numerator: Top, denominator: Bottom) {
  root = Ratio(numerator.abs(), denominator)
  expect square_root(root.mul(root)) == of(root)
}
