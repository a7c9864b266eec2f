// The algebra behind claims about distances.
part of ratio

pub proof fn keeps_sign(value: Int, factor: Int) {
  claim if factor > 0 {
    (value * factor > 0) == (value > 0) and (value * factor < 0) == (value < 0)
  }
}

// `low` and `high` are `length` to either side of `center`.
pub proof fn close_if_between(value: Ratio, center: Ratio, length: Ratio, low: Ratio, high: Ratio) {
  spec d = center.d() * length.d()
  spec low_n = center.n() * length.d() - length.n() * center.d()
  spec high_n = center.n() * length.d() + length.n() * center.d()

  require low.n() * d == low_n * low.d(), high.n() * d == high_n * high.d()

  claim is_close(value, center, 1, length) == (less(low, value) and less(value, high))

  compares_alike(low, low_n, d, value)
  compares_alike(high, high_n, d, value)
}

pub proof fn close_if_scaled(a: Ratio, b: Ratio, count: Int, length: Ratio, scaled: Ratio) {
  require scaled.n() * length.d() == count * length.n() * scaled.d()
  claim is_close(a, b, 1, scaled) == is_close(a, b, count, length)

  // Over one denominator, both sides have the same upper and lower bounds.
  gap = a.n() * b.d() - b.n() * a.d()
  d = a.d() * b.d()
  keeps_sign(scaled.n() * d - gap * scaled.d(), length.d())
  keeps_sign(scaled.n() * d + gap * scaled.d(), length.d())
  keeps_sign(count * length.n() * d - gap * length.d(), scaled.d())
  keeps_sign(count * length.n() * d + gap * length.d(), scaled.d())
}

pub proof fn close_to_same(value: Ratio, a: Ratio, b: Ratio, length: Ratio) {
  require same(a, b)
  claim is_close(value, a, 1, length) == is_close(value, b, 1, length)

  // Over one denominator, the two gaps are equal, and so are their bounds.
  gap_a = (value.n() * a.d() - a.n() * value.d()) * length.d()
  gap_b = (value.n() * b.d() - b.n() * value.d()) * length.d()
  most = length.n() * value.d()
  prove gap_a * b.d() == gap_b * a.d()
  keeps_sign(most * a.d() - gap_a, b.d())
  keeps_sign(most * a.d() + gap_a, b.d())
  keeps_sign(most * b.d() - gap_b, a.d())
  keeps_sign(most * b.d() + gap_b, a.d())
}

pub proof fn half_apart_if_same(a: Ratio, b: Ratio, value: Ratio, length: Ratio) {
  claim if same(a, b) {
    is_under_half_apart(a, value, length) == is_under_half_apart(b, value, length)
  }

  // Over one denominator, the two gaps are equal, and so are their bounds.
  gap_a = 2 * (a.n() * value.d() - value.n() * a.d()) * length.d()
  gap_b = 2 * (b.n() * value.d() - value.n() * b.d()) * length.d()
  most = length.n() * value.d()
  prove if same(a, b) { gap_a * b.d() == gap_b * a.d() }
  keeps_sign(most * a.d() - gap_a, b.d())
  keeps_sign(most * a.d() + gap_a, b.d())
  keeps_sign(most * b.d() - gap_b, a.d())
  keeps_sign(most * b.d() + gap_b, a.d())
}

// Two lengths from a spot that's one length off is within three.
pub proof fn close_if_slid(value: Ratio, placed: Ratio, center: Ratio, length: Ratio) {
  claim if is_no_further(placed, center, length) and is_close(value, placed, 2, length) {
    is_close(value, center, 3, length)
  }

  // Over one denominator, the two gaps add up to the whole one, and so do their bounds.
  slip = (placed.n() * center.d() - center.n() * placed.d()) * length.d()
  run = (value.n() * placed.d() - placed.n() * value.d()) * length.d()
  whole = (value.n() * center.d() - center.n() * value.d()) * length.d()
  most_slip = length.n() * (placed.d() * center.d())
  most_run = 2 * length.n() * (value.d() * placed.d())
  most = 3 * length.n() * (value.d() * center.d())
  prove whole * placed.d() == slip * value.d() + run * center.d()
  prove most * placed.d() == most_slip * value.d() + most_run * center.d()
  keeps_sign(most_slip - slip, value.d())
  keeps_sign(most_slip + slip, value.d())
  keeps_sign(most_run - run, center.d())
  keeps_sign(most_run + run, center.d())
  keeps_sign(most - whole, placed.d())
  keeps_sign(most + whole, placed.d())
}
