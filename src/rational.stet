// Exact fractions of any size, in which claims state the textbook's formulas. None of this runs.

// `bottom` is positive wherever a claim uses one.
pub spec data Rational { top: Int, bottom: Int }

pub spec fn ratio(top: Int, bottom: Int) -> Rational { Rational { top, bottom } }
pub spec fn exactly(whole: Int) -> Rational { ratio(whole, 1) }

pub spec fn Rational.plus(self, other: Rational) -> Rational {
  ratio(@top * other.bottom + other.top * @bottom, @bottom * other.bottom)
}

pub spec fn Rational.minus(self, other: Rational) -> Rational {
  @plus(ratio(-other.top, other.bottom))
}

pub spec fn Rational.times(self, other: Rational) -> Rational {
  ratio(@top * other.top, @bottom * other.bottom)
}

pub spec fn Rational.equals(self, other: Rational) -> Bool {
  @bottom > 0 and other.bottom > 0 and @top * other.bottom == other.top * @bottom
}

pub spec fn Rational.is_at_most(self, other: Rational) -> Bool {
  @top * other.bottom <= other.top * @bottom
}

pub spec fn Rational.is_within(self, limit: Int) -> Bool {
  -limit * @bottom <= @top <= limit * @bottom
}

// Whether `whole` is the nearest whole number, with a half going away from zero.
pub spec fn Rational.rounds_to(self, whole: Int) -> Bool {
  (half_below, half_above) = ((2 * whole - 1) * @bottom, (2 * whole + 1) * @bottom)
  if @top >= 0 { half_below <= 2 * @top < half_above } else { half_below < 2 * @top <= half_above }
}

pub proof fn same_when_scaled(plain: Rational, scaled: Rational, factor: Int) {
  require scaled.top == plain.top * factor, scaled.bottom == plain.bottom * factor
  claim if plain.bottom > 0 and factor > 0 { plain.equals(scaled) }
}

pub proof fn equals_unscaled(a: Rational, b: Rational, factor: Int) {
  require factor > 0, a.equals(b.times(ratio(factor, factor)))
  claim a.equals(b)
}

pub proof fn tops_add_up(a_top: Int, b_top: Int, bottom: Int, a: Rational, b: Rational) {
  require ratio(a_top, bottom).equals(a), ratio(b_top, bottom).equals(b)
  claim ratio(a_top + b_top, bottom).equals(a.plus(b))
}

pub proof fn sums_are_equal(a: Rational, b: Rational, same_a: Rational, same_b: Rational) {
  require a.equals(same_a), b.equals(same_b)
  claim a.plus(b).equals(same_a.plus(same_b))
}

pub proof fn equals_round_alike(a: Rational, b: Rational) {
  require a.equals(b)
  claim every whole: Int {
    if a.rounds_to(whole) { b.rounds_to(whole) }
  }
}

pub proof fn sum_is_within(a: Rational, b: Rational, a_limit: Int, b_limit: Int) {
  require a.bottom > 0, b.bottom > 0, a.is_within(a_limit), b.is_within(b_limit)
  claim a.plus(b).is_within(a_limit + b_limit)
}

pub proof fn sum_is_at_most(a: Rational, b: Rational, a_limit: Int, b_limit: Int) {
  require a.bottom > 0, b.bottom > 0, a.is_at_most(exactly(a_limit)), b.is_at_most(exactly(b_limit))
  claim a.plus(b).is_at_most(exactly(a_limit + b_limit))
}
