// The parts of a design height are kept as exact fractions of millimeters, and only their sum is
// rounded. Rounding a part first, however finely, could carry the sum across a half.
import big { Integer }
import ./rational { Rational, ratio }

pub data Fraction { numerator: i128, denominator: i128 } where denominator > 0

pub spec fn Fraction.value(self) -> Rational { ratio(@numerator, @denominator) }

// Whether `whole` is the nearest whole number to the quotient, with a half going away from zero.
spec fn is_nearest(whole: Int, numerator: Int, denominator: Int) -> Bool {
  (half_below, half_above) = ((2 * whole - 1) * denominator, (2 * whole + 1) * denominator)
  if numerator >= 0 {
    half_below <= 2 * numerator < half_above
  } else {
    half_below < 2 * numerator <= half_above
  }
}

pub fn round_sum(a: Fraction, b: Fraction) -> Int {
  claim is_nearest(
    result,
    a.numerator * b.denominator + b.numerator * a.denominator,
    a.denominator * b.denominator,
  )

  // On a long road these outgrow an i128.
  numerator = product(a.numerator, b.denominator).add(product(b.numerator, a.denominator))
  denominator = product(a.denominator, b.denominator)
  numerator.div_rounded(denominator, :half_up)?.to_int()
    else panic("the units' ranges keep this in an Int")
}

fn product(a: i128, b: i128) -> Integer { Integer.from_i128(a).mul(Integer.from_i128(b)) }
