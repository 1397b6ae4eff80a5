// The parts of a design height are kept as exact fractions of millimeters, and only their sum is
// rounded. Rounding a part first, however finely, could carry the sum across a half.
import big { Integer }
import ./rational { Rational, exactly, ratio }

pub data Fraction { numerator: i128, denominator: i128 } where denominator > 0

pub spec fn Fraction.value(self) -> Rational { ratio(@numerator, @denominator) }

pub fn Fraction.minus(self, whole: Int) -> Fraction {
  proved require @denominator <= 1 << 90 and @value().is_within(1 << 30) and whole.abs() <= 1 << 30
  claim never panics
  claim result.value() == @value().minus(exactly(whole))

  Fraction { numerator: @numerator - whole * @denominator, denominator: @denominator }
}

pub fn Fraction.rounded(self) -> Int {
  proved require @value().is_within(1 << 62)
  claim never panics
  claim @value().rounds_to(result)

  Int(@numerator.div_round(@denominator, :half_up) else never)
}

pub fn round_sum(a: Fraction, b: Fraction) -> Int {
  proved require a.value().plus(b.value()).is_within(1 << 62)
  claim never panics except ["deep recursion"]  // `big` recurses on far longer numbers.
  claim a.value().plus(b.value()).rounds_to(result)

  // On a long road these outgrow an i128.
  numerator = product(a.numerator, b.denominator).add(product(b.numerator, a.denominator))
  denominator = product(a.denominator, b.denominator)
  numerator.div_rounded(denominator, :half_up)?.to_int()
    else panic("the units' ranges keep this in an Int")
}

fn product(a: i128, b: i128) -> Integer { Integer.from_i128(a).mul(Integer.from_i128(b)) }
