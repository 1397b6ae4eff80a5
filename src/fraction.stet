// The parts of a design height are kept as exact fractions of millimeters, and only their sum is
// rounded. Rounding a part first, however finely, could carry the sum across a half.
import big { Integer }
import ./rational { Rational, ratio }

pub data Fraction { numerator: i128, denominator: i128 } where denominator > 0

pub spec fn Fraction.value(self) -> Rational { ratio(@numerator, @denominator) }

pub fn round_sum(a: Fraction, b: Fraction) -> Int {
  proved require a.value().plus(b.value()).is_within(1 << 62)
  claim never panics except ["deep recursion"]  // `big` recurses on far longer numbers.
  claim a.value().plus(b.value()).rounds_to(result)

  // On a long road these outgrow an i128.
  numerator = product(a.numerator, b.denominator).add(product(b.numerator, a.denominator))
  denominator = product(a.denominator, b.denominator)
  numerator.div_rounded(denominator, :half_up)?.to_int()
    else panic("the units' ranges keep this in an Int")
}

fn product(a: i128, b: i128) -> Integer { Integer.from_i128(a).mul(Integer.from_i128(b)) }
