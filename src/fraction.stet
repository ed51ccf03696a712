// Exact fractions of any size.
import big { Integer }

// Arithmetic follows the schoolbook formulas and cancels nothing, so use `compare` rather than `==`
// unless both fractions are `reduced`.
pub data Fraction { numerator: Integer, denominator: Integer } where denominator.sign() > 0

// A fraction is always shown in its lowest terms.
pub Fraction is Shown {
  fn text(self) -> Text {
    lowest = @reduced()
    if lowest.denominator == one() { return "{lowest.numerator}" }
    "{lowest.numerator}/{lowest.denominator}"
  }
}

pub fn one() -> Integer { Integer.from_int(1) }

// Divides by a number that's known to go in exactly.
pub fn divide_exactly(dividend: Integer, divisor: Integer) -> Integer {
  claim result.value() * divisor.value() == dividend.value()

  division = dividend.div_rem_truncated(divisor) else panic("the divisor isn't zero")
  if not division.remainder.is_zero() { panic("the divisor goes in exactly") }
  division.quotient
}

pub fn gcd(a: Integer, b: Integer) -> Integer { a.magnitude.gcd(b.magnitude).to_integer() }

// Both have to be positive.
pub fn lcm(a: Integer, b: Integer) -> Integer { a.mul(divide_exactly(b, gcd(a, b))) }

pub fn Fraction.whole(number: Integer) -> Fraction {
  Fraction { numerator: number, denominator: one() }
}

pub fn Fraction.new(numerator: Int, denominator: Int = 1) -> Fraction {
  require denominator > 0

  Fraction { numerator: Integer.from_int(numerator), denominator: Integer.from_int(denominator) }
}

// The divisor mustn't be 0.
pub fn quotient(dividend: Integer, divisor: Integer) -> Fraction {
  Fraction { numerator: dividend.mul_int(divisor.sign()), denominator: divisor.abs() }
}

// It's infinite if it's too large for a float.
pub fn Fraction.rough(self) -> F64 {
  @numerator.divide_to_float(@denominator) else F64(@sign()) * F64.infinity()
}

pub fn Fraction.sign(self) -> Int { @numerator.sign() }

pub fn Fraction.is_negative(self) -> Bool {
  claim result == (@numerator.value() < 0)

  @numerator.compare(Integer.from_int(0)) < 0
}

// This looks at the denominator as it stands, so it's false for 4/2.
pub fn Fraction.is_whole(self) -> Bool { @denominator == one() }

pub fn Fraction.neg(self) -> Fraction {
  Fraction { numerator: @numerator.neg(), denominator: @denominator }
}

pub fn Fraction.add(self, other: Fraction) -> Fraction {
  Fraction {
    numerator: @numerator.mul(other.denominator).add(other.numerator.mul(@denominator)),
    denominator: @denominator.mul(other.denominator),
  }
}

pub fn Fraction.mul(self, other: Fraction) -> Fraction {
  Fraction {
    numerator: @numerator.mul(other.numerator),
    denominator: @denominator.mul(other.denominator),
  }
}

pub fn Fraction.pow(self, exponent: Size) -> Fraction {
  Fraction { numerator: @numerator.pow(exponent), denominator: @denominator.pow(exponent) }
}

// Returns none for zero.
pub fn Fraction.reciprocal(self) -> Fraction? {
  if @numerator.is_zero() { return none }
  Fraction { numerator: @denominator.mul_int(@sign()), denominator: @numerator.abs() }
}

// Returns -1, 0 or 1, as this fraction is less than, equal to or greater than the other.
pub fn Fraction.compare(self, other: Fraction) -> Int {
  @numerator.mul(other.denominator).compare(other.numerator.mul(@denominator))
}

// Returns the same number in its lowest terms.
pub fn Fraction.reduced(self) -> Fraction {
  claim result.numerator.value() * @denominator.value()
    == @numerator.value() * result.denominator.value()

  common = gcd(@numerator, @denominator)
  Fraction {
    numerator: divide_exactly(@numerator, common),
    denominator: divide_exactly(@denominator, common),
  }
}
