// Turns floats into simple fractions.
import big { Integer }
import ./fraction { Fraction }

// Returns the first convergent of x's continued fraction that `is_enough` accepts, given its
// denominator and its distance from x. Returns none if x's precision runs out first.
pub fn first_convergent(x: F64, is_enough: fn(F64, F64) -> Bool) -> Fraction? {
  var (top, bottom) = (1.0, 0.0), (earlier_top, earlier_bottom) = (0.0, 1.0), rest = x.abs()
  loop {
    whole = rest.floor()
    (top, earlier_top) = (whole * top + earlier_top, top)
    (bottom, earlier_bottom) = (whole * bottom + earlier_bottom, bottom)
    if not (top < 1e15 and bottom < 1e15) { return none }
    if is_enough(bottom, (x.abs() - top / bottom).abs()) {
      return Fraction(try (if x < 0.0 { -top } else { top }).to_int(), try bottom.to_int())
    }

    rest = 1.0 / (rest - whole)
  }
}

// Returns a simple fraction whose distance from x is at most this share of x's size.
pub fn near(x: F64, share: F64) -> Fraction? {
  if x.abs() * share >= 1.0 {
    zeros = try (x.abs() * share).log10().to_int()
    leading = try Integer.from_float((x / F64(10).powi(zeros)).round())
    return Fraction.whole(leading.mul(Integer.from_int(10).pow(zeros)))
  }

  if 0.0 < x.abs() < share and share < 1.0 { return (try near(1.0 / x, share)).reciprocal() }
  first_convergent(x, (_, error) => error <= x.abs() * share)
}

// Returns the fraction that x seems to be: one that's so near that a number picked at random would
// only have about one chance in `odds` of being as near to a fraction so simple.
pub fn recognized(x: F64, odds: F64) -> Fraction? {
  first_convergent(x, (bottom, error) => bottom <= 1e5 and error * bottom * bottom * odds <= 1.0)
}

// Returns the nearest multiple of 1/denominator.
pub fn to_multiple(x: F64, denominator: Int) -> Fraction? {
  require denominator > 0

  Fraction(try (x * F64(denominator)).round().to_int(), denominator)
}
