// Generates candidates by completing the square, again and again, in exact arithmetic. That suits
// quadratics and perfect squares, whose coefficients may be too large to guess or to round.
import ./candidates { Square }
import ./family { Family }
import ./fraction { Fraction }
import ./polynomial { Polynomial, Term }

// When this is going nowhere, the coefficients can multiply in length with each square.
const max_coefficient_bits = 10_000

// The bases of the families have to be single monomials, in rising order.
pub fn squares(target: Polynomial, families: [Family]) -> List<Square> {
  var found = List<Square>(), rest = copy target
  while rest.terms.last() is some(leading) and not leading.coefficient.negative {
    square = leading_square(rest, families) else break
    next = without(rest, square)
    found.push(square)
    if next.terms.last() is some(term) and term.coefficient.negative { break }
    rest = next.primitive()
  }

  found
}

fn highest(polynomial: Polynomial) -> Term { polynomial.terms.last() else panic("it isn't zero") }

// Returns the square that matches the highest term, and as many of the next as it can.
fn leading_square(target: Polynomial, families: [Family]) -> Square? {
  leading = highest(target)
  (multiplier, root) = leading.monomial.split_square()
  family = try families.first_where(each => each.multiplier == multiplier)
  var square = Square { multiplier, base: Polynomial.single(fraction.one(), root) }
  var rest = without(target, square)
  for member in reverse family.basis {
    lower = highest(member).monomial
    if lower >= root { continue }
    missing = rest.coefficient(multiplier.mul(root).mul(lower))
    if missing.is_zero() { continue }
    if missing.magnitude.bit_length() > max_coefficient_bits { return none }
    scale = leading.coefficient.mul(highest(square.base).coefficient).mul_int(2)
    square.base =
      polynomial.combine(Fraction.whole(scale), square.base, Fraction.whole(missing), member)
    rest = without(target, square)
  }

  square
}

// Cancels the highest term: c * polynomial - p * square, where p and c are their highest
// coefficients.
fn without(polynomial: Polynomial, square: Square) -> Polynomial {
  expanded = Polynomial.single(fraction.one(), square.multiplier).mul(square.base.mul(square.base))
  polynomial.scaled(highest(expanded).coefficient)
    .add(expanded.scaled(highest(polynomial).coefficient.neg()))
}
