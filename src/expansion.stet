// Multiplies an expression out.
//
// To stay in whole numbers, the polynomials here treat a point's denominator as their variable 0,
// and its numerators as the variables after that. So x + 1/2 becomes (2*x + t) / (2*t).
import big { Integer }
import ./expression { Expression, Point }
import ./fraction { Fraction }
import ./monomial { Monomial, Values }
import ./polynomial { Polynomial, Term }

data Quotient { top: Polynomial, bottom: Polynomial }

spec fn values_of(point: Point) -> Values {
  claim result.of_variable(0) == point.denominator.value()

  Values { numbers: [point.denominator.value()] + point.numerators.map(number => number.value()) }
}

spec fn Quotient.matches(self, expression: Expression, point: Point) -> Bool {
  @top.value_at(values_of(point)) == expression.value_at(point).top
    and @bottom.value_at(values_of(point)) == expression.value_at(point).bottom
}

fn expand(expression: Expression) -> Quotient {
  claim if succeeds {
    every point: Point { result.matches(expression, point) }
  }

  match expression {
    :number(number) => Quotient {
      top: Polynomial.constant(number.numerator),
      bottom: Polynomial.constant(number.denominator),
    }
    :variable(variable) => {
      Quotient { top: Polynomial.variable(variable + 1), bottom: Polynomial.variable(0) }
    }
    :negated(inner) => {
      a = expand(inner)
      Quotient { top: a.top.scaled(Integer.from_int(-1)), bottom: a.bottom }
    }
    :sum(first, second) => {
      a = expand(first)
      b = expand(second)
      Quotient { top: a.top.mul(b.bottom).add(b.top.mul(a.bottom)), bottom: a.bottom.mul(b.bottom) }
    }
    :product(first, second) => {
      a = expand(first)
      b = expand(second)
      Quotient { top: a.top.mul(b.top), bottom: a.bottom.mul(b.bottom) }
    }
    :power(base, exponent) => {
      a = expand(base)
      Quotient { top: a.top.pow(exponent), bottom: a.bottom.pow(exponent) }
    }
  }
}

// Returns true if every term cancels.
pub fn expands_to_zero(expression: Expression) -> Bool {
  claim if succeeds and result {
    every point: Point { expression.value_at(point).top == 0 }
  }

  expand(expression).top.is_zero()
}

// An expression as a polynomial in its own variables, over a positive number.
pub data Expanded { polynomial: Polynomial, denominator: Integer }

pub fn multiply_out(expression: Expression) -> Expanded {
  quotient = expand(expression)
  [bottom] = quotient.bottom.terms else panic("a product of denominators is a single term")
  var common = bottom.coefficient
  for term in quotient.top.terms { common = fraction.gcd(common, term.coefficient) }
  terms = quotient.top.terms.map(term => Term {
    coefficient: fraction.divide_exactly(term.coefficient, common),
    monomial: without_denominator(term.monomial),
  })

  Expanded {
    polynomial: Polynomial.of(terms),
    denominator: fraction.divide_exactly(bottom.coefficient, common),
  }
}

fn without_denominator(monomial: Monomial) -> Monomial {
  if monomial.exponents.is_empty() { monomial } else { Monomial.of(monomial.exponents[1..]) }
}

// Writes a polynomial over a positive denominator as a sum, with its highest term first.
pub fn to_expression(polynomial: Polynomial, denominator: Integer = fraction.one()) -> Expression {
  expression.sum_of(polynomial.terms.reversed().map(term => {
    var size = Fraction { numerator: term.coefficient.abs(), denominator }
    if not size.is_whole() { size = size.reduced() }
    var factors = powers_in(term.monomial)
    if size != Fraction(1) { factors.insert(0, :number(size)) }
    product = expression.product_of(factors)
    if term.coefficient.negative { :negated(product) } else { product }
  }))
}

pub fn powers_in(monomial: Monomial) -> List<Expression> {
  var powers = List<Expression>()
  for variable, exponent in monomial.exponents {
    if exponent == 1 { powers.push(:variable(variable)) }
    if exponent > 1 { powers.push(:power(:variable(variable), exponent)) }
  }

  powers
}
