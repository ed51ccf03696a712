// Arithmetic expressions, and what they're worth at a point. `value_at` is the definition that all
// of the claims about answers rest on.
import big { Integer }
import ./fraction { Fraction }

pub type Exponent = Int where 0 <= it <= 1_000_000_000

// Variables are numbered from 0. Their names are kept apart, in the inequality.
pub type Expression =
  | number(Fraction)
  | variable(Size)
  | negated(Expression)
  | sum(Expression, Expression)
  | product(Expression, Expression)
  | power(Expression, Exponent)

// The variables' names, by number. No two are alike, so a name in an answer means one variable.
pub type Names = List<Text>
  where every at, name in it {
    is_name(name) and every earlier in 0..at { it[earlier] != name }
  }

// A name is a letter and any digits after it.
pub fn is_name(name: Str) -> Bool {
  name.size > 0 and name[0].is_letter() and name.bytes[1..].all(byte => byte.is_digit())
}

// A fraction for each variable, all over one denominator. Variables past the end of the list are 0.
pub data Point { numerators: List<Integer>, denominator: Integer } where denominator.sign() > 0

pub fn Point.of(coordinates: [Fraction]) -> Point {
  var denominator = fraction.one()
  for coordinate in coordinates {
    denominator = fraction.lcm(denominator, coordinate.denominator)
  }

  numerators = coordinates.map(coordinate => {
    coordinate.numerator.mul(fraction.divide_exactly(denominator, coordinate.denominator))
  })

  Point { numerators, denominator }
}

pub fn Point.coordinate(self, variable: Size) -> Fraction {
  numerator = if variable < @numerators.size { @numerators[variable] } else { Integer.from_int(0) }
  Fraction { numerator, denominator: @denominator }
}

pub spec fn Point.numerator_of(self, variable: Int) -> Int {
  if 0 <= variable < @numerators.size { @numerators[variable].value() } else { 0 }
}

// The number top/bottom.
pub spec data Ratio { top: Int, bottom: Int }

pub spec fn Expression.value_at(self, point: Point) -> Ratio {
  claim result.bottom > 0

  match self {
    :number(number) => Ratio { top: number.numerator.value(), bottom: number.denominator.value() }
    :variable(variable) => {
      Ratio { top: point.numerator_of(variable), bottom: point.denominator.value() }
    }
    :negated(inner) => {
      a = inner.value_at(point)
      Ratio { top: -a.top, bottom: a.bottom }
    }
    :sum(first, second) => {
      a = first.value_at(point)
      b = second.value_at(point)
      Ratio { top: a.top * b.bottom + b.top * a.bottom, bottom: a.bottom * b.bottom }
    }
    :product(first, second) => {
      a = first.value_at(point)
      b = second.value_at(point)
      Ratio { top: a.top * b.top, bottom: a.bottom * b.bottom }
    }
    :power(base, exponent) => {
      a = base.value_at(point)
      Ratio { top: big.power(a.top, exponent), bottom: big.power(a.bottom, exponent) }
    }
  }
}

pub fn Expression.evaluate(self, point: Point) -> Fraction {
  claim result.numerator.value() == @value_at(point).top
  claim result.denominator.value() == @value_at(point).bottom

  match self {
    :number(number) => number
    :variable(variable) => point.coordinate(variable)
    :negated(inner) => inner.evaluate(point).neg()
    :sum(first, second) => first.evaluate(point).add(second.evaluate(point))
    :product(first, second) => first.evaluate(point).mul(second.evaluate(point))
    :power(base, exponent) => base.evaluate(point).pow(exponent)
  }
}

// It has no variable past the first `count`.
pub spec fn Expression.is_within(self, count: Int) -> Bool {
  match self {
    :number(_) => true
    :variable(variable) => variable < count
    :negated(inner) | :power(inner, _) => inner.is_within(count)
    :sum(first, second) | :product(first, second) =>
      first.is_within(count) and second.is_within(count)
  }
}

pub fn Expression.has_only_first(self, count: Size) -> Bool {
  claim result == @is_within(count)

  match self {
    :number(_) => true
    :variable(variable) => variable < count
    :negated(inner) | :power(inner, _) => inner.has_only_first(count)
    :sum(first, second) | :product(first, second) =>
      first.has_only_first(count) and second.has_only_first(count)
  }
}

// This and `product_of` build a balanced tree, so that a long list can't overflow the stack.
pub fn sum_of(terms: [Expression]) -> Expression {
  // If no term is negative then nor is the sum, and it's 0 only if they all are.
  claim every point: Point {
    if every term in terms { term.value_at(point).top >= 0 } {
      result.value_at(point).top >= 0 and every term in terms {
        if term.value_at(point).top > 0 { result.value_at(point).top > 0 }
      }
    }
  }

  match terms {
    [] => :number(Fraction(0))
    [only] => only
    else => :sum(sum_of(terms[..terms.size / 2]), sum_of(terms[terms.size / 2..]))
  }
}

pub fn product_of(factors: [Expression]) -> Expression {
  half = factors.size / 2
  match factors {
    [] => :number(Fraction(1))
    [only] => only
    else => :product(product_of(factors[..half]), product_of(factors[half..]))
  }
}
