test "a point keeps each coordinate" (pairs: List<(i8, u8)>) {
  coordinates = pairs.map(((top, bottom)) => Fraction(top, Int(bottom) + 1))
  point = Point.of(coordinates)
  for variable, coordinate in coordinates {
    expect point.coordinate(variable).compare(coordinate) == 0
  }
}

test "(x - y)^3 * 2/3 at x = 1/2, y = 5/3" {
  difference = sum_of([:variable(0), :negated(:variable(1))])
  expression = product_of([:power(difference, 3), :number(Fraction(2, 3))])
  expect "{expression.evaluate(Point.of([Fraction(1, 2), Fraction(5, 3)]))}" == "-343/324"
}

// Returns the terms of a sum, from left to right. Anything else is its own only term.
fn Expression.terms(self) -> List<Expression> {
  if self is :sum(first, second) { first.terms() + second.terms() } else { [self] }
}

// Returns the factors of a product, in the same way.
fn Expression.factors(self) -> List<Expression> {
  if self is :product(first, second) { first.factors() + second.factors() } else { [self] }
}

test "sums and products keep their parts in order" (count: u8) {
  parts = List<Expression>.filled_by(Int(count) + 1, i => :variable(i))
  expect sum_of(parts).terms() == parts
  expect product_of(parts).factors() == parts
}

test "an empty sum is 0, and an empty product is 1" {
  expect "{sum_of([]).evaluate(Point.of([]))} {product_of([]).evaluate(Point.of([]))}" == "0 1"
}

test "names are well formed, and no two are alike" {
  expect Names.of(["B", "b", "x2", "x10"]) is not none
  expect Names.of(["a", each("a", "", "2", "ab", "x-1"), "b"]) is none
}
