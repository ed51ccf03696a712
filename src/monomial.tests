test "zeros at the end make no difference" {
  expect Monomial.of([0, 1, 0, 0]) == Monomial.variable(1)
  expect Monomial.of([0, 0]) == Monomial.one()
}

test "multiplying adds the exponents" {
  product = Monomial.of([2, 1]).mul(Monomial.of([1, 0, 4]))
  expect product == Monomial.of([3, 1, 4]) and product.degree() == 8
}

test "an exponent that grows too large is a failure" {
  expect Monomial.of([1_000_000_000]).mul(Monomial.variable(0)) fails DegreeTooLarge {}
}

test "a^2 > a*b > a > b > 1" {
  expect Monomial.of([2]) > Monomial.of([1, 1]) > Monomial.of([1]) > Monomial.of([0, 1])
  expect Monomial.of([0, 1]) > Monomial.one()
}

test "the monomials between two degrees are listed in order" {
  exponents: List<List<Exponent>> = [[0, 1], [0, 2], [1], [1, 1], [2]]
  expect all_between(2, 1, 2) == exponents.map(each => Monomial.of(each))
  expect all_between(0, 0, 3) == [Monomial.one()]
}
