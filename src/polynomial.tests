fn term(coefficient: Int, exponents: [Int]) -> Term {
  Term { coefficient: Integer.from_int(coefficient), monomial: Monomial.of(exponents.map(e => e)) }
}

test "like terms are collected, and zeros are dropped" {
  terms = [term(1, [1]), term(2, [0, 1]), term(-1, [1]), term(0, []), term(3, [0, 1]), term(4, [2])]
  expect Polynomial.of(terms.map(each => each)).terms == [term(5, [0, 1]), term(4, [2])]
}

test "(a - b)^3" {
  difference = Polynomial.variable(0).add(Polynomial.variable(1).scaled(Integer.from_int(-1)))
  expect difference.pow(3).terms
    == [term(-1, [0, 3]), term(3, [1, 2]), term(-3, [2, 1]), term(1, [3])]
}

test "a polynomial minus itself is zero" (terms: List<(i8, Bool, Bool)>) {
  sum = Polynomial.of(terms.map(((number, a, b)) => term(number, [Int(a), Int(b)])))
  expect sum.add(sum.scaled(Integer.from_int(-1))).is_zero()
}

test "a/2 - 3b/4 is a multiple of 2a - 3b, whatever its sign" {
  sign = each(1, -1)
  (a, b) = (Polynomial.variable(0), Polynomial.variable(1))
  mixed = combine(Fraction(sign, 2), a, Fraction(-3 * sign, 4), b)
  expect mixed.terms == [term(-3, [0, 1]), term(2, [1])]
  expect mixed.coefficient(Monomial.variable(1)) == Integer.from_int(-3)
  expect mixed.coefficient(Monomial.one()).is_zero()
}
