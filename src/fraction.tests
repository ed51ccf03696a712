test "a fraction is shown in its lowest terms" {
  expect "{Fraction(6, 4)} {Fraction(-6, 4)} {Fraction(8, 4)} {Fraction(0, 7)}" == "3/2 -3/2 2 0"
}

test "arithmetic is exact beyond 64 bits" {
  expect "{Fraction(1, 2).add(Fraction(-1, 3))}" == "1/6"
  expect "{Fraction(2, 3).mul(Fraction(9, 4)).neg()}" == "-3/2"
  expect "{Fraction(-1, 10).pow(21)}" == "-1/1000000000000000000000"
}

test "a fraction times its reciprocal is 1" (numerator: i16, denominator: u8) {
  number = Fraction(numerator, Int(denominator) + 1)
  expect (number.reciprocal() is none) == (numerator == 0)
  if number.reciprocal() is some(inverse) { expect number.mul(inverse).reduced() == Fraction(1) }
}

test "fractions are compared by their values" {
  expect Fraction(1, 3).compare(Fraction(2, 6)) == 0
  expect Fraction(-1, 2).compare(Fraction(-1, 3)) == -1
  expect Fraction(3, 2).compare(Fraction(4, 3)) == 1
}
