import ./expansion
import ./samples { Shape, asked }

test "a division adds up, and its remainder has no monomial that's replaced" (shape: Shape) {
  given = each("a + b + c = 1", "abc = 1", "2a = 3b; a^2 + c^2 = 5", "ab = 1; ab = 2")
  problem = Problem.of(asked("a + b + c >= 1", "", given))
  dividend = expansion.multiply_out(shape.expression()).polynomial
  ideal = Ideal.of(multiples(problem, 4))
  division = ideal.divide(dividend)
  var total = division.remainder
  for at, factor in division.factors {
    total = total.add(factor.mul(problem.equations()[at].polynomial))
  }

  expect division.scale.sign() > 0 and total == dividend.scaled(division.scale)
  expect ideal.replaced().all(each => division.remainder.coefficient(each).is_zero())
}
