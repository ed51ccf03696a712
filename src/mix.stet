// Weights candidate squares so that they add up to the target.
import ./candidates { Square }
import ./equations { Equations }
import ./expansion
import ./expression { Expression }
import ./fraction { Fraction }
import ./polynomial { Polynomial }
import ./problem { Problem }
import ./simplex { Column }
import ./symmetry { Symmetry }

// Returns a positive mix of some of the squares and their images that equals the difference, if
// there's one.
pub fn find(problem: Problem, symmetry: Symmetry, squares: [Square]) -> Expression? {
  var equations = Equations(symmetry), choices = Map<Column, Square>()
  wanted = equations.column(problem.target)
  for square in squares.sorted_by(square => complexity(square)) {
    _ = choices.get_or_insert(equations.column(square.expanded()), square)
  }

  weights = try simplex.solve(choices.keys(), equations.dense(wanted))
  offered = choices.values()
  expression.sum_of(weights.flat_map(weight => {
    // A square's images all have the same column, so they can share its weight equally.
    images = symmetry.square_images(offered[weight.column])
    share = Fraction {
      numerator: fraction.one(),
      denominator: problem.divisor.mul_int(images.size),
    }

    in_dictionary_order(images).map(image => written(weight.amount.mul(share).reduced(), image))
  }))
}

fn in_dictionary_order(squares: [Square]) -> List<Square> {
  squares
    .sorted_by(
      square => (square.multiplier, square.base.terms.map(term => term.monomial).reversed())
    )
    .reversed()
}

fn complexity(square: Square) -> Int {
  square.base.terms.sum(term => term.coefficient.magnitude.bit_length())
}

fn written(weight: Fraction, square: Square) -> Expression {
  var factors = expansion.powers_in(square.multiplier)
  if square.base != Polynomial.constant(fraction.one()) {
    factors.push(:power(expansion.to_expression(square.base), 2))
  }

  if weight != Fraction(1) { factors.insert(0, :number(weight)) }
  expression.product_of(factors)
}
