// Weights candidate squares so that they add up to the target.
import big { Integer }
import ./candidates { Square }
import ./expansion
import ./expression { Expression }
import ./fraction { Fraction }
import ./monomial { Monomial }
import ./polynomial { Polynomial }
import ./problem { Problem }
import ./simplex { Column, Entry }

data Part { weight: Fraction, square: Square }

// Returns a positive mix of some of the squares that equals the difference, if there's one.
pub fn find(problem: Problem, squares: [Square]) -> Expression? {
  var equations = Equations {}, choices = Map<Column, Square>()
  wanted = equations.column(problem.target)
  for square in squares.sorted_by(square => complexity(square)) {
    _ = choices.get_or_insert(equations.column(square.expanded()), square)
  }

  weights = try simplex.solve(choices.keys(), equations.dense(wanted))
  offered = choices.values()
  scale = Fraction { numerator: fraction.one(), denominator: problem.divisor }
  written(weights.map(weight => Part {
    weight: weight.amount.mul(scale),
    square: offered[weight.column],
  }))
}

fn complexity(square: Square) -> Int {
  square.base.terms.sum(term => term.coefficient.magnitude.bit_length())
}

// There's an equation for each monomial, which says that its coefficients match.
type Equations { rows: Map<Monomial, Size> = Map() }

fn Equations.column(edit self, polynomial: Polynomial) -> Column {
  var column = List<Entry>()
  for term in polynomial.terms {
    next = @rows.size
    column.push(Entry { row: @rows.get_or_insert(term.monomial, next), value: term.coefficient })
  }

  column
}

fn Equations.dense(self, column: Column) -> List<Integer> {
  var values = List.filled(@rows.size, Integer.from_int(0))
  for entry in column { values[entry.row] = entry.value }
  values
}

fn written(parts: [Part]) -> Expression {
  expression.sum_of(parts.map(part => {
    var factors = expansion.powers_in(part.square.multiplier)
    if part.square.base != Polynomial.constant(fraction.one()) {
      factors.push(:power(expansion.to_expression(part.square.base), 2))
    }

    if part.weight.compare(Fraction(1)) != 0 { factors.insert(0, :number(part.weight.reduced())) }
    expression.product_of(factors)
  }))
}
