// Weights candidate squares so that they add up to the target.
import big { Integer }
import ./candidates { Square }
import ./equations { Equations }
import ./expansion
import ./expression { Expression }
import ./fraction { Fraction }
import ./goal { Goal }
import ./ideal { Ideal }
import ./monomial { Monomial }
import ./polynomial { Polynomial }
import ./problem { Problem }
import ./simplex { Column }
import ./symmetry { Symmetry }

// Beyond these, a shorter proof isn't worth the time that it would take to find.
const max_equations_retried = 40
const max_retries = 20
const max_terms_thinned = 150

// A square and its images, each at this weight.
data Group { column: Size, weight: Fraction, images: List<Square> }

// Returns a positive mix of some of the squares and their images that equals the difference, if
// there's one. It ends with any multiples of the equations' gaps that it needs.
pub fn find(goal: Goal, squares: [Square]) -> Expression? {
  var system = System(goal, squares)
  var groups = try system.solve()
  if system.wanted.size <= max_equations_retried { groups = system.shortened(groups) }

  // A symmetric mix is easier to follow, unless it's much longer than it has to be.
  used = groups.flat_map(group => group.images)
  if used.size <= max_terms_thinned {
    trivial = Symmetry.trivial()
    thinned = System(Goal { ..goal, symmetry: trivial }, used).solve()
      else panic("the symmetric mix solves it")
    if length(thinned) * 2 < length(groups) { groups = thinned }
  }

  terms = groups.flat_map(group => {
    in_dictionary_order(group.images).map(image => written(goal.problem, group.weight, image))
  })

  expression.sum_of(terms + multiples_left(goal, terms))
}

// Returns the multiples of the equations' gaps that make up the rest of the difference.
fn multiples_left(goal: Goal, terms: [Expression]) -> List<Expression> {
  problem = goal.problem
  var multiples = List<Expression>()
  if problem.equations().is_empty() { return multiples }
  difference = expansion.to_expression(problem.target, problem.scale)
  rest = expansion.multiply_out(:sum(difference, :negated(expression.sum_of(terms))))
  division = Ideal.of(goal.multiples).divide(rest.polynomial)
  for at, factor in division.factors {
    if factor.is_zero() { continue }
    gap = problem.equations()[at]
    denominator = rest.denominator.mul(division.scale).mul(gap.scale.denominator)
    multiples.push(
      :product(
        expansion.to_expression(factor.scaled(gap.scale.numerator), denominator),
        gap.written,
      )
    )
  }

  multiples
}

// There's a column for each square.
type System {
  symmetry: Symmetry,
  scale: Integer,  // the problem's
  squares: List<Square>,
  columns: List<Column>,
  wanted: List<Integer>,
}

fn System.new(goal: Goal, squares: [Square]) -> System {
  problem = goal.problem
  var equations = Equations(goal), choices = Map<Column, Square>()
  wanted = equations.column(problem.target)
  var multipliers = Map<Monomial, Polynomial>()
  for square in squares.sorted_by(square => complexity(square)) {
    multiplier = multipliers.get_or_insert_by(
      square.multiplier,
      () => problem.multiplied_out(square.multiplier),
    )
    _ = choices.get_or_insert(
      equations.column(multiplier.mul(square.base.mul(square.base))),
      square,
    )
  }

  System {
    symmetry: goal.symmetry,
    scale: problem.scale,
    squares: choices.values(),
    columns: choices.keys(),
    wanted: equations.dense(wanted),
  }
}

fn System.solve(self) -> List<Group>? {
  (try simplex.solve(@columns, @wanted)).map(weight => {
    // A square's images all have the same column, so they can share its weight equally.
    images = @symmetry.square_images(@squares[weight.column])
    share = Fraction { numerator: fraction.one(), denominator: @scale.mul_int(images.size) }
    Group { weight: weight.amount.mul(share).reduced(), column: weight.column, images }
  })
}

// Tries to do without the longest groups, one at a time. An empty column is never chosen.
fn System.shortened(edit self, take best: List<Group>) -> List<Group> {
  var current = copy best, needed = Set<Size>()
  for _ in 0..max_retries {
    longest = current.filter(group => not needed.has(group.column)).max_by(group => group.length())
      else break
    at = longest.column
    removed = replace(edit @columns[at], [])
    if @solve() is some(other) {
      if length(other) < length(best) { best = copy other }
      current = other
    } else {
      @columns[at] = removed
      needed.add(at)
    }
  }

  best
}

// About how many characters it takes to write.
fn length(groups: [Group]) -> Int { groups.sum(group => group.length()) }

fn Group.length(self) -> Int {
  @images.size * ("{@weight}".size + 4 + 3 * complexity(@images[0]))
}

fn in_dictionary_order(squares: [Square]) -> List<Square> {
  squares
    .sorted_by(
      square => (square.multiplier, square.base.terms.map(term => term.monomial).reversed())
    )
    .reversed()
}

fn complexity(square: Square) -> Int {
  square.base.terms.sum(term => term.coefficient.magnitude.bit_length())
}

fn written(problem: Problem, take weight: Fraction, square: Square) -> Expression {
  (variables, bounds) = problem.split(square.multiplier)
  var factors = expansion.powers_in(variables)
  for bound in bounds {
    factors.push(bound.written)
    weight = weight.mul(bound.scale).reduced()
  }

  if square.base != Polynomial.constant(fraction.one()) {
    factors.push(:power(expansion.to_expression(square.base), 2))
  }

  if weight != Fraction(1) { factors.insert(0, :number(weight)) }
  expression.product_of(factors)
}
