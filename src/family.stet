// Works out which squares could be part of a proof.
//
// Each term of a proof is a product of nonnegative variables and bounds, called its *multiplier*,
// times a square. The terms can't cancel each other's values, so none may grow faster than the
// target does, and each has to be 0 wherever the target is.
import ./expansion
import ./expression { Exponent, Point }
import ./fraction
import ./monomial { Monomial }
import ./polynomial { Polynomial }
import ./problem { Problem }

const max_monomials = 20_000
const max_zeros = 300

// The terms multiplier * q^2, where q is any weighted sum of the basis.
pub data Family { multiplier: Monomial, basis: List<Polynomial> }

// Returns none if there are too many monomials to search.
pub fn families(problem: Problem) -> List<Family>? {
  present = Set.of(problem.target.terms.map(term => term.monomial))
  var squares = List<Monomial>(), exponents = List<Exponent>()
  if not Extent.of(problem).list(edit exponents, edit squares) { return none }
  var bases = Map<Monomial, List<Polynomial>>()
  for square in without_outliers(squares, present) {
    (multiplier, root) = square.split_square()
    bases.get_or_insert(multiplier, []).push(Polynomial.single(fraction.one(), root))
  }

  bases.map((multiplier, basis) => Family { multiplier, basis })
}

data Range { low: Int, high: Int }

fn Range.of(numbers: [Int]) -> Range {
  Range { low: numbers.min() else 0, high: numbers.max() else 0 }
}

// The exponents and the degrees that the target's terms have.
data Extent { exponents: List<Range>, degree: Range, is_nonnegative: List<Bool> }

fn Extent.of(problem: Problem) -> Extent {
  terms = problem.target.terms
  Extent {
    exponents: List.filled_by(problem.variable_count(), variable => {
      Range.of(terms.map(term => Int(term.monomial.exponent(variable))))
    }),
    degree: Range.of(terms.map(term => term.monomial.degree())),
    is_nonnegative: problem.is_nonnegative,
  }
}

// Adds each monomial within the extent that begins with these exponents and can't be negative, in
// rising order. Returns false if there are too many.
fn Extent.list(self, edit exponents: List<Exponent>, edit found: List<Monomial>) -> Bool {
  variable = exponents.size
  if variable == @exponents.size {
    found.push(Monomial.of(exponents))
    return found.size <= max_monomials
  }

  later = @exponents[variable + 1..]
  used = exponents.sum()
  low = max(@exponents[variable].low, @degree.low - used - later.sum(range => range.high))
  high = min(@exponents[variable].high, @degree.high - used - later.sum(range => range.low))
  for exponent in low..=high {
    if exponent % 2 == 1 and not @is_nonnegative[variable] { continue }
    exponents.push(exponent)
    fits = @list(edit exponents, edit found)
    _ = exponents.pop()
    if not fits { return false }
  }

  true
}

// A square monomial that isn't in the target has to be canceled by the cross term of two others,
// and then it lies midway between them.
fn without_outliers(take squares: List<Monomial>, present: Set<Monomial>) -> List<Monomial> {
  loop {
    all = Set.of(squares)
    kept = squares.filter(square => {
      present.has(square) or squares.any(other => {
        other != square and opposite(other, square) is some(far) and all.has(far)
      })
    })

    if kept.size == squares.size { return kept }
    squares = kept
  }
}

// Returns the monomial that's as far past `middle` as `near` is before it.
fn opposite(near: Monomial, middle: Monomial) -> Monomial? {
  var exponents = List<Exponent>()
  for variable in 0..max(near.exponents.size, middle.exponents.size) {
    exponents.push(try Exponent.of(2 * middle.exponent(variable) - near.exponent(variable)))
  }

  Monomial.of(exponents)
}

// Returns the zeros, or an even sample of them if there are many.
pub fn sample(zeros: [Point]) -> List<Point> {
  List.filled_by(
    min(zeros.size, max_zeros),
    at => zeros[at * max(zeros.size, max_zeros) / max_zeros],
  )
}

// Keeps the terms that are 0 at these points.
pub fn Family.vanishing_at(take self, problem: Problem, zeros: [Point]) -> Family {
  multiplier = expansion.to_expression(problem.multiplied_out(@multiplier))
  for zero in zeros {
    if @basis.is_empty() { break }
    if multiplier.evaluate(zero).sign() == 0 { continue }
    values = @basis.map(member => expansion.to_expression(member).evaluate(zero))
    pivot = values.find_where(value => value.sign() != 0) else continue
    for other, value in values {
      if other == pivot or value.sign() == 0 { continue }
      @basis[other] = polynomial.combine(values[pivot], @basis[other], value.neg(), @basis[pivot])
    }

    _ = @basis.remove(pivot)
  }

  self
}
