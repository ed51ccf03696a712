// Works out which squares could be part of a proof that uses conditions.
//
// There the terms can cancel each other's highest powers, as in (1 - a)(1 - b)(1 - c) + abc, so the
// target doesn't tell how high they go. The search climbs through the degrees instead.
import ./family { Family }
import ./fraction
import ./ideal { Ideal }
import ./monomial { Monomial }
import ./polynomial { Polynomial }
import ./problem { Problem }

// How far to go past the highest degree in the question.
const extra_degrees = 3
const max_monomials = 2000.0
const max_multipliers = 2000

// The limits on the terms' degree that are worth trying, lowest first.
pub fn degrees(problem: Problem) -> List<Int> {
  lowest = problem.target.degree()
  highest = (problem.bounds + problem.equations).map(gap => gap.polynomial.degree()).max() else 0
  top = if problem.is_homogeneous() { lowest } else { max(lowest, highest) + extra_degrees }
  var found = List<Int>()
  for degree in lowest..=top {
    if monomial_count(problem, degree) > max_monomials { break }
    found.push(degree)
  }

  found
}

fn monomial_count(problem: Problem, degree: Int) -> F64 {
  var count = 1.0
  free = if problem.is_homogeneous() {
    problem.variable_count() - 1
  } else {
    problem.variable_count()
  }

  for variable in 1..=free { count *= F64(degree + variable) / F64(variable) }
  count
}

// Returns the terms of up to the problem's degree, or none if there are too many to search.
pub fn families(problem: Problem) -> List<Family>? {
  var found = List<Family>(), bases = Map<Int, List<Polynomial>>()
  for (multiplier, used) in try multipliers(problem, problem.max_degree) {
    left = problem.max_degree - used
    if left % 2 == 1 and problem.is_homogeneous() { continue }
    found.push(Family {
      multiplier,
      basis: bases.get_or_insert_by(left / 2, () => basis(problem, left / 2)),
    })
  }

  found
}

// Leaves out the monomials that the equations can replace with others.
fn basis(problem: Problem, degree: Int) -> List<Polynomial> {
  replaced = Set.of(Ideal.of(ideal.multiples(problem, degree)).replaced())
  problem.monomials(degree)
    .filter(root => not replaced.has(root))
    .map(root => Polynomial.single(fraction.one(), root))
}

// Returns each multiplier of up to this degree, with its own degree. Those with few factors are
// first.
fn multipliers(problem: Problem, degree: Int) -> List<(Monomial, Int)>? {
  var found: List<(Monomial, Int)> = [(Monomial.one(), 0)]
  for factor in 0..problem.variable_count() + problem.bounds.size {
    if problem.is_nonnegative.get(factor) == false { continue }
    added = problem.multiplied_out(Monomial.variable(factor)).degree()
    found += found
      .filter(((_, used)) => used + added <= degree)
      .map(((multiplier, used)) => (multiplier.mul(Monomial.variable(factor)), used + added))
    if found.size > max_multipliers { return none }
  }

  found.sorted_by(((multiplier, _)) => multiplier.degree())
}
