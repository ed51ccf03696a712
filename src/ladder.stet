// Works out which squares could be part of a proof that uses conditions.
//
// There the terms can cancel each other's highest powers, as in (1 - a)(1 - b)(1 - c) + abc, so the
// target doesn't tell how high they go. The search climbs through the degrees instead.
import ./family { Family }
import ./fraction
import ./monomial { Monomial }
import ./polynomial { Polynomial }
import ./problem { Problem }

// How far to go past the highest degree in the question.
const extra_degrees = 3
const max_monomials = 2000
const max_multipliers = 2000

// The limits on the terms' degree that are worth trying, lowest first.
pub fn degrees(problem: Problem) -> List<Int> {
  lowest = problem.target.degree()
  if is_homogeneous(problem) { return [lowest] }
  highest = (problem.bounds + problem.equations).map(gap => gap.polynomial.degree()).max() else 0
  top = max(lowest, highest)

  // A condition of a far higher degree than the target's gets no climb up to it.
  Set.of(
    List.filled_by(extra_degrees + 1, at => lowest + at)
      + List.filled_by(extra_degrees + 1, at => top + at)
  ).keys()
}

// If so, the terms of a proof that have the target's degree are a proof by themselves.
fn is_homogeneous(problem: Problem) -> Bool {
  problem.target.is_homogeneous()
    and (problem.bounds + problem.equations).all(gap => gap.polynomial.is_homogeneous())
}

// Returns the terms of up to this degree, or none if there are too many to search.
pub fn families(problem: Problem, degree: Int) -> List<Family>? {
  count = problem.variable_count()
  is_exact = is_homogeneous(problem)
  _ = try monomial.all_between(count, if is_exact { degree } else { 0 }, degree, max_monomials)
  var found = List<Family>()
  for (multiplier, used) in try multipliers(problem, degree) {
    if is_exact and (degree - used) % 2 == 1 { continue }
    half = (degree - used) / 2
    roots = try monomial.all_between(count, if is_exact { half } else { 0 }, half, max_monomials)
    found.push(Family {
      multiplier,
      basis: roots.map(root => Polynomial.single(fraction.one(), root)),
    })
  }

  found
}

// Returns each multiplier of up to this degree, with its own degree. Those with few factors are
// first.
fn multipliers(problem: Problem, degree: Int) -> List<(Monomial, Int)>? {
  var found: List<(Monomial, Int)> = [(Monomial.one(), 0)]
  for factor in 0..problem.variable_count() + problem.bounds.size {
    if problem.is_nonnegative.get(factor) == false { continue }
    added = problem.multiplied_out(Monomial.variable(factor)).degree()
    found += found
      .filter(((_, used)) => used + added <= degree)
      .map(((multiplier, used)) => (multiplier.mul(Monomial.variable(factor)), used + added))
    if found.size > max_multipliers { return none }
  }

  found.sorted_by(((multiplier, _)) => multiplier.degree())
}
