// Works out which squares could be part of a proof that uses conditions.
//
// There the terms can cancel each other's highest powers, as in (1 - a)(1 - b)(1 - c) + abc, so the
// target doesn't tell how high they go. The search climbs through the degrees instead.
import ./equations { Equations }
import ./family { Family }
import ./fraction
import ./goal { Goal }
import ./ideal { Ideal }
import ./monomial { Monomial }
import ./polynomial { Polynomial }
import ./problem { Problem }
import ./simplex { Column }
import ./symmetry { Symmetry }

// How far to go past the highest degree in the question.
const extra_degrees = 3
const max_monomials = 2000.0
const max_multipliers = 2000

// The limits on the terms' degree that are worth trying, lowest first.
pub fn degrees(problem: Problem) -> List<Int> {
  lowest = problem.target.degree()
  highest = problem.gaps.map(gap => gap.polynomial.degree()).max() else 0
  top = if problem.is_homogeneous() { lowest } else { max(lowest, highest) + extra_degrees }
  var found = List<Int>()
  for degree in lowest..=top {
    if monomial_count(problem, degree) > max_monomials { break }
    found.push(degree)
  }

  found
}

fn monomial_count(problem: Problem, degree: Int) -> F64 {
  var count = 1.0
  free = if problem.is_homogeneous() {
    problem.variable_count() - 1
  } else {
    problem.variable_count()
  }

  for variable in 1..=free { count *= F64(degree + variable) / F64(variable) }
  count
}

// Returns the terms of up to this degree, or none if there are too many to search.
pub fn families(problem: Problem, degree: Int) -> List<Family>? {
  var found = List<Family>(), bases = Map<Int, List<Polynomial>>()
  for (multiplier, used) in try multipliers(problem, degree) {
    left = degree - used
    if left % 2 == 1 and problem.is_homogeneous() { continue }
    found.push(Family {
      multiplier,
      basis: bases.get_or_insert_by(left / 2, () => basis(problem, left / 2)),
    })
  }

  found
}

// Leaves out the monomials that the equations can replace with others.
fn basis(problem: Problem, degree: Int) -> List<Polynomial> {
  replaced = Set.of(Ideal.of(ideal.multiples(problem, degree)).replaced())
  problem.monomials(degree)
    .filter(root => not replaced.has(root))
    .map(root => Polynomial.single(fraction.one(), root))
}

// Returns each multiplier of up to this degree, with its own degree. Those with few factors are
// first.
fn multipliers(problem: Problem, degree: Int) -> List<(Monomial, Int)>? {
  var found: List<(Monomial, Int)> = [(Monomial.one(), 0)]
  for factor in 0..problem.variable_count() + problem.bounds().size {
    if problem.is_nonnegative.get(factor) == false { continue }
    added = problem.multiplied_out(Monomial.variable(factor)).degree()
    found += found
      .filter(((_, used)) => used + added <= degree)
      .map(((multiplier, used)) => (multiplier.mul(Monomial.variable(factor)), used + added))
    if found.size > max_multipliers { return none }
  }

  found.sorted_by(((multiplier, _)) => multiplier.degree())
}

// Drops the members that can't be in a proof, as a^2 can't if nothing could cancel its square.
// That's so when the target has nothing in some equation, and only squares of members add to it,
// all with one sign. Dropping some can expose others.
pub fn pruned(goal: Goal, take families: List<Family>) -> List<Family> {
  var equations = Equations(goal), products = List<Product>()
  wanted = equations.column(goal.problem.target)
  for at, family in families {
    multiplier = goal.problem.multiplied_out(family.multiplier)
    for i, first in family.basis {
      for j, second in family.basis[..=i] {
        column = equations.column(multiplier.mul(first.mul(second)))
        products.push(Product { first: (at, i), second: (at, j), column })
      }
    }
  }

  var dropped = Set<Member>()
  loop {
    var can_rise = Set.of(wanted.map(entry => entry.row)), can_fall = copy can_rise
    for product in products {
      for entry in product.column {
        is_square = product.first == product.second
        if not (is_square and entry.value.negative) { can_rise.add(entry.row) }
        if not is_square or entry.value.negative { can_fall.add(entry.row) }
      }
    }

    stuck = products.filter(product => {
      product.column.any(entry => not (can_rise.has(entry.row) and can_fall.has(entry.row)))
    })

    if stuck.is_empty() { break }
    dropped.extend(stuck.map(product => product.first))
    products.retain(product => not (dropped.has(product.first) or dropped.has(product.second)))
  }

  for at, edit family in families {
    for i in reverse 0..family.basis.size {
      if dropped.has((at, i)) { _ = family.basis.remove(i) }
    }
  }

  families
}

// A family's position, and a position in its basis.
type Member = (Size, Size)

// What a family's multiplier times two of its members adds to the equations.
data Product { first: Member, second: Member, column: Column }
