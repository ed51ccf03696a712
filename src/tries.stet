// The order of the searches. Nothing here is proved, so what they find is only a proposal.
//
// The tries are made in the order of the table below, until one proposes something. If that takes
// long or finds nothing, src/detour.stet makes them all again, without the conditions that seem
// spare. Each try ends with one of the recipes in src/recipes.stet.
import ./descent
import ./divisor { Divisor }
import ./expansion
import ./expression { Expression, Point }
import ./family
import ./grid
import ./inequality { Inequality }
import ./problem { Problem }
import ./recipes
import ./spare

// An answer that hasn't been checked. Only `solver.decide` turns one into a verdict.
pub type Proposal =
  | proof(mix: Expression, divisor: Divisor?, example: Point?)
  | counterexample(Point)

// A divided try looks for a proof of the difference times the sum of the variables.
table Try               | is_divided: Bool | uses_far_zeros: Bool {
  first                 | false            | false
  second                | true             | false
  first_with_far_zeros  | false            | true
  second_with_far_zeros | true             | true
}

pub fn make_all(inequality: Inequality, problem: Problem) -> Proposal? {
  for next in Try.all {
    // With conditions, the first two tries have used the far zeros already.
    if next.uses_far_zeros and problem.has_conditions() { continue }
    found = if next.is_divided {
      next.search_times_sum(inequality, problem)
    } else {
      next.search(problem)
    }

    if found is not none { return found }
  }

  none
}

fn Try.search(self, problem: Problem) -> Proposal? {
  if @uses_far_zeros { prove_with_far_zeros(problem) } else { refute_or_prove(problem) }
}

// Only a proof is kept, since the second try never says False.
fn Try.search_times_sum(self, inequality: Inequality, problem: Problem) -> Proposal? {
  divisor = try Divisor.of(inequality)
  target = problem.target.mul(expansion.multiply_out(divisor.sum).polynomial)
  some(:proof(mix, _, example)) = @search(Problem { ..problem, target }) else return none
  :proof(mix, divisor, example)
}

// Looks for a counterexample on the grid and then downhill, and only then for a proof.
fn refute_or_prove(problem: Problem) -> Proposal? {
  on_grid = grid.search(problem)
  if on_grid.counterexample is some(point) { return :counterexample(point) }
  downhill = descent.search(problem)
  if downhill.counterexample is some(point) { return :counterexample(point) }

  zeros = family.sample(on_grid.zeros)
  mix = if problem.has_conditions() {
    mix_from_fewer_conditions(problem) else recipes.with_conditions(problem, zeros + downhill.zeros)
  } else {
    recipes.without_conditions(problem, zeros)
  }

  :proof(try mix, none, on_grid.example else descent.example(problem))
}

// A proof from fewer conditions holds under them all, but a counterexample may not meet them.
fn mix_from_fewer_conditions(problem: Problem) -> Expression? {
  some(:proof(mix, _, _)) = refute_or_prove(spare.dropped_wholesale(problem)) else return none
  mix
}

fn prove_with_far_zeros(problem: Problem) -> Proposal? {
  on_grid = grid.search(problem)
  :proof(try recipes.with_far_zeros(problem, family.sample(on_grid.zeros)), none, on_grid.example)
}
