// The recipes for a mix that equals a problem's target. Each fills a pool with families of squares
// in its own way, and they all look for a mix in it by the same steps. The zeros are points where
// the two sides are equal.
import ./candidates { Round, Square }
import ./completion
import ./descent
import ./expression { Expression, Point }
import ./family { Family }
import ./goal { Goal }
import ./guide
import ./ideal
import ./ladder
import ./mix
import ./problem { Problem }
import ./symmetry { Symmetry }

// With no conditions, the target's own terms tell which squares could be in a proof.
pub fn without_conditions(problem: Problem, zeros: [Point]) -> Expression? {
  symmetry = Symmetry.of(problem)
  goal = Goal { problem, symmetry }
  families = try family.families(problem)
  completed = completion.squares(problem.target, families)
  if completed.size == 1 and mix.find(goal, completed) is some(found) { return found }
  Pool.of(goal, families).vanishing_at(zeros).find_mix(completed)
}

// The sides may be equal beyond the grid, as at x = 2027. Squares that are 0 there have numbers too
// large to guess or to round. This is for a problem with no conditions that the recipe above has
// failed on, so it gives up unless the walk downhill finds zeros that narrow the pool.
pub fn with_far_zeros(problem: Problem, grid_zeros: [Point]) -> Expression? {
  symmetry = Symmetry.of(problem)
  goal = Goal { problem, symmetry }
  near = Pool.of(goal, try family.families(problem)).vanishing_at(grid_zeros)
  far = near.vanishing_at(descent.search(problem).zeros)
  if far.families == near.families { none } else { far.find_mix() }
}

// With conditions, there's a pool for each rung of a ladder of degrees.
pub fn with_conditions(problem: Problem, zeros: [Point]) -> Expression? {
  symmetry = Symmetry.of(problem)
  for degree in ladder.degrees(problem) {
    families = try ladder.families(problem, degree)
    multiples = ideal.multiples(problem, degree)
    goal = Goal { problem, symmetry, multiples }
    found = Pool.of(goal, families).pruned().vanishing_at(zeros).find_mix()
    if found is not none { return found }
  }

  none
}

// The families that a mix may take its squares from.
type Pool { goal: Goal, families: List<Family> }

// A square comes with all of its images, so one family can stand for those that are its images.
fn Pool.of(goal: Goal, families: [Family]) -> Pool {
  chosen = families.filter(each => goal.symmetry.representative(each.multiplier) == each.multiplier)
  Pool { goal, families: chosen }
}

fn Pool.pruned(take self) -> Pool {
  Pool { goal: @goal, families: ladder.pruned(@goal, @families) }
}

fn Pool.vanishing_at(self, zeros: [Point]) -> Pool {
  Pool { goal: @goal, families: @families.map(each => each.vanishing_at(@goal.problem, zeros)) }
}

// Tries simple squares first, since they make the proofs that are easiest to read. Next come any
// from completing the square, and last those that a numerical solution suggests.
fn Pool.find_mix(self, completed: [Square]? = none) -> Expression? {
  for round in Round.all {
    simple = @families.flat_map(each => candidates.simple(each, round))
    if mix.find(@goal, simple) is some(found) { return found }
  }

  if completed is some(squares) and mix.find(@goal, squares) is some(found) { return found }

  guide.find_proof(@goal, @families)
}
