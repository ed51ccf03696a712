// The recipes for a mix that equals a problem's target. Each fills a pool with families of squares
// in its own way, and they all look for a mix in it by the same steps. The zeros are points where
// the two sides are equal.
import ./candidates { Round, Square }
import ./completion
import ./descent
import ./expression { Expression, Point }
import ./family { Family }
import ./guide
import ./ladder
import ./mix
import ./problem { Problem }
import ./symmetry { Symmetry }

// With no conditions, the target's own terms tell which squares could be in a proof.
pub fn without_conditions(problem: Problem, zeros: [Point]) -> Expression? {
  symmetry = Symmetry.of(problem)
  families = try family.families(problem)
  completed = completion.squares(problem.target, families)
  if completed.size == 1 and mix.find(problem, symmetry, completed) is some(found) { return found }
  Pool.of(problem, symmetry, families).vanishing_at(zeros).find_mix(completed)
}

// The sides may be equal beyond the grid, as at x = 2027. Squares that are 0 there have numbers too
// large to guess or to round. This is for a problem with no conditions that the recipe above has
// failed on, so it gives up unless the walk downhill finds zeros that narrow the pool.
pub fn with_far_zeros(problem: Problem, grid_zeros: [Point]) -> Expression? {
  symmetry = Symmetry.of(problem)
  near = Pool.of(problem, symmetry, try family.families(problem)).vanishing_at(grid_zeros)
  far = near.vanishing_at(descent.search(problem).zeros)
  if far.families == near.families { none } else { far.find_mix() }
}

// With conditions, there's a pool for each rung of a ladder of degrees.
pub fn with_conditions(problem: Problem, zeros: [Point]) -> Expression? {
  symmetry = Symmetry.of(problem)
  for degree in ladder.degrees(problem) {
    rung = Problem { ..copy problem, max_degree: degree }
    found =
      Pool.of(rung, symmetry, try ladder.families(rung)).pruned().vanishing_at(zeros).find_mix()
    if found is not none { return found }
  }

  none
}

// The families that a mix may take its squares from.
type Pool { problem: read Problem, symmetry: read Symmetry, families: List<Family> }

// A square comes with all of its images, so one family can stand for those that are its images.
fn Pool.of(problem: Problem, symmetry: Symmetry, families: [Family]) -> Pool {
  Pool {
    problem,
    symmetry,
    families: families.filter(each => symmetry.representative(each.multiplier) == each.multiplier),
  }
}

fn Pool.pruned(take self) -> Pool {
  Pool { ..self, families: ladder.pruned(@problem, @symmetry, @families) }
}

fn Pool.vanishing_at(self, zeros: [Point]) -> Pool {
  Pool {
    problem: @problem,
    symmetry: @symmetry,
    families: @families.map(each => each.vanishing_at(@problem, zeros)),
  }
}

// Tries simple squares first, since they make the proofs that are easiest to read. Next come any
// from completing the square, and last those that a numerical solution suggests.
fn Pool.find_mix(self, completed: [Square]? = none) -> Expression? {
  for round in Round.all {
    simple = @families.flat_map(each => candidates.simple(each, round))
    if mix.find(@problem, @symmetry, simple) is some(found) { return found }
  }

  if completed is some(squares) and mix.find(@problem, @symmetry, squares) is some(found) {
    return found
  }

  guide.find_proof(@problem, @symmetry, @families)
}
