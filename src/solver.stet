// Runs the searches, and gives an answer only once it has passed its check.
import ./candidates { Round }
import ./check
import ./completion
import ./descent
import ./divisor { Divisor }
import ./effort { Allowance, Effort, Stopped }
import ./expansion
import ./expression { Expression, Point }
import ./family { Family }
import ./grid
import ./guide
import ./inequality { Inequality }
import ./ladder
import ./mix
import ./problem { Problem }
import ./spare
import ./symmetry { Symmetry }

// A search is long after this many steps. That takes over a second, and usually under four.
const patience = 1.5e9

// A proof may divide its mix by the sum of the variables. It comes with an example of numbers that
// meet the conditions, if any were found.
pub type Verdict =
  | proved(mix: Expression, divisor: Divisor?, example: Point?)
  | refuted(Point)
  | undecided

pub fn decide(inequality: Inequality) -> Verdict {
  // A proof is a mix with no negative weight that, over any divisor, equals the difference. So the
  // inequality is true.
  claim if succeeds and result is :proved(mix, divisor, _) {
    check.is_proof(inequality, mix, divisor) and check.is_true(inequality)
  }

  claim if succeeds and result is :proved(_, _, some(example)) {
    inequality.conditions_hold_at(example)
  }

  // A counterexample meets the conditions and really fails, so a true inequality never gets one.
  claim if succeeds and result is :refuted(point) {
    check.is_counterexample(inequality, point) and not check.is_true(inequality)
  }

  verdict = search_with_detour(inequality, Problem.of(inequality))
  is_accepted = match verdict {
    :proved(mix, divisor, none) => check.accepts_proof(inequality, mix, divisor)
    :proved(mix, divisor, some(example)) => {
      check.accepts_proof(inequality, mix, divisor) and check.meets_conditions(inequality, example)
    }
    :refuted(point) => check.accepts_counterexample(inequality, point)
    :undecided => true
  }

  if not is_accepted {
    panic("the searches only propose answers that are exactly right")
  }

  verdict
}

// Each condition makes far more terms to search, so a spare one can put a proof out of reach. If
// the search is long or finds nothing, it makes one *detour*, to look without the spare conditions.
fn search_with_detour(inequality: Inequality, problem: Problem) -> Verdict {
  var detour = Detour { inequality, problem }
  verdict = with Effort = edit detour {
    all_tries(inequality, problem) catch Stopped {} { :undecided }
  }

  if verdict is not :undecided { return verdict }
  detour.make()
  detour.verdict else :undecided
}

type Detour {
  inequality: Inequality,
  problem: Problem,
  steps: F64 = 0.0,
  verdict: Verdict? = none,  // once it's been made
}

// If the detour finds nothing, the search goes on from where it was, and so loses none of its work.
Detour is Effort {
  fn spend(edit self, steps: F64) {
    @steps += steps
    if @steps > patience { @make() }
    if @verdict is some(:proved(_, _, _)) { fail Stopped {} }
  }
}

fn Detour.make(edit self) {
  if @verdict is none { @verdict = propose_without_spares(@inequality, @problem) }
}

// An equation can help a proof even if it's spare, so at first only bounds are dropped.
fn propose_without_spares(inequality: Inequality, problem: Problem) -> Verdict {
  var tried: List<Problem> = [problem]
  for kind in spare.Kind.all {
    verdict = with Effort = Allowance { steps: patience } {
      fewer = spare.dropped(problem, kind)
      if tried.has(fewer) { continue }
      tried.push(fewer)
      all_tries(inequality, fewer)
    } catch _ {
      continue
    }

    if verdict is :proved(mix, divisor, _) { return :proved(mix, divisor, quick_example(problem)) }
  }

  :undecided
}

// An example has to meet the spare conditions too.
fn quick_example(problem: Problem) -> Point? {
  with Effort = Allowance { steps: patience } {
    (grid.example(problem) else descent.example(problem)) catch _ { none }
  }
}

fn all_tries(inequality: Inequality, problem: Problem) -> Verdict {
  verdict = both_tries(inequality, problem, each => propose(each))
  if verdict is not :undecided or problem.has_conditions() { return verdict }
  both_tries(inequality, problem, each => propose_from_far_zeros(each))
}

// The second try is for a proof of the difference times the sum of the variables.
fn both_tries<E>(
  inequality: Inequality,
  problem: Problem,
  search: fn(Problem) -> Verdict fails E,
) -> Verdict {
  verdict = search(problem)
  if verdict is not :undecided { return verdict }
  divisor = Divisor.of(inequality) else return :undecided
  target = problem.target.mul(expansion.multiply_out(divisor.sum).polynomial)
  :proved(mix, _, example) = search(Problem { ..problem, target }) else return :undecided
  :proved(mix, divisor, example)
}

fn propose(problem: Problem) -> Verdict {
  findings = grid.search(problem)
  if findings.counterexample is some(point) { return :refuted(point) }
  further = descent.search(problem)
  if further.counterexample is some(point) { return :refuted(point) }
  zeros = family.sample(findings.zeros)
  found = if problem.has_conditions() {
    proof_from_fewer(problem) else proof_from_conditions(problem, zeros + further.zeros)
  } else {
    find_proof(problem, zeros)
  }

  if found is some(mix) {
    :proved(mix, none, findings.example else descent.example(problem))
  } else {
    :undecided
  }
}

// The sides may be equal beyond the grid, as at x = 2027. Squares that are 0 there have numbers too
// large to guess or to round. A search with conditions has used such zeros already.
fn propose_from_far_zeros(problem: Problem) -> Verdict {
  symmetry = Symmetry.of(problem)
  findings = grid.search(problem)
  near = representatives(symmetry, family.families(problem) else return :undecided)
    .map(each => each.vanishing_at(problem, family.sample(findings.zeros)))
  zeros = descent.search(problem).zeros
  far = near.map(each => each.vanishing_at(problem, zeros))
  if far == near { return :undecided }
  found = simple_proof(problem, symmetry, far) else guide.find_proof(problem, symmetry, far)
  :proved(found else return :undecided, none, findings.example)
}

// Tries simple squares first, since they make the proofs that are easiest to read.
fn find_proof(problem: Problem, zeros: [Point]) -> Expression? {
  symmetry = Symmetry.of(problem)
  all_families = try family.families(problem)
  completed = completion.squares(problem.target, all_families)
  if completed.size == 1 and mix.find(problem, symmetry, completed) is some(found) { return found }

  families = representatives(symmetry, all_families).map(each => each.vanishing_at(problem, zeros))
  simple_proof(problem, symmetry, families)
    else mix.find(problem, symmetry, completed)
    else guide.find_proof(problem, symmetry, families)
}

// The search reaches further with fewer conditions, so one that isn't needed mustn't get in its
// way.
fn proof_from_fewer(problem: Problem) -> Expression? {
  if propose(problem.relaxed()) is :proved(found, _, _) { found } else { none }
}

fn proof_from_conditions(problem: Problem, zeros: [Point]) -> Expression? {
  symmetry = Symmetry.of(problem)
  for degree in ladder.degrees(problem) {
    rung = Problem { ..copy problem, max_degree: degree }
    families = ladder.pruned(rung, symmetry, representatives(symmetry, try ladder.families(rung)))
      .map(each => each.vanishing_at(rung, zeros))
    found = simple_proof(rung, symmetry, families) else guide.find_proof(rung, symmetry, families)
    if found is not none { return found }
  }

  none
}

fn representatives(symmetry: Symmetry, families: [Family]) -> List<Family> {
  families.filter(each => symmetry.representative(each.multiplier) == each.multiplier)
}

fn simple_proof(problem: Problem, symmetry: Symmetry, families: [Family]) -> Expression? {
  for round in Round.all {
    squares = families.flat_map(each => candidates.simple(each, round))
    if mix.find(problem, symmetry, squares) is some(found) { return found }
  }

  none
}
