// Runs the searches, and gives an answer only once it has passed its check.
import ./check
import ./descent
import ./divisor { Divisor }
import ./effort { Allowance, Effort, Stopped }
import ./expansion
import ./expression { Expression, Point }
import ./family { Family }
import ./grid
import ./inequality { Inequality }
import ./problem { Problem }
import ./recipes
import ./spare

// A search is long after this many steps. That takes over a second, and usually under four.
const patience = 1.5e9

// A proof may divide its mix by the sum of the variables. It comes with an example of numbers that
// meet the conditions, if any were found.
pub type Verdict =
  | proved(mix: Expression, divisor: Divisor?, example: Point?)
  | refuted(Point)
  | undecided

pub fn decide(inequality: Inequality) -> Verdict {
  // A proof is a mix with no negative weight that, over any divisor, equals the difference. So the
  // inequality is true.
  claim if succeeds and result is :proved(mix, divisor, _) {
    check.is_proof(inequality, mix, divisor) and check.is_true(inequality)
  }

  claim if succeeds and result is :proved(_, _, some(example)) {
    inequality.conditions_hold_at(example)
  }

  // A counterexample meets the conditions and really fails, so a true inequality never gets one.
  claim if succeeds and result is :refuted(point) {
    check.is_counterexample(inequality, point) and not check.is_true(inequality)
  }

  verdict = search_with_detour(inequality, Problem.of(inequality))
  is_accepted = match verdict {
    :proved(mix, divisor, none) => check.accepts_proof(inequality, mix, divisor)
    :proved(mix, divisor, some(example)) => {
      check.accepts_proof(inequality, mix, divisor) and check.meets_conditions(inequality, example)
    }
    :refuted(point) => check.accepts_counterexample(inequality, point)
    :undecided => true
  }

  if not is_accepted {
    panic("the searches only propose answers that are exactly right")
  }

  verdict
}

// Each condition makes far more terms to search, so a spare one can put a proof out of reach. If
// the search is long or finds nothing, it makes one *detour*, to look without the spare conditions.
fn search_with_detour(inequality: Inequality, problem: Problem) -> Verdict {
  var detour = Detour { inequality, problem }
  verdict = with Effort = edit detour {
    all_tries(inequality, problem) catch Stopped {} { :undecided }
  }

  if verdict is not :undecided { return verdict }
  detour.make()
  detour.verdict else :undecided
}

type Detour {
  inequality: Inequality,
  problem: Problem,
  steps: F64 = 0.0,
  verdict: Verdict? = none,  // once it's been made
}

// If the detour finds nothing, the search goes on from where it was, and so loses none of its work.
Detour is Effort {
  fn spend(edit self, steps: F64) {
    @steps += steps
    if @steps > patience { @make() }
    if @verdict is some(:proved(_, _, _)) { fail Stopped {} }
  }
}

fn Detour.make(edit self) {
  if @verdict is none { @verdict = propose_without_spares(@inequality, @problem) }
}

// An equation can help a proof even if it's spare, so at first only bounds are dropped.
fn propose_without_spares(inequality: Inequality, problem: Problem) -> Verdict {
  var tried: List<Problem> = [problem]
  for kind in spare.Kind.all {
    verdict = with Effort = Allowance { steps: patience } {
      fewer = spare.dropped(problem, kind)
      if tried.has(fewer) { continue }
      tried.push(fewer)
      all_tries(inequality, fewer)
    } catch _ {
      continue
    }

    if verdict is :proved(mix, divisor, _) { return :proved(mix, divisor, quick_example(problem)) }
  }

  :undecided
}

// An example has to meet the spare conditions too.
fn quick_example(problem: Problem) -> Point? {
  with Effort = Allowance { steps: patience } {
    (grid.example(problem) else descent.example(problem)) catch _ { none }
  }
}

fn all_tries(inequality: Inequality, problem: Problem) -> Verdict {
  verdict = both_tries(inequality, problem, each => propose(each))
  if verdict is not :undecided or problem.has_conditions() { return verdict }
  both_tries(inequality, problem, each => propose_from_far_zeros(each))
}

// The second try is for a proof of the difference times the sum of the variables.
fn both_tries<E>(
  inequality: Inequality,
  problem: Problem,
  search: fn(Problem) -> Verdict fails E,
) -> Verdict {
  verdict = search(problem)
  if verdict is not :undecided { return verdict }
  divisor = Divisor.of(inequality) else return :undecided
  target = problem.target.mul(expansion.multiply_out(divisor.sum).polynomial)
  :proved(mix, _, example) = search(Problem { ..problem, target }) else return :undecided
  :proved(mix, divisor, example)
}

fn propose(problem: Problem) -> Verdict {
  findings = grid.search(problem)
  if findings.counterexample is some(point) { return :refuted(point) }
  further = descent.search(problem)
  if further.counterexample is some(point) { return :refuted(point) }
  zeros = family.sample(findings.zeros)
  found = if problem.has_conditions() {
    proof_from_fewer(problem) else recipes.with_conditions(problem, zeros + further.zeros)
  } else {
    recipes.without_conditions(problem, zeros)
  }

  if found is some(mix) {
    :proved(mix, none, findings.example else descent.example(problem))
  } else {
    :undecided
  }
}

// A search with conditions has used the far zeros already.
fn propose_from_far_zeros(problem: Problem) -> Verdict {
  findings = grid.search(problem)
  found = recipes.with_far_zeros(problem, family.sample(findings.zeros)) else return :undecided
  :proved(found, none, findings.example)
}

// The search reaches further with fewer conditions, so one that isn't needed mustn't get in its
// way.
fn proof_from_fewer(problem: Problem) -> Expression? {
  if propose(problem.relaxed()) is :proved(found, _, _) { found } else { none }
}
