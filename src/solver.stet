// Runs the searches, and gives an answer only once it has passed its check.
import ./check
import ./descent
import ./divisor { Divisor }
import ./effort { Allowance, Effort, Stopped }
import ./expression { Expression, Point }
import ./grid
import ./inequality { Inequality }
import ./problem { Problem }
import ./spare
import ./tries { Proposal }

// A search is long after this many steps. That takes over a second, and usually under four.
const patience = 1.5e9

// An answer that has passed its check. A proof may divide its mix by the sum of the variables. It
// comes with an example of numbers that meet the conditions, if any were found.
pub type Verdict =
  | proved(mix: Expression, divisor: Divisor?, example: Point?)
  | refuted(Point)
  | undecided

pub fn decide(inequality: Inequality) -> Verdict {
  // A proof is a mix with no negative weight that, over any divisor, equals the difference. So the
  // inequality is true.
  claim if succeeds and result is :proved(mix, divisor, _) {
    check.is_proof(inequality, mix, divisor) and check.is_true(inequality)
  }

  claim if succeeds and result is :proved(_, _, some(example)) {
    inequality.conditions_hold_at(example)
  }

  // A counterexample meets the conditions and really fails, so a true inequality never gets one.
  claim if succeeds and result is :refuted(point) {
    check.is_counterexample(inequality, point) and not check.is_true(inequality)
  }

  proposal = search_with_detour(inequality, Problem.of(inequality)) else return :undecided
  match proposal {
    :proof(mix, divisor, example) => {
      is_right = check.accepts_proof(inequality, mix, divisor)
        and (example is not some(point) or check.meets_conditions(inequality, point))
      if is_right { return :proved(mix, divisor, example) }
    }
    :counterexample(point) => {
      if check.accepts_counterexample(inequality, point) { return :refuted(point) }
    }
  }

  panic("the searches only propose answers that are exactly right")
}

// Each condition makes far more terms to search, so a spare one can put a proof out of reach. If
// the search is long or finds nothing, it makes one *detour*, to look without the spare conditions.
fn search_with_detour(inequality: Inequality, problem: Problem) -> Proposal? {
  var detour = Detour { inequality, problem }
  found = with Effort = edit detour {
    tries.make_all(inequality, problem) catch Stopped {} { none }
  }

  if found is not none { return found }
  detour.make()
  detour.found
}

type Detour {
  inequality: Inequality,
  problem: Problem,
  steps: F64 = 0.0,  // that the tries have spent so far
  is_made: Bool = false,
  found: Proposal? = none,
}

// If the detour finds nothing, the search goes on from where it was, and so loses none of its work.
Detour is Effort {
  fn spend(edit self, steps: F64) {
    @steps += steps
    if @steps > patience { @make() }
    if @found is not none { fail Stopped {} }
  }
}

fn Detour.make(edit self) {
  if @is_made { return }
  @found = prove_without_spares(@inequality, @problem)
  @is_made = true
}

// An equation can help a proof even if it's spare, so at first only bounds are dropped.
fn prove_without_spares(inequality: Inequality, problem: Problem) -> Proposal? {
  var tried: List<Problem> = [problem]
  for kind in spare.Kind.all {
    found = with Effort = Allowance { steps: patience } {
      fewer = spare.dropped(problem, kind)
      if tried.has(fewer) { continue }
      tried.push(fewer)
      tries.make_all(inequality, fewer)
    } catch _ {
      continue
    }

    if found is some(:proof(mix, divisor, _)) {
      return :proof(mix, divisor, quick_example(problem))
    }
  }

  none
}

// An example has to meet the spare conditions too.
fn quick_example(problem: Problem) -> Point? {
  with Effort = Allowance { steps: patience } {
    (grid.example(problem) else descent.example(problem)) catch _ { none }
  }
}
