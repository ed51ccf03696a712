// Runs the searches, and gives an answer only once it has passed its check. src/tries.stet has the
// order that they run in.
import ./check
import ./detour
import ./divisor { Divisor }
import ./expression { Expression, Point }
import ./inequality { Inequality }
import ./problem { Problem }
import ./tries { Proposal }

// An answer that has passed its check. A proof may divide its mix by the sum of the variables. It
// comes with an example of numbers that meet the conditions, if any were found.
pub type Verdict =
  | proved(mix: Expression, divisor: Divisor?, example: Point?)
  | refuted(Point)
  | undecided

pub fn decide(inequality: Inequality) -> Verdict {
  // A proof is a mix with no negative weight that, over any divisor, equals the difference. So the
  // inequality is true.
  claim if succeeds and result is :proved(mix, divisor, _) {
    check.is_proof(inequality, mix, divisor) and check.is_true(inequality)
  }

  claim if succeeds and result is :proved(_, _, some(example)) {
    inequality.conditions_hold_at(example)
  }

  // A counterexample meets the conditions and really fails, so a true inequality never gets one.
  claim if succeeds and result is :refuted(point) {
    check.is_counterexample(inequality, point) and not check.is_true(inequality)
  }

  proposal = detour.propose(inequality, Problem.of(inequality)) else return :undecided
  match proposal {
    :proof(mix, divisor, example) => {
      is_right = check.accepts_proof(inequality, mix, divisor)
        and (example is not some(point) or check.meets_conditions(inequality, point))
      if is_right { return :proved(mix, divisor, example) }
    }
    :counterexample(point) => {
      if check.accepts_counterexample(inequality, point) { return :refuted(point) }
    }
  }

  panic("the searches only propose answers that are exactly right")
}
