// Drops conditions that a proof may not need. The search reaches further with fewer, and a proof
// from fewer holds under them all, so a wrong guess only costs time.
//
// There are two ways, and neither can do the other's job. Dropping them *wholesale* costs nothing,
// so every try with conditions begins with it, but it can't keep one bound and drop another.
// Dropping them *selectively* can, but takes many searches for a counterexample, so it's left to
// the detour.
import ./descent
import ./grid
import ./problem { Gap, Problem }

// Drops all of the bounds, or if there are none, all of the equations.
pub fn dropped_wholesale(problem: Problem) -> Problem {
  problem.with_gaps(if problem.bounds().is_empty() { [] } else { copy problem.equations() })
}

// Which conditions may be dropped selectively.
pub table Kind | has_equations: Bool {
  bounds       | false
  conditions   | true
}

// A bound such as a >= 0 does the work of --nonneg, which a proof may need even if it's implied.
fn Kind.doubts(self, gap: Gap) -> Bool {
  if gap.is_equation { @has_equations } else { not is_sign(gap) }
}

// Drops the conditions of this kind that seem spare, since no counterexample turns up without them.
// Of two that would each do, it keeps the lower degree.
pub fn dropped_selectively(problem: Problem, kind: Kind) -> Problem {
  wanted = needed(
    problem.with_gaps(problem.gaps.filter(gap => not kind.doubts(gap))),
    problem.gaps.filter(gap => kind.doubts(gap)).sorted_by(gap => gap.polynomial.degree()),
  )

  problem.with_gaps(problem.gaps.filter(gap => not kind.doubts(gap) or wanted.has(gap)))
}

fn is_sign(bound: Gap) -> Bool {
  bound.polynomial.terms is [only] and only.monomial.degree() == 1 and not only.coefficient.negative
}

// Returns those of the doubtful conditions that have to be added to the problem's, as early in the
// list as they can be. Halving it makes that quick when most are spare.
fn needed(problem: Problem, doubtful: [Gap]) -> List<Gap> {
  if doubtful.is_empty() or seems_true(problem) { return [] }
  if doubtful.size == 1 { return copy doubtful }
  (early, late) = (doubtful[..doubtful.size / 2], doubtful[doubtful.size / 2..])
  from_late = needed(and_given(problem, early), late)
  needed(and_given(problem, from_late), early) + from_late
}

fn seems_true(problem: Problem) -> Bool {
  grid.search(problem).counterexample is none and descent.search(problem).counterexample is none
}

fn and_given(problem: Problem, more: [Gap]) -> Problem { problem.with_gaps(problem.gaps + more) }
