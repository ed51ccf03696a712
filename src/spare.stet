// Drops conditions that a proof may not need. The search reaches further with fewer, and a proof
// from fewer holds under them all, so a wrong guess only costs time.
//
// There are two ways, and neither can do the other's job. Dropping them *wholesale* costs nothing,
// so every try with conditions begins with it, but it can't keep one bound and drop another.
// Dropping them *selectively* can, but takes many searches for a counterexample, so it's left to
// the detour.
import ./descent
import ./grid
import ./problem { Gap, Problem }

// Drops all of the bounds, or if there are none, all of the equations.
pub fn dropped_wholesale(problem: Problem) -> Problem {
  if problem.bounds.is_empty() {
    Problem { ..problem, equations: [] }
  } else {
    Problem { ..problem, bounds: [] }
  }
}

pub table Kind | has_equations: Bool {
  bounds       | false
  conditions   | true
}

data Condition { gap: Gap, is_equation: Bool }

// Drops the conditions of this kind that seem spare, since no counterexample turns up without them.
// Of two that would each do, it keeps the lower degree.
pub fn dropped_selectively(problem: Problem, kind: Kind) -> Problem {
  // A bound such as a >= 0 does the work of --nonneg, which a proof may need even if it's implied.
  var kept = Problem { ..copy problem, bounds: problem.bounds.filter(gap => is_sign(gap)) }
  var doubtful =
    problem.bounds.filter(gap => not is_sign(gap)).map(gap => Condition { gap, is_equation: false })
  if kind.has_equations {
    doubtful = kept.equations.map(gap => Condition { gap, is_equation: true }) + doubtful
    kept.equations.clear()
  }

  extra = needed(kept, doubtful.sorted_by(each => each.gap.polynomial.degree()))
  wanted = and_given(kept, extra)
  Problem {
    ..problem,
    bounds: problem.bounds.filter(gap => wanted.bounds.has(gap)),
    equations: problem.equations.filter(gap => wanted.equations.has(gap)),
  }
}

fn is_sign(bound: Gap) -> Bool {
  bound.polynomial.terms is [only] and only.monomial.degree() == 1 and not only.coefficient.negative
}

// Returns those of the doubtful conditions that have to be added to the problem's, as early in the
// list as they can be. Halving it makes that quick when most are spare.
fn needed(problem: Problem, doubtful: [Condition]) -> List<Condition> {
  if doubtful.is_empty() or seems_true(problem) { return [] }
  if doubtful.size == 1 { return copy doubtful }
  (early, late) = (doubtful[..doubtful.size / 2], doubtful[doubtful.size / 2..])
  from_late = needed(and_given(problem, early), late)
  needed(and_given(problem, from_late), early) + from_late
}

fn seems_true(problem: Problem) -> Bool {
  grid.search(problem).counterexample is none and descent.search(problem).counterexample is none
}

fn and_given(problem: Problem, conditions: [Condition]) -> Problem {
  Problem {
    ..problem,
    bounds: problem.bounds + conditions.filter(each => not each.is_equation).map(each => each.gap),
    equations: problem.equations
      + conditions.filter(each => each.is_equation).map(each => each.gap),
  }
}
