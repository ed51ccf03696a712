// Looks among small fractions for a counterexample, or for a point that meets the conditions.
import ./estimate { Estimator }
import ./expansion
import ./expression { Expression, Point }
import ./problem { Problem }
import ./region { Region }
import ./sweep { Placement, Small, Sweep }

const max_points = 100_000
const max_terms_estimated = 10_000_000

// Solving the equations for a point takes about as long as estimating this many points.
const cost_of_solving = 20

pub data Findings {
  counterexample: Point? = none,
  zeros: List<Point> = [],  // where the two sides are equal
  example: Point? = none,   // the first point that met the conditions
}

// Stops at the first counterexample.
pub fn search(problem: Problem) -> Findings {
  var survey = Survey {
    estimator: Estimator(problem.target),
    target: expansion.to_expression(problem.target),
    region: Region.of(problem),
  }

  counterexample = sweep.first_picked(
    all_sweeps(problem, budget_for(problem.term_count())),
    problem.variable_count(),
    (placement, values) => survey.counterexample_at(placement, values),
  )

  Findings { counterexample, zeros: survey.zeros.keys(), example: survey.example }
}

// Stops at the first point that meets the conditions. Solving equations of a high degree is slow,
// so it first tries the small fractions as they are.
pub fn example(problem: Problem) -> Point? {
  // The target isn't estimated here, so it counts as one term, however long it is.
  budget = budget_for(problem.gap_term_count() + 1)
  first_in_region(problem, [Sweep.plain(problem, budget)])
    else first_in_region(problem, all_sweeps(problem, budget))
}

fn first_in_region(problem: Problem, sweeps: [Sweep]) -> Point? {
  region = Region.of(problem)
  sweep.first_picked(sweeps, problem.variable_count(), (placement, values) => {
    point = try placement.point(values, rough => region.may_have(rough))
    if region.has(point) { point } else { none }
  })
}

// How many points there's time for, if each takes this many terms to estimate.
fn budget_for(term_count: Int) -> Int { min(max_points, max_terms_estimated / (term_count + 1)) }

fn all_sweeps(problem: Problem, budget: Int) -> List<Sweep> {
  var sweeps = List<Sweep>()
  if not problem.equations().is_empty() {
    sweeps.push(Sweep.solving(problem, budget / cost_of_solving))
  }

  sweeps.push(Sweep.plain(problem, budget))
  sweeps
}

// What a search notes on its way to a counterexample.
type Survey {
  estimator: Estimator,
  target: Expression,
  region: Region,
  example: Point? = none,
  zeros: Set<Point> = Set(),
}

fn Survey.counterexample_at(edit self, placement: Placement, values: [Small]) -> Point? {
  point = try placement.point(values, rough => @is_worth_trying(rough))
  if @zeros.has(point) or not @region.has(point) { return none }
  if @example is none { @example = point }
  sign = @target.evaluate(point).sign()
  if sign < 0 { return point }
  if sign == 0 { @zeros.add(point) }
  none
}

fn Survey.is_worth_trying(self, rough: [F64]) -> Bool {
  @region.may_have(rough)
    and not (@example is not none and @estimator.relative_value(rough) > estimate.noise)
}
