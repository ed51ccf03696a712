// Tries small fractions for the variables, simplest first.
import big { Integer }
import random
import ./estimate { Estimator }
import ./expansion
import ./expression { Expression, Point }
import ./fraction { Fraction }
import ./polynomial { Polynomial }
import ./problem { Problem }
import ./region { Region }
import ./surface { Surface }

// A fraction's *height* is the larger of its numerator and its denominator.
const max_height = 20
const max_points = 100_000
const max_terms_estimated = 10_000_000

// Solving the equations for a point takes about as long as estimating this many points.
const cost_of_solving = 20

data Small { top: Int, bottom: Int }

fn Small.height(self) -> Int { max(@top.abs(), @bottom) }

pub data Findings {
  counterexample: Point? = none,
  zeros: List<Point> = [],  // where the two sides are equal
  example: Point? = none,   // the first point that met the conditions
}

// Stops at the first point that meets the conditions, which is a counterexample to -1 >= 0. Solving
// equations of a high degree is slow, so it first tries the small fractions as they are.
pub fn example(problem: Problem) -> Point? {
  hopeless = Problem { ..problem, target: Polynomial.constant(Integer.from_int(-1)) }
  search(hopeless, may_solve: false).example else search(hopeless).example
}

// Tries every point of each height for as long as there's time for them all, and then a sample.
pub fn search(problem: Problem, may_solve: Bool = true) -> Findings {
  var survey = Survey {
    estimator: Estimator(problem.target),
    target: expansion.to_expression(problem.target),
    region: Region.of(problem),
    surface: if may_solve { Surface.of(problem) } else { Surface.trivial() },
  }

  budget = min(max_points, max_terms_estimated / (problem.term_count() + 1))
  var sweeps = List<Sweep>()
  if may_solve and not problem.equations().is_empty() {
    choices = List.filled_by(max_height, at => free_choices_up_to(at + 1, problem, survey.surface))
    sweeps.push(Sweep { choices, budget: budget / cost_of_solving, solves: true })
  }

  choices = List.filled_by(max_height, at => choices_up_to(at + 1, problem))
  sweeps.push(Sweep { choices, budget, solves: false })
  for height in 1..=max_height {
    for sweep in sweeps {
      lists = sweep.choices[height - 1]
      if lists.sum(list => F64(list.size).ln()) > F64(sweep.budget).ln() { continue }
      survey.try_all(lists, height, sweep.solves)
    }
  }

  // Contest inequalities are often tightest where all the variables are equal.
  for value in fractions_up_to(3, true) {
    survey.try_point(List.filled(problem.variable_count(), value))
  }

  var rng = random.new(1)
  for sweep in sweeps {
    for round in 0..sweep.budget / 4 {
      values = sweep.choices[round % max_height].map(list => list[rng.below(list.size)])
      if sweep.solves { survey.try_solved(values) } else { survey.try_point(values) }
    }
  }

  Findings {
    counterexample: survey.counterexample,
    zeros: survey.zeros.keys(),
    example: survey.example,
  }
}

// The choices are by height, and then by variable. A sweep may solve the equations at each point.
data Sweep { choices: List<List<List<Small>>>, budget: Int, solves: Bool }

fn choices_up_to(height: Int, problem: Problem) -> List<List<Small>> {
  problem.is_nonnegative.map(is_nonnegative => fractions_up_to(height, is_nonnegative))
}

// A variable that's solved for only needs a start on the side of each root.
fn free_choices_up_to(height: Int, problem: Problem, surface: Surface) -> List<List<Small>> {
  var choices = choices_up_to(height, problem)
  for variable, edit list in choices {
    roots = surface.root_count(variable) else continue
    list = fractions_up_to(1, problem.is_nonnegative[variable] or roots == 1)
      .filter(value => value.top != 0)
  }

  choices
}

fn fractions_up_to(height: Int, is_nonnegative: Bool) -> List<Small> {
  var fractions = List<Small>()
  for bottom in 1..=height {
    for top in 0..=height {
      if top.gcd(bottom) != 1 { continue }
      fractions.push(Small { top, bottom })
      if top > 0 and not is_nonnegative { fractions.push(Small { top: -top, bottom }) }
    }
  }

  fractions
}

type Survey {
  estimator: Estimator,
  target: Expression,
  region: Region,
  surface: Surface,
  counterexample: Point? = none,
  example: Point? = none,
  zeros: Set<Point> = Set(),
}

// Tries each combination of choices that wasn't tried at a lower height.
fn Survey.try_all(edit self, choices: [List<Small>], height: Int, solves: Bool) {
  var positions = List.filled(choices.size, 0)
  while @counterexample is none {
    values = List.filled_by(choices.size, variable => choices[variable][positions[variable]])
    if values.any(value => value.height() == height) {
      if solves { @try_solved(values) } else { @try_point(values) }
    }

    var variable = choices.size - 1
    while variable >= 0 and positions[variable] == choices[variable].size - 1 {
      positions[variable] = 0
      variable -= 1
    }

    if variable < 0 { return }
    positions[variable] += 1
  }
}

fn Survey.try_point(edit self, values: [Small]) {
  if @counterexample is not none { return }
  if @is_worth_trying(values.map(value => F64(value.top) / F64(value.bottom))) {
    @try_exactly(Point.of(values.map(value => Fraction(value.top, value.bottom))))
  }
}

fn Survey.try_solved(edit self, values: [Small]) {
  if @counterexample is not none { return }
  solved = @surface.solved(values.map(value => Fraction(value.top, value.bottom))) else return
  @try_exactly(Point.of(solved))
}

fn Survey.is_worth_trying(self, rough: [F64]) -> Bool {
  @region.may_have(rough)
    and not (@example is not none and @estimator.relative_value(rough) > estimate.noise)
}

fn Survey.try_exactly(edit self, point: Point) {
  if @zeros.has(point) or not @region.has(point) { return }
  if @example is none { @example = point }
  sign = @target.evaluate(point).sign()
  if sign < 0 { @counterexample = point } else if sign == 0 { @zeros.add(point) }
}
