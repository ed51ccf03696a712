// Tries small fractions for the variables, simplest first.
import random
import ./estimate { Estimator }
import ./expansion
import ./expression { Expression, Point }
import ./fraction { Fraction }
import ./problem { Problem }
import ./region { Region }

// A fraction's *height* is the larger of its numerator and its denominator.
const max_height = 20
const max_points = 100_000
const max_terms_estimated = 10_000_000

data Small { top: Int, bottom: Int }

fn Small.height(self) -> Int { max(@top.abs(), @bottom) }

pub data Findings {
  counterexample: Point? = none,
  zeros: List<Point> = [],  // where the two sides are equal
  example: Point? = none,   // the first point that met the conditions
}

// Tries every point of each height for as long as there's time for them all, and then a sample.
pub fn search(problem: Problem) -> Findings {
  var survey = Survey {
    estimator: Estimator(problem.target),
    target: expansion.to_expression(problem.target),
    region: Region.of(problem),
  }

  budget = min(max_points, max_terms_estimated / (problem.target.terms.size + 1))
  choices = List.filled_by(max_height, at => choices_up_to(at + 1, problem))
  for at, lists in choices {
    if lists.sum(list => F64(list.size).ln()) > F64(budget).ln() { break }
    survey.try_all(lists, at + 1)
  }

  // Contest inequalities are often tightest where all the variables are equal.
  for value in fractions_up_to(3, true) {
    survey.try_point(List.filled(problem.variable_count(), value))
  }

  var rng = random.new(1)
  for round in 0..budget / 4 {
    survey.try_point(choices[round % max_height].map(list => list[rng.below(list.size)]))
  }

  Findings {
    counterexample: survey.counterexample,
    zeros: survey.zeros.keys(),
    example: survey.example,
  }
}

fn choices_up_to(height: Int, problem: Problem) -> List<List<Small>> {
  problem.is_nonnegative.map(is_nonnegative => fractions_up_to(height, is_nonnegative))
}

fn fractions_up_to(height: Int, is_nonnegative: Bool) -> List<Small> {
  var fractions = List<Small>()
  for bottom in 1..=height {
    for top in 0..=height {
      if top.gcd(bottom) != 1 { continue }
      fractions.push(Small { top, bottom })
      if top > 0 and not is_nonnegative { fractions.push(Small { top: -top, bottom }) }
    }
  }

  fractions
}

type Survey {
  estimator: Estimator,
  target: Expression,
  region: Region,
  counterexample: Point? = none,
  example: Point? = none,
  zeros: Set<Point> = Set(),
}

// Tries each combination of choices that wasn't tried at a lower height.
fn Survey.try_all(edit self, choices: [List<Small>], height: Int) {
  var positions = List.filled(choices.size, 0)
  while @counterexample is none {
    values = List.filled_by(choices.size, variable => choices[variable][positions[variable]])
    if values.any(value => value.height() == height) { @try_point(values) }
    var variable = choices.size - 1
    while variable >= 0 and positions[variable] == choices[variable].size - 1 {
      positions[variable] = 0
      variable -= 1
    }

    if variable < 0 { return }
    positions[variable] += 1
  }
}

fn Survey.try_point(edit self, values: [Small]) {
  if @counterexample is not none { return }
  rough = values.map(value => F64(value.top) / F64(value.bottom))
  if not @region.may_have(rough) { return }
  if @example is not none and @estimator.relative_value(rough) > estimate.noise { return }
  point = Point.of(values.map(value => Fraction(value.top, value.bottom)))
  if @zeros.has(point) or not @region.has(point) { return }
  if @example is none { @example = point }
  sign = @target.evaluate(point).sign()
  if sign < 0 { @counterexample = point } else if sign == 0 { @zeros.add(point) }
}
