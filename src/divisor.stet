// Decides whether a proof may divide its terms by the sum of the variables.
//
// If the sum times the difference is at least 0, then so is the difference, but only where the sum
// is positive. So no variable may be negative, and the *origin*, where they're all 0, needs a check
// of its own.
import ./check
import ./expression { Expression, Point }
import ./inequality { Condition, Inequality }

// The sum can be zero if the origin meets the conditions.
pub data Divisor { sum: Expression, can_be_zero: Bool }

// Wherever the conditions hold, either the sum is positive, or that's the origin and the inequality
// holds there.
pub spec fn Divisor.is_safe(self, inequality: Inequality) -> Bool {
  every point: Point {
    if inequality.conditions_hold_at(point) and @sum.value_at(point).top <= 0 {
      @can_be_zero and is_origin(point, inequality.names.size) and inequality.holds_at(point)
    }
  }
}

pub spec fn is_origin(point: Point, variable_count: Int) -> Bool {
  every variable in 0..variable_count { point.numerator_of(variable) == 0 }
}

// Returns none if dividing by the sum could prove something false, or there's nothing to add up.
pub fn Divisor.of(inequality: Inequality) -> Divisor? {
  claim if result is some(found) { found.is_safe(inequality) }

  variables = List<Size>.filled_by(inequality.names.size, variable => variable)
  known = never_negative(inequality)
  if variables.is_empty() or not variables.all(variable => known.has(variable)) { return none }
  if check.accepts_counterexample(inequality, origin()) { return none }
  Divisor {
    sum: expression.sum_of(variables.map(variable => :variable(variable))),
    can_be_zero: check.meets_conditions(inequality, origin()),
  }
}

fn origin() -> Point { Point.of([]) }

// Returns the nonnegative variables, and those that conditions such as a >= b >= 0 make so.
fn never_negative(inequality: Inequality) -> List<Size> {
  var known = copy inequality.nonnegative
  while next_nonnegative(inequality.given, known) is some(variable) { known.push(variable) }
  known
}

// Returns another variable that a condition says is at least a positive mix of the known ones.
fn next_nonnegative(given: [Condition], known: [Size]) -> Size? {
  for Condition { left, comparison, right } in given {
    if comparison != :at_most and newly_bounded(left, right, known) is some(found) { return found }
    if comparison != :at_least and newly_bounded(right, left, known) is some(found) { return found }
  }

  none
}

fn newly_bounded(greater: Expression, lesser: Expression, known: [Size]) -> Size? {
  :variable(variable) = greater else return none
  if not known.has(variable) and check.has_no_negative_part(lesser, known) {
    variable
  } else {
    none
  }
}
