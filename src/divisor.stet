// Decides whether a proof may divide its terms by the sum of the variables.
//
// If the sum times the difference is at least 0, then so is the difference, but only where the sum
// is positive. So no variable may be negative, and the *origin*, where they're all 0, needs a check
// of its own.
import big
import ./check
import ./expression { Expression, Point }
import ./fraction
import ./inequality { Condition, Inequality }

// The sum can be zero if the origin meets the conditions.
pub data Divisor { sum: Expression, can_be_zero: Bool }

// Wherever the conditions hold, either the sum is positive, or that's the origin and the inequality
// holds there. `can_be_zero` is true just if the conditions allow the origin.
pub spec fn Divisor.is_safe(self, inequality: Inequality) -> Bool {
  count = inequality.names.size
  allows_origin = any point: Point {
    is_origin(point, count) and inequality.conditions_hold_at(point)
  }

  @can_be_zero == allows_origin and every point: Point {
    if inequality.conditions_hold_at(point) and @sum.value_at(point).top <= 0 {
      is_origin(point, count) and inequality.holds_at(point)
    }
  }
}

pub spec fn is_origin(point: Point, variable_count: Int) -> Bool {
  every variable in 0..variable_count { point.numerator_of(variable) == 0 }
}

// Returns none if dividing by the sum could prove something false, or there's nothing to add up.
pub fn Divisor.of(inequality: Inequality) -> Divisor? {
  claim if result is some(found) { found.is_safe(inequality) }

  variables = List<Size>.filled_by(inequality.names.size, variable => variable)
  known = never_negative(inequality)
  if variables.is_empty() or not variables.all(variable => known.has(variable)) { return none }
  if not names_every_variable(inequality) { panic("the parser names every variable") }
  origin = Point { numerators: [], denominator: fraction.one() }
  if check.accepts_counterexample(inequality, origin) { return none }
  terms: List<Expression> = variables.map(variable => :variable(variable))
  divisor = Divisor {
    sum: expression.sum_of(terms),
    can_be_zero: check.meets_conditions(inequality, origin),
  }

  // The sum is positive except at the origin, and the two checks above cover that.
  prove every point: Point {
    if inequality.conditions_hold_at(point) and divisor.sum.value_at(point).top <= 0 {
      is_origin(point, variables.size)
    }
  }

  prove every point: Point {
    if inequality.conditions_hold_at(point) and is_origin(point, variables.size) {
      divisor.can_be_zero and inequality.holds_at(point)
    }
  } by {
    origin_has_one_answer(inequality, point, origin)
  }

  divisor
}

// Otherwise the origin wouldn't be one point.
fn names_every_variable(inequality: Inequality) -> Bool {
  claim result == is_within_names(inequality)

  count = inequality.names.size
  inequality.difference().has_only_first(count)
    and inequality.given.all(condition => condition.gap().has_only_first(count))
}

spec fn is_within_names(inequality: Inequality) -> Bool {
  count = inequality.names.size
  inequality.difference().is_within(count)
    and every condition in inequality.given { condition.gap().is_within(count) }
}

spec fn are_never_negative(variables: [Size], inequality: Inequality) -> Bool {
  every point: Point {
    if inequality.conditions_hold_at(point) {
      every variable in variables { point.numerator_of(variable) >= 0 }
    }
  }
}

// Returns the nonnegative variables, and those that conditions such as a >= b >= 0 make so.
fn never_negative(inequality: Inequality) -> List<Size> {
  claim are_never_negative(result, inequality)

  var known = copy inequality.nonnegative
  while next_nonnegative(inequality, known) is some(variable) { known.push(variable) }
  known
}

// Returns another variable that a condition says is at least a positive mix of the known ones.
fn next_nonnegative(inequality: Inequality, known: [Size]) -> Size? {
  claim if are_never_negative(known, inequality) and result is some(found) {
    are_never_negative([found], inequality)
  }

  for Condition { left, comparison, right } in inequality.given {
    if comparison != :at_most and newly_bounded(left, right, known) is some(found) { return found }
    if comparison != :at_least and newly_bounded(right, left, known) is some(found) { return found }
  }

  none
}

fn newly_bounded(greater: Expression, lesser: Expression, known: [Size]) -> Size? {
  claim if result is some(found) { greater == :variable(found) }
  claim every point: Point {
    if result is not none and every variable in known { point.numerator_of(variable) >= 0 } {
      lesser.value_at(point).top >= 0
    }
  } by {
    check.positive_mix_is_nonnegative(known, lesser, point)
  }

  :variable(variable) = greater else return none
  if not known.has(variable) and check.has_no_negative_part(lesser, known) {
    variable
  } else {
    none
  }
}

// The origin can be written over any denominator, and it makes no difference.
proof fn origin_has_one_answer(inequality: Inequality, point: Point, origin: Point) {
  require is_within_names(inequality), origin.numerators.is_empty()
  require is_origin(point, inequality.names.size), inequality.conditions_hold_at(point)
  claim inequality.conditions_hold_at(origin)
  claim inequality.holds_at(point) == inequality.holds_at(origin)

  origin_has_one_sign(inequality.difference(), inequality.names.size, point, origin)

  // The same goes for each condition's gap.
  prove every condition in inequality.given { condition.holds_at(origin) } by {
    origin_has_one_sign(condition.gap(), inequality.names.size, point, origin)
  }
}

proof fn origin_has_one_sign(formula: Expression, count: Int, point: Point, origin: Point) {
  require formula.is_within(count), is_origin(point, count), is_origin(origin, count)
  claim (formula.value_at(point).top >= 0) == (formula.value_at(origin).top >= 0)
  claim (formula.value_at(point).top == 0) == (formula.value_at(origin).top == 0)

  origin_has_one_value(formula, count, point, origin)
}

proof fn origin_has_one_value(formula: Expression, count: Int, point: Point, origin: Point) {
  require formula.is_within(count), is_origin(point, count), is_origin(origin, count)
  claim formula.value_at(point).top * formula.value_at(origin).bottom
    == formula.value_at(origin).top * formula.value_at(point).bottom

  match formula {
    :negated(inner) => origin_has_one_value(inner, count, point, origin)
    :sum(first, second) | :product(first, second) => {
      origin_has_one_value(first, count, point, origin)
      origin_has_one_value(second, count, point, origin)
    }
    :power(base, exponent) => {
      origin_has_one_value(base, count, point, origin)
      (a, b) = (base.value_at(point), base.value_at(origin))
      powers_multiply(a.top, b.bottom, exponent)
      powers_multiply(b.top, a.bottom, exponent)
    }
    else => {}
  }
}

proof fn powers_multiply(a: Int, b: Int, exponent: Int) {
  claim big.power(a * b, exponent) == big.power(a, exponent) * big.power(b, exponent)

  if exponent > 0 { powers_multiply(a, b, exponent - 1) }
}
