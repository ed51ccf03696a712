// The searches only propose answers. These checks decide whether one may be given.
import ./divisor { Divisor }
import ./expansion
import ./expression { Expression, Point }
import ./inequality { Condition, Inequality }

// A positive mix adds and multiplies squares, nonnegative variables and nonnegative numbers.
pub spec fn is_positive_mix(mix: Expression, nonnegative: [Size]) -> Bool {
  match mix {
    :number(weight) => weight.numerator.value() >= 0
    :variable(variable) => nonnegative.has(variable)
    :negated(_) => false
    :sum(first, second) | :product(first, second) => {
      is_positive_mix(first, nonnegative) and is_positive_mix(second, nonnegative)
    }
    :power(_, exponent) => exponent == 2
  }
}

// A gap is a difference, which is kept as a sum whose second part is negated. A proof never
// subtracts a term, so this shape tells a gap, which is one term or factor, from a sum of terms.
pub spec fn has_gap_shape(formula: Expression) -> Bool { formula is :sum(_, :negated(_)) }

// It's the gap of one of the given equations, or else of one of the other given conditions.
pub spec fn is_gap(factor: Expression, given: [Condition], of_equation: Bool) -> Bool {
  any condition in given {
    (condition.comparison == :equal) == of_equation and factor == condition.gap()
  }
}

// It multiplies positive mixes and the gaps of >= and <= conditions.
pub spec fn is_positive_term(term: Expression, inequality: Inequality) -> Bool {
  match term {
    :product(first, second) => {
      is_positive_term(first, inequality) and is_positive_term(second, inequality)
    }
    :sum(_, _) if has_gap_shape(term) => is_gap(term, inequality.given, false)
    else => is_positive_mix(term, inequality.nonnegative)
  }
}

// It adds up positive terms, and multiples of equations' gaps.
pub spec fn is_sum_of_terms(mix: Expression, inequality: Inequality) -> Bool {
  if mix is :sum(first, second) and not has_gap_shape(mix) {
    return is_sum_of_terms(first, inequality) and is_sum_of_terms(second, inequality)
  }

  is_positive_term(mix, inequality)
    or (mix is :product(_, gap) and is_gap(gap, inequality.given, true))
}

pub spec fn are_equal_at(first: Expression, second: Expression, point: Point) -> Bool {
  a = first.value_at(point)
  b = second.value_at(point)
  a.top * b.bottom == b.top * a.bottom
}

// The mix equals the difference, times the divisor if there's one.
pub spec fn is_proof(inequality: Inequality, mix: Expression, divisor: Divisor?) -> Bool {
  if not is_sum_of_terms(mix, inequality) { return false }
  difference = inequality.difference()
  over = divisor else return every point: Point { are_equal_at(difference, mix, point) }
  over.is_safe(inequality)
    and every point: Point { are_equal_at(:product(over.sum, difference), mix, point) }
}

pub spec fn is_counterexample(inequality: Inequality, point: Point) -> Bool {
  inequality.conditions_hold_at(point) and not inequality.holds_at(point)
}

pub spec fn is_true(inequality: Inequality) -> Bool {
  every point: Point {
    if inequality.conditions_hold_at(point) { inequality.holds_at(point) }
  }
}

pub fn accepts_proof(inequality: Inequality, mix: Expression, divisor: Divisor? = none) -> Bool {
  claim if succeeds and result { is_proof(inequality, mix, divisor) }
  claim if succeeds and result { is_true(inequality) }

  var wanted = inequality.difference()
  if divisor is some(over) {
    if Divisor.of(inequality) != over { return false }
    wanted = :product(over.sum, wanted)
  }

  accepted =
    has_only_plain_terms(mix, inequality) and expansion.expands_to_zero(:sum(wanted, :negated(mix)))
  prove every point: Point {
    if accepted and inequality.conditions_hold_at(point) { inequality.holds_at(point) }
  } by {
    terms_are_nonnegative(inequality, mix, point)
  }

  accepted
}

fn has_only_plain_terms(mix: Expression, inequality: Inequality) -> Bool {
  claim result == is_sum_of_terms(mix, inequality)

  if mix is :sum(first, second) and not looks_like_gap(mix) {
    return has_only_plain_terms(first, inequality) and has_only_plain_terms(second, inequality)
  }

  has_no_negative_factor(mix, inequality)
    or (mix is :product(_, gap) and is_given(gap, inequality.given, true))
}

fn has_no_negative_factor(term: Expression, inequality: Inequality) -> Bool {
  claim result == is_positive_term(term, inequality)

  match term {
    :product(first, second) => {
      has_no_negative_factor(first, inequality) and has_no_negative_factor(second, inequality)
    }
    :sum(_, _) if looks_like_gap(term) => is_given(term, inequality.given, false)
    else => has_no_negative_part(term, inequality.nonnegative)
  }
}

// The code's own test for a gap, which is kept apart from the definition that it's checked against.
pub fn looks_like_gap(formula: Expression) -> Bool {
  claim result == has_gap_shape(formula)

  formula is :sum(_, :negated(_))
}

fn is_given(gap: Expression, given: [Condition], of_equation: Bool) -> Bool {
  claim result == is_gap(gap, given, of_equation)

  given.any(condition => (condition.comparison == :equal) == of_equation and gap == condition.gap())
}

pub fn has_no_negative_part(mix: Expression, nonnegative: [Size]) -> Bool {
  claim result == is_positive_mix(mix, nonnegative)

  match mix {
    :number(weight) => weight.sign() >= 0
    :variable(variable) => nonnegative.has(variable)
    :negated(_) => false
    :sum(first, second) | :product(first, second) => {
      has_no_negative_part(first, nonnegative) and has_no_negative_part(second, nonnegative)
    }
    :power(_, exponent) => exponent == 2
  }
}

proof fn terms_are_nonnegative(inequality: Inequality, mix: Expression, point: Point) {
  require is_sum_of_terms(mix, inequality), inequality.conditions_hold_at(point)
  claim mix.value_at(point).top >= 0

  if mix is :sum(first, second) and not has_gap_shape(mix) {
    terms_are_nonnegative(inequality, first, point)
    terms_are_nonnegative(inequality, second, point)
  } else if is_positive_term(mix, inequality) {
    positive_term_is_nonnegative(inequality, mix, point)
  }
}

proof fn positive_term_is_nonnegative(inequality: Inequality, term: Expression, point: Point) {
  require is_positive_term(term, inequality), inequality.conditions_hold_at(point)
  claim term.value_at(point).top >= 0

  match term {
    :product(first, second) => {
      positive_term_is_nonnegative(inequality, first, point)
      positive_term_is_nonnegative(inequality, second, point)
    }
    :sum(_, _) if has_gap_shape(term) => {}
    else => positive_mix_is_nonnegative(inequality.nonnegative, term, point)
  }
}

pub proof fn positive_mix_is_nonnegative(nonnegative: [Size], mix: Expression, point: Point) {
  require is_positive_mix(mix, nonnegative)
  require every variable in nonnegative { point.numerator_of(variable) >= 0 }
  claim mix.value_at(point).top >= 0

  match mix {
    :sum(first, second) | :product(first, second) => {
      positive_mix_is_nonnegative(nonnegative, first, point)
      positive_mix_is_nonnegative(nonnegative, second, point)
    }
    else => {}
  }
}

pub fn accepts_counterexample(inequality: Inequality, point: Point) -> Bool {
  claim result == is_counterexample(inequality, point)

  meets_conditions(inequality, point) and inequality.difference().evaluate(point).is_negative()
}

pub fn meets_conditions(inequality: Inequality, point: Point) -> Bool {
  claim result == inequality.conditions_hold_at(point)

  not inequality.nonnegative.any(variable => point.coordinate(variable).is_negative())
    and inequality.given.all(condition => meets(condition, point))
}

fn meets(condition: Condition, point: Point) -> Bool {
  claim result == condition.holds_at(point)

  gap = condition.gap().evaluate(point)
  if condition.comparison == :equal { gap.numerator.is_zero() } else { not gap.is_negative() }
}
