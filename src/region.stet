// The points that meet a problem's conditions.
import ./estimate { Estimator }
import ./expression { Expression, Point }
import ./problem { Gap, Problem }

data Limit { estimator: Estimator, gap: Expression, is_equation: Bool }

fn Limit.of(gap: Gap, is_equation: Bool) -> Limit {
  Limit { estimator: Estimator(gap.polynomial), gap: gap.written, is_equation }
}

pub type Region { is_nonnegative: List<Bool>, limits: List<Limit> }

pub fn Region.of(problem: Problem) -> Region {
  Region {
    is_nonnegative: problem.is_nonnegative,
    limits: problem.equations.map(gap => Limit.of(gap, true))
      + problem.bounds.map(gap => Limit.of(gap, false)),
  }
}

pub fn Region.has(self, point: Point) -> Bool {
  for variable, is_nonnegative in @is_nonnegative {
    if is_nonnegative and point.numerators[variable].negative { return false }
  }

  @limits.all(limit => {
    sign = limit.gap.evaluate(point).sign()
    sign == 0 or (sign > 0 and not limit.is_equation)
  })
}

// Returns false if the point clearly breaks an equation or a bound.
pub fn Region.may_have(self, point: [F64]) -> Bool {
  @limits.all(limit => {
    value = limit.estimator.relative_value(point)
    value >= -estimate.noise and (value <= estimate.noise or not limit.is_equation)
  })
}
