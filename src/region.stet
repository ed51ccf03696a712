// The points that meet a problem's conditions.
import ./effort { Effort }
import ./estimate { Estimator }
import ./expression { Expression, Point }
import ./matrix { Equation }
import ./problem { Gap, Problem }

// Newton's method stops when every relative value is this close to what its condition asks.
const tolerance = 1e-13

data Limit { estimator: Estimator, gap: Expression, degree: Int, is_equation: Bool }

fn Limit.of(gap: Gap, is_equation: Bool) -> Limit {
  Limit {
    estimator: Estimator(gap.polynomial),
    gap: gap.written,
    degree: gap.polynomial.degree(),
    is_equation,
  }
}

pub type Region { is_nonnegative: List<Bool>, limits: List<Limit> }

pub fn Region.of(problem: Problem) -> Region {
  Region {
    is_nonnegative: problem.is_nonnegative,
    limits: problem.equations.map(gap => Limit.of(gap, true))
      + problem.bounds.map(gap => Limit.of(gap, false)),
  }
}

pub fn Region.has(self, point: Point) -> Bool {
  for variable, is_nonnegative in @is_nonnegative {
    if is_nonnegative and point.numerators[variable].negative { return false }
  }

  bits = effort.bits(point.denominator)
  @limits.all(limit => {
    Effort.spend(effort.to_multiply(F64(limit.degree) * bits))
    sign = limit.gap.evaluate(point).sign()
    sign == 0 or (sign > 0 and not limit.is_equation)
  })
}

// Returns false if the point clearly breaks an equation or a bound.
pub fn Region.may_have(self, point: [F64]) -> Bool {
  @limits.all(limit => {
    value = limit.estimator.relative_value(point)
    value >= -estimate.noise and (value <= estimate.noise or not limit.is_equation)
  })
}

// Moves a point to one nearby that meets the conditions, as far as floats can tell, by Newton's
// method. Returns none if that takes more than `max_steps`.
pub fn Region.settled(self, take point: List<F64>, max_steps: Int) -> List<F64>? {
  if @limits.is_empty() { return point }
  for _ in 0..max_steps {
    // A bound that's only just met is held there. Of two that conflict, the worse is mended first.
    var tight = List<Equation>(), is_met = true
    for limit in @limits {
      value = limit.estimator.relative_value(point)
      if value > tolerance and not limit.is_equation { continue }
      if not (value.abs() <= tolerance) { is_met = false }
      tight.push(Equation { left: limit.estimator.relative_slopes(point), right: -value })
    }

    if is_met { return point }
    var shares = List.filled(point.size, 0.0)
    for equation in matrix.orthonormal(tight.sorted_by(each => -each.right.abs()), 1e-9).equations {
      matrix.add_multiple(edit shares, equation.right, equation.left)
    }

    length = matrix.length(shares)
    if not (length > 0.0) { return none }
    for at, share in shares { point[at] *= @factor(at, share * min(1.0, 10.0 / length)) }
  }

  none
}

// What to multiply a coordinate by, to add this share of it. A real one may change its sign.
fn Region.factor(self, variable: Size, share: F64) -> F64 {
  factor = 1.0 + share
  if factor.abs() < 1e-12 {
    0.0
  } else if factor < 0.0 and @is_nonnegative[variable] {
    0.1
  } else {
    factor
  }
}
