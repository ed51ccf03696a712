// The points that meet a problem's conditions.
import ./effort { Effort }
import ./estimate { Estimator }
import ./expression { Point }
import ./matrix { Equation }
import ./problem { Problem }

// Newton's method stops when every relative value is this close to what its condition asks.
const tolerance = 1e-13

// There's an estimator for each of the problem's gaps.
pub type Region { problem: read Problem, estimators: List<Estimator> }

pub fn Region.of(problem: Problem) -> Region {
  Region { problem, estimators: problem.gaps.map(gap => Estimator(gap.polynomial)) }
}

pub fn Region.has(self, point: Point) -> Bool {
  for variable, is_nonnegative in @problem.is_nonnegative {
    if is_nonnegative and point.numerators[variable].negative { return false }
  }

  bits = effort.bits(point.denominator)
  @problem.gaps.all(gap => {
    Effort.spend(effort.to_multiply(F64(gap.polynomial.degree()) * bits))
    sign = gap.written.evaluate(point).sign()
    sign == 0 or (sign > 0 and not gap.is_equation)
  })
}

// Returns false if the point clearly breaks an equation or a bound.
pub fn Region.may_have(self, point: [F64]) -> Bool {
  for at, gap in @problem.gaps {
    value = @estimators[at].relative_value(point)
    is_near = value >= -estimate.noise and (value <= estimate.noise or not gap.is_equation)
    if not is_near { return false }
  }

  true
}

// Moves a point to one nearby that meets the conditions, as far as floats can tell, by Newton's
// method. Returns none if that takes more than `max_steps`.
pub fn Region.settled(self, take point: List<F64>, max_steps: Int) -> List<F64>? {
  if not @problem.has_conditions() { return point }
  for _ in 0..max_steps {
    // A bound that's only just met is held there. Of two that conflict, the worse is mended first.
    var tight = List<Equation>(), is_met = true
    for at, gap in @problem.gaps {
      value = @estimators[at].relative_value(point)
      if value > tolerance and not gap.is_equation { continue }
      if not (value.abs() <= tolerance) { is_met = false }
      tight.push(Equation { left: @estimators[at].relative_slopes(point), right: -value })
    }

    if is_met { return point }
    var shares = List.filled(point.size, 0.0)
    for equation in matrix.orthonormal(tight.sorted_by(each => -each.right.abs()), 1e-9).equations {
      matrix.add_multiple(edit shares, equation.right, equation.left)
    }

    length = matrix.length(shares)
    if not (length > 0.0) { return none }
    for at, share in shares { point[at] *= @factor(at, share * min(1.0, 10.0 / length)) }
  }

  none
}

// What to multiply a coordinate by, to add this share of it. A real one may change its sign.
fn Region.factor(self, variable: Size, share: F64) -> F64 {
  factor = 1.0 + share
  if factor.abs() < 1e-12 {
    0.0
  } else if factor < 0.0 and @problem.is_nonnegative[variable] {
    0.1
  } else {
    factor
  }
}
