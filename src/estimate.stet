// Estimates a polynomial in floating point, to pick the points that are worth evaluating exactly.
// It works with logarithms, so that no coefficient or power is too large for it.
import big { Integer }
import ./effort { Effort }
import ./polynomial { Polynomial }

// An estimate that's closer to 0 than this may have the wrong sign.
pub const noise = 1e-11

data Power { variable: Size, exponent: F64, is_odd: Bool }
data Term { is_negative: Bool, log_size: F64, powers: List<Power> }
pub type Estimator { terms: List<Term> }

pub fn Estimator.new(polynomial: Polynomial) -> Estimator {
  terms = polynomial.terms.map(term => {
    var powers = List<Power>()
    for variable, exponent in term.monomial.exponents {
      if exponent == 0 { continue }
      powers.push(Power { variable, exponent: F64(exponent), is_odd: exponent % 2 == 1 })
    }

    Term { is_negative: term.coefficient.negative, log_size: log_size(term.coefficient), powers }
  })

  Estimator { terms }
}

// The natural logarithm of the number without its sign.
pub fn log_size(number: Integer) -> F64 {
  dropped = max(number.magnitude.bit_length() - 64, 0)
  leading = number.abs().shr(dropped).to_float() else panic("64 bits fit in a float")
  leading.ln() + F64(dropped) * F64(2).ln()
}

// Returns the value divided by the total size of the terms, which is between -1 and 1.
pub fn Estimator.relative_value(self, point: [F64]) -> F64 {
  var value = 0.0, total = 0.0
  for share in @term_values(point) {
    value += share
    total += share.abs()
  }

  if total == 0.0 { 0.0 } else { value / total }
}

// Returns how fast the value rises as each coordinate grows by a share of itself, in the same unit.
pub fn Estimator.relative_slopes(self, point: [F64]) -> List<F64> {
  values = @term_values(point)
  total = values.sum(value => value.abs())
  var slopes = List.filled(point.size, 0.0)
  for at, value in values {
    for power in @terms[at].powers { slopes[power.variable] += power.exponent * value / total }
  }

  slopes
}

// Returns each term's value over the size of the largest, or nothing if they're all 0.
fn Estimator.term_values(self, point: [F64]) -> List<F64> {
  Effort.spend(
    effort.per_estimated_coordinate * F64(point.size) + effort.per_estimated_term * F64(@terms.size)
  )
  logs = point.map(coordinate => coordinate.abs().ln())
  var values = @terms.map(term => {
    term.log_size + term.powers.sum(power => power.exponent * logs[power.variable])
  })

  var largest = -F64.infinity()
  for size in values { largest = max(largest, size) }
  if largest == -F64.infinity() { return [] }

  for at, term in @terms {
    size = (values[at] - largest).exp()
    flips = term.powers.count(power => power.is_odd and point[power.variable] < 0.0)
    values[at] = if term.is_negative == (flips % 2 == 0) { -size } else { size }
  }

  values
}
