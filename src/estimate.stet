// Estimates a polynomial in floating point, to pick the points that are worth evaluating exactly.
// It works with logarithms, so that no coefficient or power is too large for it.
import big { Integer }
import ./polynomial { Polynomial }

// An estimate that's closer to 0 than this may have the wrong sign.
pub const noise = 1e-11

data Power { variable: Size, exponent: F64, is_odd: Bool }
data Term { is_negative: Bool, log_size: F64, powers: List<Power> }
pub type Estimator { terms: List<Term> }

pub fn Estimator.new(polynomial: Polynomial) -> Estimator {
  terms = polynomial.terms.map(term => {
    var powers = List<Power>()
    for variable, exponent in term.monomial.exponents {
      if exponent == 0 { continue }
      powers.push(Power { variable, exponent: F64(exponent), is_odd: exponent % 2 == 1 })
    }

    Term { is_negative: term.coefficient.negative, log_size: log_size(term.coefficient), powers }
  })

  Estimator { terms }
}

// The natural logarithm of the number without its sign.
pub fn log_size(number: Integer) -> F64 {
  dropped = max(number.magnitude.bit_length() - 64, 0)
  leading = number.abs().shr(dropped).to_float() else panic("64 bits fit in a float")
  leading.ln() + F64(dropped) * F64(2).ln()
}

// Returns the value divided by the total size of the terms, which is between -1 and 1.
pub fn Estimator.relative_value(self, point: [F64]) -> F64 {
  logs = point.map(coordinate => coordinate.abs().ln())
  log_sizes = @terms.map(term => {
    term.log_size + term.powers.sum(power => power.exponent * logs[power.variable])
  })

  var largest = -F64.infinity()
  for size in log_sizes { largest = max(largest, size) }
  if largest == -F64.infinity() { return 0.0 }

  var value = 0.0, total = 0.0
  for at, term in @terms {
    size = (log_sizes[at] - largest).exp()
    flips = term.powers.count(power => power.is_odd and point[power.variable] < 0.0)
    value += if term.is_negative == (flips % 2 == 0) { -size } else { size }
    total += size
  }

  value / total
}
