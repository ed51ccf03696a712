// The form of an inequality that the searches work on.
import big { Integer }
import ./expansion
import ./inequality { Inequality }
import ./polynomial { Polynomial }

// Is `target` at least 0? It's the inequality's difference times `divisor`, which is positive.
pub data Problem {
  target: Polynomial,
  divisor: Integer,
  is_nonnegative: List<Bool>,  // for each variable
}

pub fn Problem.of(inequality: Inequality) -> Problem {
  expanded = expansion.multiply_out(inequality.difference())
  Problem {
    target: expanded.polynomial,
    divisor: expanded.divisor,
    is_nonnegative: List.filled_by(inequality.names.size, at => inequality.nonnegative.has(at)),
  }
}

pub fn Problem.variable_count(self) -> Size { @is_nonnegative.size }
