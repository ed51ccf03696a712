// Counts a search's work, so that a long one can be interrupted. A clock would do that at a
// different place on each run, and the same question could then get different proofs.
import big { Integer }

pub data Stopped {}

// A step is roughly a nanosecond's work. Only the work that can grow large is counted, and an
// estimate should err on the low side, or a quick search could be taken for a long one.
pub port Effort {
  spend(steps: F64) fails Stopped
}

type Unlimited {}

Unlimited is Effort {
  fn spend(self, _steps: F64) {}
}

default Effort = Unlimited {}

pub data Allowance { steps: F64 }

pub Allowance is Effort {
  fn spend(edit self, steps: F64) {
    @steps -= steps
    if @steps < 0.0 { fail Stopped {} }
  }
}

// The bits of a number after its leading one.
pub fn bits(number: Integer) -> F64 { F64(max(number.magnitude.bit_length() - 1, 0)) }

// The weights, from here on, say how many steps each kind of work counts for. Changing one can
// change which proof is printed, and even whether one is found, since the count decides when the
// detour starts and when it gives up. So can moving a call of `spend`, or doing its work twice.

// Writing a polynomial as a column: for each of its terms, and each equation that it adds to.
pub const per_column_term = 300.0

// Estimating a polynomial at a point: for each coordinate's logarithm, and for each term.
pub const per_estimated_coordinate = 4.0
pub const per_estimated_term = 12.0

// Multiplying polynomials: for each product of two terms.
pub const per_term_product = 90.0

// A step of the simplex method: for each entry that's read to choose a column. Then each number
// that's updated counts as this many multiplications.
pub const per_priced_entry = 1.5
pub const multiplications_per_update = 2.0

// A step toward a numerical solution: for each pair of independent equations and each unknown, to
// make them orthonormal. Setting them up counts for each cell and each entry of its block's matrix.
pub const per_orthonormal_product = 0.3
pub const per_cell_product = 0.1

// The steps that it takes to multiply two numbers of this many bits.
pub fn to_multiply(bits: F64) -> F64 { 30.0 + (bits / 64.0).pow(1.6) }

// The steps that it takes to put a fraction of this many bits in its lowest terms.
pub fn to_reduce(bits: F64) -> F64 { bits + (bits / 64.0).powi(2) }
