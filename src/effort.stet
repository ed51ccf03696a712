// Counts a search's work, so that a long one can be interrupted. A clock would do that at a
// different place on each run, and the same question could then get different proofs.
import big { Integer }

pub data Stopped {}

// A step is roughly a nanosecond's work. Only the work that can grow large is counted, and an
// estimate should err on the low side, or a quick search could be taken for a long one.
pub port Effort {
  spend(steps: F64) fails Stopped
}

type Unlimited {}

Unlimited is Effort {
  fn spend(self, _steps: F64) {}
}

default Effort = Unlimited {}

pub data Allowance { steps: F64 }

pub Allowance is Effort {
  fn spend(edit self, steps: F64) {
    @steps -= steps
    if @steps < 0.0 { fail Stopped {} }
  }
}

// The bits of a number after its leading one.
pub fn bits(number: Integer) -> F64 { F64(max(number.magnitude.bit_length() - 1, 0)) }

// The steps that it takes to multiply two numbers of this many bits.
pub fn to_multiply(bits: F64) -> F64 { 30.0 + (bits / 64.0).pow(1.6) }

// The steps that it takes to put a fraction of this many bits in its lowest terms.
pub fn to_reduce(bits: F64) -> F64 { bits + (bits / 64.0).powi(2) }
