// Counts a search's work, so that a long one can be interrupted. A clock would do that at a
// different place on each run, and the same question could then get different proofs.

pub data Stopped {}

// A step is roughly a nanosecond's work. Only the work that can grow large is counted, and an
// estimate should err on the low side, or a quick search could be taken for a long one.
pub port Effort {
  spend(steps: F64) fails Stopped
}

type Unlimited {}

Unlimited is Effort {
  fn spend(self, _steps: F64) {}
}

default Effort = Unlimited {}

pub data Allowance { steps: F64 }

pub Allowance is Effort {
  fn spend(edit self, steps: F64) {
    @steps -= steps
    if @steps < 0.0 { fail Stopped {} }
  }
}

// The steps that it takes to multiply two numbers of this many bits.
pub fn to_multiply(bits: F64) -> F64 { 30.0 + (bits / 64.0).pow(1.6) }
