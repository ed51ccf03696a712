import ./fraction { Fraction }
import ./samples { asked }

// Every inequality and mix here is in a and b.
fn accepted(text: Str, nonnegative: Str, mix: Str) -> Bool {
  accepts_proof(asked(text, nonnegative), asked("{mix} >= a + b").left)
}

test accepted {
  "a^2 + b^2 >= 2ab", "", "(a - b)^2"                    => true
  "ab <= (a^2 + b^2)/2", "", "1/2 (a - b)^2"             => true
  "a^3 + b^3 >= ab(a + b)", "ab", "(a + b)(a - b)^2"     => true
  "a^3 + b^3 >= ab(a + b)", "a", "(a + b)(a - b)^2"      => false
  "a^2 + b^2 >= 2ab", "", "(a + b)^2"                    => false
  "a^2 + b^2 <= 2ab", "", "(a - b)^2"                    => false
  "a^2 + b^2 >= 2ab", "", "1.0000000000000000001(a-b)^2" => false
  "a^2 >= b^2", "ab", "a^2 - b^2"                        => false
  "a^2 >= b^2", "ab", "a^2 + b^2/(-1)"                   => false
  "(a - b)^3 >= 0", "ab", "(a - b)^3"                    => false
}

fn breaks(text: Str, nonnegative: Str, a: Int, b: Int) -> Bool {
  accepts_counterexample(asked(text, nonnegative), Point.of([Fraction(a, 2), Fraction(b, 3)]))
}

test breaks {
  "a >= b", "", 1, 2   => true
  "a <= b", "", 1, 2   => false
  "a >= b", "", 2, 3   => false
  "a <= b", "", 2, 3   => false
  "a >= b", "b", -1, 0 => true
  "a >= b", "a", -1, 0 => false
}

// Is a = 1/2, b = 2/3 a counterexample to a >= b?
fn breaks_given(given: Str) -> Bool {
  accepts_counterexample(asked("a >= b", "", given), Point.of([Fraction(1, 2), Fraction(2, 3)]))
}

test breaks_given {
  "3ab = 1"                         => true
  "3ab = 1.00000000000000000000001" => false
  "3ab = 0.99999999999999999999999" => false
  "1/2 <= a <= 1/2; b >= 2/3"       => true
  "0 <= a <= 1/3"                   => false
  "a <= b; b >= 1"                  => false
}

fn accepted_given(text: Str, given: Str, mix: Str) -> Bool {
  accepts_proof(asked(text, "", given), asked("{mix} >= a + b").left)
}

test accepted_given {
  "a >= b", "b <= a", "a - b"                        => true
  "a >= b", "a <= b", "a - b"                        => false
  "a >= b", "", "a - b"                              => false
  "a^2 >= b^2", "a >= b; a >= -b", "(a - b)(a - -b)" => true
  "a^2 >= b^2", "a >= b", "(a - b)(a - -b)"          => false
  "a^2 >= b^2", "a >= b", "(a + b)(a - b)"           => false
  "a^2 >= b^2", "a = b", "(a + b)(a - b)"            => true
  "a^2 >= b^2", "a = b", "(a - b)(a - b)"            => false
  "a^2 >= b^2", "a = 1", "(a + b)(a - b)"            => false
  "b >= a", "a = b", "(-1)(a - b)"                   => true
  "b >= a", "a >= b", "(-1)(a - b)"                  => false
  "b + 1 >= a", "a = b", "1 + (-1)(a - b)"           => true
  "b - 1 >= a", "a = b", "-1 + (-1)(a - b)"          => false
}

// Is the mix, over a + b, a proof?
fn accepted_over_sum(text: Str, nonnegative: Str, given: Str, mix: Str) -> Bool {
  accepts_proof(asked(text, nonnegative, given), asked("{mix} >= a + b").left, Divisor {
    sum: asked("a + b >= 0").left,
    can_be_zero: true,
  })
}

test accepted_over_sum {
  "a^2 + b^2 >= ab", "ab", "", "a a^2 + b b^2"                      => true
  "a^2 + b^2 >= 2ab", "ab", "", "(a - b)^2"                         => false
  "a >= -b", "ab", "", "(a + b)^2"                                  => true
  "a >= -b", "a", "", "(a + b)^2"                                   => false
  "a + b >= 0", "ab", "(a + b)^2 = a + b", "a + b + 1((a + b)^2 - (a + b))" => true
  "a + b >= 1", "ab", "(a + b)^2 = a + b", "1((a + b)^2 - (a + b))" => false
}
