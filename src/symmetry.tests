import ./samples { asked }

// How many images a^2*b has.
fn image_count(text: Str, nonnegative: Str) -> Int {
  Symmetry.of(Problem.of(asked(text, nonnegative))).monomial_images(Monomial.of([2, 1])).size
}

test image_count {
  "a + b + c >= abc", ""                           => 6
  "a + b + c >= abc", "c"                          => 2
  "a^2b + b^2c + c^2a >= 0", ""                    => 3
  "a + 2b + 3c >= 0", ""                           => 1
  "ac + bd >= 0", ""                               => 8
  "abcdefgh >= 0", ""                              => 56
  "ab + bc + cd + de + ef + fg + gh + ha >= 0", "" => 8
}

fn image_count_given(given: Str) -> Int {
  Symmetry.of(Problem.of(asked("a + b + c >= abc", "", given)))
    .monomial_images(Monomial.of([2, 1])).size
}

test image_count_given {
  "a <= 1; 2b <= 2; 1 >= c" => 6
  "a <= 1; b <= 1; c >= 1"  => 2
  "ab = 1; 2 = 2bc; ca = 1" => 6
  "a + b = c"               => 2
  "a >= b >= c"             => 1
}
