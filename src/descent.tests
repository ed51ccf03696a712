import ./check
import ./samples { asked }

// Is there a true counterexample that this search finds, and the grid doesn't?
fn finds_more(text: Str, nonnegative: Str, given: Str = "") -> Bool {
  inequality = asked(text, nonnegative, given)
  problem = Problem.of(inequality)
  point = search(problem).counterexample else return false
  check.accepts_counterexample(inequality, point) and grid.search(problem).counterexample is none
}

test finds_more {
  "(x^2 - 2)^2 >= 1/10^16", ""            => true
  "x <= 10^30", "x"                       => true
  "x^2 >= x/10^30", ""                    => true
  "(x - 37)^2 + (y + 101)^2 >= 1/100", "" => true
  "a^3 + b^3 + c^3 - 3abc >= 4.40367(a - b)(b - c)(c - a)", "abc" => true
  "(x + 37)^2 >= 1/100", "x"              => false
}

test "it finds counterexamples that meet the conditions" {
  expect finds_more("x^2 <= 1002000", "", "1000 <= x <= 1001")
  expect finds_more("ab <= 249999", "ab", "a + b = 1000")
  expect finds_more("x <= 0", "", "x^3 = 50653")
  expect finds_more("a + b + c >= 300.001", "abc", "abc = 10^6")
  expect finds_more("a + b + c + d >= 401", "", "a >= b >= c >= d >= 100")
}

fn finds_example(given: Str) -> Bool {
  inequality = asked("0 >= 0", "", given)
  example(Problem.of(inequality)) is some(point) and check.meets_conditions(inequality, point)
}

test finds_example {
  "0.31415 <= x <= 0.31416"                       => true
  "(x - 50)^2 + (y + 70)^2 <= 1/100"              => true
  "a >= 100; b <= -100; c >= a - b; abc = -10^30" => true
  "a + b >= 100; a + b <= 100; a - b >= 1000"     => true
  "x >= 1; x <= 0"                                => false
  "x^2 = 2"                                       => false
}

test "it finds counterexamples on curved surfaces, where fractions are rare" {
  expect finds_more("a + b + c >= 1.7321", "abc", "a^2 + b^2 + c^2 = 3")
  expect finds_more(
    "abc <= 1.99999",
    "",
    "a + b + c = 0; a^2 + b^2 + c^2 = 6; a <= 1.999999; b <= 1; c <= 1",
  )
  expect finds_more("a + b + 2c + d <= 3.6502", "", "a^2 + b^2 = 1; c^2 + d^2 = 1")
  expect finds_more("a + 2b + 3c <= 7.211", "abc", "a^2 + b^2 + c^2 + abc = 4")
}
