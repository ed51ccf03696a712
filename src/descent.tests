import ./check
import ./grid
import ./samples { asked }

// Is there a true counterexample that this search finds, and the grid doesn't?
fn finds_more(text: Str, nonnegative: Str) -> Bool {
  inequality = asked(text, nonnegative)
  problem = Problem.of(inequality)
  point = search(problem) else return false
  check.accepts_counterexample(inequality, point) and grid.search(problem).counterexample is none
}

test finds_more {
  "(x^2 - 2)^2 >= 1/10^16", ""            => true
  "x <= 10^30", "x"                       => true
  "x^2 >= x/10^30", ""                    => true
  "(x - 37)^2 + (y + 101)^2 >= 1/100", "" => true
  "a^3 + b^3 + c^3 - 3abc >= 4.40367(a - b)(b - c)(c - a)", "abc" => true
  "(x + 37)^2 >= 1/100", "x"              => false
}
