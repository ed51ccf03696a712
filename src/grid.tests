import ./samples { asked }

fn shown(point: Point) -> Text {
  List.filled_by(point.numerators.size, variable => "{point.coordinate(variable)}").join(" ")
}

fn counterexample(text: Str, nonnegative: Str) -> Text {
  search(Problem.of(asked(text, nonnegative))).counterexample.map(point => shown(point)) else "none"
}

test counterexample {
  "x^2 >= x", ""                                => "1/2"
  "x^3 >= 0", ""                                => "-1"
  "x^3 >= 0", "x"                               => "none"
  "1 >= 2", ""                                  => ""
  "a^2 + b^2 >= 2.00000000000000000001ab", "ab" => "1 1"
}

test "with too many variables to try every point, equal values are still tried" {
  names = List.filled_by(30, i => "x{i}")
  expect counterexample("{names.join("")} <= 0", "") != "none"
}

test "the points of equality are collected" {
  expect search(Problem.of(asked("x^2(2x - 3)^2 >= 0"))).zeros.map(zero => shown(zero))
    == ["0", "3/2"]
}

fn first_example(nonnegative: Str, given: Str) -> Text {
  search(Problem.of(asked("0 >= 0", nonnegative, given))).example.map(point => shown(point))
    else "none"
}

test first_example {
  "", "a + b = 1"                            => "1 0"
  "", "a + b = 1000; a - b = 1/1000"         => "1000001/2000 999999/2000"
  "", "abc = 1001"                           => "1001 1 1"
  "", "a^2 + b^2 = 2026; a <= 0"             => "-45 1"
  "", "a + b + c = 100; ab + bc + ca = 2500" => "50 50 0"
  "", "ab = 0; a >= 2"                       => "2 0"
  "", "a^3 + b^3 = 9"                        => "1 2"
  "", "a^2026 = 1; b = a + 1000"             => "1 1001"
  "", "a^2 = 2"                              => "none"
  "ab", "a + b = -1"                         => "none"
}

test "an example is found without solving an equation that's costly" {
  given = each("a + b + c = 3; a^2027 + b^2027 + c^2027 = 3", "a = b = c; a^2027 + b = 2")
  expect example(Problem.of(asked("0 >= 0", "", given))).map(point => shown(point)) == "1 1 1"
}

test "an example that isn't small is solved for" {
  expect example(Problem.of(asked("0 >= 0", "", "a = 2027"))).map(point => shown(point)) == "2027"
}
