import ./samples { asked }

fn shown(point: Point) -> Text {
  List.filled_by(point.numerators.size, variable => "{point.coordinate(variable)}").join(" ")
}

fn counterexample(text: Str, nonnegative: Str) -> Text {
  search(Problem.of(asked(text, nonnegative))).counterexample.map(point => shown(point)) else "none"
}

test counterexample {
  "x^2 >= x", ""                                => "1/2"
  "x^3 >= 0", ""                                => "-1"
  "x^3 >= 0", "x"                               => "none"
  "1 >= 2", ""                                  => ""
  "a^2 + b^2 >= 2.00000000000000000001ab", "ab" => "1 1"
}

test "with too many variables to try every point, equal values are still tried" {
  names = List.filled_by(30, i => "x{i}")
  expect counterexample("{names.join("")} <= 0", "") != "none"
}

test "the points of equality are collected" {
  expect search(Problem.of(asked("x^2(2x - 3)^2 >= 0"))).zeros.map(zero => shown(zero))
    == ["0", "3/2"]
}
