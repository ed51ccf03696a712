import ./notation
import ./samples { asked }

fn described(text: Str, nonnegative: Str, given: Str) -> Text {
  inequality = asked(text, nonnegative, given)
  found = Divisor.of(inequality) else return "none"
  sum = notation.write(found.sum, inequality.names)
  if found.can_be_zero { "{sum} >= 0" } else { "{sum} > 0" }
}

test "the sum has every variable, in the usual order" {
  expect described("x10 + b >= x2 + a", "a b x2 x10", "") == "a + b + x2 + x10 >= 0"
  expect described("b >= 1", "abc", "abc = 1") == "a + b + c > 0"
  expect described("x >= 0", "x", "") == "x >= 0"
  expect described("1 >= 0", "", "") == "none"
}

test "there's no dividing if any variable may be negative" {
  expect described("a + b + c >= 3", each("", "ab", "bc", "ac"), "abc = 1") == "none"
  expect described("a >= 1", "a", "ab = 1") == "none"
}

fn may_divide(nonnegative: Str, given: Str) -> Bool {
  Divisor.of(asked("a^2 >= -b^2", nonnegative, given)) is not none
}

test may_divide {
  "", "a >= 0; 0 <= b"     => true
  "", "a >= b >= 1/2"      => true
  "", "0 <= a <= b <= 1"   => true
  "a", "b = 2a + 1"        => true
  "a", "(a - 1)^2 = b"     => true
  "", "a >= 0"             => false
  "", "a >= 0; b <= 0"     => false
  "", "a >= 0; b >= -1"    => false
  "", "a >= b >= a"        => false
  "a", "a >= b"            => false
  "a", "b = a - 1"         => false
  "a", "b >= ab"           => false
  "ab", "c >= d; d^2 >= 0" => false
}

test "there's no dividing if the origin is a counterexample" {
  expect described("a + b >= 1/10^400", "ab", "") == "none"
  expect described("a + b >= 1", "ab", "a^2 + b^2 = a + b") == "none"
  expect described("a + b >= 1", "ab", "a^2 + b^2 = a + b + 1/10^400") == "a + b > 0"
}
