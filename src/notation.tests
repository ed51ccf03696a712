import ./parser
import ./samples { Place, Shape }

fn rewritten(side: Str) -> Text {
  inequality = parser.parse("{side} >= 0")
  write(inequality.left, inequality.names)
}

test rewritten {
  "2ab^2-c"          => "2*a*b^2 - c"
  "(a+b)^2/3"        => "(a + b)^2/3"
  "a-(b-c)+(a+b)"    => "a - (b - c) + a + b"
  "-(-a)^2 - -b"     => "-(-a)^2 - (-b)"
  "0.5^2 + (a^2)^3"  => "(1/2)^2 + (a^2)^3"
  "(a^1)/2 + a^11/2" => "a^1*1/2 + a^11/2"
  "a/(-2)"           => "a*(-1/2)"
  "a*1*b/3/0.4"      => "a*1*b/3*5/2"
  "a + (-b + c)"     => "a - b + c"
  "a(b/2)^2(1/3 c)"  => "a*(b/2)^2/3*c"
}

test "only the outermost sum is spread over lines" {
  inequality = parser.parse("a(b + c) + (a - b)^2 + c >= 0")
  expect write_proof(inequality.left, inequality) == "a*(b + c)\n  + (a - b)^2\n  + c"
}

test "what's written reads back with the same value" (shape: Shape, place: Place) {
  original = shape.expression()
  text = each(write(original, samples.names), write_proof(original, samples.asked("abc >= 0")))
  read_back = parser.parse("{text} >= a + b + c").left
  expect read_back.evaluate(place.point()).compare(original.evaluate(place.point())) == 0
}

test "a proof has a line for each term, and a gap is one factor even alone" {
  inequality = parser.parse("(1 - a) + 2b(1 - a)(a - b)^2 + (-a/2)(a + b - 1) >= 0")
  expect write_proof(inequality.left, inequality)
    == "(1 - a)\n  + 2*b*(1 - a)*(a - b)^2\n  + (-a/2)*(a + b - 1)"
}

test "each quotient ends with the divisor, in parentheses even if it's one variable" {
  inequality = parser.parse("(1 - a) + 0.5 + 2b(a - b)^2 + (-a/2)(a + b - 1) >= 0")
  sum = each("a + b", "a")
  divisor = Divisor { sum: parser.parse("{sum} >= b").left, can_be_zero: false }
  expect write_quotients(inequality.left, divisor, inequality) == """
    (1 - a)/({sum})
      + 1/2/({sum})
      + 2*b*(a - b)^2/({sum})
      + (-a/2)*(a + b - 1)/({sum})
    """
}
