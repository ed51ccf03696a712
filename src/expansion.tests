import ./notation
import ./parser
import ./samples { Place, Shape }

fn multiplied_out(side: Str) -> Text {
  inequality = parser.parse("{side} >= 0")
  expanded = multiply_out(inequality.left)
  "{notation.write(to_expression(expanded.polynomial), inequality.names)} over {expanded.denominator}"
}

test multiplied_out {
  "(a + b)(a - b)" => "a^2 - b^2 over 1"
  "(x/2 - 1/3)^2"  => "9*x^2 - 12*x + 4 over 36"
  "a/2 + a/2 - 1"  => "a - 1 over 1"
  "(a - a)/7"      => "0 over 1"
}

test "multiplying out keeps the value" (shape: Shape, place: Place) {
  expanded = multiply_out(shape.expression())
  scaled = shape.expression().evaluate(place.point()).mul(Fraction.whole(expanded.denominator))
  expect to_expression(expanded.polynomial).evaluate(place.point()).compare(scaled) == 0
}

test "only an identity expands to zero" {
  expect expands_to_zero(parser.parse("(a + 1/2)^2 >= a^2 + a + 0.25").difference())
  expect not expands_to_zero(parser.parse("(a + 1/2)^2 >= a^2 + a + 0.26").difference())
}
