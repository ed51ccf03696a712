import ./fraction { Fraction }
import ./inequality { Comparison, Condition }
import ./notation
import ./samples { Place, Shape, Small, SmallPositive, Variable, asked }

// The proof on one line, or what it got instead.
fn proof_of(text: Str, nonnegative: Str = "", given: Str = "") -> Text {
  inequality = asked(text, nonnegative, given)
  match decide(inequality) {
    :proved(found, none, _) => notation.write_proof(found, inequality).replace("\n  ", " ")
    :proved(_, some(_), _) => "quotients"
    :refuted(_) => "false"
    :undecided => "undecided"
  }
}

test proof_of {
  "a^2 + b^2 >= 2ab", "", ""                      => "(a - b)^2"
  "(a + b)^2 >= a^2 + b^2", "ab", ""              => "2*a*b"
  "(a + b)^2 >= a^2 + b^2", "a", ""               => "false"
  "x^3 + 2 >= 3x", "x", ""                        => "2*(x - 1)^2 + x*(x - 1)^2"
  "(a + 1)^2 >= a^2 + 2a + 1", "", ""             => "0"
  "1/2 >= 1/3", "", ""                            => "1/6"
  "(a^2 + b^2)(c^2 + d^2) >= (ac + bd)^2", "", "" => "(a*d - b*c)^2"
  "a <= 1", "", "a <= 1"                          => "(1 - a)"
  "a <= 1", "", "2a/3 <= 2/3"                     => "3/2*(2/3 - 2*a/3)"
  "a <= 1", "", "a <= 2"                          => "false"
  "x^2 <= 1", "", "-1 <= x <= 1"                  => "(x - (-1))*(1 - x)"
  "a^2 >= b^2", "", "a >= b >= 0"                 => "2*(a - b)*(b - 0) + (a - b)^2"
  "a^2000 + 1 >= 2a^1000", "", "a >= 1"           => "(a^1000 - 1)^2"
  "a + b + c - ab - bc - ca <= 1", "abc", "a <= 1; b <= 1; c <= 1" => "a*b*c + (1 - a)*(1 - b)*(1 - c)"
}

// Is it proved with no quotients, and with numbers that meet its conditions?
fn is_proved(text: Str, nonnegative: Str = "", given: Str = "") -> Bool {
  decide(asked(text, nonnegative, given)) is :proved(_, none, some(_))
}

test is_proved {
  "(a + b)^4 + (b + c)^4 + (c + a)^4 >= 4/7 (a^4 + b^4 + c^4)", "", ""   => true
  "x^4 + 1000000 >= 100x^2 + 3000x", "", ""                              => true
  "(x^2 + 3xy - 2z + y^2z - 1)^2 + (xyz - 3x + 2y^2 + z)^2 + (x^3 - y + 2z^2 - xz)^2 >= 0", "", "" => true
  "(a-b)^2(b-c)^2(c-a)^2 <= 1/108", "abcd", "a+b+c=1; a>=b>=c"           => true
  "a^2+b^2+c^2 >= 100(a+b+c)", "abcd", "abc=10^6"                        => true
  "27(a^2b+b^2c+c^2a) <= 4*1000^3", "abcd", "a+b+c=1000"                 => true
  "ab+bc+ca-2abc <= 7/27", "abcd", "a+b+c=1"                             => true
  "a^2+b^2+c^2 >= a+b+c", "abcd", "abc=1"                                => true
  "a+b+c <= 3", "abcd", "a^2+b^2+c^2=3"                                  => true
  "a^2b(a-b)+b^2c(b-c)+c^2a(c-a) >= 0", "abcd", "a+b>=c; b+c>=a; c+a>=b" => true
  "a(a-b)(a-c)+b(b-c)(b-a)+c(c-a)(c-b) >= 0", "abcd", "a>=b>=c"          => true
}

// The form of a proof

test "a symmetric inequality gets a symmetric proof" {
  expect proof_of("a^3 + b^3 + c^3 >= a^2b + b^2c + c^2a", "abc")
    == "1/3*a*(a - c)^2 + 1/3*b*(a - b)^2 + 1/3*c*(b - c)^2"
      + " + 2/3*a*(a - b)^2 + 2/3*b*(b - c)^2 + 2/3*c*(a - c)^2"
}

test "Vasc's inequality, whose sides are equal at irrational points, gets its known proof" {
  expect proof_of("(a^2 + b^2 + c^2)^2 >= 3(a^3b + b^3c + c^3a)")
    == "1/2*(a^2 - a*b - a*c - b^2 + 2*b*c)^2 + 1/2*(a^2 - 2*a*b + a*c + b*c - c^2)^2"
      + " + 1/2*(a*b - 2*a*c - b^2 + b*c + c^2)^2"
}

test "a long proof is shortened" {
  expect proof_of("a^4 + b^4 + c^4 + d^4 >= 4abcd").count("(") == 3
  expect proof_of("x^8 - x^5 + x^2 - x + 1 >= 0").count("(") <= 4
}

test "each equation adds at most one term, at the end" {
  expect proof_of("a^2 >= b^2", "", "a = b") == "(a + b)*(a - b)"
  expect proof_of("a >= 5", "ab", "a + b = -1") == "6*a + 5*b + (-5)*(a + b - (-1))"
  expect proof_of("c >= a", "", "a/2 = b/2; 1 = 1; d = 1; c = b") == "(-2)*(a/2 - b/2) + 1*(c - b)"
  expect proof_of("x >= 1", "", "1 = 2") == "(-x + 1)*(1 - 2)"
}

// High degrees and large numbers

test "a perfect square is seen at once, whatever its degree" {
  expect proof_of("a^2000 + 1 >= 2a^1000") == "(a^1000 - 1)^2"
  expect proof_of("(a + b)^4 >= 0") == "(a^2 + 2*a*b + b^2)^2"
}

test "completing the square copes with large coefficients" {
  expect proof_of("(1234a - 4321b)^2 + (17b - c + 5)^2 >= 0")
    == "(17*b - c + 5)^2 + (1234*a - 4321*b)^2"
  expect proof_of("a(a^3 - 10^20 a + 2)^2 >= 0", "a") == "a*(a^3 - 100000000000000000000*a + 2)^2"
}

test "easy problems are proved with large numbers in them too" {
  expect is_proved("(x-21)^2(x^2+1) >= 0")
  expect is_proved("x^4 + 3*2027^4 >= 4*2027^3x")
  expect is_proved("a^4+b^4+2*45^4 >= 4*45^2ab")
  expect decide(asked("x^3 + 2*2027^3 >= 3*2027^2x", "x")) is :proved(_, _, _)
}

// Any year fits. slow/years.py tries every one of these in the first four problems.
type Large = Int where 0 <= it <= 10_000

test "a problem that's tight at n is proved, whatever n is" (n: Large) {
  set_time_limit(120s)
  (text, nonnegative) = each(
    ("(x - n)^2(x^2 + 1) >= 0", ""),
    ("x^4 + 3*n^4 >= 4*n^3x", ""),
    ("x^3 + 2*n^3 >= 3*n^2x", "x"),
    ("a^4 + b^4 + 2*n^4 >= 4*n^2ab", ""),
    ("(x + n)^2(x^2 - 3x + 7) >= 0", ""),
    ("(n*x - 1)^2(x^2 + 1) >= 0", ""),
    ("x^6 + 5*n^6 >= 6*n^5x", ""),
    ("a^4 + 3*n^4b^4 >= 4*n^3ab^3", ""),
    ("a^3 + b^3 + n^3 >= 3*n*ab", "ab"),
  )

  expect decide(asked(text.replace("n", "{n}"), nonnegative)) is :proved(_, _, _)
}

// The second try

test "the second try proves what the first can't" {
  (text, given) = each(
    ("a^2b + b^2c + c^2a >= 3abc", ""),
    ("(a + b + c + d + e)^2 >= 4(ab + bc + cd + de + ea)", ""),
    ("ab + bc + ca - abc <= 2", "a^2 + b^2 + c^2 + abc = 4"),
    ("(a + b + c)/3 >= 1", "abc = 1"),
  )

  expect proof_of(text, "abcde", given) == "quotients"
}

test "what's false isn't proved, though the sum times its difference is never negative" {
  expect proof_of("x >= 0", "", "x^2 = 2") == "undecided"
  expect proof_of("x + y >= 0", "x", "(x + y)^2 = 2") == "undecided"
  expect proof_of("x + y >= 1", "xy", "(x + y)^2 = x + y") == "false"
}

// Generated questions. A search that proposed a wrong answer would fail its check, and panic.

test "a mix of simple squares is always proved" (
  parts: [(SmallPositive, Variable, Small, Variable, Variable, Small); 3],
) {
  terms = parts.map(((weight, multiplier, p, x, y, q)) => {
    names = samples.names
    "{weight}/3 {names[multiplier]}({p}{names[x]} + {q}{names[y]})^2"
  })

  expect is_proved("{terms.join(" + ")} >= 0", "abc")
}

test "any inequality gets an answer that a sample point agrees with" (
  left: Shape,
  right: Shape,
  nonnegative: List<Variable>,
  place: Place,
) {
  inequality = Inequality {
    names: samples.names,
    left: left.expression(),
    relation: :at_least,
    right: right.expression(),
    nonnegative: nonnegative.map(variable => Size(variable)),
  }

  if decide(inequality) is :proved(_, _, _) {
    expect not check.accepts_counterexample(inequality, place.point())
  }
}

test "any conditions that a point meets get an answer that the point agrees with" (
  left: [(Small, Variable, Variable?); 3],
  sides: [([(Small, Variable, Variable?); 2], Comparison); 2],
  nonnegative: List<Variable>,
  place: Place,
) {
  point = place.point()
  inequality = Inequality {
    names: samples.names,
    left: quadratic(left),
    relation: :at_least,
    right: :number(Fraction(-1)),
    nonnegative: nonnegative
      .map(variable => Size(variable))
      .filter(variable => not point.coordinate(variable).is_negative()),
    given: sides.map(((terms, comparison)) => {
      Condition {
        left: quadratic(terms),
        comparison,
        right: :number(quadratic(terms).evaluate(point)),
      }
    }),
  }

  expect check.meets_conditions(inequality, point)
  if decide(inequality) is :proved(_, _, _) {
    expect not check.accepts_counterexample(inequality, point)
  }
}

fn quadratic(terms: [(Small, Variable, Variable?)]) -> Expression {
  expression.sum_of(terms.map(((coefficient, first, second)) => {
    term: Expression = :product(:number(Fraction(coefficient)), :variable(first))
    if second is some(other) { :product(term, :variable(other)) } else { term }
  }))
}
