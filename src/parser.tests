import ./refusals { refusal }
import ./samples { SmallPositive }
import ./typing { Atom, Gap, Name, Power, Raised, Sum, Values }

// What an inequality means

// The value of a left side, where the variables are 2, 3 and 5 in alphabetical order.
fn value(side: Str) -> Text {
  "{parse("{side} >= 0").left.evaluate(Point.of([Fraction(2), Fraction(3), Fraction(5)]))}"
}

test value {
  "a + b*c"      => "17"
  "c - b - a"    => "0"
  "2abc"         => "60"
  "ab^2"         => "18"
  "a^2b"         => "12"
  "-a^2"         => "-4"
  "a - -b"       => "5"
  "+a**3"        => "8"
  "(a+b)(b+c)^2" => "320"
  "1/3 a"        => "2/3"
  "a/3*b"        => "2"
  "b + 1/2a"     => "4"
  "a^2/3"        => "4/3"
  "(a^1)/3"      => "2/3"
  "a/2/5"        => "1/5"
  "a/(1 - 4)^3"  => "-2/27"
  "0.1a + 1.50"  => "17/10"
  "a·b − 2×c"    => "-4"
  "x10 - x2^2"   => "-1"
  "0^0"          => "1"
  "ab*s*(1)"     => "30"
}

test "both relations are read, and the names are sorted" {
  expect parse(each("y >= x", "y≥x")).relation == :at_least
  expect parse(each("y <= x", "y≤x")).relation == :at_most
  expect parse("x10 + b x2 >= B + b").names == ["B", "b", "x2", "x10"]
}

test "an inequality means what was typed, however it's spelled" (
  left_side: Sum,
  right_side: Sum,
  values: Values,
  gap: Gap,
) {
  (left, right) = (left_side.typed(values), right_side.typed(values))
  (symbol, relation) =
    each((">=", Comparison.at_least), ("≥", :at_least), ("<=", :at_most), ("≤", :at_most))
  tokens = left.tokens + [symbol] + right.tokens
  used = Name.all.filter(name => tokens.has(name.text))

  // Letters that only ever stand side by side may be a word, so each is first shown by itself.
  mention = if gap == :closed { "0{used.map(name => "*{name.text}").join("")}+" } else { "" }
  inequality = parse(mention + tokens.join(gap.text))
  point = Point.of(used.map(name => values.of(name)))
  expect inequality.names == used.map(name => copy name.text)
  expect inequality.left.evaluate(point).compare(left.value) == 0
  expect inequality.right.evaluate(point).compare(right.value) == 0
  expect inequality.relation == relation and inequality.nonnegative.is_empty()
}

// What's refused in an inequality. words.tests has the words.

test refusal {
  ""                  => "1: expected a number, a variable or ("
  "a + b"             => "6: expected an operator, >= or <="
  "a = b"             => "3: expected an operator, >= or <="
  "a > b"             => "3: a mix of squares can't prove a strict inequality, so write >= or <="
  "a >= b >= c"       => "8: expected an operator or the end"
  "a 2 >= 0"          => "3: expected an operator, >= or <="
  "a^2^3 >= 0"        => "4: expected an operator, >= or <="
  "(a >= 0"           => "4: expected an operator or )"
  "1/a >= 0"          => "3: a polynomial can't divide by a variable, so multiply it out first"
  "a/(1-1) >= 0"      => "3: this divides by zero"
  "a^-1 >= 0"         => "3: expected a whole exponent from 0 to 1,000,000,000"
  "a^0.5 >= 0"        => "3: expected a whole exponent from 0 to 1,000,000,000"
  "a^1000000001 >= 0" => "3: expected a whole exponent from 0 to 1,000,000,000"
  "1. >= 0"           => "3: expected a digit after the point"
  "2sqrt (ab) >= 0"   => "2: sqrt isn't a polynomial. For a product, write * between its letters"
}

// Nothing may be skipped in silence, such as the ! of x! or the bars of |x|.
test "a character that means nothing here is refused, wherever it stands" (
  side: Sum,
  values: Values,
  position: u16,
  stray: Char,
) {
  var tokens = side.typed(values).tokens + [">=", "0"]
  tokens.insert(Int(position) % (tokens.size + 1), "{stray}")
  is_meaningful = stray is 'a'..='z' | 'A'..='Z' | '0'..='9'
    or stray.is_space()
    or "+-*/^().−·×".contains("{stray}")
  expect is_meaningful or refusal(tokens.join("")) != "accepted"
}

// Many people write a/2b for a/(2b), and a^1/2 for a root.
test "a slash is refused if a coach may have meant it to take in more" (
  before: Sum,
  name: Name,
  base: Atom,
  raised: Raised,
  divisor: SmallPositive,
  factor: Power,
  values: Values,
  gap: Gap,
) {
  var after = factor.typed(values).tokens
  if after[0][0].is_digit() { after = ["("] + after + [")"] }
  over: List<Text> = ["/", "{divisor}"]
  unclear: List<Text> = if each(true, false) {
    [name.text] + over + after
  } else {
    base.typed(values).tokens + [raised.text, "1"] + over
  }

  side = (before.typed(values).tokens + [each("+", "*")] + unclear).join(gap.text)
  expect refusal(each("{side} >= 0", "0 <= ({side})^2")) != "accepted"
}

test "notation that isn't read is refused" {
  side =
    each("|x|", "x!", "x²", "√x", "π", "x_1", "[x]", "1,000", "5%", "x^(1/2)", "x^y", "\\frac12")
  expect refusal("{side} >= 0") != "accepted" and refusal("0 <= {side}") != "accepted"
}

// Whatever looks ahead for a sign has to know each of its spellings.
test "a typeset sign is read and refused just where the plain one is" {
  pieces: List<Text> = ["", " ", "1", "e", "x", "ln", "/2", "^1", "(x)"]
  (plain, typeset) = each(("-", "−"), ("*", "·"), ("*", "×"), (">=", "≥"), ("<=", "≤"))
  end = if plain.ends_with("=") { "" } else { " >= 0" }
  for first in pieces {
    for second in pieces {
      for after in pieces {
        expect refusal("{first}{second}{typeset}{after}{end}").cut(':').1
          == refusal("{first}{second}{plain}{after}{end}").cut(':').1
      }
    }
  }
}

test "deep nesting is refused" {
  expect refusal("(".repeat(5000)).ends_with("the parentheses are nested too deeply")
}

test "damaged input is read or refused, and never panics" (position: u8, replacement: Text) {
  text = "1.5(a + b1)^2/3 - c >= -2ab"
  at = Int(position) % text.size
  expect refusal(text[..at] + replacement + text[at + 1..]).size > 0
}

// Conditions and their chains

test "conditions mean what was typed, a pair at a time and in order" (
  chains: List<[Sum; 3]>,
  signs: [Comparison; 2],
  values: Values,
) {
  sides = chains.map(chain => chain.map(side => side.typed(values)))
  spellings: [Str; 3] = each([">=", "<=", "="], ["≥", "≤", "="])
  texts = sides.map(chain => {
    (
      chain[0].tokens
        + [spellings[Int(signs[0])]]
        + chain[1].tokens.map(token => if token == "" { "*" } else { token })
        + [spellings[Int(signs[1])]]
        + chain[2].tokens
    ).join(" ")
  })

  used = Name.all.filter(name => {
    name == :bare or sides.any(chain => chain.any(side => side.tokens.has(name.text)))
  })

  inequality = parse("x >= 0", texts)
  point = Point.of(used.map(name => values.of(name)))
  expect inequality.names == used.map(name => copy name.text)
  expect inequality.given.size == 2 * chains.size
  for at, condition in inequality.given {
    expect condition.comparison == signs[at % 2]
    expect condition.left.evaluate(point).compare(sides[at / 2][at % 2].value) == 0
    expect condition.right.evaluate(point).compare(sides[at / 2][at % 2 + 1].value) == 0
  }
}

test "one text's last letter doesn't run into the next text" {
  expect parse("1 >= x", ["2 >= y", "3 = z"]).names == ["x", "y", "z"]
}

test refusal {
  "lm + mn + ln = 1", :condition => "accepted"
  "1 = 2", :condition            => "accepted"
  "", :condition                 => "1: expected a number, a variable or ("
  "a + b", :condition            => "6: expected an operator, =, >= or <="
  "a > b", :condition            => "3: a condition can't be strict, so write >= or <="
  "0 <= a < 1", :condition       => "8: a condition can't be strict, so write >= or <="
  "a = b =", :condition          => "8: expected a number, a variable or ("
  "a == b", :condition           => "4: expected a number, a variable or ("
  "a => b", :condition           => "4: expected a number, a variable or ("
  "a != b", :condition           => "3: expected an operator, =, >= or <="
  "a = 1, b = 2", :condition     => "6: expected an operator, =, >= or <="
  "1/a = b", :condition          => "3: a polynomial can't divide by a variable, so multiply it out first"
  "a/2b = 1", :condition         => "4: this may be part of the divisor. If it isn't, write * before it"
  "a = 1 then b = 2", :condition => "7: this may begin another condition, and every condition needs its own --given. For a product, write * before it"
  "a = 1\n-b = 2", :condition    => "6: a chain has to be on one line, and every condition needs its own --given"
  "a = 1 -b = 2", :condition     => "accepted"
}

test "two conditions are never read as one chain, however they're joined" (
  sides: [Sum; 4],
  signs: [Comparison; 2],
  values: Values,
  gap: Gap,
) {
  [a, b, c, d] = sides.map(side => side.typed(values).tokens.join(gap.text)) else return
  first = "{a}{signs[0].symbol}{b}"
  second = "{c}{signs[1].symbol}{d}"
  for joint in ["\n", "\r", " \r\n ", "and", " and ", " AND ", "or", " or ", " Or ", ", ", "; "] {
    expect refusal("{first}{joint}{second}", :among_letters) != "accepted"
    expect refusal("({first}){joint}({second})", :among_letters) != "accepted"
  }

  // Nothing tells a=1 -b=2 from a chain.
  if ["+", "-", "−"].any(sign => second.starts_with(sign)) { return }
  for joint in [" ", "\t", "   "] {
    expect refusal("{first}{joint}{second}", :among_letters) != "accepted"
  }
}

test "white space multiplies everywhere but between two signs" {
  (first, second) =
    each(("a", "b"), ("2", "a"), ("1/2", "a"), ("a^2", "b"), ("(a + 1)", "(b + 1)"), ("(a", "b)"))
  spaced = "{first}{each(" ", "\t", "  ")}{second}"
  sign = each("<=", "≥", "=")
  expect refusal("0 {sign} {spaced} {sign} 1", :condition).contains("needs its own --given")
  expect refusal("0 = 0 {sign} {spaced} {sign} 1", :condition).contains("needs its own --given")
  expect refusal("{spaced} {sign} {first}{second} {sign} {spaced}", :condition) == "accepted"
  expect refusal("\n{first}\n{second} = {first} * {second} =\n{spaced}\n", :condition) == "accepted"
}

test "deep nesting is refused in a condition too" {
  expect refusal("(".repeat(5000), :condition).ends_with("the parentheses are nested too deeply")
}
