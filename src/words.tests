// Words are tested through the parser, since what matters is whether a question is refused.
import ./parser { Unreadable, parse }
import ./refusals { refusal }
import ./typing { Gap, Sum, Values }

// Words on the list

test "a function is refused, whatever its case and whatever follows it" {
  name = each("sqrt", "Sqrt", "SQRT", "abs", "max", "sin", "Log", "ln", "cyc")
  argument = each("(x)", " (x)", " x", "x", "2 ab", " 2", "^2 x", "*x", "[x]")
  before = each("", "2", "bc", "a^2 + ", "x1", "3/")
  expect refusal("{before}{name}{argument} >= 0")
    == "{before.size + 1}: {name} isn't a polynomial. For a product, write * between its letters"
}

test "a function is refused with no argument too" {
  expect refusal(each("a^2b + cyc >= 0", "0 <= a + sym", "1 + x + sqrt -x >= 0"))
    .contains("isn't a polynomial")
}

test "a product that's spelled like a function can still be asked" {
  expect refusal(each("s*q*r*t >= 0", "a b s >= 0", "lm + ln + mn >= ln", "(ln)^2 - ln ≥ ln - 1"))
    == "accepted"
}

test "a constant, a Greek letter or a condition in words is refused" {
  expect refusal("x^2 + Pi >= 0").starts_with("7: Pi isn't a variable, which is one letter")
  expect refusal("alpha^2 >= 0").starts_with("1: alpha isn't a variable, which is one letter")
  expect refusal("x^3 >= 0 for positive x").starts_with("10: for can't begin a condition")
}

const greek_alphabet = """
  α alpha, β beta, γ gamma, δ delta, ε epsilon, ζ zeta, η eta, θ theta, ι iota, κ kappa, λ lambda,
  μ mu, ν nu, ξ xi, ο omicron, π pi, ρ rho, σ sigma, τ tau, υ upsilon, φ phi, χ chi, ψ psi, ω omega
  """

test "every Greek letter is refused by its name, whatever its case and wherever it stands" {
  letters = greek_alphabet.split(',').map(entry => entry.trim().cut(' '))
  expect letters.map(letter => copy letter.0).join("") == "αβγδεζηθικλμνξοπρστυφχψω"
  before = each("", "2", "y", "x1", "a^2 + ", "(b)*")
  after = each("", "^2", "y", "2", " x", "(x)")
  for (_, lower) in letters {
    name = lower else panic("each letter has a name")
    for typed in [copy name, name.upper_ascii(), name[..1].upper_ascii() + name[1..]] {
      objection = "{typed} isn't a variable"
      expect refusal("{before}{typed}{after} >= 0").starts_with("{before.size + 1}: {objection}")
      expect refusal("0 = {before}{typed}{after}", :among_letters)
        .starts_with("{before.size + 5}: {objection}")
    }

    expect refusal("0 = {name.chars.map(c => "{c}").join("*")}", :among_letters) == "accepted"
  }
}

test "and and or are refused in any case, wherever they stand" {
  word = each("and", "AND", "or", "Or")
  (before, after) = each(("a = 1 ", " b = 2"), ("a = b/2 ", " b = 2"), ("a = b", "c"), ("", " = 1"))
  objection = "{word} can't join conditions, so every condition needs its own --given"
  expect refusal("{before}{word}{after}", :condition).starts_with("{before.size + 1}: {objection}")
  expect refusal("a >= b {word} c >= d").starts_with("8: {objection}")
  expect refusal("a*n*d >= o*r + a n d") == "accepted"
}

// Other words

const wording = """
  Prove Show that the inequality holds and find all any every real positive nonnegative numbers
  such are Let suppose then thus also not less than greater least most squared cubed times over plus
  minus half twice nonneg time help erf sqr det ctg arg frac cdot geq leq tau rho chi infinity
  """

test "a word is never read as a product, listed or not, wherever it stands" (
  side: Sum,
  values: Values,
  position: u16,
  gap: Gap,
) {
  tokens = side.typed(values).tokens + [">=", "a"]
  at = Int(position) % (tokens.size + 1)
  (before, after) = (tokens[..at].join(gap.text), tokens[at..].join(gap.text))
  for word in wording.words() { expect refusal("{before} {word} {after}") != "accepted" }
}

test "the products that a contest has are read with no *" {
  question = each(
    "abc >= 0",
    "xyzw + pqr >= ABC",
    "abc + bcd + cda + dab >= 0",
    "a^2 + b^2 >= kab",
    "(ax + by)^2 >= 4axby",
    "x1x2x3 >= 0",
    "t^2 + h^2 + a^2 >= that",
  )

  expect refusal(question) == "accepted"
}

test "whether letters look like a word is judged over the whole question" {
  expect parse("abx >= aby", ["x >= y", "ab = 1"]).names == ["a", "b", "x", "y"]
  expect parse("a + x >= y", ["axy = 1"]).names == ["a", "x", "y"]
  expect parse("a >= 0", ["axy = 1", "x = y"]).names == ["a", "x", "y"]
  expect parse("a >= 0", ["axy = 1"]) fails Unreadable { given: some(0), .. }
  expect parse("axy >= 0", ["a = 1"]) fails Unreadable { given: none, .. }
}

// Scientific notation

test "scientific notation is refused, and a variable named e isn't" {
  expect refusal("x^2 >= -{each("1e-3", "1e−3", "1e3", "1E+3", "2e10x")}")
    == "10: for a power of ten, write 10^3 or 1/10^3. For a product, write * before the e"
  expect refusal(each("2e - 3 >= 2e", "2e-f >= 2*e-3", "e1^2 >= 3 e2")) == "accepted"
}
