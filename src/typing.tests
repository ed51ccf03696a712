// A model of what a coach may type, in every spelling. Each piece has a text and a value, which
// are worked out from the usual rules of precedence and without the parser.
import ./fraction { Fraction }
import ./samples { SmallExponent, SmallFraction, SmallPositive }

// These are in the order that an answer lists them.
pub table Name | text: Str {
  capital      | "B"
  letter       | "a"
  bare         | "x"
  one_digit    | "x2"
  two_digits   | "x10"
}

pub table Gap | text: Str {
  closed      | ""
  space       | " "
  wide        | " \t\n"
}

table Sign | text: Str | factor: Int {
  plus     | "+"       | 1
  hyphen   | "-"       | -1
  minus    | "−"       | -1
}

table Times | text: Str {
  implied   | ""
  star      | "*"
  dot       | "·"
  cross     | "×"
}

pub table Raised | text: Str {
  caret          | "^"
  stars          | "**"
}

type Hundredths = Int where 0 <= it <= 99
pub type Atom = whole(u8) | decimal(u8, Hundredths) | variable(Name) | group(Sum)
pub data Power { base: Atom, exponent: (Raised, SmallExponent)? }
type Step = times(Times, Power) | over(SmallPositive) | over_square(SmallPositive)
data Term { sign: Sign?, first: Power, steps: List<Step> }
pub data Sum { first: Term, others: List<(Sign, Term)> }

// The tokens of a piece, and what it's worth.
pub data Typed { tokens: List<Text>, value: Fraction }

pub data Values { by_name: [SmallFraction; 5] }

pub fn Values.of(self, name: Name) -> Fraction { @by_name[Int(name)].fraction() }

pub fn Sum.typed(self, values: Values) -> Typed {
  var sum = @first.typed(values)
  for (sign, term) in @others {
    next = term.typed(values)
    sum.tokens += [sign.text] + next.tokens
    sum.value = sum.value.add(next.value.mul(Fraction(sign.factor)))
  }

  sum
}

fn Term.typed(self, values: Values) -> Typed {
  var term = @first.typed(values), follows_divisor = false
  for step in @steps {
    var next = step.typed(values)

    // A coach has to make it plain how far a slash reaches, which a/2b and a^1/2 don't.
    has_variable = term.tokens.any(token => Name.all.any(name => name.text == token))
    if follows_divisor and has_variable and next.tokens[0] == "" { next.tokens[0] = "*" }
    follows_divisor = step is not :times(_, _)
    if follows_divisor and term.tokens is [.., "^" | "**", "1"] {
      term.tokens = ["("] + term.tokens + [")"]
    }

    term.tokens += next.tokens
    term.value = term.value.mul(next.value)
  }

  sign = @sign else return term
  Typed { tokens: [sign.text] + term.tokens, value: term.value.mul(Fraction(sign.factor)) }
}

fn Step.typed(self, values: Values) -> Typed {
  match self {
    :times(times, power) => {
      next = power.typed(values)

      // Before a number, the sign can't be left out.
      sign = if times == :implied and next.tokens[0][0].is_digit() { "*" } else { times.text }
      Typed { ..next, tokens: [sign] + next.tokens }
    }
    :over(n) => Typed { tokens: ["/", "{n}"], value: Fraction(1, n) }
    :over_square(n) => Typed { tokens: ["/", "{n}", "^", "2"], value: Fraction(1, n * n) }
  }
}

pub fn Power.typed(self, values: Values) -> Typed {
  base = @base.typed(values)
  (raised, exponent) = @exponent else return base
  Typed { tokens: base.tokens + [raised.text, "{exponent}"], value: base.value.pow(exponent) }
}

pub fn Atom.typed(self, values: Values) -> Typed {
  match self {
    :whole(n) => Typed { tokens: ["{n}"], value: Fraction(n) }
    :decimal(n, hundredths) => Typed {
      tokens: ["{n}.{hundredths.zero_pad(2)}"],
      value: Fraction(Int(n) * 100 + hundredths, 100),
    }
    :variable(name) => Typed { tokens: [name.text], value: values.of(name) }
    :group(sum) => {
      inner = sum.typed(values)
      Typed { ..inner, tokens: ["("] + inner.tokens + [")"] }
    }
  }
}
