// What a printed formula means to someone who reads it by the usual rules of precedence. Only
// claims use this. It shares nothing with the code that writes formulas, or with the parser.
import big
import ./check
import ./expression { Expression, Point, Ratio }

// What the reader knows of the variables.
pub spec data Setting { names: List<Text>, nonnegative: List<Size>, point: Point }

// A formula is a positive mix if it has no minus sign and no real variable outside of a square.
pub spec data Meaning { value: Ratio, is_positive_mix: Bool }

// The meaning of the start of a text, and the bytes after that.
pub spec data Read { meaning: Meaning, rest: List<u8> }

pub spec fn meaning_of(expression: Expression, setting: Setting) -> Meaning {
  Meaning {
    value: expression.value_at(setting.point),
    is_positive_mix: check.is_positive_mix(expression, setting.nonnegative),
  }
}

// The whole text is a formula with the expression's value, whatever the variables are.
pub spec fn spells(text: [u8], expression: Expression, names: [Text]) -> Bool {
  every setting: Setting {
    if setting.names == names {
      read_formula(text, setting) == meaning_of(expression, setting)
    }
  }
}

// The whole text is a formula for the dividend over the divisor, wherever that isn't 0.
pub spec fn spells_quotient(
  text: [u8],
  dividend: Expression,
  divisor: Expression,
  names: [Text],
) -> Bool {
  every setting: Setting {
    if setting.names == names and divisor.value_at(setting.point).top != 0 {
      read_formula(text, setting) is some(quotient)
        and are_equal(
          quotient.value,
          meaning_of(dividend, setting).times(meaning_of(divisor, setting).inverted()).value,
        )
    }
  }
}

pub spec fn are_equal(a: Ratio, b: Ratio) -> Bool {
  a.bottom > 0 and b.bottom > 0 and a.top * b.bottom == b.top * a.bottom
}

// Returns none unless the whole text is a formula.
pub spec fn read_formula(text: [u8], setting: Setting) -> Meaning? {
  read = try read_sum(text, setting)
  if read.rest.is_empty() { read.meaning } else { none }
}

// Returns none unless the whole text is one term of a sum.
pub spec fn read_term(text: [u8], setting: Setting) -> Meaning? {
  read = try read_product(text, setting)
  if read.rest.is_empty() { read.meaning } else { none }
}

pub spec fn read_sum(text: [u8], setting: Setting) -> Read? {
  decreases (text.size, 4)
  claim if result is some(read) { read.rest.size <= text.size }

  if text.starts_with("-") {
    first = try read_product(text[1..], setting)
    return read_more_terms(first.meaning.negated(), first.rest, setting)
  }

  first = try read_product(text, setting)
  read_more_terms(first.meaning, first.rest, setting)
}

// A sign follows a space, or begins an indented line.
pub spec fn read_more_terms(so_far: Meaning, text: [u8], setting: Setting) -> Read? {
  decreases (text.size, 0)
  claim if result is some(read) { read.rest.size <= text.size }

  signed = text.strip_prefix(" ") else text.strip_prefix("\n  ") else []
  if signed.starts_with("+ ") {
    next = try read_product(signed[2..], setting)
    return read_more_terms(so_far.plus(next.meaning), next.rest, setting)
  }

  if signed.starts_with("- ") {
    next = try read_product(signed[2..], setting)
    return read_more_terms(so_far.plus(next.meaning.negated()), next.rest, setting)
  }

  Read { meaning: so_far, rest: text }
}

pub spec fn read_product(text: [u8], setting: Setting) -> Read? {
  decreases (text.size, 3)
  claim if result is some(read) { read.rest.size <= text.size }

  first = try read_power(text, setting)
  read_more_factors(first.meaning, first.rest, setting)
}

pub spec fn read_more_factors(so_far: Meaning, text: [u8], setting: Setting) -> Read? {
  decreases (text.size, 0)
  claim if result is some(read) { read.rest.size <= text.size }

  if text.starts_with("*") {
    next = try read_power(text[1..], setting)
    return read_more_factors(so_far.times(next.meaning), next.rest, setting)
  }

  if text.starts_with("/(") {
    next = try read_power(text[1..], setting)
    if next.meaning.value.top == 0 { return none }
    return read_more_factors(so_far.times(next.meaning.inverted()), next.rest, setting)
  }

  if text.starts_with("/") {
    divisor = try read_whole(text[1..])
    if divisor.value == 0 { return none }
    return read_more_factors(so_far.times(number(1, divisor.value)), divisor.rest, setting)
  }

  Read { meaning: so_far, rest: text }
}

pub spec fn read_power(text: [u8], setting: Setting) -> Read? {
  decreases (text.size, 2)
  claim if result is some(read) { read.rest.size <= text.size }

  base = try read_atom(text, setting)
  if not base.rest.starts_with("^") { return base }
  exponent = try read_whole(base.rest[1..])
  Read { meaning: base.meaning.raised(exponent.value), rest: exponent.rest }
}

pub spec fn read_atom(text: [u8], setting: Setting) -> Read? {
  decreases (text.size, 1)
  claim if result is some(read) { read.rest.size <= text.size }

  if text.is_empty() { return none }
  if text[0] == '(' {
    inner = try read_sum(text[1..], setting)
    return Read { meaning: inner.meaning, rest: try inner.rest.strip_prefix(")") }
  }

  if text[0].is_letter() {
    end = 1 + digit_count(text[1..])
    variable = try setting.names.find_where(name => name.bytes == text[..end])
    return Read { meaning: setting.variable(variable), rest: text[end..] }
  }

  whole = try read_whole(text)
  Read { meaning: number(whole.value, 1), rest: whole.rest }
}

pub spec data Whole { value: Int, rest: List<u8> }

pub spec fn read_whole(text: [u8]) -> Whole? {
  end = digit_count(text)
  if end == 0 {
    none
  } else {
    Whole { value: value_of_digits(text[..end], 10), rest: text[end..] }
  }
}

// How many digits the text begins with.
pub spec fn digit_count(text: [u8]) -> Int {
  claim 0 <= result <= text.size

  if text.size > 0 and text[0].is_digit() { 1 + digit_count(text[1..]) } else { 0 }
}

pub spec fn number(top: Int, bottom: Int) -> Meaning {
  Meaning { value: Ratio { top, bottom }, is_positive_mix: top >= 0 }
}

pub spec fn Setting.variable(self, variable: Int) -> Meaning {
  Meaning {
    value: Ratio { top: @point.numerator_of(variable), bottom: @point.denominator.value() },
    is_positive_mix: any each in @nonnegative { each == variable },
  }
}

pub spec fn Meaning.negated(self) -> Meaning {
  Meaning { value: Ratio { top: -@value.top, bottom: @value.bottom }, is_positive_mix: false }
}

pub spec fn Meaning.plus(self, other: Meaning) -> Meaning {
  (a, b) = (@value, other.value)
  Meaning {
    value: Ratio { top: a.top * b.bottom + b.top * a.bottom, bottom: a.bottom * b.bottom },
    is_positive_mix: @is_positive_mix and other.is_positive_mix,
  }
}

pub spec fn Meaning.times(self, other: Meaning) -> Meaning {
  (a, b) = (@value, other.value)
  Meaning {
    value: Ratio { top: a.top * b.top, bottom: a.bottom * b.bottom },
    is_positive_mix: @is_positive_mix and other.is_positive_mix,
  }
}

pub spec fn Meaning.inverted(self) -> Meaning {
  sign = if @value.top < 0 { -1 } else { 1 }
  Meaning { ..self, value: Ratio { top: sign * @value.bottom, bottom: sign * @value.top } }
}

pub spec fn Meaning.raised(self, exponent: Int) -> Meaning {
  Meaning {
    value: Ratio {
      top: big.power(@value.top, exponent),
      bottom: big.power(@value.bottom, exponent),
    },
    is_positive_mix: exponent == 2,
  }
}
