// Why what's written reads back. Each piece of a formula is shown to read as its expression
// whatever comes after it, so long as that can't bind to it more tightly.
part of notation

spec data Context { setting: Setting, rest: List<u8> }

spec fn ends_atom(rest: [u8]) -> Bool { rest.is_empty() or not rest[0].is_digit() }
spec fn ends_factor(rest: [u8]) -> Bool { ends_atom(rest) and not rest.starts_with("^") }

spec fn ends_term(rest: [u8]) -> Bool {
  ends_factor(rest) and not rest.starts_with("*") and not rest.starts_with("/")
}

spec fn is_atom_in(context: Context, text: [u8], expression: Expression, names: [Text]) -> Bool {
  Context { setting, rest } = context
  if setting.names != names or not ends_atom(rest) { return true }
  reading.read_atom(text + rest, setting)
    == Read { meaning: reading.meaning_of(expression, setting), rest }
}

spec fn is_product_in(context: Context, text: [u8], expression: Expression, names: [Text]) -> Bool {
  Context { setting, rest } = context
  if setting.names != names or not ends_factor(rest) { return true }
  reading.read_product(text + rest, setting)
    == reading.read_more_factors(reading.meaning_of(expression, setting), rest, setting)
}

spec fn is_sum_in(context: Context, text: [u8], expression: Expression, names: [Text]) -> Bool {
  Context { setting, rest } = context
  if setting.names != names or not ends_term(rest) { return true }
  reading.read_sum(text + rest, setting)
    == reading.read_more_terms(reading.meaning_of(expression, setting), rest, setting)
}

spec fn reads_as_atom(text: [u8], expression: Expression, names: [Text]) -> Bool {
  text.size > 0
    and text[0] != '-'
    and every context: Context { is_atom_in(context, text, expression, names) }
}

spec fn reads_as_product(text: [u8], expression: Expression, names: [Text]) -> Bool {
  text.size > 0
    and text[0] != '-'
    and every context: Context { is_product_in(context, text, expression, names) }
}

spec fn reads_as_sum(text: [u8], expression: Expression, names: [Text]) -> Bool {
  text.size > 0 and every context: Context { is_sum_in(context, text, expression, names) }
}

spec fn fraction_text(top: Int, bottom: Int) -> [u8] {
  if bottom == 1 { signed_decimal(top) } else { signed_decimal(top) + ['/'] + decimal(bottom) }
}

spec fn signed(terms: [u8], layout: Layout) -> [u8] {
  layout.gap.bytes
    + if terms.starts_with("-") { ['-', ' '] + terms[1..] } else { ['+', ' '] + terms }
}

spec fn as_later_factor(factors: [u8], may_shorten: Bool) -> [u8] {
  if factors.starts_with("1/") and may_shorten { factors[1..] } else { ['*'] + factors }
}

proof fn atom_is_product(text: [u8], expression: Expression, names: [Text]) {
  about reads_as_atom(text, expression, names)

  require reads_as_atom(text, expression, names)

  claim reads_as_product(text, expression, names)
}

proof fn product_is_sum(text: [u8], expression: Expression, names: [Text]) {
  about reads_as_product(text, expression, names)

  require reads_as_product(text, expression, names)

  claim reads_as_sum(text, expression, names)
}

proof fn sum_is_formula(text: [u8], expression: Expression, names: [Text]) {
  require reads_as_sum(text, expression, names)
  claim reading.spells(text, expression, names)

  prove every setting: Setting {
    if setting.names == names {
      reading.read_sum(text, setting)
        == Read { meaning: reading.meaning_of(expression, setting), rest: [] }
    }
  } by {
    prove is_sum_in(Context { setting, rest: [] }, text, expression, names)
  }
}

proof fn digits_are_counted(digits: [u8], rest: [u8]) {
  require every byte in digits { byte.is_digit() }, ends_atom(rest)
  claim reading.digit_count(digits + rest) == digits.size

  if digits.size > 0 { digits_are_counted(digits[1..], rest) }
}

proof fn digits_read_back(value: Int, rest: [u8]) {
  require value >= 0, ends_atom(rest)
  claim reading.read_whole(decimal(value) + rest) == Whole { value, rest }

  digits_are_counted(decimal(value), rest)
}

proof fn quotient_reads_back(top: Int, bottom: Int, rest: [u8], setting: Setting) {
  require top >= 0, bottom > 0, ends_factor(rest)
  claim reading.read_product(fraction_text(top, bottom) + rest, setting)
    == reading.read_more_factors(reading.number(top, bottom), rest, setting)

  if bottom > 1 {
    after = ['/'] + decimal(bottom) + rest
    digits_read_back(top, after)
    digits_read_back(bottom, rest)
    prove reading.read_power(decimal(top) + after, setting)
      == Read { meaning: reading.number(top, 1), rest: after }
  }
}

proof fn fraction_reads_back(number: Fraction, names: [Text]) {
  require number.numerator.value() >= 0
  claim reads_as_product(
    fraction_text(number.numerator.value(), number.denominator.value()),
    :number(number),
    names,
  )

  (top, bottom) = (number.numerator.value(), number.denominator.value())
  prove every context: Context {
    is_product_in(context, fraction_text(top, bottom), :number(number), names)
  } by {
    if ends_factor(context.rest) {
      quotient_reads_back(top, bottom, context.rest, context.setting)
    }
  }
}

proof fn number_reads_back(number: Fraction, names: [Text]) {
  claim reads_as_sum(
    fraction_text(number.numerator.value(), number.denominator.value()),
    :number(number),
    names,
  )

  (top, bottom) = (number.numerator.value(), number.denominator.value())
  if top < 0 {
    prove every context: Context {
      is_sum_in(context, fraction_text(top, bottom), :number(number), names)
    } by {
      if ends_term(context.rest) {
        quotient_reads_back(-top, bottom, context.rest, context.setting)
      }
    }
  }
}

proof fn name_reads_back(variable: Size, names: Names) {
  require variable < names.size
  claim reads_as_atom(names[variable], :variable(variable), names)

  name = names[variable].bytes
  prove every context: Context { is_atom_in(context, name, :variable(variable), names) } by {
    if ends_atom(context.rest) { digits_are_counted(name[1..], context.rest) }
  }
}

proof fn group_reads_back(text: [u8], inner: Expression, names: [Text]) {
  require reads_as_sum(text, inner, names)
  claim reads_as_atom(['('] + text + [')'], inner, names)

  prove every context: Context { is_atom_in(context, ['('] + text + [')'], inner, names) } by {
    prove is_sum_in(Context { ..context, rest: [')'] + context.rest }, text, inner, names)
  }
}

proof fn power_reads_back(text: [u8], base: Expression, exponent: Exponent, names: [Text]) {
  require reads_as_atom(text, base, names)
  claim reads_as_product(text + ['^'] + decimal(exponent), :power(base, exponent), names)

  prove every context: Context {
    is_product_in(context, text + ['^'] + decimal(exponent), :power(base, exponent), names)
  } by {
    prove is_atom_in(
      Context { ..context, rest: ['^'] + decimal(exponent) + context.rest },
      text,
      base,
      names,
    )
    if ends_atom(context.rest) { digits_read_back(exponent, context.rest) }
  }
}

// What's read, once it's multiplied by something that came before it.
spec fn times_read(earlier: Meaning, read: Read?) -> Read? {
  later = try read
  Read { meaning: earlier.times(later.meaning), rest: later.rest }
}

spec fn plus_read(earlier: Meaning, read: Read?) -> Read? {
  later = try read
  Read { meaning: earlier.plus(later.meaning), rest: later.rest }
}

proof fn addition_regroups(a: Meaning, b: Meaning, c: Meaning) {
  claim a.plus(b).plus(c) == a.plus(b.plus(c))
}

// The reader goes from left to right, while an expression may be grouped in any way.
proof fn factors_regroup(a: Meaning, b: Meaning, text: [u8], setting: Setting) {
  decreases text.size
  claim reading.read_more_factors(a.times(b), text, setting)
    == times_read(a, reading.read_more_factors(b, text, setting))

  if text.starts_with("*") and reading.read_power(text[1..], setting) is some(next) {
    factors_regroup(a, b.times(next.meaning), next.rest, setting)
  } else if text.starts_with("/(") and reading.read_power(text[1..], setting) is some(next) {
    factors_regroup(a, b.times(next.meaning.inverted()), next.rest, setting)
  } else if text.starts_with("/") and reading.read_whole(text[1..]) is some(divisor) {
    factors_regroup(a, b.times(reading.number(1, divisor.value)), divisor.rest, setting)
  }
}

proof fn terms_regroup(a: Meaning, b: Meaning, text: [u8], setting: Setting) {
  decreases text.size
  claim reading.read_more_terms(a.plus(b), text, setting)
    == plus_read(a, reading.read_more_terms(b, text, setting))

  after_gap = text.strip_prefix(" ") else text.strip_prefix("\n  ") else []
  if after_gap.size >= 2 and reading.read_product(after_gap[2..], setting) is some(next) {
    term = if after_gap[0] == '-' { next.meaning.negated() } else { next.meaning }
    addition_regroups(a, b, term)
    terms_regroup(a, b.plus(term), next.rest, setting)
  }
}

proof fn later_factors_read_back(so_far: Meaning, text: [u8], may_shorten: Bool, setting: Setting) {
  claim reading.read_more_factors(so_far, as_later_factor(text, may_shorten), setting)
    == times_read(so_far, reading.read_product(text, setting))

  if text.starts_with("1/") and may_shorten {
    prove reading.read_power(text, setting)
      == Read { meaning: reading.number(1, 1), rest: text[1..] }
    factors_regroup(so_far, reading.number(1, 1), text[1..], setting)
  } else if reading.read_power(text, setting) is some(first) {
    // Otherwise a * comes first, and the factors after it regroup in the same way.
    factors_regroup(so_far, first.meaning, first.rest, setting)
  }
}

proof fn later_terms_read_back(so_far: Meaning, text: [u8], layout: Layout, setting: Setting) {
  claim reading.read_more_terms(so_far, signed(text, layout), setting)
    == plus_read(so_far, reading.read_sum(text, setting))

  if text.starts_with("-") {
    if reading.read_product(text[1..], setting) is some(first) {
      terms_regroup(so_far, first.meaning.negated(), first.rest, setting)
    }
  } else if reading.read_product(text, setting) is some(first) {
    terms_regroup(so_far, first.meaning, first.rest, setting)
  }
}

proof fn product_reads_back(
  before: [u8],
  first: Expression,
  after: [u8],
  second: Expression,
  names: [Text],
  may_shorten: Bool,
) {
  require reads_as_product(before, first, names), reads_as_product(after, second, names)
  claim reads_as_product(
    before + as_later_factor(after, may_shorten),
    :product(first, second),
    names,
  )

  prove every context: Context {
    is_product_in(
      context,
      before + as_later_factor(after, may_shorten),
      :product(first, second),
      names,
    )
  } by {
    Context { setting, rest } = context
    (a, b) = (reading.meaning_of(first, setting), reading.meaning_of(second, setting))
    prove is_product_in(
      Context { setting, rest: as_later_factor(after, may_shorten) + rest },
      before,
      first,
      names,
    )
    prove is_product_in(context, after, second, names)
    prove reading.meaning_of(:product(first, second), setting) == a.times(b)
    later_factors_read_back(a, after + rest, may_shorten, setting)
    factors_regroup(a, b, rest, setting)
  }
}

proof fn sum_reads_back(
  before: [u8],
  first: Expression,
  after: [u8],
  second: Expression,
  names: [Text],
  layout: Layout,
) {
  require reads_as_sum(before, first, names), reads_as_sum(after, second, names)
  claim reads_as_sum(before + signed(after, layout), :sum(first, second), names)

  prove every context: Context {
    is_sum_in(context, before + signed(after, layout), :sum(first, second), names)
  } by {
    Context { setting, rest } = context
    (a, b) = (reading.meaning_of(first, setting), reading.meaning_of(second, setting))

    // The first sum is followed by the second, and the second by whatever follows them both.
    prove is_sum_in(Context { setting, rest: signed(after, layout) + rest }, before, first, names)
    prove is_sum_in(context, after, second, names)  // Reading it adds b to what came before.
    prove reading.meaning_of(:sum(first, second), setting) == a.plus(b)
    later_terms_read_back(a, after + rest, layout, setting)
    terms_regroup(a, b, rest, setting)
  }
}

proof fn product_is_term(text: [u8], expression: Expression, inequality: Inequality) {
  require reads_as_product(text, expression, inequality.names)
  claim every point: Point {
    reading.read_term(text, statement.setting_at(point, inequality))
      == reading.meaning_of(expression, statement.setting_at(point, inequality))
  } by {
    setting = statement.setting_at(point, inequality)
    prove is_product_in(Context { setting, rest: [] }, text, expression, inequality.names)
  }
}

proof fn gap_makes_multiple(before: [u8], factor: Expression, gap: [u8], inequality: Inequality) {
  require reads_as_product(before, factor, inequality.names),
    statement.is_gap(gap, inequality, true)
  claim statement.is_multiple(before + "*" + gap, inequality)

  product_is_term(before, factor, inequality)
}
