// Why a sum of quotients reads back as the sum of their dividends, over their one divisor.
part of notation

// What the terms mean if each is divided, and then they're added up.
spec fn each_divided(mix: Expression, divisor: Expression, setting: Setting) -> Meaning {
  if mix is :sum(first, second) and not check.has_gap_shape(mix) {
    return each_divided(first, divisor, setting).plus(each_divided(second, divisor, setting))
  }

  all_divided(mix, divisor, setting)
}

spec fn all_divided(mix: Expression, divisor: Expression, setting: Setting) -> Meaning {
  reading.meaning_of(mix, setting).times(reading.meaning_of(divisor, setting).inverted())
}

spec fn are_quotients_in(
  context: Context,
  text: [u8],
  mix: Expression,
  divisor: Expression,
  names: [Text],
) -> Bool {
  Context { setting, rest } = context
  if setting.names != names or not ends_term(rest) or divisor.value_at(setting.point).top == 0 {
    return true
  }

  reading.read_sum(text + rest, setting)
    == reading.read_more_terms(each_divided(mix, divisor, setting), rest, setting)
}

spec fn reads_as_quotients(
  text: [u8],
  mix: Expression,
  divisor: Expression,
  names: [Text],
) -> Bool {
  text.size > 0
    and text[0] != '-'
    and every context: Context { are_quotients_in(context, text, mix, divisor, names) }
}

proof fn division_reads_back(
  before: [u8],
  term: Expression,
  inner: [u8],
  divisor: Expression,
  names: [Text],
) {
  require reads_as_product(before, term, names), reads_as_sum(inner, divisor, names)
  require term is not :sum(_, _) or check.has_gap_shape(term)
  claim reads_as_quotients(before + "/(" + inner + ")", term, divisor, names)

  group = ['('] + inner + [')']
  group_reads_back(inner, divisor, names)
  prove every context: Context {
    are_quotients_in(context, before + "/(" + inner + ")", term, divisor, names)
  } by {
    Context { setting, rest } = context
    prove is_product_in(Context { setting, rest: ['/'] + group + rest }, before, term, names)
    prove is_atom_in(context, group, divisor, names)
  }
}

proof fn quotients_read_back(
  before: [u8],
  first: Expression,
  after: [u8],
  second: Expression,
  divisor: Expression,
  names: [Text],
) {
  require reads_as_quotients(before, first, divisor, names),
    reads_as_quotients(after, second, divisor, names)
  require not check.has_gap_shape(:sum(first, second))
  claim reads_as_quotients(
    before + signed(after, :term_per_line),
    :sum(first, second),
    divisor,
    names,
  )

  later = signed(after, :term_per_line)
  prove every context: Context {
    are_quotients_in(context, before + later, :sum(first, second), divisor, names)
  } by {
    Context { setting, rest } = context
    (a, b) = (each_divided(first, divisor, setting), each_divided(second, divisor, setting))

    // The first quotients are followed by the second, and the second by whatever follows them both.
    prove are_quotients_in(Context { setting, rest: later + rest }, before, first, divisor, names)
    prove are_quotients_in(context, after, second, divisor, names)  // This adds b to a.
    prove each_divided(:sum(first, second), divisor, setting) == a.plus(b)
    later_terms_read_back(a, after + rest, :term_per_line, setting)
    terms_regroup(a, b, rest, setting)
  }
}

proof fn division_distributes(mix: Expression, divisor: Expression, setting: Setting) {
  require divisor.value_at(setting.point).top != 0
  claim reading.are_equal(
    each_divided(mix, divisor, setting).value,
    all_divided(mix, divisor, setting).value,
  )

  if mix is :sum(first, second) and not check.has_gap_shape(mix) {
    division_distributes(first, divisor, setting)
    division_distributes(second, divisor, setting)
    products_add_up(
      each_divided(first, divisor, setting),
      reading.meaning_of(first, setting),
      each_divided(second, divisor, setting),
      reading.meaning_of(second, setting),
      reading.meaning_of(divisor, setting).inverted(),
    )
  }
}

proof fn products_add_up(ac: Meaning, a: Meaning, bc: Meaning, b: Meaning, c: Meaning) {
  require a.value.bottom > 0, b.value.bottom > 0, c.value.bottom > 0
  require reading.are_equal(ac.value, a.times(c).value),
    reading.are_equal(bc.value, b.times(c).value)
  claim reading.are_equal(ac.plus(bc).value, a.plus(b).times(c).value)
}

proof fn quotients_are_formula(text: [u8], mix: Expression, divisor: Expression, names: [Text]) {
  require reads_as_quotients(text, mix, divisor, names)
  claim reading.spells_quotient(text, mix, divisor, names)

  prove every setting: Setting {
    if setting.names == names and divisor.value_at(setting.point).top != 0 {
      reading.read_formula(text, setting) == each_divided(mix, divisor, setting)
        and reading.are_equal(
          each_divided(mix, divisor, setting).value,
          all_divided(mix, divisor, setting).value,
        )
    }
  } by {
    prove are_quotients_in(Context { setting, rest: [] }, text, mix, divisor, names)
    division_distributes(mix, divisor, setting)
  }
}
