// Writes expressions with every * and ^ in place, so that the parser or a computer algebra system
// can read them back.
import ./check
import ./divisor { Divisor }
import ./expression { Exponent, Expression, Names, Point }
import ./fraction { Fraction }
import ./inequality { Inequality }
import ./reading { Meaning, Read, Setting, Whole }
import ./statement

part proofs/notation, proofs/quotients

// What comes before each + or - of the outermost sum.
table Layout    | gap: Str {
  one_line      | " "
  term_per_line | "\n  "
}

pub fn write(expression: Expression, names: Names) -> Text {
  claim reading.spells(result, expression, names) by { sum_is_formula(result, expression, names) }
  claim reads_as_sum(result, expression, names)

  match expression {
    :sum(first, second) => {
      (before, after) = (write(first, names), write(second, names))
      proof sum_reads_back(before, first, after, second, names, :one_line)
      added(before, after, :one_line)
    }
    :negated(inner) => "-{write_product(inner, names)}"
    else => write_product(expression, names)
  }
}

// Writes a term on each line. A gap is one term or factor, so it keeps its parentheses even alone.
pub fn write_proof(mix: Expression, inequality: Inequality) -> Text {
  claim reading.spells(result, mix, inequality.names) by {
    sum_is_formula(result, mix, inequality.names)
  }

  claim reads_as_sum(result, mix, inequality.names) and result[0] != '-'
  claim if check.is_sum_of_terms(mix, inequality) {
    statement.is_sum_of_terms(result, inequality, none)
  }

  if mix is :sum(first, second) and not check.looks_like_gap(mix) {
    (before, after) = (write_proof(first, inequality), write_proof(second, inequality))
    proof sum_reads_back(before, first, after, second, inequality.names, :term_per_line)
    return added(before, after, :term_per_line)
  }

  write_term(mix, inequality)
}

// Writes a term on each line, and ends each with the divisor.
pub fn write_quotients(mix: Expression, divisor: Divisor, inequality: Inequality) -> Text {
  claim reading.spells_quotient(result, mix, divisor.sum, inequality.names) by {
    quotients_are_formula(result, mix, divisor.sum, inequality.names)
  }

  claim reads_as_quotients(result, mix, divisor.sum, inequality.names)
  claim if check.is_sum_of_terms(mix, inequality) {
    statement.is_sum_of_terms(result, inequality, divisor)
  }

  if mix is :sum(first, second) and not check.looks_like_gap(mix) {
    before = write_quotients(first, divisor, inequality)
    after = write_quotients(second, divisor, inequality)
    proof quotients_read_back(before, first, after, second, divisor.sum, inequality.names)
    return added(before, after, :term_per_line)
  }

  (term, sum) = (write_term(mix, inequality), write(divisor.sum, inequality.names))
  proof division_reads_back(term, mix, sum, divisor.sum, inequality.names)
  "{term}/({sum})"
}

fn write_term(term: Expression, inequality: Inequality) -> Text {
  claim reads_as_product(result, term, inequality.names)
  claim if check.is_positive_term(term, inequality) {
    statement.is_positive_term(result, inequality)
  }

  claim if check.is_gap(term, inequality.given, true) { statement.is_gap(result, inequality, true) }
  claim if term is :product(_, gap) and check.is_gap(gap, inequality.given, true) {
    statement.is_multiple(result, inequality)
  }

  match term {
    :product(first, second) => {
      (before, after) = (write_term(first, inequality), write_term(second, inequality))
      proof product_reads_back(before, first, after, second, inequality.names, false)

      // Whatever multiplies an equation's gap is written as a single term.
      proof if check.is_gap(second, inequality.given, true) {
        gap_makes_multiple(before, first, after, inequality)
      }

      "{before}*{after}"
    }
    :sum(_, _) if check.looks_like_gap(term) => {
      text = write(term, inequality.names)
      proof group_reads_back(text, term, inequality.names)
      "({text})"
    }
    else => {
      text = write_product(term, inequality.names)
      proof product_is_term(text, term, inequality)
      text
    }
  }
}

// This and `write_atom` pass on what isn't of their level, and that comes back in parentheses.
fn write_product(expression: Expression, names: Names) -> Text {
  claim reads_as_product(result, expression, names)

  match expression {
    :product(first, second) => {
      (before, after) = (write_product(first, names), write_product(second, names))
      proof product_reads_back(before, first, after, second, names, not before.ends_with("^1"))
      multiplied(before, after)
    }
    :power(base, exponent) => {
      text = write_atom(base, names)
      proof power_reads_back(text, base, exponent, names)
      "{text}^{exponent}"
    }
    :number(number) if not number.is_negative() => {
      proof fraction_reads_back(number, names)
      write_number(number)
    }
    else => write_atom(expression, names)
  }
}

fn write_atom(expression: Expression, names: Names) -> Text {
  claim reads_as_atom(result, expression, names)

  match expression {
    :variable(variable) => {
      name = names[variable]
      proof name_reads_back(variable, names)
      name
    }
    :number(number) if number.is_whole() and not number.is_negative() => write_number(number)
    else => {
      text = if expression is :number(number) {
        write_number(number)
      } else {
        write(expression, names)
      }

      proof if expression is :number(number) { number_reads_back(number, names) }
      proof group_reads_back(text, expression, names)
      "({text})"
    }
  }
}

// This doesn't cancel anything, so reduce the number first.
pub fn write_number(number: Fraction) -> Text {
  claim result == fraction_text(number.numerator.value(), number.denominator.value())
  claim reading.spells(result, :number(number), []) by {
    number_reads_back(number, [])
    sum_is_formula(result, :number(number), [])
  }

  numerator = number.numerator.decimal()
  if number.is_whole() { numerator } else { "{numerator}/{number.denominator.decimal()}" }
}

// Writes a - b rather than a + -b.
fn added(first: Str, second: Str, layout: Layout) -> Text {
  claim result == first + signed(second, layout)

  if second.starts_with("-") { return "{first}{layout.gap}- {second[1..]}" }
  "{first}{layout.gap}+ {second}"
}

// Writes a/2 rather than a*1/2, but never a^1/2, which looks like a root.
fn multiplied(first: Str, second: Str) -> Text {
  claim result == first + as_later_factor(second, not first.ends_with("^1"))

  if second.starts_with("1/") and not first.ends_with("^1") { return "{first}{second[1..]}" }
  "{first}*{second}"
}
