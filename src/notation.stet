// Writes expressions with every * and ^ in place, so that the parser or a computer algebra system
// can read them back.
import ./expression { Exponent, Expression, Names }
import ./fraction { Fraction }
import ./reading { Meaning, Read, Setting, Whole }

part proofs/notation

// What comes before each + or - of the outermost sum.
pub table Layout | gap: Str {
  one_line       | " "
  term_per_line  | "\n  "
}

pub fn write(expression: Expression, names: Names, layout: Layout = :one_line) -> Text {
  claim reading.spells(result, expression, names) by { sum_is_formula(result, expression, names) }
  claim reads_as_sum(result, expression, names)

  match expression {
    :sum(first, second) => {
      (before, after) = (write(first, names, layout), write(second, names, layout))
      proof sum_reads_back(before, first, after, second, names, layout)
      added(before, after, layout)
    }
    :negated(inner) => "-{write_product(inner, names)}"
    else => write_product(expression, names)
  }
}

// This and `write_atom` pass on what isn't of their level, and that comes back in parentheses.
fn write_product(expression: Expression, names: Names) -> Text {
  claim reads_as_product(result, expression, names)

  match expression {
    :product(first, second) => {
      (before, after) = (write_product(first, names), write_product(second, names))
      proof product_reads_back(before, first, after, second, names)
      multiplied(before, after)
    }
    :power(base, exponent) => {
      text = write_atom(base, names)
      proof power_reads_back(text, base, exponent, names)
      "{text}^{exponent}"
    }
    :number(number) if not number.is_negative() => {
      proof fraction_reads_back(number, names)
      write_number(number)
    }
    else => write_atom(expression, names)
  }
}

fn write_atom(expression: Expression, names: Names) -> Text {
  claim reads_as_atom(result, expression, names)

  match expression {
    :variable(variable) => {
      name = names[variable]
      proof name_reads_back(variable, names)
      name
    }
    :number(number) if number.is_whole() and not number.is_negative() => write_number(number)
    else => {
      text = if expression is :number(number) {
        write_number(number)
      } else {
        write(expression, names)
      }

      proof if expression is :number(number) { number_reads_back(number, names) }
      proof group_reads_back(text, expression, names)
      "({text})"
    }
  }
}

// This doesn't cancel anything, so reduce the number first.
pub fn write_number(number: Fraction) -> Text {
  claim result == fraction_text(number.numerator.value(), number.denominator.value())
  claim reading.spells(result, :number(number), []) by {
    number_reads_back(number, [])
    sum_is_formula(result, :number(number), [])
  }

  numerator = number.numerator.decimal()
  if number.is_whole() { numerator } else { "{numerator}/{number.denominator.decimal()}" }
}

// Writes a - b rather than a + -b.
fn added(first: Str, second: Str, layout: Layout) -> Text {
  claim result == first + signed(second, layout)

  if second.starts_with("-") { return "{first}{layout.gap}- {second[1..]}" }
  "{first}{layout.gap}+ {second}"
}

// Writes a/2 rather than a*1/2, but never a^1/2, which looks like a root.
fn multiplied(first: Str, second: Str) -> Text {
  claim result == first + as_later_factor(second, first)

  if second.starts_with("1/") and not first.ends_with("^1") { return "{first}{second[1..]}" }
  "{first}*{second}"
}
