// Writes expressions with every * and ^ in place, so that the parser or a computer algebra system
// can read them back.
import ./expression { Expression }
import ./fraction { Fraction }

// What comes before each + or - of the outermost sum.
pub table Layout | gap: Str {
  one_line       | " "
  term_per_line  | "\n  "
}

pub fn write(expression: Expression, names: [Text], layout: Layout = :one_line) -> Text {
  match expression {
    :number(number) if number.is_negative() => "({write_number(number)})"
    :number(number) => write_number(number)
    :variable(variable) => names[variable]
    :negated(inner) => "-{write_product(inner, names)}"
    :sum(first, second) => added(write(first, names, layout), write(second, names, layout), layout)
    :product(first, second) => multiplied(write_product(first, names), write_product(second, names))
    :power(base, exponent) => "{write_base(base, names)}^{exponent}"
  }
}

// This doesn't cancel anything, so reduce the number first.
pub fn write_number(number: Fraction) -> Text {
  numerator = number.numerator.decimal()
  if number.is_whole() { numerator } else { "{numerator}/{number.denominator.decimal()}" }
}

fn write_product(expression: Expression, names: [Text]) -> Text {
  text = write(expression, names)
  if expression is :sum(_, _) | :negated(_) { "({text})" } else { text }
}

fn write_base(expression: Expression, names: [Text]) -> Text {
  text = write(expression, names)
  if is_atom(expression) { text } else { "({text})" }
}

// A negative number is written with its own parentheses.
fn is_atom(expression: Expression) -> Bool {
  if expression is :number(number) { return number.is_whole() or number.is_negative() }
  expression is :variable(_)
}

// Writes a - b rather than a + -b.
fn added(first: Str, second: Str, layout: Layout) -> Text {
  if second.starts_with("-") { return "{first}{layout.gap}- {second[1..]}" }
  "{first}{layout.gap}+ {second}"
}

// Writes a/2 rather than a*1/2.
fn multiplied(first: Str, second: Str) -> Text {
  if second.starts_with("1/") { "{first}{second[1..]}" } else { "{first}*{second}" }
}
