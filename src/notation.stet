// Writes expressions with every * and ^ in place, so that the parser or a computer algebra system
// can read them back.
import ./expression { Expression }
import ./fraction

pub fn write(expression: Expression, names: [Text]) -> Text {
  write_terms(expression, names).join(" ")
}

// Writes each term of a sum. All but the first begin with "+ " or "- ".
pub fn write_terms(expression: Expression, names: [Text]) -> List<Text> {
  var written = List<Text>()
  for at, term in expression.terms() {
    written.push(match term {
      :negated(inner) if at == 0 => "-{write_product(inner, names)}"
      :negated(inner) => "- {write_product(inner, names)}"
      _ if at == 0 => write_product(term, names)
      else => "+ {write_product(term, names)}"
    })
  }

  written
}

fn write_product(expression: Expression, names: [Text]) -> Text {
  var written = ""
  for at, factor in expression.factors() {
    if at == 0 {
      written += write_factor(factor, names)
    } else if factor is :number(number) and number.numerator == fraction.one() {
      written += "/{number.denominator}"
    } else {
      written += "*{write_factor(factor, names)}"
    }
  }

  written
}

fn write_factor(factor: Expression, names: [Text]) -> Text {
  match factor {
    :number(number) if number.sign() >= 0 => "{number}"
    :number(number) => "({number})"
    :variable(variable) => names[variable]
    :power(base, exponent) if is_one_token(base) => "{write(base, names)}^{exponent}"
    :power(base, exponent) => "({write(base, names)})^{exponent}"
    :negated(_) | :sum(_, _) | :product(_, _) => "({write(factor, names)})"
  }
}

fn is_one_token(expression: Expression) -> Bool {
  if expression is :number(number) {
    return number.sign() >= 0 and number.denominator == fraction.one()
  }

  expression is :variable(_)
}
