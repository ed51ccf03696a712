// What the whole text of an answer has to state, for a coach to rely on it. Only claims use this.
import ./check
import ./divisor { Divisor }
import ./expression { Point, Ratio }
import ./inequality { Condition, Inequality }
import ./reading { Setting, are_equal }

// Some part of an answer's text.
pub spec data Part { bytes: List<u8> }
pub spec data Parts { texts: List<Text> }

// The exit code and the text say the same thing about this inequality, and it's so.
pub spec fn is_right(exit_code: Int, text: [u8], inequality: Inequality) -> Bool {
  match exit_code {
    0 => shows_proof(text, inequality) and check.is_true(inequality)
    1 => shows_counterexample(text, inequality) and not check.is_true(inequality)
    3 => admits_neither(text, inequality)
    else => false
  }
}

// The text is the heading, the question, a blank line and the details.
pub spec fn is_answer(text: [u8], heading: Str, inequality: Inequality, details: [u8]) -> Bool {
  any question: Part {
    repeats(question.bytes, inequality)
      and text == heading.bytes + ": " + question.bytes + "\n\n" + details
  }
}

// The text shows each side, the relation between them, and the conditions.
pub spec fn repeats(text: [u8], inequality: Inequality) -> Bool {
  symbol = if inequality.relation == :at_least { " >= " } else { " <= " }
  any left: Part, right: Part, given: Parts {
    reading.spells(left.bytes, inequality.left, inequality.names)
      and reading.spells(right.bytes, inequality.right, inequality.names)
      and repeats_given(given.texts, inequality)
      and text
        == left.bytes + symbol + right.bytes + for_all_line(inequality) + given.texts.join("")
  }
}

// There's a line for each given condition, in order, and no other.
pub spec fn repeats_given(lines: [Text], inequality: Inequality) -> Bool {
  lines.size == inequality.given.size and every at, condition in inequality.given {
    repeats_condition(lines[at], condition, inequality.names)
  }
}

pub spec fn repeats_condition(text: [u8], condition: Condition, names: [Text]) -> Bool {
  symbol = match condition.comparison {
    :at_least => " >= "
    :at_most => " <= "
    :equal => " = "
  }

  any left: Part, right: Part {
    reading.spells(left.bytes, condition.left, names)
      and reading.spells(right.bytes, condition.right, names)
      and text == "\ngiven ".bytes + left.bytes + symbol + right.bytes
  }
}

pub spec fn for_all_line(inequality: Inequality) -> [u8] {
  real = names_among(inequality, inequality.names.size, false)
  nonnegative = names_among(inequality, inequality.names.size, true)
  match (real.is_empty(), nonnegative.is_empty()) {
    (true, true) => []
    (false, true) => "\nfor all real ".bytes + real.join(", ")
    (true, false) => "\nfor all ".bytes + nonnegative.join(", ") + " >= 0"
    (false, false) =>
      "\nfor all real ".bytes + real.join(", ") + " and all " + nonnegative.join(", ") + " >= 0"
  }
}

// The names of the nonnegative variables, or of the others, among the first `count`.
pub spec fn names_among(inequality: Inequality, count: Int, is_nonnegative: Bool) -> [Text] {
  if not 0 < count <= inequality.names.size { return [] }
  earlier = names_among(inequality, count - 1, is_nonnegative)
  is_wanted = (any variable in inequality.nonnegative { variable == count - 1 }) == is_nonnegative
  if is_wanted { earlier + [inequality.names[count - 1]] } else { earlier }
}

pub spec fn admits_neither(text: [u8], inequality: Inequality) -> Bool {
  any details: Part {
    details.bytes.ends_with("It may be true, or it may be false.")
      and is_answer(text, "Undecided", inequality, details.bytes)
  }
}

pub spec fn shows_proof(text: [u8], inequality: Inequality) -> Bool {
  any argument: Part, ending: Part {
    is_argument(argument.bytes, inequality)
      and ends_proof(ending.bytes, inequality)
      and is_answer(text, "Proved", inequality, argument.bytes + ending.bytes)
  }
}

// It's an identity. If that has a divisor, it says nothing where the divisor is 0, so a remark has
// to.
pub spec fn is_argument(text: [u8], inequality: Inequality) -> Bool {
  is_identity(text, inequality, none) or any identity: Part, divisor: Divisor {
    divisor.is_safe(inequality)
      and is_identity(identity.bytes, inequality, divisor)
      and text == identity.bytes + remark_on(divisor)
  }
}

pub spec fn remark_on(divisor: Divisor) -> [u8] {
  if not divisor.can_be_zero { return [] }
  "\n\nThe divisor is 0 only where every variable is 0, and the inequality holds there too.".bytes
}

// If conditions are given, the text shows numbers that meet them all, or else warns that none may.
pub spec fn ends_proof(text: [u8], inequality: Inequality) -> Bool {
  if inequality.given.is_empty() { return text.is_empty() }
  text == "\n\nFound no numbers that meet the conditions. Check that some do.".bytes
    or any point: Point {
      inequality.conditions_hold_at(point) and gives_example(text, inequality.names, point)
    }
}

pub spec fn gives_example(text: [u8], names: [Text], point: Point) -> Bool {
  if names.is_empty() { return text == "\n\nThe conditions hold.".bytes }
  any values: Part {
    gives_coordinates(values.bytes, names, point)
      and text == "\n\nThe conditions hold at ".bytes + values.bytes
  }
}

// The text is two formulas with = between them. Whatever the variables are, unless they make a
// divisor 0, the first is the difference between the sides, and the second has the same value. It's
// a sum of plain terms.
pub spec fn is_identity(text: [u8], inequality: Inequality, divisor: Divisor?) -> Bool {
  any first: Part, second: Part {
    text == first.bytes + "\n  = " + second.bytes
      and is_sum_of_terms(second.bytes, inequality, divisor)
      and every point: Point {
        is_identity_at(point, first.bytes, second.bytes, inequality, divisor)
      }
  }
}

pub spec fn is_identity_at(
  point: Point,
  first: [u8],
  second: [u8],
  inequality: Inequality,
  divisor: Divisor?,
) -> Bool {
  if divisor is some(over) and over.sum.value_at(point).top == 0 { return true }
  setting = setting_at(point, inequality)
  difference = reading.read_formula(first, setting) else return false
  mix = reading.read_formula(second, setting) else return false
  difference.value == inequality.gap_at(point) and are_equal(mix.value, difference.value)
}

pub spec fn setting_at(point: Point, inequality: Inequality) -> Setting {
  Setting { names: inequality.names, nonnegative: inequality.nonnegative, point }
}

// Each line is a plain term, over the divisor if there's one.
pub spec fn is_sum_of_terms(text: [u8], inequality: Inequality, divisor: Divisor?) -> Bool {
  decreases text.size

  is_line = if divisor is some(over) {
    is_quotient(text, inequality, over)
  } else {
    is_plain_term(text, inequality)
  }

  is_line or any at in 0..text.size {
    text[at..].starts_with("\n  + ")
      and is_sum_of_terms(text[..at], inequality, divisor)
      and is_sum_of_terms(text[at + 5..], inequality, divisor)
  }
}

pub spec fn is_quotient(text: [u8], inequality: Inequality, divisor: Divisor) -> Bool {
  any term: Part, sum: Part {
    text == term.bytes + "/(" + sum.bytes + ")"
      and is_plain_term(term.bytes, inequality)
      and reading.spells(sum.bytes, divisor.sum, inequality.names)
  }
}

pub spec fn is_plain_term(text: [u8], inequality: Inequality) -> Bool {
  is_positive_term(text, inequality) or is_multiple(text, inequality)
}

// It multiplies positive mixes and the gaps of >= and <= conditions.
pub spec fn is_positive_term(text: [u8], inequality: Inequality) -> Bool {
  decreases text.size

  is_positive_mix(text, inequality) or is_gap(text, inequality, false) or any at in 0..text.size {
    text[at] == '*'
      and is_positive_term(text[..at], inequality)
      and is_positive_term(text[at + 1..], inequality)
  }
}

pub spec fn is_positive_mix(text: [u8], inequality: Inequality) -> Bool {
  every point: Point {
    reading.read_term(text, setting_at(point, inequality)) is some(term) and term.is_positive_mix
  }
}

// The text is a term with no + or - outside its parentheses, times an equation's gap.
pub spec fn is_multiple(text: [u8], inequality: Inequality) -> Bool {
  any factor: Part, gap: Part {
    text == factor.bytes + "*" + gap.bytes
      and is_gap(gap.bytes, inequality, true)
      and every point: Point {
        reading.read_term(factor.bytes, setting_at(point, inequality)) is not none
      }
  }
}

// The text is a given condition's gap, in parentheses.
pub spec fn is_gap(text: [u8], inequality: Inequality, of_equation: Bool) -> Bool {
  any inner: Part {
    text == "(".bytes + inner.bytes + ")" and any condition in inequality.given {
      (condition.comparison == :equal) == of_equation
        and reading.spells(inner.bytes, condition.gap(), inequality.names)
    }
  }
}

pub spec fn shows_counterexample(text: [u8], inequality: Inequality) -> Bool {
  any details: Part, point: Point {
    check.is_counterexample(inequality, point)
      and gives_values(details.bytes, inequality, point)
      and is_answer(text, "False", inequality, details.bytes)
  }
}

// The text gives the value of each variable at the point, and then of each side.
pub spec fn gives_values(text: [u8], inequality: Inequality, point: Point) -> Bool {
  any variables: Part, left: Part, right: Part {
    gives_point(variables.bytes, inequality.names, point)
      and gives_value(left.bytes, "  left side ", inequality.left.value_at(point))
      and gives_value(right.bytes, "  right side", inequality.right.value_at(point))
      and text == variables.bytes + left.bytes + "\n" + right.bytes
  }
}

pub spec fn gives_point(text: [u8], names: [Text], point: Point) -> Bool {
  if names.is_empty() { return text.is_empty() }
  any values: Part {
    gives_coordinates(values.bytes, names, point) and text == "At ".bytes + values.bytes + "\n"
  }
}

pub spec fn gives_coordinates(text: [u8], names: [Text], point: Point) -> Bool {
  any values: Parts {
    values.texts.size == names.size
      and text == values.texts.join(", ")
      and every variable, name in names {
        gives_value(values.texts[variable], name, Ratio {
          top: point.numerator_of(variable),
          bottom: point.denominator.value(),
        })
      }
  }
}

// The text is the label, = and a number with this value.
pub spec fn gives_value(text: [u8], label: [u8], value: Ratio) -> Bool {
  text.strip_prefix(label + " = ") is some(number) and every point: Point {
    reading.read_formula(number, Setting { names: [], nonnegative: [], point }) is some(meaning)
      and are_equal(meaning.value, value)
  }
}
