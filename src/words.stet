// Spots the words that would otherwise be read as products of variables, as sqrt would be s*q*r*t.
// A coach who meant the product can write it with a *, but one who meant the word would be given an
// answer to another question.

const function_names: List<Text> = [
  "sqrt", "cbrt", "root", "pow", "abs", "sgn", "sign", "min", "max", "floor", "ceil", "mod", "gcd",
  "lcm", "sin", "cos", "tan", "sec", "csc", "cot", "exp", "log", "ln", "lg", "sum", "prod", "cyc",
  "sym",
]

// Returns the function's name that the text begins with, as it was typed, whatever its case.
pub fn function_at(text: Str) -> Text? {
  name =
    try function_names.first_where(each => text.first_bytes(each.size).equals_no_case_ascii(each))

  // Two letters are a likely product, as in lm + mn + ln, so long as no argument can follow.
  if name.size == 2 and ends_term(text[name.size..].trim_start()) { return none }
  text[..name.size]
}

fn ends_term(rest: Str) -> Bool {
  rest.is_empty() or ["+", "-", "−", ")", "<", ">", "≤", "≥"].any(end => rest.starts_with(end))
}
