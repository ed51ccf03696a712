// Words a verdict for the coach.
import ./check
import ./divisor { Divisor }
import ./expression { Expression, Names, Point, Ratio }
import ./fraction { Fraction }
import ./inequality { Condition, Inequality }
import ./notation
import ./solver { Verdict }
import ./statement

pub table Outcome | heading: Str | exit_code: u8 {
  proved          | "Proved"     | 0
  refuted         | "False"      | 1
  undecided       | "Undecided"  | 3
}

pub data Report { outcome: Outcome, text: Text }

pub spec fn Report.is_right(self, inequality: Inequality) -> Bool {
  opaque

  statement.is_right(@outcome.exit_code, @text, inequality)
}

pub fn answer(inequality: Inequality) -> Report {
  claim if succeeds and result.outcome == :proved { check.is_true(inequality) }
  claim if succeeds and result.outcome == :refuted { not check.is_true(inequality) }
  claim if succeeds { result.is_right(inequality) }

  match solver.decide(inequality) {
    :proved(mix, divisor, example) => {
      report(:proved, inequality, argument(inequality, mix, divisor) + ending(inequality, example))
    }
    :refuted(point) => report(:refuted, inequality, counterexample(inequality, point))
    :undecided => undecided(inequality, "Found neither a proof nor a counterexample.")
  }
}

pub fn undecided(inequality: Inequality, reason: Str) -> Report {
  claim result.outcome == :undecided and result.is_right(inequality)

  report(:undecided, inequality, "{reason} It may be true, or it may be false.")
}

fn report(outcome: Outcome, inequality: Inequality, details: Str) -> Report {
  claim result.outcome == outcome
  claim statement.is_answer(result.text, outcome.heading, inequality, details)

  Report { outcome, text: "{outcome.heading}: {question(inequality)}\n\n{details}" }
}

// The first lines repeat the question, so that the coach can see how it was read.
fn question(inequality: Inequality) -> Text {
  claim statement.repeats(result, inequality)

  left = notation.write(inequality.left, inequality.names)
  right = notation.write(inequality.right, inequality.names)
  given = inequality.given.map(condition => given_line(condition, inequality.names))
  "{left} {inequality.relation.symbol} {right}{for_all_line(inequality)}{given.join("")}"
}

fn given_line(condition: Condition, names: Names) -> Text {
  claim statement.repeats_condition(result, condition, names)

  left = notation.write(condition.left, names)
  right = notation.write(condition.right, names)
  "\ngiven {left} {condition.comparison.symbol} {right}"
}

// Says which variables are real, and which are nonnegative.
fn for_all_line(inequality: Inequality) -> Text {
  claim result == statement.for_all_line(inequality)

  var real = List<Text>(), nonnegative = List<Text>(), groups = List<Text>()
  for variable, name in inequality.names {
    invariant real == statement.names_among(inequality, variable, false)
    invariant nonnegative == statement.names_among(inequality, variable, true)

    if inequality.nonnegative.has(variable) { nonnegative.push(name) } else { real.push(name) }
  }

  if not real.is_empty() { groups.push("real {real.join(", ")}") }
  if not nonnegative.is_empty() { groups.push("{nonnegative.join(", ")} >= 0") }
  if groups.is_empty() { "" } else { "\nfor all {groups.join(" and all ")}" }
}

fn argument(inequality: Inequality, mix: Expression, divisor: Divisor?) -> Text {
  proved require check.is_proof(inequality, mix, divisor)
  claim statement.is_argument(result, inequality)

  text = identity(inequality, mix, divisor)
  if divisor is some(over) { text + remark(over) } else { text }
}

// Quotients say nothing where their divisor is 0, so a proof accounts for that point.
fn remark(divisor: Divisor) -> Text {
  claim result == statement.remark_on(divisor)

  if not divisor.can_be_zero { return "" }
  "\n\nThe divisor is 0 only where every variable is 0, and the inequality holds there too."
}

fn identity(inequality: Inequality, mix: Expression, divisor: Divisor?) -> Text {
  proved require check.is_proof(inequality, mix, divisor)
  claim statement.is_identity(result, inequality, divisor)

  difference = notation.write(inequality.difference(), inequality.names)
  squares = if divisor is some(over) {
    notation.write_quotients(mix, over, inequality)
  } else {
    notation.write_proof(mix, inequality)
  }

  prove every point: Point {
    statement.is_identity_at(point, difference, squares, inequality, divisor)
  }

  "{difference}\n  = {squares}"
}

// Impossible conditions make anything true, so a proof says whether these are known to be possible.
fn ending(inequality: Inequality, example: Point?) -> Text {
  proved require if example is some(point) { inequality.conditions_hold_at(point) }
  claim statement.ends_proof(result, inequality)

  if inequality.given.is_empty() { return "" }
  point = example else return "\n\nFound no numbers that meet the conditions. Check that some do."
  if inequality.names.is_empty() { return "\n\nThe conditions hold." }
  "\n\nThe conditions hold at {coordinates(inequality.names, point)}"
}

fn counterexample(inequality: Inequality, point: Point) -> Text {
  claim statement.gives_values(result, inequality, point)

  variables = point_line(inequality.names, point)
  left = labeled("  left side ", inequality.left.evaluate(point))
  right = labeled("  right side", inequality.right.evaluate(point))
  "{variables}{left}\n{right}"
}

fn point_line(names: Names, point: Point) -> Text {
  claim statement.gives_point(result, names, point)

  if names.is_empty() { "" } else { "At {coordinates(names, point)}\n" }
}

fn coordinates(names: Names, point: Point) -> Text {
  claim statement.gives_coordinates(result, names, point)

  values =
    List.filled_by(names.size, variable => labeled(names[variable], point.coordinate(variable)))
  values.join(", ")
}

fn labeled(label: Str, number: Fraction) -> Text {
  claim statement.gives_value(result, label, Ratio {
    top: number.numerator.value(),
    bottom: number.denominator.value(),
  })

  "{label} = {notation.write_number(number.reduced())}"
}
