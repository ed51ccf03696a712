// Words a verdict for the coach.
import ./check
import ./expression { Expression, Point }
import ./inequality { Inequality }
import ./notation
import ./solver { Verdict }

pub table Outcome | heading: Str | exit_code: u8 {
  proved          | "Proved"     | 0
  refuted         | "False"      | 1
  undecided       | "Undecided"  | 3
}

pub data Report { outcome: Outcome, text: Text }

pub fn answer(inequality: Inequality) -> Report {
  claim if succeeds and result.outcome == :proved { check.is_true(inequality) }
  claim if succeeds and result.outcome == :refuted { not check.is_true(inequality) }

  match solver.decide(inequality) {
    :proved(mix) => report(:proved, inequality, identity(inequality, mix))
    :refuted(point) => report(:refuted, inequality, counterexample(inequality, point))
    :undecided => undecided(inequality, "Found neither a proof nor a counterexample.")
  }
}

pub fn undecided(inequality: Inequality, reason: Str) -> Report {
  report(:undecided, inequality, ["{reason} It may be true, or it may be false."])
}

// The first lines repeat the question, so that the coach can see how it was read.
fn report(outcome: Outcome, inequality: Inequality, details: [Text]) -> Report {
  left = notation.write(inequality.left, inequality.names)
  right = notation.write(inequality.right, inequality.names)
  var lines: List<Text> = ["{outcome.heading}: {left} {inequality.relation.symbol} {right}"]
  if not inequality.names.is_empty() { lines.push("for all {conditions(inequality)}") }
  lines.push("")
  lines.extend(details)
  Report { outcome, text: lines.join("\n") }
}

fn conditions(inequality: Inequality) -> Text {
  var real = List<Text>(), nonnegative = List<Text>(), groups = List<Text>()
  for variable, name in inequality.names {
    if inequality.nonnegative.has(variable) { nonnegative.push(name) } else { real.push(name) }
  }

  if not real.is_empty() { groups.push("real {real.join(", ")}") }
  if not nonnegative.is_empty() { groups.push("{nonnegative.join(", ")} >= 0") }
  groups.join(" and all ")
}

fn identity(inequality: Inequality, mix: Expression) -> List<Text> {
  [
    notation.write(inequality.difference(), inequality.names),
    "  = {notation.write(mix, inequality.names, :term_per_line)}",
  ]
}

fn counterexample(inequality: Inequality, point: Point) -> List<Text> {
  values = List.filled_by(inequality.names.size, variable => {
    "{inequality.names[variable]} = {point.coordinate(variable)}"
  })

  var lines = List<Text>()
  if not values.is_empty() { lines.push("At {values.join(", ")}") }
  lines.push("  left side  = {inequality.left.evaluate(point)}")
  lines.push("  right side = {inequality.right.evaluate(point)}")
  lines
}
