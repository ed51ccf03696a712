// polyproof INEQUALITY [--nonneg NAMES]
import cli
import io
import scan
import system
import ./inequality { Inequality }
import ./monomial { DegreeTooLarge }
import ./parser
import ./report { Report }

// Proves a polynomial inequality, such as "a^2 + b^2 >= 2ab", or finds numbers that break it.
// Exits with 0 if it's proved, 1 if it's false, 2 if it can't be read and 3 if it's undecided.
data Options {
  inequality: cli.AnyText,  // two polynomials, with >= or <= between them
  nonneg: List<Text>,       // the variables that are at least 0, as in a,b,c, or all
}

Options is cli.Cli { inequality as "INEQUALITY", nonneg as "--nonneg NAMES" }

type Refusal { message: Text }

fn read_inequality(options: Options) -> Inequality {
  var inequality = parser.parse(options.inequality.text()) catch e {
    fail Refusal { message: "{position(e)}: {e.message}" }
  }

  for list in options.nonneg {
    for name in list.split(',') {
      inequality.nonnegative.extend(variables(name.trim(), inequality))
    }
  }

  inequality
}

fn position(error: scan.ParseError) -> Text {
  if error.line == 1 { "column {error.column}" } else { "line {error.line}, column {error.column}" }
}

fn variables(name: Str, inequality: Inequality) -> List<Size> {
  if name == "all" {
    return List.filled_by(inequality.names.size, variable => variable)
  }

  variable = inequality.names.find(name) else fail Refusal {
    message: "--nonneg names '{name}', which isn't a variable of the inequality",
  }

  [variable]
}

fn run(options: Options) -> Report {
  inequality = read_inequality(options)
  report.answer(inequality) catch DegreeTooLarge {} {
    report.undecided(inequality, "The degree is too large to multiply out.")
  }
}

// This mustn't fail, since that would exit with 1, which means that the inequality is false.
fn main() -> u8 {
  claim succeeds

  options = cli.read<Options>("polyproof") catch e { return cli.report(e) }
  answer = run(options) catch refusal {
    return io.report(2, "polyproof: {system.unquoted_line(refusal.message)}")
  }

  Console.print(answer.text)
  answer.outcome.exit_code
}
