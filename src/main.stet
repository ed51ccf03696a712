// polyproof INEQUALITY [--nonneg NAMES] [--given CONDITION]... [--time DURATION]
import cli
import io
import scan
import system
import tasks
import ./inequality { Inequality }
import ./monomial { DegreeTooLarge }
import ./nonneg
import ./parser
import ./report { Report }
import ./statement

const max_memory_bytes = 4 << 30

// Proves a polynomial inequality, such as "a^2 + b^2 >= 2ab", or finds numbers that break it.
// Exits with 0 if it's proved, 1 if it's false, 2 if it can't be read and 3 if it's undecided.
data Options {
  inequality: cli.AnyText,   // two polynomials, with >= or <= between them
  nonneg: List<Text>,        // the variables that are at least 0, as in a,b,c, or all
  given: List<cli.AnyText>,  // a condition, such as "a + b = 1" or "-1 <= x <= 1"
  time: TimeLimit = 1m,      // how long to search, as in 10s or 5m
}

type TimeLimit = Duration where it >= 100ms, "has to be at least 100ms"

Options is cli.Cli {
  inequality as "INEQUALITY", nonneg as "--nonneg NAMES", given as "--given CONDITION"
}

fn Options.chains(self) -> List<Text> {
  claim result.size == @given.size and every at, chain in @given { result[at] == chain.text() }

  @given.map(chain => chain.text())
}

type Refusal { message: Text }
type Exhausted = time | memory

// The inequality is the one that was parsed, with the conditions after --given. Its nonnegative
// variables are just those after --nonneg.
spec fn is_asked(inequality: Inequality, parsed: Inequality, nonneg_lists: [Text]) -> Bool {
  inequality == Inequality { ..parsed, nonnegative: inequality.nonnegative }
    and nonneg.are_stated(inequality.nonnegative, nonneg_lists, parsed.names)
}

fn read_inequality(options: Options) -> Inequality {
  claim if succeeds and parser.parse(options.inequality.text(), options.chains()) returns parsed {
    is_asked(result, parsed, options.nonneg)
  }

  var inequality = parser.parse(options.inequality.text(), options.chains()) catch e {
    source = if e.given is some(at) { "{given_name(options, at)}, " } else { "" }
    fail Refusal { message: "{source}{position(e.error)}: {e.error.message}" }
  }

  inequality.nonnegative = nonneg.read(options.nonneg, inequality.names) catch e {
    fail Refusal { message: "--nonneg names '{e.name}', which isn't a variable of the inequality" }
  }

  inequality
}

fn given_name(options: Options, at: Size) -> Text {
  "--given number {at + 1}, '{options.given[at].text()}'"
}

fn position(error: scan.ParseError) -> Text {
  if error.line == 1 { "column {error.column}" } else { "line {error.line}, column {error.column}" }
}

// A short input can ask for any amount of work, as (a + b + c)^100000 does.
fn limited<R: Copy + Owned, E: Copy>(
  limits: tasks.Limits,
  work: concurrent fn() -> R fails E,
) -> R {
  tasks.isolated(limits: limits, work) catch tasks.StopReport(stop) {
    match stop.reason {
      :cpu => fail Exhausted.time
      :memory => fail Exhausted.memory
      :panic | :canceled | :shutdown => panic("the work stopped unexpectedly")
    }
  }
}

fn read_within(limits: tasks.Limits, options: Options) -> Inequality {
  claim if succeeds and parser.parse(options.inequality.text(), options.chains()) returns parsed {
    is_asked(result, parsed, options.nonneg)
  }

  // Each condition is first tried alone, just to tell which one has a number that's too large.
  for at, chain in options.chains() {
    limited(limits, () => {
      _ = parser.parse("0 >= 0", [chain]) catch _ {}
    }) catch Exhausted(_) {
      fail Refusal { message: "{given_name(options, at)}: a number is too large to work out" }
    }
  }

  limited(limits, () => read_inequality(options)) catch Exhausted(_) {
    fail Refusal { message: "a number in the inequality is too large to work out" }
  }
}

fn answer_within(limits: tasks.Limits, options: Options, inequality: Inequality) -> Report {
  claim result.is_right(inequality)

  limited(limits, () => report.answer(inequality)) catch e {
    report.undecided(inequality, match e {
      Exhausted(:time) => "Ran out of time after {options.time}, which --time can extend."
      Exhausted(:memory) => "Ran out of memory."
      DegreeTooLarge(_) => "The degree is too large to multiply out."
    })
  }
}

fn run(options: Options, memory_bytes: Size) -> Report {
  claim before read_within(_, given) { identical(given, options) }
  claim if succeeds {
    any read_within(_, _) returned inequality { result.is_right(inequality) }
  }

  limits = tasks.Limits { cpu: :total(options.time), memory: memory_bytes }
  answer_within(limits, options, read_within(limits, options))
}

// This mustn't fail, since that would exit with 1, which means that the inequality is false.
fn main() -> u8 {
  claim succeeds

  // Once the question is read, all that's printed is a right answer to it, with that exit code.
  claim every read_within(_, _) returned inequality {
    io.printed() is some(text)
      and text.ends_with("\n")
      and statement.is_right(result, text[..text.size - 1], inequality)
  }

  // The question is the one on the command line.
  claim before read_within(_, given) {
    any cli.read<Options>(_) returned typed { identical(given, typed) }
  }

  // No other way of ending is reported as False, and a refusal isn't reported as anything else.
  claim if result == 1 { read_within returned _ }
  claim if read_within failed _ { result == 2 }

  options = cli.read<Options>("polyproof") catch e { return cli.report(e) }
  answer = run(options, max_memory_bytes) catch refusal {
    return io.report(2, "polyproof: {system.unquoted_line(refusal.message)}")
  }

  Console.print(answer.text)
  answer.outcome.exit_code
}
