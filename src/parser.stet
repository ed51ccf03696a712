// Reads an inequality as a coach would type it, such as "a^2 + b^2 >= 2ab".
import big { Integer }
import scan { Scanner }
import system
import ./expression { Exponent, Expression, Point }
import ./fraction { Fraction }
import ./inequality { Comparison, Condition, Inequality, Relation }
import ./words

const digits = ascii_set("0123456789")
const line_breaks = ascii_set("\n\r")
const how_to_multiply = "For a product, write * between its letters"
const one_each = "every condition needs its own --given"

table spellings(sign: Comparison) -> [Str] {
  :at_least => [">=", "≥"]
  :at_most  => ["<=", "≤"]
  :equal    => ["="]
}

// What a text is read as. It may have only these signs.
table Role   | signs: [Comparison]           | why_not_strict: Str {
  inequality | [:at_least, :at_most]         | "a mix of squares can't prove a strict inequality"
  condition  | [:equal, :at_least, :at_most] | "a condition can't be strict"
}

// `given` is the position of the text that's at fault, or none if it's the inequality.
pub data Unreadable { given: Size?, error: scan.ParseError }

// Reads an inequality and its chains of conditions. No variable of the result is nonnegative yet.
pub fn parse(text: Str, given: [Text] = []) -> Inequality {
  question = "{text} {given.join(" ")}"
  names = variable_names(question)
  var inequality = read_inequality(text, names) catch error {
    fail Unreadable { given: none, error }
  }

  for at, chain in given {
    inequality.given += read_chain(chain, names) catch error {
      fail Unreadable { given: at, error }
    }
  }

  letters = words.letters_of_products(question)
  if word_error(text, letters) is some(error) { fail Unreadable { given: none, error } }
  for at, chain in given {
    if word_error(chain, letters) is some(error) { fail Unreadable { given: at, error } }
  }

  inequality
}

fn read_inequality(text: Str, names: [Text]) -> Inequality {
  var parser = Parser { input: scan.new(text), names }
  left = parser.read_side()
  relation = parser.read_sign(:inequality)
  right = parser.read_side()
  if parser.input.skip_to_token() is not none {
    fail parser.input.error("expected an operator or the end")
  }

  Inequality { names: parser.names, left, relation, right }
}

// Returns a condition for each neighbouring pair, and at least one.
fn read_chain(text: Str, names: [Text]) -> List<Condition> {
  var parser = Parser { input: scan.new(text), names }, conditions = List<Condition>()
  var left = parser.read_side()
  while conditions.is_empty() or parser.input.skip_to_token() is not none {
    comparison = parser.read_sign(:condition)
    right = parser.read_side_after_sign()
    conditions.push(Condition { left, comparison, right })
    left = right
  }

  conditions
}

fn word_error(text: Str, letters: Set<u8>) -> scan.ParseError? {
  run = try words.first_unlisted(text, letters)
  scan.new(text).error_at(run.start, "{run.letters} looks like a word. {how_to_multiply}")
}

// A name is a letter and any digits after it, so "ab" is two names and "x12" is one.
fn eat_name(edit input: Scanner) -> Text? {
  if not (try input.peek_byte()).is_letter() { return none }
  start = input.offset()
  _ = input.next()
  input.skip_while(digits)
  input.text_since(start)
}

// Returns each name once, in alphabetical order, with x2 before x10.
fn variable_names(text: Str) -> List<Text> {
  var input = scan.new(text), names = Set<Text>()
  while not input.is_at_end() {
    if eat_name(edit input) is some(name) { names.add(name) } else { _ = input.next() }
  }

  names.keys().sorted_by(name => (name[0], name.size, name[..]))
}

type Parser { input: Scanner, names: List<Text>, is_between_signs: Bool = false }

fn Parser.eat_any(edit self, spellings: [Str]) -> Bool {
  for spelling in spellings {
    if @input.eat_token(spelling) { return true }
  }

  false
}

fn Parser.read_sign(edit self, role: Role) -> Comparison {
  for sign in role.signs {
    if @eat_any(spellings(sign)) { return sign }
  }

  if @input.peek() is some('>' | '<') {
    fail @input.error("{role.why_not_strict}, so write >= or <=")
  }

  symbols = role.signs.map(sign => sign.symbol)
  last = symbols.size - 1
  fail @input.error("expected an operator, {symbols[..last].join(", ")} or {symbols[last]}")
}

// Returns what comes before the first sign, or none if there's no sign.
fn before_sign(text: Str) -> [u8]? {
  for at in 0..text.size {
    rest = text.bytes[at..]
    if Comparison.all.any(sign => spellings(sign).any(spelling => rest.starts_with(spelling))) {
      return text.bytes[..at]
    }
  }

  none
}

// What stands between two signs could be the end of one condition and the start of another, as in
// a >= 1 b >= 2. So it has to be on one line, and white space doesn't multiply there.
fn Parser.read_side_after_sign(edit self) -> Expression {
  between = before_sign(@input.rest)
  @is_between_signs = between is not none
  if between is some(side) and side.find_in(line_breaks) is some(at) {
    fail @input.error_at(@input.offset() + at, "a chain has to be on one line, and {one_each}")
  }

  @read_side()
}

fn Parser.read_side(edit self) -> Expression {
  @read_sum() catch TooDeep {} { fail @input.error("the parentheses are nested too deeply") }
}

fn Parser.read_sum(edit self) -> Expression {
  max_depth 500

  var terms: List<Expression> = [@read_signed_product()]
  loop {
    if @eat_any(["+"]) {
      terms.push(@read_signed_product())
    } else if @eat_any(["-", "−"]) {
      terms.push(:negated(@read_signed_product()))
    } else {
      return expression.sum_of(terms)
    }
  }
}

fn Parser.read_signed_product(edit self) -> Expression {
  if @eat_any(["-", "−"]) { return :negated(@read_product()) }
  _ = @eat_any(["+"])
  @read_product()
}

fn Parser.read_product(edit self) -> Expression {
  start = @input.offset()
  var factors: List<Expression> = [@read_power()]
  loop {
    @refuse_spaced_factor()
    if @eat_any(["*", "·", "×"]) {
      factors.push(@read_power())
    } else if @eat_any(["/"]) {
      factors.push(:number(@read_reciprocal()))
      @refuse_spaced_factor()

      // In 1/2a, the fraction is taken for a coefficient. But a/2b is as likely to be a/(2b).
      if @is_at_implied_factor() and @has_read_variable(start) {
        fail @input.error("this may be part of the divisor. If it isn't, write * before it")
      }
    } else if @is_at_implied_factor() {
      factors.push(@read_power())
    } else {
      return expression.product_of(factors)
    }
  }
}

// Does a factor come next, with no * before it?
fn Parser.is_at_implied_factor(edit self) -> Bool {
  @input.skip_to_token() is some(next) and (next == '(' or next.is_letter())
}

fn Parser.refuse_spaced_factor(edit self) {
  if not @is_between_signs { return }
  is_at_factor = @is_at_implied_factor() or @input.peek_byte() is some('0'..='9')
  if is_at_factor and @input.text[@input.offset() - 1].is_space() {
    @refuse_word()
    fail @input.error(
      "this may begin another condition, and {one_each}. For a product, write * before it"
    )
  }
}

fn Parser.refuse_word(self) {
  if words.word_at(@input.rest) is some(word) {
    fail @input.error("{word.text} {word.kind.objection}. {how_to_multiply}")
  }
}

fn Parser.has_read_variable(self, since: Size) -> Bool {
  not variable_names(@input.text_since(since)).is_empty()
}

// Reads a divisor, and returns 1 over it.
fn Parser.read_reciprocal(edit self) -> Fraction {
  _ = @input.skip_to_token()
  start = @input.offset()
  divisor = @read_power()
  if @has_read_variable(start) {
    fail @input.error_at(start, "a polynomial can't divide by a variable, so multiply it out first")
  }

  value = divisor.evaluate(Point.of([]))
  reciprocal = value.reciprocal() else fail @input.error_at(start, "this divides by zero")
  reciprocal.reduced()
}

fn Parser.read_power(edit self) -> Expression {
  base = @read_atom()
  if not @eat_any(["^", "**"]) { return base }
  _ = @input.skip_to_token()
  start = @input.offset()
  number = @input.eat_while(digits).to_int()
  if number is some(whole) and Exponent.of(whole) is some(exponent) and not @input.eat(".") {
    if exponent == 1 and @input.skip_to_token() is some('/') {
      fail @input.error_at(
        start,
        "this looks like a root, which isn't a polynomial. To divide, leave out the ^1",
      )
    }

    return :power(base, exponent)
  }

  fail @input.error_at(start, "expected a whole exponent from 0 to 1,000,000,000")
}

fn Parser.read_atom(edit self) -> Expression {
  if @input.skip_to_token() is some(next) and next.is_digit() { return :number(@read_number()) }
  if @eat_any(["("]) {
    inner = @read_sum()
    if not @eat_any([")"]) { fail @input.error("expected an operator or )") }
    return inner
  }

  @refuse_word()
  name = eat_name(edit @input) else fail @input.error("expected a number, a variable or (")
  :variable(@names.find(name) else panic("every name was collected"))
}

// A decimal is exact, so 0.1 is 1/10.
fn Parser.read_number(edit self) -> Fraction {
  var written = copy @input.eat_while(digits), places: Size = 0
  if @input.eat(".") {
    decimals = @input.eat_while(digits)
    if decimals.is_empty() { fail @input.error("expected a digit after the point") }
    written += decimals
    places = decimals.size
  }

  if words.is_power_of_ten_at(@input.rest) {
    fail @input.error(
      "for a power of ten, write 10^3 or 1/10^3. For a product, write * before the e"
    )
  }

  numerator = Integer.parse_decimal(written, system.no_limit) else panic("it's all digits")
  Fraction { numerator, denominator: Integer.from_int(10).pow(places) }.reduced()
}
