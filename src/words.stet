// Spots the words that would otherwise be read as products of variables, as sqrt would be s*q*r*t.
// A coach who meant the product can write it with a *, but one who meant the word would be given an
// answer to another question.
import scan

const alphabet = ascii_set_where(c => c is 'a'..='z' | 'A'..='Z')

pub table Kind | objection: Str {
  function     | "isn't a polynomial"
  symbol       | "isn't a variable, which is one letter and any digits"
  condition    | "can't begin a condition, so use --nonneg or --given"
  conjunction  | "can't join conditions, so every condition needs its own --given"
}

table spellings(kind: Kind) -> Str {
  :function    => """
    sqrt sqr cbrt root pow abs sgn sign min max floor ceil mod gcd lcm sin cos tan sec csc cot exp
    log ln lg sum prod cyc sym
    """
  :symbol      => """
    alpha beta gamma delta epsilon zeta eta theta iota kappa lambda mu nu xi omicron pi rho sigma
    tau upsilon phi chi psi omega
    """
  :condition   => "for if when where with given"
  :conjunction => "and or"
}

pub data Word { text: Text, kind: Kind }

// Returns the word that the text begins with, as it was typed, whatever its case.
pub fn word_at(text: Str) -> Word? {
  for kind in Kind.all {
    for word in spellings(kind).words() {
      if not text.first_bytes(word.size).equals_no_case_ascii(word) { continue }

      // Two letters are a likely product, as in lm + mn + ln, so long as no argument can follow.
      if kind == :function and word.size == 2 and ends_term(text[word.size..]) { continue }
      return Word { text: text[..word.size], kind }
    }
  }

  none
}

fn ends_term(rest: Str) -> Bool {
  next = rest.trim_start()
  next.is_empty() or ["+", "-", "−", ")", "=", "<", ">", "≤", "≥"].any(end => next.starts_with(end))
}

// Letters that stand side by side, from this offset.
pub data Run { start: Size, letters: Str }

// No list has every word. What gives the others away is that they bring in letters of their own,
// while a product's letters are nearly always used elsewhere too. One new letter is let through,
// for the k of kab.
pub fn first_unlisted(text: Str, variables: Set<u8>) -> Run? {
  runs_in(text).first_where(run => run.letters.bytes.count(letter => not variables.has(letter)) > 1)
}

// Returns the letters that are plainly variables somewhere in the question.
pub fn letters_of_products(question: Str) -> Set<u8> {
  var variables = Set<u8>()
  for run in runs_in(question) {
    if run.is_plainly_product() { variables.extend(run.letters.bytes) }
  }

  variables
}

fn runs_in(text: Str) -> List<Run> {
  var input = scan.new(text), runs = List<Run>()
  while not input.is_at_end() {
    run = Run { start: input.offset(), letters: input.eat_while(alphabet) }
    if run.letters.is_empty() { _ = input.next() } else { runs.push(run) }
  }

  runs
}

// It's short, or is a stretch of the alphabet in any order, as abc and xyzw are.
fn Run.is_plainly_product(self) -> Bool {
  sorted = @letters.bytes.sorted()
  sorted.size <= 2 or every at in 1..sorted.size { sorted[at] == sorted[at - 1] + 1 }
}

// Would the text make the number before it scientific notation, as in 1e-3 or 2E6?
pub fn is_power_of_ten_at(text: Str) -> Bool {
  exponent = text.strip_prefix("e") else text.strip_prefix("E") else return false
  ["", "+", "-", "−"].any(sign => exponent.strip_prefix(sign)?.bytes is some(['0'..='9', ..]))
}
