// Spots the words that would otherwise be read as products of variables, as sqrt would be s*q*r*t.
// A coach who meant the product can write it with a *, but one who meant the word would be given an
// answer to another question.

pub table Kind | objection: Str {
  function     | "isn't a polynomial"
  symbol       | "isn't a variable, which is one letter and any digits"
  condition    | "can't begin a condition, so use --nonneg"
}

table spellings(kind: Kind) -> Str {
  :function  => """
    sqrt cbrt root pow abs sgn sign min max floor ceil mod gcd lcm sin cos tan sec csc cot exp log
    ln lg sum prod cyc sym
    """
  :symbol    => "pi phi psi alpha beta gamma delta epsilon theta lambda sigma omega"
  :condition => "for if when where with given"
}

pub data Word { text: Text, kind: Kind }

// Returns the word that the text begins with, as it was typed, whatever its case.
pub fn word_at(text: Str) -> Word? {
  for kind in Kind.all {
    for word in spellings(kind).words() {
      if not text.first_bytes(word.size).equals_no_case_ascii(word) { continue }

      // Two letters are a likely product, as in lm + mn + ln, so long as no argument can follow.
      if kind == :function and word.size == 2 and ends_term(text[word.size..]) { continue }
      return Word { text: text[..word.size], kind }
    }
  }

  none
}

fn ends_term(rest: Str) -> Bool {
  next = rest.trim_start()
  next.is_empty() or ["+", "-", "−", ")", "<", ">", "≤", "≥"].any(end => next.starts_with(end))
}

// Would the text make the number before it scientific notation, as in 1e-3 or 2E6?
pub fn is_power_of_ten_at(text: Str) -> Bool {
  match text.bytes {
    ['e' | 'E', '0'..='9', ..] | ['e' | 'E', '+' | '-', '0'..='9', ..] => true
    else => false
  }
}
