// How the tests of the parser and of words find out why a text is refused.
import ./parser

// Where the text stands in a question. `condition` is the second of three. `among_letters` is a
// condition too, and every letter is a variable, so no word gives itself away by having its own.
pub type Slot = inequality | condition | among_letters

const every_letter = "a b c d e f g h i j k l m n o p q r s t u v w x y z"

// Returns the column and the message, or "accepted". No other text may get the blame.
pub fn refusal(text: Str, slot: Slot = :inequality) -> Text {
  (inequality, given, position): (Text, List<Text>, Size?) = match slot {
    :inequality => (text, [], none)
    :condition => ("a >= b", ["a >= 0", text, "b >= 0"], 1)
    :among_letters => ("{every_letter} >= {every_letter.upper_ascii()}", [text], 0)
  }

  _ = parser.parse(inequality, given) catch e {
    expect e.given == position
    return "{e.error.column}: {e.error.message}"
  }

  "accepted"
}
