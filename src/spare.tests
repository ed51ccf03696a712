import ./notation
import ./samples { asked }

// The gaps that are kept, with the equations' first.
fn kept(text: Str, nonnegative: Str, given: Str, kind: Kind) -> Text {
  inequality = asked(text, nonnegative, given)
  fewer = dropped_selectively(Problem.of(inequality), kind)
  fewer.gaps.map(gap => notation.write(gap.written, inequality.names)).join("; ")
}

test kept {
  "a + b >= 2", "ab", "a <= 5; ab = 1; b <= 7", :bounds        => "a*b - 1"
  "a + b <= 9", "", "a <= 5; a <= 8; b >= 1; b <= 4", :bounds  => "5 - a; 4 - b"
  "a^2 >= 0", "", "a = b; a <= 5", :bounds                     => "a - b"
  "a^2 >= 0", "", "a = b; a <= 5", :conditions                 => ""
  "a >= 1", "a", "a^3 = 8; a >= 2", :conditions                => "a - 2"
  "a + b >= 2", "", "ab = 1; 0 <= a <= 5; b >= 0", :conditions => "a*b - 1; a - 0; b - 0"
  "x <= 3000", "", "x >= 5; x <= 2027", :bounds                => "2027 - x"
}
