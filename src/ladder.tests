import ./samples { asked, shown_families }
import ./symmetry { Symmetry }

// The pruned families of a degree. Their multipliers call the first bound g.
fn listed(text: Str, given: Str, degree: Int) -> Text {
  problem = Problem.of(asked(text, "abc", given))
  names = asked(text).names + ["g"]
  all = families(problem, degree) else return "too many"
  (symmetry, multiples) = (Symmetry.trivial(), ideal.multiples(problem, degree))
  kept = pruned(Goal { problem, symmetry, multiples }, all)
  shown_families(kept.filter(family => not family.basis.is_empty()), names)
}

test listed {
  "a^2 >= b^2", "a >= b", 2        => "1: b, a; a*b: 1; a*g: 1; b*g: 1"
  "a^2 >= 1", "a >= 1", 5          => "1: 1, a; a: 1; g: 1; a*g: 1"
  "a + b >= 2", "ab = 1", 3        => "1: 1; a: 1, b; b: 1, a; a*b: 1"
  "a^2 + b^2 >= 0", "a + b = 1", 2 => "1: b, a; a: 1; b: 1; a*b: 1"
}

fn degrees_tried(text: Str, given: Str) -> List<Int> { degrees(Problem.of(asked(text, "", given))) }

test degrees_tried {
  "a^2 >= b^2", "a >= b"  => [2]
  "a >= b", "a^2 = 1"     => [1, 2, 3, 4, 5]
  "a^5000 >= b", "a >= 1" => []
}
