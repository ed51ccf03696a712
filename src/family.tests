import ./grid
import ./samples { asked, shown_families }

fn listed(text: Str, nonnegative: Str) -> Text {
  found = families(Problem.of(asked(text, nonnegative))) else return "too many"
  shown_families(found, samples.names)
}

test listed {
  "a^2 + b^2 >= ab", ""          => "1: b, a"
  "a^2 + b^2 >= ab", "ab"        => "1: b, a; a*b: 1"
  "a^3 + b^3 >= 0", "ab"         => "b: b, a; a: b, a"
  "a^4b^2 + a^2b^4 + 1 >= 0", "" => "1: 1, a*b^2, a^2*b"
  "a^100000 + 1 >= 0", ""        => "too many"
}

test "the squares have to vanish where the sides are equal" {
  problem = Problem.of(asked("a^3 + 8b^3 >= 2ab(a + 2b)", "ab"))
  zeros = grid.search(problem).zeros
  found = families(problem) else panic("there are few")
  expect shown_families(found.map(family => family.vanishing_at(problem, zeros)), samples.names)
    == "b: a - 2*b; a: a - 2*b"
}
