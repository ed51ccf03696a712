import ./check
import ./samples { asked }

test "a proof without the spare conditions comes with numbers that meet them all" {
  inequality = asked("a + b + c >= 3", "abc", "abc = 1; a >= 2; b <= 1/3")
  some(:proof(mix, divisor, some(example))) =
    prove_without_spares(inequality, Problem.of(inequality)) else panic("it's proved")
  expect check.accepts_proof(inequality, mix, divisor)
  expect check.meets_conditions(inequality, example)
}

test "a detour that finds no proof is undecided, and never false" {
  inequality = asked("x <= 1", "", "x^2 = 2; x <= 5")
  expect prove_without_spares(inequality, Problem.of(inequality)) is none
}

test "a detour stops a long search only if it has found a proof" {
  (text, is_proved) = each(("x^2 >= 0", true), ("x^4y^2 + x^2y^4 + 1 >= 3x^2y^2", false))
  inequality = asked(text, "", "x <= 5")
  with Effort = Detour { inequality, problem: Problem.of(inequality) } {
    Effort.spend(patience)
    if is_proved { expect Effort.spend(1.0) fails Stopped {} } else { Effort.spend(patience) }
  }
}

// A detour would print quotients for these, or slow them down.
test "a search that takes under a second makes no detour" {
  set_time_limit(120s)
  names = List.filled_by(35, at => "x{at}")
  inequality = each(
    asked("a + b + c + d >= 4", "abcd", "abcd = 1; a >= b >= c >= d"),
    asked("a^2b + b^2c + c^2d + d^2a >= 4", "abcd", "abcd = 1; d <= 5"),
    asked("{names.join("+")} <= 35", "", names.map(name => "{name} <= 1").join(";")),
  )

  var detour = Detour { inequality, problem: Problem.of(inequality) }
  found = with Effort = edit detour { tries.make_all(inequality, Problem.of(inequality)) }
  expect found is some(:proof(_, none, _)) and not detour.is_made
}
