// These tests run the real main on a simulated machine.
import sim
import server/scenarios { CommandResult, run_command }

fn expect_answer(arguments: Str, exit_code: u8, text: Str) {
  scenarios.run(main, autostart: false, () => {
    expect run_command(arguments) == CommandResult { exit_code, stdout: "{text}\n" }
  })
}

fn expect_refusal(arguments: Str, message: Str) {
  scenarios.run(main, autostart: false, () => {
    expect run_command(arguments)
      == CommandResult { exit_code: 2, stderr: "polyproof: {message}\n" }
  })
}

// How a question is read and repeated

test "an inequality may begin with a minus sign" with scenarios {
  expect_answer("-x<=0", 1, """
    False: -x <= 0
    for all real x

    At x = -1
      left side  = 1
      right side = 0
    """)
}

test "typeset signs and decimals are repeated in plain notation" with scenarios {
  expect_answer("'x10**2 + 0.5·x2 ≥ x10 − 0' --nonneg x2", 1, """
    False: x10^2 + 1/2*x2 >= x10 - 0
    for all real x10 and all x2 >= 0

    At x2 = 0, x10 = 1/2
      left side  = 1/4
      right side = 1/2
    """)
}

test "a variable that's only in a condition is a variable too" with scenarios {
  expect_answer("ab>=1/4 --nonneg {each("all", "a,b,c")} --given a=b=c --given a+b+c=1", 1, """
    False: a*b >= 1/4
    for all a, b, c >= 0
    given a = b
    given b = c
    given a + b + c = 1

    At a = 1/3, b = 1/3, c = 1/3
      left side  = 1/9
      right side = 1/4
    """)
}

test "a chain is a condition for each pair, and may begin with a minus sign" with scenarios {
  expect_answer("x>=4 --given '-1 <= x ≤ 5' --given x^2=9", 1, """
    False: x >= 4
    for all real x
    given -1 <= x
    given x <= 5
    given x^2 = 9

    At x = 3
      left side  = 3
      right side = 4
    """)
}

test "a space is still a product outside a chain's signs, and so is m*u" with scenarios {
  expect_answer("'2 m*u >= 5' --given 'm = 1' --given '2 = m * u = 2u - 2'", 1, """
    False: 2*m*u >= 5
    for all real m, u
    given m = 1
    given 2 = m*u
    given m*u = 2*u - 2

    At m = 1, u = 2
      left side  = 4
      right side = 5
    """)
}

// Proved

test "a proof is an identity, with a line for each square" with scenarios {
  expect_answer("ab(a+b)/2<=(a^3+b^3)/2 --nonneg a,b", 0, """
    Proved: a*b*(a + b)/2 <= (a^3 + b^3)/2
    for all a, b >= 0

    (a^3 + b^3)/2 - a*b*(a + b)/2
      = 1/2*a*(a - b)^2
      + 1/2*b*(a - b)^2
    """)
}

test "a proof's squares are 0 at a large number where the sides are equal" with scenarios {
  expect_answer("x^3+2*2027^3>=3*2027^2x --nonneg x", 0, """
    Proved: x^3 + 2*2027^3 >= 3*2027^2*x
    for all x >= 0

    x^3 + 2*2027^3 - 3*2027^2*x
      = 4054*(x - 2027)^2
      + x*(x - 2027)^2
    """)
}

test "a proof adds a multiple of an equation's gap" with scenarios {
  expect_answer("a^2+b^2>=1/2 --given a+b=1", 0, """
    Proved: a^2 + b^2 >= 1/2
    for all real a, b
    given a + b = 1

    a^2 + b^2 - 1/2
      = 1/2*(a - b)^2
      + (1/2*a + 1/2*b + 1/2)*(a + b - 1)

    The conditions hold at a = 1, b = 0
    """)
}

test "a proof ends by saying whether any numbers meet the conditions" with scenarios {
  (condition, ending) = each(
    ("x >= 2", "The conditions hold at x = 2"),
    ("x^2 = -1", "Found no numbers that meet the conditions. Check that some do."),
  )

  expect_answer("x^2>=0 --given '{condition}'", 0, """
    Proved: x^2 >= 0
    for all real x
    given {condition}

    x^2 - 0
      = x^2

    {ending}
    """)
}

test "conditions with no variables just hold" with scenarios {
  expect_answer("2>=1 --given 1=1", 0, """
    Proved: 2 >= 1
    given 1 = 1

    2 - 1
      = 1

    The conditions hold.
    """)
}

test "impossible conditions prove anything, with a warning" with scenarios {
  expect_answer("a>=5 --given a+b=-1 --nonneg all", 0, """
    Proved: a >= 5
    for all a, b >= 0
    given a + b = -1

    a - 5
      = 6*a
      + 5*b
      + (-5)*(a + b - (-1))

    Found no numbers that meet the conditions. Check that some do.
    """)
}

// The second try

test "Schur's inequality is proved by quotients, with a remark on their divisor" with scenarios {
  expect_answer(
    "a(a-b)(a-c)+b(b-a)(b-c)+c(c-a)(c-b)>=0 --nonneg {each("all", "a,b --nonneg c")}",
    0,
    """
      Proved: a*(a - b)*(a - c) + b*(b - a)*(b - c) + c*(c - a)*(c - b) >= 0
      for all a, b, c >= 0

      a*(a - b)*(a - c) + b*(b - a)*(b - c) + c*(c - a)*(c - b) - 0
        = a*b*(a - b)^2/(a + b + c)
        + a*c*(a - c)^2/(a + b + c)
        + b*c*(b - c)^2/(a + b + c)
        + 1/2*(a^2 - a*b + b*c - c^2)^2/(a + b + c)
        + 1/2*(a^2 - a*c - b^2 + b*c)^2/(a + b + c)
        + 1/2*(a*b - a*c - b^2 + c^2)^2/(a + b + c)

      The divisor is 0 only where every variable is 0, and the inequality holds there too.
      """,
  )
}

test "quotients need no remark if the conditions keep their divisor from 0" with scenarios {
  expect_answer("a+b+c>=3 --nonneg all --given abc=1", 0, """
    Proved: a + b + c >= 3
    for all a, b, c >= 0
    given a*b*c = 1

    a + b + c - 3
      = a*b*(c - 1)^2/(a + b + c)
      + a*c*(b - 1)^2/(a + b + c)
      + b*c*(a - 1)^2/(a + b + c)
      + 1/2*(a + b - 2)^2/(a + b + c)
      + 1/2*(a + c - 2)^2/(a + b + c)
      + 1/2*(b + c - 2)^2/(a + b + c)
      + (-a - b - c + 6)*(a*b*c - 1)/(a + b + c)

    The conditions hold at a = 1, b = 1, c = 1
    """)
}

test "a bound does the work of --nonneg, and multiplies terms as it was typed" with scenarios {
  expect_answer("a^2b+b^2c+c^2a>=3abc --nonneg a,b --given '0 <= c'", 0, """
    Proved: a^2*b + b^2*c + c^2*a >= 3*a*b*c
    for all real c and all a, b >= 0
    given 0 <= c

    a^2*b + b^2*c + c^2*a - 3*a*b*c
      = 1/2*(a*c - b*c)^2/(a + b + c)
      + 1/2*(a*b - b*c)^2/(a + b + c)
      + 1/2*(a*b - a*c)^2/(a + b + c)
      + a*b*(a - c)^2/(a + b + c)
      + a*(c - 0)*(b - c)^2/(a + b + c)
      + b*(c - 0)*(a - b)^2/(a + b + c)

    The divisor is 0 only where every variable is 0, and the inequality holds there too.

    The conditions hold at a = 0, b = 0, c = 0
    """)
}

test "what the first try settles has no quotients" with scenarios {
  expect_answer("(a+b)(b+c)(c+a)>=8abc --nonneg all", 0, """
    Proved: (a + b)*(b + c)*(c + a) >= 8*a*b*c
    for all a, b, c >= 0

    (a + b)*(b + c)*(c + a) - 8*a*b*c
      = a*(b - c)^2
      + b*(a - c)^2
      + c*(a - b)^2
    """)
}

test "what the first try refutes is still false" with scenarios {
  expect_answer("a+b+c>=4 --nonneg all --given abc=1", 1, """
    False: a + b + c >= 4
    for all a, b, c >= 0
    given a*b*c = 1

    At a = 1, b = 1, c = 1
      left side  = 3
      right side = 4
    """)
}

test "there's no second try if a bound doesn't have its variable alone" with scenarios {
  expect_answer("a^2b+b^2c+c^2a>=3abc --nonneg a,b --given '2c >= 0'", 3, """
    Undecided: a^2*b + b^2*c + c^2*a >= 3*a*b*c
    for all real c and all a, b >= 0
    given 2*c >= 0

    Found neither a proof nor a counterexample. It may be true, or it may be false.
    """)
}

// False

test "a counterexample shows the value of each side" with scenarios {
  expect_answer("x^2+y>=x --nonneg y", 1, """
    False: x^2 + y >= x
    for all real x and all y >= 0

    At x = 1/2, y = 0
      left side  = 1/4
      right side = 1/2
    """)
}

test "a counterexample meets the conditions, which are repeated in order" with scenarios {
  expect_answer("a^2+b^2<=4 --given a+b=3 --given a-b=1", 1, """
    False: a^2 + b^2 <= 4
    for all real a, b
    given a + b = 3
    given a - b = 1

    At a = 2, b = 1
      left side  = 5
      right side = 4
    """)
}

// Undecided

test "what's true but is proved by neither try isn't called false" with scenarios {
  expect_answer("a+b+c+d+e>=5 --nonneg all --given abcde=1", 3, """
    Undecided: a + b + c + d + e >= 5
    for all a, b, c, d, e >= 0
    given a*b*c*d*e = 1

    Found neither a proof nor a counterexample. It may be true, or it may be false.
    """)
}

test "an inequality that fails only at irrational numbers is undecided" with scenarios {
  expect_answer("x<=1 --given x^2=2", 3, """
    Undecided: x <= 1
    for all real x
    given x^2 = 2

    Found neither a proof nor a counterexample. It may be true, or it may be false.
    """)
}

test "a degree that's too large leaves it undecided" with scenarios {
  expect_answer("(x^100000)^100000>=0", 3, """
    Undecided: (x^100000)^100000 >= 0
    for all real x

    The degree is too large to multiply out. It may be true, or it may be false.
    """)
}

test "running out of memory leaves it undecided, whether it's true or false" {
  sim.allow_panics(1)
  question = "(a + b + c + d + e + f)^64 {each(">=", "<=")} 0"
  answer = run(cli.parse<Options>("polyproof", [question]), memory_bytes: 4 << 20)
  expect answer.outcome.exit_code == 3
  expect answer.text == """
    Undecided: {question}
    for all real a, b, c, d, e, f

    Ran out of memory. It may be true, or it may be false.
    """
}

// Refusals

const how_to_multiply = "For a product, write * between its letters"
const one_each = "every condition needs its own --given"

test "what can't be read is refused" with scenarios {
  expect_refusal("a+>=b", "column 3: expected a number, a variable or (")
}

test "a root that's typed as a power is refused, and isn't proved as a half" with scenarios {
  expect_refusal(
    "x^1/2<=x --nonneg x",
    "column 3: this looks like a root, which isn't a polynomial. To divide, leave out the ^1",
  )
}

test "a product under a slash is refused, and isn't called false as a factor" with scenarios {
  expect_refusal(
    "(a^2+b^2)/2ab>=1 --nonneg a,b",
    "column 12: this may be part of the divisor. If it isn't, write * before it",
  )
}

test "a function is refused, and isn't called false as a product of its letters" with scenarios {
  expect_refusal("a^2+b^2>=sqrt2ab", "column 10: sqrt isn't a polynomial. {how_to_multiply}")
}

test "a Greek letter's name is refused, and isn't read as a product" with scenarios {
  objection = "isn't a variable, which is one letter and any digits. {how_to_multiply}"
  expect_refusal("x^2+y^2>=2mu^2 --given x+y=2mu", "column 11: mu {objection}")
  expect_refusal("rho^2+r^2+h^2>=2*rho*r", "column 1: rho {objection}")
  expect_refusal("m*mu^2>=0", "column 3: mu {objection}")
}

test "words around an inequality are refused, and aren't multiplied into it" with scenarios {
  objection = "looks like a word. {how_to_multiply}"
  expect_refusal("'x^3 + 2 >= 3x --nonneg x'", "column 17: nonneg {objection}")
  expect_refusal("'Prove that a^2 + b^2 >= 2ab'", "column 1: Prove {objection}")
  expect_refusal("'a^3 + b^3 + c^3 >= 3abc (all positive)'", "column 26: all {objection}")
}

test "an unknown variable after --nonneg is refused" with scenarios {
  expect_refusal(
    "a>=b --nonneg a,c",
    "--nonneg names 'c', which isn't a variable of the inequality",
  )
}

test "a condition that's refused is named" with scenarios {
  expect_refusal(
    "a^2>=b^2 --given 'b >= 0' --given 'a > b'",
    "--given number 2, 'a > b', column 3: a condition can't be strict, so write >= or <=",
  )
}

test "two conditions in one --given are refused, and aren't read as a product" with scenarios {
  joined = "can't join conditions, so {one_each}. {how_to_multiply}"
  expect_refusal(
    "x>=0 --given 'x=-1 or x=1'",
    "--given number 1, 'x=-1 or x=1', column 6: or {joined}",
  )

  expect_refusal(
    "ac+bd>=ad+bc --given 'a>=b and c>=d'",
    "--given number 1, 'a>=b and c>=d', column 6: and {joined}",
  )

  expect_refusal(
    "a+b>=4 --given 'a>=1 b>=2'",
    "--given number 1, 'a>=1 b>=2', column 6: this may begin another condition, and {one_each}."
      + " For a product, write * before it",
  )
}
