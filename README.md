# polyproof

polyproof is for contest coaches who have invented an inequality, and need to know that it's true
before they set it. You type two polynomials, and it gives one of three answers.

- **Proved** comes with an identity that you can check by hand. It writes the difference of the two
  sides as a positive mix of squares.
- **False** comes with exact numbers that break the inequality.
- **Undecided** admits that it found neither. The inequality may be true, or it may be false.

Before you rely on an answer, read its first lines, which show how your question was read. Some
spellings are [misread with no warning](#known-misreadings).

## Building it
With Stet installed, run `stet release -o out/polyproof` in this folder. That proves the program's
claims and runs its tests, so it takes a few minutes.

## Asking a question
Write two polynomials with `>=` or `<=` between them, and put quotes around the whole.

    $ out/polyproof 'a^2 + b^2 + c^2 >= ab + bc + ca'
    Proved: a^2 + b^2 + c^2 >= a*b + b*c + c*a
    for all real a, b, c

    a^2 + b^2 + c^2 - (a*b + b*c + c*a)
      = 1/2*(a - b)^2
      + 1/2*(a - c)^2
      + 1/2*(b - c)^2

Variables are real, unless `--nonneg a,b` or `--nonneg all` says that they're at least 0. A proof
may multiply its squares by such variables.

    $ out/polyproof '(a + b)(b + c)(c + a) >= 8abc' --nonneg a,b,c
    Proved: (a + b)*(b + c)*(c + a) >= 8*a*b*c
    for all a, b, c >= 0

    (a + b)*(b + c)*(c + a) - 8*a*b*c
      = a*(b - c)^2
      + b*(a - c)^2
      + c*(a - b)^2

A counterexample shows the value of each side.

    $ out/polyproof 'x^2 + y >= x' --nonneg y
    False: x^2 + y >= x
    for all real x and all y >= 0

    At x = 1/2, y = 0
      left side  = 1/4
      right side = 1/2

Motzkin's inequality is true, but it's one of the [known misses](#known-misses).

    $ out/polyproof 'x^4y^2 + x^2y^4 + 1 >= 3x^2y^2'
    Undecided: x^4*y^2 + x^2*y^4 + 1 >= 3*x^2*y^2
    for all real x, y

    Found neither a proof nor a counterexample. It may be true, or it may be false.

Most contest inequalities take under a second. The search gives up after a minute, unless you give
it another limit, such as `--time 10m`. The program exits with 0 for Proved, 1 for False, 2 if the
question can't be read, and 3 for Undecided.

### Writing a polynomial
- A polynomial may use `+ - * ^`, parentheses, exact decimals and division by a number.
- A variable is a letter and any digits after it. So `2ab` is `2*a*b`, and `x1` is one variable.
- `a/2b` and `x^1/2` are refused as unclear, and so is `1e-3`.
- Words such as `sqrt`, `or`, `Prove` and `positive` are refused. So are the names of all 24 Greek
  letters, such as `pi` and `mu`. If you do mean a product that looks like a word, write its `*`,
  as in `m*u`.

### Adding conditions
`--given` takes two polynomials with `=`, `>=` or `<=` between them, or a chain such as
`-1 <= x <= 1`. They're read by the same rules as the inequality.

    $ out/polyproof 'a^2 + b^2 >= 1/2' --given 'a + b = 1'
    Proved: a^2 + b^2 >= 1/2
    for all real a, b
    given a + b = 1

    a^2 + b^2 - 1/2
      = 1/2*(a - b)^2
      + (1/2*a + 1/2*b + 1/2)*(a + b - 1)

    The conditions hold at a = 1, b = 0

Every condition needs its own `--given`, so `and` and `or` are refused. Between two signs of a
chain, a line break is refused too, and so is a space that multiplies. Write `0 <= ab <= 1` or
`0 <= a * b <= 1`.

A condition's *gap* is its greater side minus its lesser, or an equation's left side minus its
right. In a proof, the gaps of `>=` and `<=` conditions may multiply a term, as nonnegative
variables do. Each equation may add one term at the end, which is any polynomial times its gap.

Impossible conditions make anything true, so **read the last line of a proof**. It either gives
numbers that meet the conditions, or says `Found no numbers that meet the conditions. Check that
some do.` The program exits with 0 in both cases.

You may give a *spare* condition, which is one that the proof doesn't need. The answer still lists
it, and any numbers shown still meet it.

### Proofs that divide: the second try
If the program finds neither a proof nor a counterexample, it tries again with the difference
multiplied by the sum of the variables. Each term of that proof is divided by the sum.

    $ out/polyproof 'a^2b + b^2c + c^2a >= 3abc' --nonneg all
    Proved: a^2*b + b^2*c + c^2*a >= 3*a*b*c
    for all a, b, c >= 0

    a^2*b + b^2*c + c^2*a - 3*a*b*c
      = 1/2*(a*b - a*c)^2/(a + b + c)
      + 1/2*(a*b - b*c)^2/(a + b + c)
      + 1/2*(a*c - b*c)^2/(a + b + c)
      + a*b*(a - c)^2/(a + b + c)
      + a*c*(b - c)^2/(a + b + c)
      + b*c*(a - b)^2/(a + b + c)

    The divisor is 0 only where every variable is 0, and the inequality holds there too.

That last line is left out if the conditions rule the point out, as `abc = 1` does.

A negative sum would prove nothing, so there's no second try unless every variable is plainly at
least 0. You can say so with `--nonneg`, or with a condition such as `0 <= a <= 1` or `a >= b >= 0`.

With conditions, the second try may come before the first is over, if the first is taking long.
`--time` covers both tries together.

## Known misreadings
None of these gets a warning. The program answers the question as it read it, so it can say Proved
or False of something that you didn't mean.

| If you type | It's read as |
|-|-|
| `1/2ab` | half of `ab`, and not `1/(2ab)` |
| `x^3/2` | half of `x^3`, and not a power of 3/2 |
| `a2`, for a square | a variable of its own, even beside `a` |
| `f(x)` | `f*x`, since one or two letters are a product unless they're a word that it knows |
| `0.3(3)`, for a repeating decimal | `0.3*3` |
| a label such as `(2)` or `(AM-GM)` after the inequality | a factor of the last term |
| `+-` | a minus |
| `a=1 -b=2`, for two conditions | one chain, with `1 - b` in the middle |

Words are spotted by a list and a rule of thumb, so another short word can pass for a product too.

## Known misses
Undecided says nothing about whether an inequality is true, or even about whether it's a mix of
squares. These are the kinds of question that are known to be left undecided, or to be slow.

### Proofs that it misses
- **Some true inequalities aren't a mix of squares.** Motzkin's isn't, and nor is Schur's of degree
  3, though the second try settles that one. For others, try multiplying both sides by something
  positive. Multiplying by `(x^2 + y^2 + 1)` settles Motzkin's.
- **High degrees are hard, even where there's a mix.** It misses `(1 + x)^30 >= 1 + 30x`,
  `x^2026 + y^2026 + 1 >= 0` and `(a + 2b + 3c)^8 + (a - b)^8 >= 0`.
- **Large numbers can be trouble unless the sides are equal at fractions.** It proves
  `x^4 + 3*2027^4 >= 4*2027^3x`, whose sides are equal at 2027, but it misses
  `x^4 + 4*2027^4 >= 4*2027^3x`.
- **Some stock problems stay undecided.** With `--nonneg all`, they include Schur's of degree 5,
  `a + b + c + d + e >= 5` given `abcde = 1`, and `a + b + c >= 3` given `abc >= 1`.
- **The search with conditions has a limited reach.** Each try goes at most three degrees past its
  question's own. It's weak where the sides are equal at irrational numbers, and with dozens of
  variables or thousands of conditions.
- **The second try depends on how a bound is spelled.** `c >= 0` makes `c` plainly at least 0, but
  `2c >= 0` doesn't.

### Numbers that it misses
- **Only fractions are shown.** So `x <= 1` given `x^2 = 2` is Undecided, though it's false.
- **Fractions are hard to find on some equations.** They're usually found on planes, on spheres and
  where an equation is linear in a variable, as `abc = 1` is. On others, such as
  `a^3 + b^3 + c^3 = 3`, only small ones are. A large sphere such as `a^2 + b^2 + c^2 = 3*2027^2`
  can be missed too. A proof then ends with the warning, though its conditions are possible.
- **A counterexample can be too far out.** `x <= 10^28` is Undecided.

### Questions that are slow
- **Size costs time.** With no symmetry, degree 6 in four variables or degree 4 in six can take half
  a minute. A hundred variables are slow too, and a high power of a sum, such as `(x - 1)^2026`,
  can use up the time or the memory.
- **The second try can take far longer than the first,** since its degree is higher.
- **A spare condition can slow a proof down, or lose it.** It usually costs a few seconds at most,
  even if it has a high degree, as `x^2027 + y^2027 = 2` does. But the proof may be lost if it takes
  over a second or so anyway, or if it needs a condition that the inequality is true without.
- **Looking for spare conditions takes time.** It can add a few seconds to a long search that needs
  every condition.

## What's proved, and what's only tested
**Checked on every run.** The searches aren't proved. Each answer that they propose is checked
before anything is printed, and the program would crash rather than give one that failed. It also
checks that every variable has a well-formed name of its own.

**Proved.** The checks (src/check.stet), the arithmetic beneath them and the printing are proved. So
all of this is true of every printed answer, for the question as it was read:
- The first lines repeat that question: its two sides, its sign, and a `given` line for each
  condition, in order. Every `--given` is handed to the parser, and no condition comes from anywhere
  else. The nonnegative variables are just those that `--nonneg` names.
- Proved comes with terms that add up exactly to the difference between the two sides. If they're
  quotients, they do so wherever their divisor isn't 0.
- Each term is a product of squares, nonnegative numbers, nonnegative variables and gaps of `>=` and
  `<=` conditions, or else is a multiple of an equation's gap. Quotients are such terms, all over
  the same divisor.
- That divisor is positive at all fractions that meet the conditions, except where every variable is
  0. If that point meets the conditions, the inequality holds there, and a remark says so. Otherwise
  there's no remark.
- So a Proved inequality holds for all fractions that meet the conditions.
- With `--given`, a proof ends with numbers that meet all the conditions exactly, or with the
  warning that it found none. There may still be some.
- False comes with a number for each variable. They meet the conditions exactly, the inequality
  fails there, and the two values shown are those of its left and right sides.
- Any other answer is Undecided, and says that the inequality may be true or false.
- It exits with 0 for Proved, 1 for False and 3 for Undecided, or with 2 if it refuses the question.
  It never exits with 1 for want of a proof, or of time or memory.

src/statement.stet says this exactly, and src/reading.stet defines what a printed formula means.

**Where the proofs stop.** There are three things that the proofs leave out.
- They don't say that the question was read as you meant it. A misread one can be Proved or False,
  so check the answer's first lines. [Known misreadings](#known-misreadings) has the known cases.
- They speak of fractions, while an answer says "for all real". A proof with no divisor holds for
  irrational numbers too, since its terms add up in the same way. But that a divisor is positive at
  irrational numbers is only tested. This matters for conditions such as `x^2 = 2`, which no
  fraction meets.
- They don't say that it ever answers, or that it can't crash.

**Only tested.** Nothing below is proved.
- Tests check how the text is read and what's refused, including words and how a chain is split into
  conditions. They compare the parser with a model, on generated questions (src/typing.tests).
- They check refusals' messages, the reason given for Undecided, and that fractions are in lowest
  terms.
- They check that the limits on time and memory stop the work. slow/memory.sh, which is run by hand,
  fills the real 4 GiB, and the other tests use smaller limits.
- They check that each equation adds at most one term, and that those terms come last.
- They check that a divisor is the sum of the variables, in order. They also check when the second
  try comes, and that it does only if each variable is plainly at least 0.
- They check how often the searches succeed, and how soon, including the one for numbers that meet
  the conditions. test/spare.py adds spare conditions to quick proofs. slow/years.py, which is run
  by hand, puts every number up to 10,000 in four easy problems.

test/checker.py also rechecks printed answers, first lines included, with its own parser and
arithmetic. test/answers.py gives it known inequalities (test/known.py) and random ones, with and
without conditions, in the spellings that a coach would use.

## For programmers
src/main.stet reads the command line, src/parser.stet reads the question, src/solver.stet decides
it, and src/report.stet words the answer. The solver only checks what the searches propose, and
src/tries.stet lists the order that they run in.

1. A try looks for a counterexample among small fractions (src/grid.stet), and then by walking
   downhill and rounding (src/descent.stet). With conditions, the points are moved to meet them, in
   floats (src/region.stet) and then exactly (src/surface.stet).
2. If nothing breaks the inequality, it looks for a proof (src/recipes.stet). It works out which
   squares, times which nonnegative variables, could be in one (src/family.stet). It generates
   simple ones first (src/candidates.stet), then completes the square (src/completion.stet), and
   then rounds a numerical solution (src/guide.stet). An exact simplex method finds the weights
   (src/mix.stet).
3. With conditions, it first looks for a proof that needs fewer of them (src/spare.stet). Then it
   tries one degree after another (src/ladder.stet), ignoring multiples of the equations' gaps
   (src/ideal.stet).
4. The second try is the same search again, if the sum is safe to divide by (src/divisor.stet).
5. With no conditions, both tries are made once more if the walk downhill finds that the sides are
   equal at larger numbers, such as 2027. The squares then have to be 0 there too.

If all this takes long or finds nothing, there's a short detour, which makes the tries without the
conditions that seem spare (src/detour.stet). If that fails, the search goes on from where it was.
"Long" is by a count of the work done (src/effort.stet) and not by the clock, so a busy machine
gives the same answer.

A change has to pass `stet prove --thorough` and `stet test --thorough --scripts`. NOTES.md has the
rules that must always hold, and the finer ones that this page leaves out.
