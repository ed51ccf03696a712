# polyproof

Proves a polynomial inequality by writing the difference of its sides as a positive mix of squares,
or finds exact numbers that break it, or admits that it found neither.

Build it with `stet release -o out/polyproof`.

    $ out/polyproof 'a^2 + b^2 + c^2 >= ab + bc + ca'
    Proved: a^2 + b^2 + c^2 >= a*b + b*c + c*a
    for all real a, b, c

    a^2 + b^2 + c^2 - (a*b + b*c + c*a)
      = 1/2*(a - b)^2
      + 1/2*(a - c)^2
      + 1/2*(b - c)^2

    $ out/polyproof '(a + b)(b + c)(c + a) >= 8abc' --nonneg a,b,c
    Proved: (a + b)*(b + c)*(c + a) >= 8*a*b*c
    for all a, b, c >= 0

    (a + b)*(b + c)*(c + a) - 8*a*b*c
      = a*(b - c)^2
      + b*(a - c)^2
      + c*(a - b)^2

    $ out/polyproof 'x^2 + y >= x' --nonneg y
    False: x^2 + y >= x
    for all real x and all y >= 0

    At x = 1/2, y = 0
      left side  = 1/4
      right side = 1/2

    $ out/polyproof 'x^4y^2 + x^2y^4 + 1 >= 3x^2y^2'
    Undecided: x^4*y^2 + x^2*y^4 + 1 >= 3*x^2*y^2
    for all real x, y

    Found neither a proof nor a counterexample. It may be true, or it may be false.

    $ out/polyproof 'a^2 + b^2 >= 1/2' --given 'a + b = 1'
    Proved: a^2 + b^2 >= 1/2
    for all real a, b
    given a + b = 1

    a^2 + b^2 - 1/2
      = 1/2*(a - b)^2
      + (1/2*a + 1/2*b + 1/2)*(a + b - 1)

    The conditions hold at a = 1, b = 0

It exits with 0 for Proved, 1 for False, 2 if the question can't be read, and 3 for Undecided.

## Asking
- Write two polynomials with `>=` or `<=` between them. They may use `+ - * ^`, parentheses, exact
  decimals and division by a number. The first lines of the answer show how they were read.
- A variable is a letter and any digits after it. So `2ab` is `2*a*b`, and `x1` is one variable.
- Words such as `sqrt`, `or`, `Prove` and `positive` are refused. So are the names of all 24 Greek
  letters, such as `pi` and `mu`, and so is `1e-3`. If you do mean a product that looks like one,
  write its `*`, as in `m*u`. Otherwise one or two letters are a product, even `f(x)`.
- Beware that `0.3(3)` is read as a product, and so is a label such as `(2)` after the inequality.
  `+-` is read as a minus. None of these gets a warning.
- `1/2ab` is half of `ab`, and `x^3/2` is half of `x^3`. `a/2b` and `x^1/2` are refused as unclear.
- Variables are real, unless `--nonneg a,b` or `--nonneg all` says that they're at least 0.
- Most contest inequalities take under a second. It gives up after a minute, or after `--time 10m`.
  With no symmetry, degree 6 in four variables or degree 4 in six can take half a minute.
- Some true inequalities aren't a mix of squares, such as Motzkin's above and Schur's of degree 3.
  The second try, below, settles Schur's. For others, try multiplying both sides by something
  positive: `(x^2 + y^2 + 1)` settles Motzkin's.
- Undecided doesn't mean that there's no such mix. The search misses some, above all at high
  degrees, as with `(1 + x)^30 >= 1 + 30x` and `x^2026 + y^2026 + 1 >= 0`.
- Large numbers are usually no trouble if the sides are equal at fractions, as they are in
  `x^4 + 3*2027^4 >= 4*2027^3x`. Otherwise they can be: with 4 for the 3, that's Undecided.

## Conditions
- `--given` takes two polynomials with `=`, `>=` or `<=` between them, or a chain such as
  `-1 <= x <= 1`. Repeat it for more. They're read by the inequality's rules.
- Every condition needs its own `--given`, so `and` and `or` are refused. Between two signs of a
  chain, so are a line break and a space that multiplies: write `0 <= ab <= 1` or `0 <= a * b <= 1`.
  That can't catch everything, and `a=1 -b=2` is still one chain, with `1 - b` in the middle.
- A condition's *gap* is its greater side minus its lesser, or an equation's left minus its right.
  In a proof, the gaps of `>=` and `<=` conditions may multiply a term as nonnegative variables do.
  Each equation may add one term at the end, which is any polynomial times its gap.
- Impossible conditions make anything true. So a proof ends with numbers that meet them, or with
  `Found no numbers that meet the conditions. Check that some do.` Both exit with 0.
- A spare condition, which the proof doesn't need, usually costs a few seconds at most. That's so
  if the proof takes about a second or less without it, and the inequality is false without each of
  the other conditions. It may have a high degree, as `x^2027 + y^2027 = 2` does. The answer still
  lists it, and any numbers shown still meet it. Looking for such a proof can add a few seconds to
  a long search that needs every condition.
- Only fractions are shown. So `x <= 1` given `x^2 = 2` is Undecided. Fractions are found readily on
  planes, on spheres and where an equation is linear in a variable, as `abc = 1` is. On others, such
  as `a^3 + b^3 + c^3 = 3`, only small ones are.
- Some true problems stay Undecided, such as `a + b + c + d + e >= 5` given `abcde = 1`. Each try
  goes at most three degrees past its question's own, and is weak where the sides are equal at
  irrational numbers, or with dozens of variables or thousands of conditions.

## The second try
If it finds neither a proof nor a counterexample, it tries once more, with the difference multiplied
by the sum of the variables. Each term of that proof is divided by the sum.

    $ out/polyproof 'a^2b + b^2c + c^2a >= 3abc' --nonneg all
    Proved: a^2*b + b^2*c + c^2*a >= 3*a*b*c
    for all a, b, c >= 0

    a^2*b + b^2*c + c^2*a - 3*a*b*c
      = 1/2*(a*b - a*c)^2/(a + b + c)
      + 1/2*(a*b - b*c)^2/(a + b + c)
      + 1/2*(a*c - b*c)^2/(a + b + c)
      + a*b*(a - c)^2/(a + b + c)
      + a*c*(b - c)^2/(a + b + c)
      + b*c*(a - b)^2/(a + b + c)

    The divisor is 0 only where every variable is 0, and the inequality holds there too.

- A negative sum would prove nothing. So every variable has to be plainly at least 0, by `--nonneg`
  or by a condition such as `0 <= a <= 1` or `a >= b >= 0`. Otherwise there's no second try.
- The last line is left out if the conditions rule that point out, as `abc = 1` does.
- With conditions, it may come before the first try is over, if that's taking long.
- `--time` covers both tries together. The second has a higher degree, and can take far longer.

## How it searches
It tries small fractions (src/grid.stet), and then walks downhill and rounds (src/descent.stet).
If nothing breaks the inequality, it works out which squares, times which nonnegative variables,
could be in a proof (src/family.stet). It generates simple ones first (src/candidates.stet), then
completes the square (src/completion.stet), and then rounds a numerical solution (src/guide.stet).
An exact simplex method finds the weights (src/mix.stet).

With conditions, the points are moved to meet them, in floats (src/region.stet) and then exactly
(src/surface.stet). It looks for a proof that needs fewer conditions first. Then it tries one degree
after another (src/ladder.stet), ignoring multiples of the equations' gaps (src/ideal.stet).

If that's long or finds nothing, it makes a short detour: both tries, without the conditions that
seem spare (src/spare.stet). Then it goes on from where it was. "Long" is by a count of the work
done (src/effort.stet) and not by the clock, so a busy machine gives the same answer.

The second try is the same search again, if the sum is safe to divide by (src/divisor.stet).
If both fail with no conditions, they're made once more if the walk downhill found that the sides
are equal at larger numbers, such as 2027. The squares then have to be 0 there too.

## What's proved, and what's tested
**Checked on every run.** The searches aren't proved. Each answer that they propose is checked
before anything is printed, and the program would crash rather than give one that failed. It also
checks that every variable has a well-formed name of its own.

**Proved.** The checks (src/check.stet), the arithmetic beneath them and the printing are proved. So
all of this is true of every printed answer, for the question as it was read:
- The first lines repeat that question: its two sides, its sign, and a `given` line for each
  condition, in order. Every `--given` is handed to the parser, and no condition comes from anywhere
  else. The nonnegative variables are just those that `--nonneg` names.
- Proved comes with terms that add up exactly to the difference between the two sides. If they're
  quotients, they do so wherever their divisor isn't 0.
- Each term is a product of squares, nonnegative numbers, nonnegative variables and gaps of `>=` and
  `<=` conditions, or else is a multiple of an equation's gap. Quotients are such terms, all over
  the same divisor.
- That divisor is positive at all fractions that meet the conditions, except where every variable is
  0. If that point meets the conditions, the inequality holds there, and a remark says so. Otherwise
  there's no remark.
- So a Proved inequality holds for all fractions that meet the conditions.
- With `--given`, a proof ends with numbers that meet all the conditions exactly, or with the
  warning that it found none. There may still be some.
- False comes with a number for each variable. They meet the conditions exactly, the inequality
  fails there, and the two values shown are those of its left and right sides.
- Any other answer is Undecided, and says that the inequality may be true or false.
- It exits with 0 for Proved, 1 for False and 3 for Undecided, or with 2 if it refuses the question.
  It never exits with 1 for want of a proof, or of time or memory.

src/statement.stet says this exactly, and src/reading.stet defines what a printed formula means.

**Where the proofs stop.**
- They don't say that the question was read as you meant it. A misread one can be Proved or False,
  so check the answer's first lines. "Asking" and "Conditions" above have the known cases.
- They speak of fractions, while an answer says "for all real". A proof with no divisor holds for
  irrational numbers too, since its terms add up in the same way. But that a divisor is positive at
  irrational numbers is only tested. This matters for conditions such as `x^2 = 2`, which no
  fraction meets.
- They don't say that it ever answers, or that it can't crash.

**Only tested.**
- How the text is read and what's refused, including how a chain is split into conditions. The
  parser is compared with a model, on generated questions (src/typing.tests). Words are spotted by a
  list and a rule of thumb (src/words.stet), so a short one can still pass for a product.
- Refusals' messages, the reason given for Undecided, and fractions being in lowest terms.
- That the limits on time and memory stop the work. slow/memory.sh, which is run by hand, fills the
  real 4 GiB, and the other tests use smaller limits.
- That each equation adds at most one term, and that those come last.
- That a divisor is the sum of the variables, in order. When the second try comes, and that it
  does only if each variable is plainly at least 0.
- How often the searches succeed, including the one for numbers that meet the conditions, and how
  soon. test/spare.py adds spare conditions to quick proofs. slow/years.py, which is run by hand,
  puts every number up to 10,000 in four easy problems.

test/answers.py also rechecks printed answers, first lines included, with its own parser and
arithmetic. It asks known inequalities and random ones, with and without conditions, in the
spellings that a coach would use.
