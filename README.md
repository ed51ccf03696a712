# polyproof

Proves a polynomial inequality by writing the difference of its sides as a positive mix of squares,
or finds exact numbers that break it, or admits that it found neither.

Build it with `stet release -o out/polyproof`.

    $ out/polyproof 'a^2 + b^2 + c^2 >= ab + bc + ca'
    Proved: a^2 + b^2 + c^2 >= a*b + b*c + c*a
    for all real a, b, c

    a^2 + b^2 + c^2 - (a*b + b*c + c*a)
      = 1/2*(a - b)^2
      + 1/2*(a - c)^2
      + 1/2*(b - c)^2

    $ out/polyproof '(a + b)(b + c)(c + a) >= 8abc' --nonneg a,b,c
    Proved: (a + b)*(b + c)*(c + a) >= 8*a*b*c
    for all a, b, c >= 0

    (a + b)*(b + c)*(c + a) - 8*a*b*c
      = a*(b - c)^2
      + b*(a - c)^2
      + c*(a - b)^2

    $ out/polyproof 'x^2 + y >= x' --nonneg y
    False: x^2 + y >= x
    for all real x and all y >= 0

    At x = 1/2, y = 0
      left side  = 1/4
      right side = 1/2

    $ out/polyproof 'x^4y^2 + x^2y^4 + 1 >= 3x^2y^2'
    Undecided: x^4*y^2 + x^2*y^4 + 1 >= 3*x^2*y^2
    for all real x, y

    Found neither a proof nor a counterexample. It may be true, or it may be false.

It exits with 0 for Proved, 1 for False, 2 if the question can't be read, and 3 for Undecided.

## Asking
- Write two polynomials with `>=` or `<=` between them. They may use `+ - * ^`, parentheses, exact
  decimals and division by a number. The first lines of the answer show how they were read.
- A variable is a letter and any digits after it. So `2ab` is `2*a*b`, and `x1` is one variable.
- Variables are real, unless `--nonneg a,b` or `--nonneg all` says that they're at least 0.
- Most contest inequalities take under a second. It gives up after a minute, or after `--time 10m`.
  With no symmetry, degree 6 in four variables or degree 4 in six can take half a minute.
- Some true inequalities aren't a mix of squares, such as Motzkin's above and Schur's of degree 3.
  Try multiplying both sides by something positive: `(x^2 + y^2 + 1)` settles Motzkin's, and
  `(a + b + c)` settles Schur's.

## How it searches
It tries small fractions (src/grid.stet), and then walks downhill and rounds (src/descent.stet).
If nothing breaks the inequality, it works out which squares, times which nonnegative variables,
could be in a proof (src/family.stet). It generates simple ones first (src/candidates.stet), then
completes the square (src/completion.stet), and then rounds a numerical solution (src/guide.stet).
An exact simplex method finds the weights (src/mix.stet).

## What's proved, and what's tested
The searches aren't proved. Every answer that they propose is checked on every run, before anything
is printed, and the program would crash rather than give one that failed. The checks
(src/check.stet) and the arithmetic beneath them are proved, so for the inequality as it was read:
- A proof equals the difference between the two sides, for all fractions. (Polynomials that agree on
  all fractions are the same polynomial.)
- A proof only adds and multiplies squares, nonnegative variables and weights that aren't negative.
  So the inequality holds for all fractions that meet the conditions.
- A counterexample meets the conditions, and the inequality fails there.
- The outcome is False only if there is such a counterexample, and never for want of a proof.

Only tested: reading the question, printing the answer and its exit code, the time limit, and how
often the searches succeed. test/answers.py checks the printed answers with its own parser and
arithmetic, on known inequalities and random ones.
