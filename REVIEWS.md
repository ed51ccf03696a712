# Reviews

## 2027-01-09, at bde3cb3

**What I tried.** About 450 questions by hand: contest problems, odd spellings, words among the
formulas, impossible conditions, the second try's edges, one problem at many scales, the largest
inputs (15,000 variables, 499 parentheses, a chain of 30,000), signals and a full output. Then about
19,000 random questions, mostly with conditions and symmetry, rechecked by test/answers.py's
arithmetic. Nothing panicked, and every answer that I rechecked was right for the question as it was
read.

### Bug 1. Two conditions in one `--given` are read as a product, and the verdict can be wrong
Each of these should be refused with exit 2, or answered as it was meant (rules 5 and 6 in
NOTES.md). `and` is refused if the variables are x and y, or a, b and c. With a, b, c and d, it
isn't.

| Arguments | What's so | What it did |
|-|-|-|
| `'a^2+b^2 >= 2' --given 'a+b=1 and c+d=2'` | false at a = 1, b = 0, c = 2, d = 0 | Proved, exit 0 |
| `'x >= 0' --given 'x=-1 or x=1'` | false at x = -1 | Proved, exit 0 |
| `'a+b >= 4' --given 'a>=1 b>=2'` | false at a = 1, b = 2 | Proved, exit 0 |
| `'ac+bd >= ad+bc' --given 'a>=b and c>=d'` | true: (a - b)(c - d) | False, exit 1 |
| `'ac+bd <= 1' --given 'a^2+b^2=1 and c^2+d^2=1'` | true, by Cauchy-Schwarz | False, exit 1 |
| `'x^2 >= 1' --given 'x<=-1 or x>=1'` | true | False, exit 1 |

The third is the same with a newline for the space, as when a system is pasted. The fourth's
counterexample is `a = 0, b = 1, c = 0, d = -1, n = 0`, which breaks `a >= b`. Those with `and` or a
space get the right answers with a `--given` for each condition.

There's no warning, and each proof ends with `The conditions hold at`. The only sign is in the first
lines, as in `given a >= b*a*n*d*c`. The rule of thumb in NOTES.md does let these words through, but
no coach means them as products, and one could set a false problem because of it.

### Bug 2. A condition with a year for its exponent uses up the time on an easy proof
`'x^2+y^2 >= 2xy' --given 'x^2027+y^2027=2'` should be Proved at once, by `(x - y)^2`, as it is
without the condition. It ran for the full minute, and was Undecided. With `--time 4m` it printed
that one-term proof after 93 s. With 100 for the exponent it takes 0.1 s, and with 500, 8 s.

### For the owner to decide
These follow README.md or NOTES.md, or are misses that SPEC.md allows, but could hurt a coach.
- **Other misreadings give a verdict, with no warning.** The true `'x^3/2 >= x' --given 'x>=1'`,
  meant as a power, is False. So are `a + 1/4a >= 1` meant as 1/(4a), `a2+b2 >= 2ab` as pasted from
  a PDF, `f(x)^2 >= 0`, and `a^2+b^2 >= 2ab` with a label after it, such as `(2)` or `(AM-GM)`.
- **Impossible conditions exit with 0.** `'a >= 5' --nonneg all --given 'a+b=-1'` is Proved, and
  only its last line warns. Sound conditions can get the same warning: `a^2+b^2+c^2 = 3*2027^2`
  does, though it's a sphere through a = b = c = 2027. Given that, `a+b+c <= 1` is Undecided.
- **Easy quartics are missed once their numbers pass 20.** `(x-20)^2(x^2+1) >= 0` is Proved, and
  `(x-21)^2(x^2+1) >= 0` is Undecided. So is `x^4 + 3*21^4 >= 4*21^3x`. README.md warns mainly of
  high degrees.
- **The second try depends on how a bound is spelled.** `'a^2b+b^2c+c^2a >= 3abc' --nonneg a,b` is
  Proved given `c >= b*b*b` or `c >= b^2`, and Undecided given `c >= b^3` or `2c >= 0`.
- **Many variables are slow, even with no conditions.** `x1 + ... + x100 >= 0` with `--nonneg all`
  takes 15 s, and with 130 variables, 47 s.
- **No claim covers a divisor's sign at irrational numbers.** The claims speak of fractions. None
  meets `x^2 = 2`, so they'd be content with `x = x^2/(x)` as a proof of `x >= 0` there. The program
  rightly says Undecided, and tests check that. README.md now names this gap.

## 2027-01-09, a second review, at dc4477e

**What I tried.** I looked where the review above didn't, and its two bugs are still open.
- About 900 chosen questions: options in odd places, text that isn't UTF-8, closed outputs, standard
  families in up to 24 variables, exponents up to 2027, and contest problems with a spare condition.
- 1,200 questions, each asked twice, and again of the program before the ticket (b0a008b). The two
  runs always agreed, and whatever was settled before has the same text and speed now. I fed the
  first lines back in, and each proof with no divisor as an identity. They all held.
- 4,000 with a planted answer, either linear or only just false. None got the opposite verdict.
- 5,700 with degenerate conditions, numbers from 1/10^400 to 10^400, or exponents up to the limit.
  None panicked or ran far past `--time`. I didn't recheck their arithmetic.

### Bug 3. Short names of Greek letters are read as products, and the verdict can be wrong
NOTES.md says that Greek letters are refused, so each of these should exit with 2, as it does with
`alpha` for the name. `mu`, `nu` and `xi` get through, and so do `rho`, `tau` and `eta` when two of
their letters are variables. README.md does say that two letters are a product, but not three.

| Arguments | What's so | What it did |
|-|-|-|
| `'x^2+y^2 >= 2mu^2' --given 'x+y=2mu'` | true, and Proved with `m` for `mu` | False, exit 1 |
| `'rho^2+r^2+h^2 >= 2*rho*r'` | true: (rho - r)^2 + h^2 | False, exit 1 |
| `'m*mu^2 >= 0'` | false at m = -1, mu = 1 | Proved, exit 0 |

There's no warning. The only sign is in the first lines, as in `r*h*o^2`.

### Bug 4. A spare bound turns a proof of 0.3 s into minutes of work, and Undecided
Each of these is Proved by the second try in 0.3 s or less without its `<=` and `>=` conditions.
That proof still holds with them, so each should be Proved in seconds. All have `--nonneg all`.

    'a^2b+b^2c+c^2d+d^2a >= 4' --given 'abcd=1' --given 'a+b<=5'
    'a+b+c+d >= 4' --given 'abcd=1' --given 'a<=2' --given 'b<=3' --given 'c<=4' --given 'd<=5'
    'a+b+c+d >= 4' --given 'abcd=1' --given 'a+b>=c' --given 'b+c>=a' --given 'c+a>=b'

Each ran for the full minute, and was Undecided. So were the last two after `--time 8m`. README.md
says that it "looks for a proof that needs fewer conditions first". The ticket's own
`'ab+bc+ca-abc <= 2' --given 'a^2+b^2+c^2+abc=4'` goes from 0.6 s to 27 s given `a<=2` and
`b<=3`, which its equation already implies.

### For the owner to decide
These follow README.md or NOTES.md, or are misses that SPEC.md allows, but could hurt a coach.
- **The second try never says False, though the same search by hand can.** With `--nonneg all`,
  `(a-2027)^4+(b-7)^2+(c-45)^2 >= 1/100` is Undecided. With both sides multiplied by `(a+b+c)`, it's
  False at once, at numbers that break the original too.
- **Some stock problems are Undecided at once.** With `--nonneg all`, they include `a+b+c >= 3`
  given `abc >= 1`, Schur's of degree 5 (degrees 3 and 7 are Proved), and `abcdef <= 1` given that
  each variable is at most 1. So are `(a+2b+3c)^8+(a-b)^8 >= 0` and the false `x <= 10^28`.
- **A high power of a sum is costly, even where the answer is plain.** `(a+b)^100 >= 0` takes 14 s,
  and `(x-1)^2026 >= 0` uses the whole minute. `(a+b+c)^200 <= a^200+b^200+c^200`, which fails at
  a = b = c = 1, runs out of memory in 4 s.
- **Two more spellings give a verdict on another question.** The repeating decimal `0.3(3)` is read
  as 9/10, so the true `x^2+1/3 >= 0.3(3)` is False. `--given 'x = 1 +- 2'` is read as `x = 1 - 2`.
