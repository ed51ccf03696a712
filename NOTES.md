# Notes

## Open questions about the spec
- May a proof multiply the difference by something positive first, or split into cases? The spec says
  that a proof "expands exactly to the difference", so we take it that it may not. Some true
  inequalities, such as Schur's of degree 3 and Motzkin's, have no other proof, and stay undecided.
- Are strict inequalities wanted? A mix of squares only shows `>=`, so `>` and `<` are refused.
- Should letters side by side always be a product? We take it that they are, as in `8abc`, unless
  they look like a word. One or two letters hardly can, so `f(x)`, `tg x` and `mu` are products,
  which only the answer's first line shows. So is `any`, where a and y are variables. The product
  `abs` has to be written `a*b*s`.
- Should `a2` be refused beside `a`? We take it for another variable. So `a2 + b2 >= 2ab`, which is
  what pasting from a PDF can give, is called False.
- Is a fraction of plain numbers always a coefficient, and a whole exponent always complete? We take
  it that they are, since `1/2ab` and `a^3/3` are so common. So the true `a + 1/4a >= 1` is called
  False, and `x^3/2` is half of a cube. Refusing them would be safer, but would cost a `*` or
  parentheses in many ordinary questions.
- Should the search reach high degrees, such as a contest's year? It multiplies everything out and
  considers every monomial, so `x^2026 + 1 >= x` runs out of memory, and even
  `(a - b)^20 + (b - c)^20 + (c - a)^20 >= 0` stays undecided. We take it that an admission will do.
  Reaching them needs another kind of search.
- Does `--time` have to bound the whole run? It bounds reading and searching, each by itself, but
  not writing out an Undecided answer. That only shows with a divisor of millions of digits:
  `x/2^200000000 >= 0` takes about 20 s with `--time 1s`.

## Rules that must always hold
1. Every proof expands exactly to the difference between the two sides.
2. No proof uses a negative weight, or multiplies a square by anything that could be negative.
3. Every counterexample meets the conditions that I stated, and really breaks my inequality.
4. Being unable to find a proof is never reported as my inequality being false.
5. The answer is about the inequality that I typed. What can't be read as one is refused.

## Other rules
- `0^0` is 1, `-a^2` is `-(a^2)`, and `1/2a` is `(1/2)*a`. `a^2^3` and `a 2` are refused.
- Once a term has a variable, a factor that follows a divisor needs its `*`. So `a/2b` and
  `(a + b)/2 (c + d)` are refused. So is `^1/`, as in `x^1/2`, which is most likely a root.
- `**`, `≥`, `≤`, `−`, `·` and `×` are read too. Variables are ASCII letters, and case matters.
- A function's name (src/words.stet) is refused rather than read as a product, in any case and
  wherever it stands: `sqrt(x)`, `Sqrt x`, `2sqrt2`. Only `ln` and `lg` at the end of a term are
  products, as in `lm + mn + ln`.
- `pi`, Greek letters such as `alpha`, and words that begin a condition, such as `for`, are refused.
- Any other run of three or more letters is refused if it brings in more than one letter of its own,
  as `Prove` and `positive` do. A letter isn't its own if it also stands alone, in a pair, or in a
  stretch of the alphabet in any order, such as `abc` or `xyzw`. So `a^2 + b^2 >= kab` is read, and
  `abx >= aby` needs a `*`.
- `1e-3` and `3e2` are refused, since they may be numbers or products. `3*e2` and `1e - 3` are read.
- A name after `--nonneg` that isn't in the inequality is refused, since it's probably a slip.
- An exponent over 1,000,000,000, or parentheses nested 500 deep, are refused.
- Degrees that add up to over 1,000,000,000, across all the terms of the inequality and its proof,
  leave it undecided. So does running out of processor time or of 4 GiB of memory, and then the
  runtime also notes on standard error where it stopped.
- The same question gets the same answer every time, unless a limit on time or memory cuts it short.
