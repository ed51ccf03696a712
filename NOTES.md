# Notes

## Open questions about the spec
None.

## Rules that must always hold
1. Every proof, with its quotients added up, equals the difference between the two sides exactly.
2. Each term of a proof is plainly at least 0 wherever my conditions hold. It has no negative
   weight, and multiplies a square only by nonnegative variables and the gaps of `>=` and `<=`
   conditions. Or else it's a polynomial times an equation's gap. It's divided by the sum of the
   variables only if each is plainly at least 0, and the proof covers the point where all are 0.
3. Any numbers shown meet all of my conditions exactly, and a counterexample's really break my
   inequality.
4. Being unable to find a proof is never reported as my inequality being false.
5. The answer is about the inequality that I typed. What can't be read as one is refused.
6. The answer is about all the conditions that I typed, spare ones included, and no others. It shows
   them all.
7. Apart from new refusals, a question that's settled keeps its verdict. If it takes under a second,
   it keeps its text too, and about its speed.
8. The same question gets the same answer every time, unless time or memory runs out.

## Other rules
- When neither a proof nor a counterexample is found, there's a second try, with the difference
  times the sum of the variables. It gives a proof or Undecided, and never False. Each term of its
  proof ends with `/` and the sum in parentheses, in the variables' usual order, even if that's
  `/(x)`.
- There's no second try unless each variable is plainly at least 0. It is if `--nonneg` names it, or
  a condition has it alone on one side, and at least or equal to something that plainly is, as in
  `0 <= a <= 1` or `a >= b >= c >= 0`. A condition on the sum, such as `a + b >= 1`, doesn't count.
- With no conditions, the second try waits until the first is over. With conditions, it needn't, so
  a proof may have quotients though a longer search would find one without.
- If every variable can be 0 at once, a remark under the quotients says that the inequality holds
  there too. That's checked exactly, and there's no second try if it doesn't.
- A proof never splits into other cases. `>` and `<` are refused, in the inequality and in a
  condition.
- When only irrational numbers meet the conditions, as with `x^2 = 2`, a proof ends with the warning
  that it found no numbers, as it does for impossible ones.
- A gap is printed with its sides as they were typed, so that of `b >= 0` is `(b - 0)`. Each
  equation adds at most one term, and those come last, in the order typed.
- A chain may mix its signs, as in `a <= b = c >= d`. A condition may be repeated, or have no
  variable.
- Between two signs of a chain, even inside parentheses, a line break is refused, and so are two
  factors with only white space between them. Elsewhere, white space multiplies.
- A refused condition is named by its text, and by which `--given` it was, counting from 1.
- With no variables at all, a proof whose conditions are true ends with `The conditions hold.`
- `0^0` is 1, `-a^2` is `-(a^2)`, and `1/2a` is `(1/2)*a`. `a^2^3` and `a 2` are refused.
- `1/4a` is a quarter of a, and `a2` is a variable of its own, even beside `a`.
- Once a term has a variable, a factor that follows a divisor needs its `*`. So `a/2b` and
  `(a + b)/2 (c + d)` are refused. So is `^1/`, as in `x^1/2`, which is most likely a root.
- `**`, `≥`, `≤`, `−`, `·` and `×` are read too. Variables are ASCII letters, and case matters.
- A function's name (src/words.stet) is refused rather than read as a product, in any case and
  wherever it stands: `sqrt(x)`, `Sqrt x`, `2sqrt2`. Only `ln` and `lg` at the end of a term are
  products, as in `lm + mn + ln`.
- So are the names of all 24 Greek letters, `and`, `or`, and words that begin a condition, such as
  `for`. That goes even for the `xi` of `axi` and the `or` of `xor`.
- Any other run of three or more letters is refused if it brings in more than one letter of its own,
  as `Prove` and `positive` do. A letter isn't its own if it also stands alone, in a pair, or in a
  stretch of the alphabet in any order, such as `abc` or `xyzw`. So `a^2 + b^2 >= kab` is read, and
  `abx >= aby` needs a `*`. The inequality and its conditions count as one text for this.
- `1e-3` and `3e2` are refused, since they may be numbers or products. `3*e2` and `1e - 3` are read.
- A name after `--nonneg` that isn't in the inequality or a condition is refused, as a likely slip.
- An exponent over 1,000,000,000, or parentheses nested 500 deep, are refused.
- Degrees that add up to over 1,000,000,000, across all the terms of the inequality and its proof,
  leave it undecided. So does running out of processor time or of 4 GiB of memory, and then the
  runtime also notes on standard error where it stopped.
- `--time` bounds both tries together, and by itself the reading, and that of each `--given`. It
  doesn't bound writing out an Undecided answer, which only shows with a divisor of millions of
  digits.
