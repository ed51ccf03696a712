# Notes

## Rules that must always hold
1. Every proof, with its quotients added up, equals the difference between the two sides exactly.
2. Each term of a proof is plainly at least 0 wherever the conditions hold. It has no negative
   weight, and multiplies a square only by nonnegative variables and the gaps of `>=` and `<=`
   conditions. Or else it's a polynomial times an equation's gap. It's divided by the sum of the
   variables only if each is plainly at least 0, and the proof covers the point where all are 0.
3. Any numbers shown meet all of the conditions exactly, and a counterexample's really break the
   inequality.
4. Being unable to find a proof is never reported as the inequality being false.
5. The answer is about the question that was typed, and shows it: the inequality, and all of its
   conditions, spare ones included, and no others. What can't be read as such a question is refused.
6. The same question gets the same answer every time, unless time or memory runs out.

## Other rules
README.md gives most of the rules that a coach would notice. These are the rest.

### Reading a question
- `0^0` is 1, and `-a^2` is `-(a^2)`. `a^2^3` and `a 2` are refused. Otherwise white space between
  two factors multiplies, except between two signs of a chain.
- `**`, `≥`, `≤`, `−`, `·` and `×` are read too. Variables are ASCII letters, and case matters.
- Once a term has a variable, any factor that follows a divisor needs its `*`, so even
  `(a + b)/2 (c + d)` is refused. So is `^1/` after any base.
- `3e2` is refused, as `1e-3` is. `3*e2` and `1e - 3` are read.
- A word that's listed in src/words.stet is refused in any case and wherever it stands, even as the
  `xi` of `axi`. Only `ln` and `lg` at the end of a term are products, as in `lm + mn + ln`.
- Any other run of three or more letters is refused if it brings in more than one letter of its own.
  A letter isn't its own if it also stands alone, in a pair, or in a stretch of the alphabet in any
  order, such as `abc` or `xyzw`. So `a^2 + b^2 >= kab` is read, and `abx >= aby` needs a `*`. The
  inequality and its conditions count as one text for this.
- `>` and `<` are refused, in the inequality and in a condition.
- A chain may mix its signs, as in `a <= b = c >= d`. A condition may be repeated, or have no
  variable.
- What's refused between two signs of a chain is refused inside parentheses there too.
- A refused condition is named by its text, and by which `--given` it was, counting from 1.
- A name after `--nonneg` that isn't in the inequality or a condition is refused, as a likely slip.

### Answers
- A gap is printed with its sides as they were typed, so that of `b >= 0` is `(b - 0)`. The
  equations' terms are in the order typed.
- When only irrational numbers meet the conditions, as with `x^2 = 2`, a proof ends with the same
  warning as for impossible ones.
- With no variables at all, a proof whose conditions are true ends with `The conditions hold.`
- The second try never gives False, and isn't made if the inequality fails where every variable is 0
  and the conditions allow that point. A proof never splits into other cases than that point.
- A condition makes a variable plainly at least 0 if it has the variable alone on one side, and at
  least or equal to something that plainly is. One on the sum, such as `a + b >= 1`, doesn't.
- With no conditions, the second try waits until the first is over. With conditions, a proof may
  have quotients though a longer search would find one without.
- A divisor is in parentheses even if it's one variable, as in `/(x)`.

### Limits
- An exponent over 1,000,000,000, or parentheses nested 500 deep, are refused.
- Degrees that add up to over 1,000,000,000, across all the terms of the inequality and its proof,
  leave it undecided. So does running out of processor time or of 4 GiB of memory, and then the
  runtime also notes on standard error where it stopped.
- `--time` also bounds the reading by itself, and that of each `--given`. It doesn't bound writing
  out an Undecided answer, which only shows with a divisor of millions of digits.
