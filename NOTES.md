# Notes

## Open questions about the spec
- May a proof multiply the difference by something positive first, or split into cases? The spec says
  that a proof "expands exactly to the difference", so we take it that it may not. Some true
  inequalities, such as Schur's of degree 3 and Motzkin's, have no other proof, and stay undecided.
- Are strict inequalities wanted? A mix of squares only shows `>=`, so `>` and `<` are refused.

## Rules that must always hold
1. Every proof expands exactly to the difference between the two sides.
2. No proof uses a negative weight, or multiplies a square by anything that could be negative.
3. Every counterexample meets the conditions that I stated, and really breaks my inequality.
4. Being unable to find a proof is never reported as my inequality being false.
5. The answer is about the inequality that I typed. What can't be read as one is refused.
