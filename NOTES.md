# Notes

## Open questions
- **Are two NaNs "identical bits"?** IEEE 754 leaves a NaN result's sign and payload to the
  processor, so a difference there wouldn't carry over to a volunteer's machine. Here any two NaN
  results count as the same, and every report says so. Every NaN is still tried as an input.
- **Whose flags, where IEEE 754 allows a choice?** These are x86's: a result is tiny if it's still
  below the normal range after rounding, and `fma(0, inf, nan)` with a quiet NaN raises nothing.
  Arm differs on both.

## Rules that must always hold
1. Every counterexample that I'm shown really gives different results in the format named.
2. I'm told that two formulas agree in a format only if every input of that format was tried.
3. A difference in value, one in the sign of zero and one in the flags are never mixed up, and one
   never hides another.
4. Each operation gives the result and the flags that IEEE 754 asks for, at every width.
5. My formulas are run as I wrote them: nothing is regrouped, fused or folded.
6. A number that's printed reads back as exactly the value that was used.
