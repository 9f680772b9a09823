# Notes

## Rules that must always hold
1. The true result lies inside the reported range, rounding included, whether it's read as floats, as printed, or as a value and a tolerance.
2. The true pair of results lies inside their polygon, in the same way. No corner passes a range by more than the allowance in README.md.
3. A value never keeps more terms than its limit, and values that were folded together have no more unknowns among them than the count.
4. No term is folded while a smaller one is kept. When values are folded together, an unknown's size is the largest share that it has of any one value's total weight. Everywhere else it's the weight, with its sign ignored.
5. Dividing by a range that includes zero is refused, and so is a negative power of one.
6. Unrelated errors are never taken for the same unknown, so a fresh unknown never cancels against anything made before. Spaces that drew the same random number count as one, and this can't hold between them.
7. After values are folded together, one choice of the fresh unknowns, each between -1 and 1, gives the true values of the whole list at once, rounding included.
8. The range of an exponential, logarithm, sine, cosine, power, absolute value, minimum or maximum is no wider than the function reaches over its operands' ranges, beyond the allowances in README.md.
9. An absolute value, minimum or maximum whose choice is certain loses nothing but what a limit folds.
10. A written value and its tolerance both have exactly the places that were asked for, for a range of any size. No number with those places is nearer to the middle of the range than the value, and the tolerance is the least that reaches both ends from it.
11. No calculated result's weights add up to more than its range's whole width. A certain choice, the power 1 and `with_limit` add no weight to their operand's, and folding together adds none beyond that width, apart from rounding.

## Other rules
- A plain interval is worked out beside each form, and the range is what the two have in common. So it can be narrower than the center and weights suggest, and the center can lie outside it.
- An operation adds no fresh unknown if it was exact and nothing was folded. A sum that rounds does add one. The fresh unknown takes one place of the limit.
- A constant's limit counts like any other operand's. So a value that `with_limit` raised drops back once it's multiplied by `nearly(0.1)`.
- Any operation starts again if its terms overflow. That, and whether its own error is as wide as its range, are judged before folding, and rule 11 after it.
- A reciprocal of numbers beyond about 1e154, or below 1e-154, may start again, since its slope doesn't fit in a float. So division by such numbers may be no tighter than plain intervals.
- A value times itself is a square, and is never negative.
- A polygon's corners are rounded at the scale of each range's larger end, so an end at 1e-20 becomes 0 if the other is 1. Its slanting edges are rounded at the scale of the values' centers and weights.
- Rounding can add very short edges to a polygon, so a line usually comes out as a sliver, and not as two corners. A point has one corner.
- When values are folded together, shares that differ only by rounding may be ranked either way.
- Folding together puts less of the weight that sharing adds on a value whose weights are nearer to its range's width.
- Folding an empty list gives an empty list, whatever the count. For any other, a value of another space is refused first, and then a bad count, even if the list would fit.
