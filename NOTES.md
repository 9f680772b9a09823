# Notes

## Open questions about the spec
1. The ticket asks for a rule that stops ballooning "in any loop", and also says that no method is tight on every loop. Rule 14 stops weights from outgrowing their range in every calculation. But a range can still grow exponentially along with its weights, as in some chains of springs that are folded together at every step with a small count. Is that enough? Sharing that never adds weight would keep those chains tight, but it makes masses that swing on each other balloon, and they're what folding together is for. So for now the rule stands, and README.md gives its limit.

## Rules that must always hold
1. The true result lies inside the reported range, rounding included, whether it's read as floats, as printed, or as a value and a tolerance.
2. The true pair of results lies inside their polygon, in the same way.
3. A value never keeps more terms than its limit.
4. No term is folded while a smaller one is kept. When values are folded together, an unknown's size is the largest share that it has of any one value's total weight. Everywhere else it's the weight, with its sign ignored.
5. Dividing by a range that includes zero is refused, and so is a negative power of one.
6. Unrelated errors are never taken for the same unknown, so they never cancel. A fresh unknown is new, and never cancels against anything made before. Spaces that drew the same random number count as one, and this can't hold between them.
7. After values are folded together, one choice of the fresh unknowns, each between -1 and 1, gives the true values of the whole list at once, rounding included.
8. Values that were folded together have no more unknowns among them than the count.
9. The range of an exponential, logarithm, sine, cosine, power, absolute value, minimum or maximum is no wider than the function reaches over its operands' ranges, beyond the allowances in README.md.
10. An absolute value, minimum or maximum whose choice is certain loses nothing but what a limit folds.
11. A written value and its tolerance both have exactly the places that were asked for, for a range of any size.
12. No number with that many places is nearer to the middle of the range than the written value is.
13. No corner of a polygon passes a range by more than 1e-12 of the size of that range's larger end, or by 1e-300 if that's more.
14. No calculated result's weights add up to more than its range's whole width. A certain choice, the power 1 and `with_limit` add no weight to their operand's, and folding together adds none beyond that width, apart from rounding.
15. A written tolerance is the least that reaches both ends of the range from the written value.

## Other rules
- A plain interval is worked out beside each form, and the range is what the two have in common. So it can be narrower than the center and weights suggest, and the center can lie outside it.
- An operation adds at most one fresh unknown, and none if it was exact and nothing was folded. That goes for a sum too, which may round. Only folding together may add more.
- The square root of a range that dips below zero is refused, since dropping the negative part would hide a result that may not exist.
- When two values with different limits meet, the smaller limit wins, a constant's too. So a value that `with_limit` raised drops back once it's multiplied by `nearly(0.1)`.
- Folded terms join the operation's fresh unknown, which takes one place of the limit. Of terms that tie, the oldest is kept.
- If an operation's own error would be as wide as its whole range, or its terms overflow, it starts again as one fresh unknown over that range, and shares nothing. That's judged before folding, and rule 14 after it.
- An exponential, logarithm, sine, cosine, power, absolute value, minimum or maximum starts again by those same rules, and then keeps none of its operands' unknowns, as for the sine of a whole turn.
- A reciprocal of numbers beyond about 1e154, or below 1e-154, may start again in that way, since its slope doesn't fit in a float. So division by such numbers may be no tighter than plain intervals.
- A value times itself is a square, and is never negative.
- The power 0 has its operand's limit, like any other power.
- A minimum or maximum whose choice is certain has that operand's center and weights, but its range is cut down where it passes the other operand's.
- The range of two values' difference can make the choice of their minimum certain even if it's too large for a float, so that `sub` would fail.
- A polygon's corners are rounded at the scale of each range's larger end, so an end at 1e-20 becomes 0 if the other is 1. Its slanting edges are rounded at the scale of the values' centers and weights.
- Rounding can add very short edges to a polygon, so a line usually comes out as a sliver, and not as two corners. A point has one corner.
- A corner is printed in full, since a shorter one could cut the true pair off.
- When values are folded together, the oldest of the unknowns that tie is kept. Shares are worked out in floats, so those that differ only by rounding may go either way.
- Folding together puts less of the weight that sharing adds on a value whose weights are nearer to its range's width.
- Folding an empty list gives an empty list, whatever the count. For any other, a value of another space is refused first, and then a bad count, even if the list would fit.
