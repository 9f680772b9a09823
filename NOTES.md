# Notes

## Open questions about the spec
- **Should the square root of a range that dips below zero be refused?** The spec only speaks of division. It's refused, since dropping the negative part would hide a result that may not exist.
- **Whose limit applies when two values with different limits meet?** The smaller one, so that a value that was limited stays limited as it's updated.
- **May a sum add a fresh unknown?** The spec lists only products, reciprocals and square roots, but sums round too. A sum adds one only if it rounded or had to fold terms.
- **Is it tight enough that a calculation that keeps turning balloons in the end?** Folding the smallest terms, as the spec asks, causes it. At the default limit of 128, the demo's spring has a range 0.03 wide after 300 steps, 7 after 500 and 1e7 after 1,000. At 1,024 it's still under 0.01 after 3,000, but each operation takes eight times as long.
- **Does division have to stay tight for divisors above about 1e154, or below 1e-154?** It doesn't now. For x = 1e-160 ± 1%, x / x is 1 ± 2%, as with plain intervals, where x = 1 ± 1% gives 1 ± 0.01%. Scaling by a power of two before and after would mend that, at the cost of more code and proof.
- **Should a constant lower a result's limit?** It does, since `exactly` and `nearly` get the space's limit like any input. So a value that `with_limit` raised drops back once it's multiplied by `nearly(0.1)`. The alternative is that constants have no limit.
- **Is it worth 50 digits or more for a printed corner to be exact?** It's printed in full, since a shorter one could cut the true pair off. The alternative is short text that isn't guaranteed.

## Rules that must always hold
1. The true result lies inside the reported range, rounding included, whether it's read as floats or as printed.
2. The true pair of results lies inside their polygon, in the same way.
3. A value never keeps more terms than its limit.
4. No term is folded while a smaller one is kept.
5. Dividing by a range that includes zero is refused.
6. Unrelated errors are never taken for the same unknown, so they never cancel.

## Other rules
- A plain interval is worked out beside each form, and the range is what the two have in common. So it can be narrower than the center and weights suggest, and the center can lie outside it.
- An operation adds at most one fresh unknown, and none if it was exact and nothing was folded.
- Folded terms join the operation's fresh unknown, which takes one place of the limit. Of terms that tie, the oldest is kept.
- If an operation's own error would be as wide as its whole range, or its terms overflow, it starts again as one fresh unknown over that range, and shares nothing. That's judged before folding, which can still leave a fresh unknown that's wider than the range.
- A reciprocal of numbers beyond about 1e154, or below 1e-154, may start again in that way, since its slope doesn't fit in a float.
- A value times itself is a square, and is never negative.
- A polygon is cut down to the two ranges, and passes them only by rounding. Each axis is rounded at the scale of its largest number, so an end at 1e-20 becomes 0 if the other is 1.
- Rounding can add very short edges to a polygon, so a line usually comes out as a sliver, and not as two corners. A point has one corner.
