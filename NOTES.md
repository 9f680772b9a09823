# Notes

## Open questions about the spec
- **Should the square root of a range that dips below zero be refused?** The spec only speaks of division. It's refused, since dropping the negative part would hide a result that may not exist.
- **Whose limit applies when two values with different limits meet?** The smaller one, so that a value that was limited stays limited as it's updated.
- **May a sum add a fresh unknown?** The spec lists only products, reciprocals and square roots, but sums round too. A sum adds one only if it rounded or had to fold terms.

## Rules that must always hold
1. The true result lies inside the reported range, rounding included, whether it's read as floats or as printed.
2. The true pair of results lies inside their polygon, in the same way.
3. A value never keeps more terms than its limit.
4. No term is folded while a smaller one is kept.
5. Dividing by a range that includes zero is refused.
6. Unrelated errors are never taken for the same unknown, so they never cancel.

## Other rules
- A plain interval is worked out beside each form, and the range is what the two have in common. So it can be narrower than the center and weights suggest, and the center can lie outside it.
- An operation adds at most one fresh unknown, and none if it was exact and nothing was folded.
- Folded terms join the operation's fresh unknown, which takes one place of the limit. Of terms that tie, the oldest is kept.
- If a result's fresh unknown would be as wide as its whole range, or its terms overflow, it starts again as one fresh unknown over that range, and shares nothing.
- A reciprocal of numbers beyond about 1e154, or below 1e-154, may start again in that way, since its slope doesn't fit in a float.
- A value times itself is a square, and is never negative.
- A polygon is cut down to the two ranges, and passes them only by rounding. Rounding can add very short edges. It has two corners if it's a line, and one if it's a point.
