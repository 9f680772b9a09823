# Notes

## Open questions about the spec
- **Should the square root of a range that dips below zero be refused?** The spec only speaks of division. It's refused, since dropping the negative part would hide a result that may not exist.
- **Whose limit applies when two values with different limits meet?** The smaller one, so that a value that was limited stays limited as it's updated.
- **May a sum add a fresh unknown?** The spec lists only products, reciprocals and square roots, but sums round too. A sum adds one only if it rounded or had to fold terms.

## Rules that must always hold
1. The true result lies inside the reported range, rounding included.
2. The true pair of results lies inside their polygon, rounding included.
3. A value never keeps more terms than its limit.
4. No term is folded while a smaller one is kept.
5. Dividing by a range that includes zero is refused.
6. Unrelated errors are never taken for the same unknown, so they never cancel.
