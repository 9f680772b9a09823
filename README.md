# affine
Guaranteed bounds on a calculation whose inputs are only roughly known, for Stet programs.

Plain intervals treat each use of an input as unrelated, so their bounds balloon. Here a value is a `Form`: a center plus weighted unknowns that each lie between -1 and 1. Values that came from the same input share its unknown, so their errors can cancel. Products, reciprocals, square roots and other functions add a fresh unknown to cover curvature and rounding.

## Using it
Add this folder to your project with `stet add PATH local/affine`. Then put the line `may use Random`, indented, below its entry in your package.stet. The package draws one random number for each `Space`, to tell spaces apart, and no result depends on it. So runs repeat exactly without a seed.

**Don't make spaces under a repeated seed.** Spaces that drew the same number count as one, since nothing can tell them apart. They accept each other's values, and take unrelated errors for the same one, so a range can miss the true result: with an input from 0 to 1 from each, the difference is `[0, 0]`. With ordinary randomness, two spaces match with a chance of 1 in 2^63. If your program seeds its `Random`, make your spaces outside that seed's reach.

```stet
import local/affine

fn main() {
  var space = affine.Space.new()
  x = space.between(0.0, 1.0)
  rest = space.sub(space.exactly(1.0), x)
  Console.print("{space.mul(x, rest).range()}")  // [0, 0.25], where plain intervals give [0, 1]

  y = space.around(0.5, 0.5)
  corners = affine.polygon(space.add(x, y), space.sub(x, y))
  Console.print("{corners}")  // [(0, 0), (1, -1), (2, 0), (1, 1)]

  _ = space.div(y, x) catch problem { Console.print("{problem}") }  // the divisor's range includes zero
}
```

demo/main.stet follows a spring for 200 steps, and then for 3,000 with and without folding together. Build it with `stet build demo/main.stet -o tmp/demo`, and run tmp/demo.

| Call | What it gives |
|-|-|
| `Space.new(limit: 128)` | The space that makes inputs and does arithmetic. Use one for a whole calculation |
| `space.between(low, high)`, `around(center, tolerance)` | An input that's unrelated to every other. Make it once and reuse it, or it can't cancel |
| `space.exactly(value)` | A constant that's exactly this float |
| `space.nearly(value)` | A constant that was rounded to this float, such as 0.1 or pi |
| `space.add(x, y)`, `sub`, `mul`, `div`, `reciprocal(x)`, `sqrt(x)` | Arithmetic on forms |
| `space.exp(x)`, `ln(x)`, `sin(x)`, `cos(x)` | The exponential, the natural logarithm, and the sine and cosine in radians |
| `space.pow(x, exponent)` | A power, to any `Int` |
| `space.abs(x)`, `min(x, y)`, `max(x, y)` | The absolute value, the minimum and the maximum |
| `space.shift(x, amount)`, `scale(x, factor)` | A form plus a float, or times one |
| `space.with_limit(x, limit)` | The same value, keeping at most that many terms |
| `space.fold_together(values, count)` | The same values, with at most that many different unknowns among them |
| `x.range()` | The guaranteed `low` and `high`, with `has(number)` and `width()` |
| `x.plus_minus(places)` | The range as text, such as `25.40 ± 0.05`, to that many decimal places |
| `x.center()`, `x.terms()`, `x.limit` | The form's parts. A term has an `unknown` and a `weight` |
| `polygon(x, y)` | The corners of the convex polygon that the pair lies in, counterclockwise |

A call fails with a `Problem`:

| Problem | When |
|-|-|
| `:division_by_zero` | The range of a divisor, or of a negative power's base, includes zero, even at one end |
| `:negative_root` | The range under a square root goes below zero |
| `:nonpositive_logarithm` | The range under a logarithm reaches zero or below |
| `:overflow` | The result's range doesn't fit in an F64 |
| `:not_finite`, `:empty_range` | An input is infinite or NaN, its ends are reversed or its tolerance is negative |
| `:other_space` | A form came from another space, whose unknowns mean something else |
| `:bad_count` | The count for `fold_together` is below twice the number of values, or above one of their limits |
| `:bad_places` | The places for `plus_minus` aren't from 0 to 100 |

**Floats are taken as they are.** `0.1` isn't quite a tenth, so `scale(x, 0.1)` bounds x times that float. For a true tenth, multiply by `nearly(0.1)`.

**Printing keeps the guarantee.** A range is printed with its ends rounded outward, in as few digits as read back as the same floats. So `exactly(0.1)` has the range `[0.1, 0.10000000000000001]`. A polygon's corner is printed with all its digits, often 50 or more. If you print a `low`, a `high` or a corner's `x` yourself, it's rounded to the nearest decimal, which may be on the wrong side of the true value.

**A polygon stays within its two ranges,** however the values were made. A corner passes a range by at most 1e-12 of the size of that range's larger end, or by 1e-300 if that's more.

**The limit trades time for tightness.** An input gets its space's limit, and a result gets the smaller of its operands' limits. A result with too many terms has the smallest folded into its fresh unknown. That keeps its range, but the folded part can't cancel any more. So a calculation that keeps turning, like the demo's spring, balloons in the end, unless its values are folded together. An operation takes about 3 µs at 128 terms, in proportion to their number.

## A value and a tolerance
`plus_minus` writes a result's range as a drawing or a report would:

```stet
var space = affine.Space.new()
size = space.between(25.353, 25.449)
Console.print(size.plus_minus(2))  // 25.40 ± 0.05
Console.print(size.plus_minus(0))  // 25 ± 1
```

The value is the middle of the range, which may not be the form's center. It's rounded to the nearest, and a tie goes to the even digit. Both numbers have exactly that many digits after the point, at least one before it, and no exponent or separators. With 0 places there's no point. Only a value that's still negative after rounding has a sign.

**The text holds the whole range.** The tolerance is half the width, raised as far as it takes to reach both ends from the rounded value, and no further. So 2.25 to 3.25 is `2.8 ± 0.6` at 1 place, since `2.8 ± 0.5` would leave 2.25 out. Passing a digit by a hair counts too: at 2 places `exactly(0.1)` is `0.10 ± 0.01`, and `around(25.4, 0.05)` is `25.40 ± 0.06`, since those floats aren't quite those decimals.

## Angles, growth, powers and clamps
These keep their operands' unknowns, as the arithmetic does. Here's how far an arm reaches, if its two angles are each known to 0.02:

```stet
var space = affine.Space.new()
shoulder = space.around(0.5, 0.02)
forearm = space.add(shoulder, space.around(1.0, 0.02))
x = space.add(space.cos(shoulder), space.scale(space.cos(forearm), 0.75))
y = space.add(space.sin(shoulder), space.scale(space.sin(forearm), 0.75))
reach = space.sqrt(space.add(space.pow(x, 2), space.pow(y, 2)))
Console.print("{reach.range()}")  // About [1.5315, 1.5493], where plain intervals are 0.079 wide

clamped = space.min(reach, space.exactly(1.54))
Console.print("{clamped.range()}")  // About [1.5315, 1.54]
```

| Calls | That the range holds the true result rests on | And it's |
|-|-|-|
| `abs`, `min`, `max` | The rounding condition, under "What's proved" | Proved, given that condition |
| `pow` | The same condition, since a power is multiplied out. Also that a curve which bends one way lies between its chord and any tangent | Only tested |
| `exp`, `ln` | Those two, and that std's `F64.exp` and `ln` are off by less than one unit in the last place, as std documents | Only tested |
| `sin`, `cos` | The rounding condition, the same accuracy of `F64.sin_full_range` and `cos_full_range`, and a limit on how far a wave strays between two samples | Only tested |

**A range is no wider than the function reaches** over its operands' ranges. For `abs`, `min` and `max` that's exact. For the others, an end may be out by 1e-12 of its size, or by 1e-300 if that's more. For an exponent n beyond ±1,000, it may be out by a factor of e^(4.5e-16 × |n|), which is 1.00000045 at a billion and 90 at 1e16.
- An exponential or an even power never goes below zero, and a sine or cosine never leaves [-1, 1].
- An end that comes from the exponential, sine or cosine of 0, or the logarithm of 1, is exact.
- The power 0 is exactly 1, even if the range includes zero, and the power 1 is the operand.
- `exp` and `pow` fail with `:overflow` only if that range doesn't fit in a float, and a result that's too small is no failure. The others never overflow, and any angle is accepted.

**A choice that's certain loses nothing.** If x's range doesn't cross zero, `abs(x)` is x or its negation. If two ranges, or the range of the difference, show that one value is never above the other, `min` and `max` have those values' centers and weights. There's no fresh unknown, unless the other's smaller limit forces a fold.

**Otherwise the fresh unknown is small.** Let w be the width of the operand's range, or for `min` and `max`, of the difference's. Apart from rounding and folded terms, the fresh weight is at most w/4 for `abs`, `min` and `max`. For the others it's at most M × w² / 8, where M is the largest size of the second derivative over the range.

Like any operation, these start again from their range, and share nothing, if their own error would be as wide as that range. That happens where no line fits better than a level one, as for the square of [-1, 1] or the sine of a whole turn, and where the range is so narrow that it's mostly rounding. They also start again, with a fresh weight that may be above those bounds, by the rule against ballooning below. And they may at the edges of the floats:
- if the largest size in the result's range is above 1e300 or below 1e-300, or the function's average slope is, as it is for the power -1 beyond 1e150 or below 1e-150;
- if the sizes of an operand's center and weights, or the result's, add up to more than the largest float;
- for `min` and `max`, if the difference's range or its weights overflow, and the choice isn't certain.

Each takes from 1 to 4 µs at 128 terms, and the largest exponents about 100 µs.

## Folding together
If a loop carries several values that feed into each other, as a position and a speed do, fold them together every few steps. Otherwise each is folded alone when it reaches its limit, and what they shared is lost.

```stet
var space = affine.Space.new()
var x = space.around(1.0, 0.01), y = space.around(0.0, 0.01)
for step in 1..=10_000 {
  turned_x = space.sub(space.scale(x, 0.6), space.scale(y, 0.8))
  y = space.add(space.scale(x, 0.8), space.scale(y, 0.6))
  x = turned_x
  if step % 10 == 0 {
    folded = space.fold_together([x, y], 64)
    x = folded[0]
    y = folded[1]
  }
}

Console.print("{x.range().width()}")  // About 0.027, where it's 5e88 without folding together
```

Pass all the values that change from step to step, and go on with the ones that come back. Fold before any reaches its limit: each operation may add an unknown, so here ten steps of six operations take the 64 up to 124 at most. Leave the count well above twice the number of values, or little is kept.

Each value keeps its range and its limit, and a list that already fits the count comes back unchanged. Otherwise the count less twice the number of values are kept, in all the values alike. Those are the largest, where an unknown's size is the largest share that it has of any one value's total weight, so units don't matter. The rest become fresh unknowns: up to one for each value that they may all share, and one of its own. Sharing may add to a value's weights, so a later range can be wider than it would have been. But if they'd add up to more than its range's whole width, all that's folded in that value goes to its own fresh unknown. The others still share.

It never fails by overflow, but it does less at the edges of the floats:
- If sharing would make a value's weights add up to more than the largest float, about 1.8e308, that value shares nothing. The same unknowns are kept.
- If a value's weights add up to that even without sharing, nothing is kept either, and every value starts again from its range.
- A weight that's below about 1e-308, or below 1e-308 of its value's total, has few digits to work with. So it's shared only in part, or not at all.

Two values of 128 terms take about 40 µs. The time grows with the number of unknowns that values share, times the square of the number of values: 64 values take about 30 ms, and 256 values from 2 to 5 s.

**A list of more than 256 values shares less,** to save time. It's taken in groups of 60, in order, and a fresh unknown is only shared within a group. So list the values that move together side by side. The unknowns that are kept are still chosen across the whole list, and still cancel between groups. A ring of 1,000 cells, of 54 terms each, takes about 1 s, and one of 10,000 about 11 s.

## The rule against ballooning
**No call makes a value's weights add up to more than its range's whole width.** An input's usually add up to half of it. A range can be far narrower than the weights allow, as a clamp's is, and without this limit they could grow unseen from step to step, until they spilled into a later range.
- A calculated result whose weights would pass the limit starts again, as one fresh unknown over its range. The range stays as it was, but the result shares nothing.
- In `fold_together`, a value whose weights would pass it gets no shared fresh unknowns, so their total stays as it was.
- A certain `abs`, `min` or `max`, the power 1 and `with_limit` hand on their operand's weights, and add none. A certain `min` or `max` may cut the range down to less than those add up to. Then they stay as they are until something is calculated from the value.

In the last two cases, folding may still round the total up, by at most 1e-15 of it for each term.

**The rule doesn't make every loop tight,** and no method does. It ties the weights to the range, and not the range to the truth. Where plain intervals balloon, a range can still grow along with its weights, since each fold and each new start loses something. That can happen even in a loop that's tight without folding together. Some chains of up to four springs, each following the last, still grow exponentially if they're folded at every step with a count of 24 or 32, and stay tight with 64. So if a range keeps growing, raise the count and the limit, fold less often, or try the loop without folding together.

## What's proved
**The true result of arithmetic lies inside the range,** on one condition: that a single sum, product, quotient or root of floats is rounded to the right side, and that its rounding error is measured correctly. The prover can't tie a float operation to its exact result, so this rounding condition (`is_sound` in core/rounding.stet) is only tested. Given it, these are proved, for floats of any size:
- An input from `between`, `around` or `exactly` covers all that it may be.
- `add`, `sub`, `mul`, `div`, `reciprocal`, `sqrt`, `shift`, `scale`, `abs`, `min`, `max` and `with_limit` give a range that holds the true result, and a fresh unknown that covers all that the other terms miss.
- After `fold_together`, the values still hold their true results, all at once, and earlier values are unaffected (proofs/folding_together.stet).
- The guarantee carries through a calculation of any length that's made of just those calls (proofs/chaining.stet).
- `width()` of a finite range is never below the distance between its ends.
- Folding one value keeps as many terms as the limit allows, and gives the whole weight of the rest to the fresh unknown, unless the weights add up to over an eighth of the largest float, or the result then starts again.
- A calculated result's weights add up to no more than its range's width, or it has the center and the total weight that a new input over that range would. That's for the arithmetic, the functions, `shift` and `scale`, but not the power 1, or a choice that has an operand's weights or their negations. For `min` and `max` it's only tested if an operand has more terms than the result's limit.
- After `fold_together`, a value's weights add up to no more than its range's width, or it has at most one term that it didn't have before.

That guarantee is only tested for a calculation that uses `nearly`, `exp`, `ln`, `sin`, `cos` or `pow`, or has an irrational true value, such as the root of exactly 2. Polygons, and a range's text as `[low, high]`, are only tested too.

The rest don't need the rounding condition.

**Limits and unknowns**
- A value never keeps more terms than its limit, and no term is folded while a smaller one is kept.
- An input gets its space's limit, and a result gets the smaller of its operands' limits. `with_limit` gives the one that's asked for, and leaves the range as it was.
- Unrelated errors never share an unknown. An input has only a new one, and a result has only its operands' and at most one that's new. `fold_together` may add more, and they're all new too.
- `fold_together` keeps each value's range and limit, leaves no more unknowns among them than the count, and changes nothing in a list that fits.
- It keeps an unknown in all the values, with its weights as they were, or in none. It keeps those with the largest shares, and the oldest of those that tie. Working out the shares is only tested.

**Results**
- The power 0 has the range [1, 1] and no terms, and the power 1 is the operand. An exponential never goes below zero, and a sine or cosine never leaves [-1, 1].
- The ranges of `abs`, `min` and `max` are no wider than they reach over their operands' ranges.
- If the range doesn't cross zero, `abs` has its operand's center and weights, or their negations. If the two ranges or the range of `sub(x, y)` settle the choice, `min` and `max` stay inside the chosen operand's range, and have its center and terms if those fit in the limit.
- The text from `plus_minus` is two numbers with exactly the places that were asked for, and a sign only on a negative value. No number with those places is nearer to the middle of the range than the value, and a tie goes to the even one. The tolerance reaches both ends of the range from the value, and no smaller one does.

**Refusals**
- Every operation refuses a form from another space, and `polygon` refuses two from different spaces. Spaces are told apart by random ids, and two that drew the same id count as one. The proofs take it that the ids differ, and the rules below are for forms of the right space.
- `div`, `reciprocal` and a negative `pow` fail with `:division_by_zero` exactly when the range of the divisor or base includes zero.
- `sqrt` fails with `:negative_root` exactly when the range goes below zero, and `ln` with `:nonpositive_logarithm` exactly when it reaches zero or below.
- `between`, `around`, `shift` and `scale` fail with `:not_finite` exactly when they're given an infinity or a NaN. `exactly` and `nearly` refuse those too, and `around` a negative tolerance.
- `between` accepts any finite ends that are in order, `exactly` any finite float, and `abs`, `min` and `max` any forms.
- `fold_together` fails with `:bad_count` exactly when the list isn't empty and the count is out of bounds, and `plus_minus` with `:bad_places` exactly when the places aren't from 0 to 100. Neither refuses anything else.

**Two gaps run through all of these.**
- They say what a call does if it doesn't panic. Only `plus_minus` is proved never to panic, unless it runs out of stack or memory.
- Apart from the rules under "Results", they don't say that a range is tight.

The claims are on the functions in affine.stet, core/meaning.stet says what their exact numbers mean, and the lemmas are in core/proofs/.

## What's only tested
- **The rounding condition above,** on the edges of the floats and on random ones. Each rounded bound is also the nearest possible.
- **The true result of `exp`, `ln`, `sin`, `cos` and `pow` lies inside the range,** and the fresh unknown covers all that the other terms miss. So whatever is calculated from one of them rests on those tests too.
- **The true pair lies inside the polygon,** which is convex, and is only larger than the terms and the ranges allow by rounding. No corner passes a range by more than the allowance, whatever the weights.
- A printed range holds all that the range does, and a printed corner is exact.
- The numbers from `plus_minus` have no needless zeros in front.
- `nearly` covers every number that rounds to its float.
- The rest of the rule against ballooning: that an input's weight is within its range's width, and that folding adds only rounding to weights that are handed on, or that don't share.
- No range is wider than plain intervals would give, and some calculations of hundreds or thousands of steps stay tight. The proofs would allow a range that's far too wide, or a result that starts again and shares nothing.
- The ranges of `exp`, `ln`, `sin`, `cos` and `pow` are within their allowances, their exact ends are exact, and an even power is never negative. The bounds on the fresh weight are only tested too, for `abs`, `min` and `max` as well, and so is a certain choice whose difference overflows.
- An operation only fails with `:overflow` if its operands' ranges can give a result that large, with the allowance for a power. The proofs would allow the arithmetic, `exp`, `ln`, `sin`, `cos`, `pow`, `around` and `nearly` to refuse good input.
- Of one value's terms that tie, the oldest is kept. No weight is zero or infinite.
- Folding together ranks by the true shares, to within rounding, keeps as many unknowns as it should, and shares enough to keep a turning calculation tight. A long list shares within its groups, and test/many_values.stet times it. The proofs would allow it to start every value again from its range.

Random calculations are compared with exact fractions, which checks the main rule without the condition, and for irrational roots and the other functions to 200 bits. Short ones go from the smallest floats to the largest, with limits up to 8. Long ones have up to 400 steps, and limits up to 128. The functions are also checked alone against their series, on ranges of every size, for exponents up to the largest, and next to a wave's peaks. Random lists of up to six values are folded together, and for up to three, the fresh unknowns are checked against every value that the folded ones could have had.

## What's checked on every call
A bug here would panic, and not give a wrong answer.
- Each range is finite and in order, and each center and fresh weight is finite. So is each weight that `abs`, `min` or `max` negates.
- The cutoff for a fold, which comes from std's `select_nth`, leaves exactly the right number of terms. The proofs of the limit and of folding rely on this.
