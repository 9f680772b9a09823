# affine
This Stet package gives guaranteed bounds on a calculation whose inputs are only roughly known, such as parts that are made to a tolerance. You give it the inputs and the arithmetic, and it gives a range that holds the true result, rounding included.

Plain intervals treat each use of an input as unrelated, so their bounds grow uselessly wide. Here a value is a `Form`, which is a center plus some terms. Each term is a weight times an unknown that lies between -1 and 1. Values that came from the same input share its unknown, so their errors can cancel. An operation adds a fresh unknown to cover its own curvature and rounding.

## Bounding a calculation
Add this folder to your project with `stet add PATH local/affine`. Then put the line `may use Random`, indented, below its entry in your package.stet. Save this program as src/main.stet, and run it with `stet run src/main.stet`. It finds what comes out of a voltage divider whose two resistors are each good to 1%.

```stet
import local/affine

fn main() {
  var space = affine.Space.new()
  supply = space.between(11.9, 12.1)
  upper = space.around(1000.0, 10.0)
  lower = space.around(2200.0, 22.0)

  output = space.mul(supply, space.div(lower, space.add(upper, lower)))
  Console.print("{output.range()}")
  Console.print(output.plus_minus(2))
}
```

It prints the range, and then the same range as a value and a tolerance:

```text
[8.12929384643049, 8.3718393323707421]
8.25 ± 0.13
```

The output can truly be anything from about 8.130 to 8.371. Plain intervals give 8.019 to 8.487, because they forget that `lower` is the same resistor in both places.

Use one `Space` for a whole calculation. Make each input once and reuse it, or it can't cancel. A call that can't give a bound, such as a division by a range that includes zero, fails with a `Problem`, which you can catch and print.

For a longer example, demo/main.stet follows a spring for thousands of steps. Build it with `stet build demo/main.stet -o tmp/demo`, and run tmp/demo.

## What's proved and what's only tested
**It's proved that the true result lies inside the range, on one condition.** The condition is that a single sum, product, quotient or root of floats is rounded to the right side, and that its rounding error is measured correctly. The prover can't tie a float operation to its exact result, so this *rounding condition* is only tested.

The proof is for floats of any size, and for a calculation of any length whose inputs come from `between`, `around` or `exactly`. It covers `add`, `sub`, `mul`, `div`, `reciprocal`, `sqrt`, `shift`, `scale`, `abs`, `min`, `max`, `with_limit` and `fold_together`.

It's also proved, without that condition, that a value never keeps more terms than its limit, that the smallest are folded first, and that dividing by a range that includes zero is refused.

**These are only tested:**
- The true result lies inside the range if the calculation uses `nearly`, `exp`, `ln`, `sin`, `cos` or `pow`, or has an irrational true value, such as the root of exactly 2.
- A polygon holds the true pair, and a range that's printed as `[low, high]` holds all that the range does.
- No range is wider than plain intervals would give, and some calculations of thousands of steps stay tight. The proofs would allow most ranges to be far too wide, and most results to share nothing.

The proofs say what a call does if it doesn't panic. Only `plus_minus` is proved never to panic, unless it runs out of stack or memory.

The rest of this page is for looking things up. A rule there is only tested unless it's marked **(proved)**, or **(proved, given rounding)** if it needs the rounding condition. A mark covers the sentence that it ends.

## The calls
| Call | What it gives |
|-|-|
| `Space.new(limit: 128)` | The space that makes inputs and does arithmetic |
| `space.between(low, high)`, `around(center, tolerance)` | An input that's unrelated to every other |
| `space.exactly(value)` | A constant that's exactly this float |
| `space.nearly(value)` | A constant that may be any number that rounds to this float, such as a tenth or pi |
| `space.add(x, y)`, `sub`, `mul`, `div`, `reciprocal(x)`, `sqrt(x)` | Arithmetic on forms |
| `space.exp(x)`, `ln(x)`, `sin(x)`, `cos(x)` | The exponential, the natural logarithm, and the sine and cosine in radians |
| `space.pow(x, exponent)` | A power, to any `Int` |
| `space.abs(x)`, `min(x, y)`, `max(x, y)` | The absolute value, the minimum and the maximum |
| `space.shift(x, amount)`, `scale(x, factor)` | A form plus a float, or times one |
| `space.with_limit(x, limit)` | The same value, keeping at most that many terms |
| `space.fold_together(values, count)` | The same values, with at most that many different unknowns among them |
| `x.range()` | The guaranteed `low` and `high`, with `has(number)` and `width()` |
| `x.plus_minus(places)` | The range as text, such as `25.40 ± 0.05` |
| `x.center()`, `x.terms()`, `x.limit` | The form's parts. A term has an `unknown` and a `weight`, which is never zero or infinite |
| `polygon(x, y)` | The corners of the convex polygon that the pair lies in, counterclockwise |

**Floats are taken as they are.** `0.1` isn't quite a tenth, so `scale(x, 0.1)` bounds x times that float. For a true tenth, multiply by `nearly(0.1)`.

**Don't make spaces under a repeated seed.** The package draws one random number for each space, just to tell spaces apart, so runs repeat exactly without a seed. Spaces that drew the same number count as one. They accept each other's values, and take unrelated errors for the same one, so a range can miss the true result: with an input from 0 to 1 from each, the difference is `[0, 0]`. With ordinary randomness, two spaces match with a chance of 1 in 2^63, and the proofs take it that they don't. If your program seeds its `Random`, make your spaces outside that seed's reach.

### When a call is refused
The last column says what's proved. "Both ways" means that the call fails with that problem then, and at no other time.

| Problem | When | How that's known |
|-|-|-|
| `:other_space` | A form came from another space, or a polygon's two came from different ones. The other rows are for forms of the right space | It's proved that such a form is refused |
| `:division_by_zero` | The range of a divisor, or of a negative power's base, includes zero, even at one end | Proved, both ways |
| `:negative_root` | The range under a square root goes below zero | Proved, both ways |
| `:nonpositive_logarithm` | The range under a logarithm reaches zero or below | Proved, both ways |
| `:not_finite` | A float that's given is infinite or NaN | Proved, both ways. For `exactly` and `nearly`, just that it's refused |
| `:empty_range` | An input's ends are reversed, or its tolerance is negative | It's proved that such an input is refused |
| `:bad_count` | The list for `fold_together` isn't empty, and the count is below twice its size or above a value's limit | Proved, both ways |
| `:bad_places` | The places for `plus_minus` aren't from 0 to 100 | Proved, both ways |
| `:overflow` | The result's range doesn't fit in an F64. That only happens if the operands' ranges can give a result so large, with the allowance for a power | Only tested |

`between`, `exactly`, `abs`, `min`, `max`, `fold_together` and `plus_minus` refuse nothing else, and never overflow **(proved)**. The proofs would allow the other inputs, the arithmetic and the other functions to refuse good input. `ln`, `sin` and `cos` never overflow, any angle is accepted, and a result that's too small is no failure.

## Reading a result
**A range** is printed with its ends rounded outward, in as few digits as read back as the same floats. So `exactly(0.1)` has the range `[0.1, 0.10000000000000001]`. If you print a `low`, a `high` or a corner's `x` yourself, it's rounded to the nearest decimal, which may be on the wrong side of the true value. A finite range's `width()` is never below the distance between its ends **(proved, given rounding)**.

**A value and a tolerance** come from `plus_minus`.
- Both numbers have exactly the places that were asked for, and only a value that's still negative after rounding has a sign **(proved)**. They have at least one digit before the point, and no needless zeros in front, exponent or separators. With 0 places there's no point.
- The value is the nearest to the middle of the range, and a tie goes to the even digit **(proved)**. That middle may not be the form's center.
- The tolerance is the least that reaches both ends of the range from that value **(proved)**. So 2.25 to 3.25 is `2.8 ± 0.6` at 1 place, since `2.8 ± 0.5` would leave 2.25 out.
- Passing a digit by a hair counts too. At 2 places `exactly(0.1)` is `0.10 ± 0.01`, and `around(25.4, 0.05)` is `25.40 ± 0.06`, since those floats aren't quite those decimals.

**A polygon** shows how two results move together. If x and y are inputs from 0 to 1, their sum and their difference have the polygon `[(0, 0), (1, -1), (2, 0), (1, 1)]`. It's only larger than the terms and the ranges allow by rounding. However the values were made, a corner passes a range by at most 1e-12 of the size of that range's larger end, or by 1e-300 if that's more. A corner is printed exactly, often with 50 digits or more.

## Limits and long calculations
**The limit trades time for tightness.** A result with too many terms has the smallest *folded* into its fresh unknown. That keeps its range, but the folded part can't cancel any more.
- An input gets its space's limit, and a result gets the smaller of its operands' limits **(proved)**. `with_limit` gives the one that's asked for, and leaves the range as it was **(proved)**.
- An input has only a new unknown, and a result has only its operands' and at most one that's new, so unrelated errors never share one **(proved)**. `fold_together` may add more, and they're all new too **(proved)**.
- Folding keeps as many terms as the limit allows, and gives the whole weight of the rest to the fresh unknown, unless the weights add up to over an eighth of the largest float, or the result then starts again **(proved, given rounding)**. Of terms that tie, the oldest is kept.

### Folding together
If a loop carries several values that feed into each other, as a position and a speed do, fold them together every few steps. Otherwise each is folded alone when it reaches its limit, what they shared is lost, and their ranges balloon in the end.

```stet
var space = affine.Space.new()
var x = space.around(1.0, 0.01), y = space.around(0.0, 0.01)
for step in 1..=10_000 {
  turned_x = space.sub(space.scale(x, 0.6), space.scale(y, 0.8))
  y = space.add(space.scale(x, 0.8), space.scale(y, 0.6))
  x = turned_x
  if step % 10 == 0 {
    folded = space.fold_together([x, y], 64)
    x = folded[0]
    y = folded[1]
  }
}

Console.print("{x.range().width()}")  // About 0.027, where it's 5e88 without folding together
```

Pass all the values that change from step to step, and go on with the ones that come back. Fold before any reaches its limit: here ten steps of six operations take the 64 unknowns up to 124 at most. Leave the count well above twice the number of values, or little is kept.
- The values still hold their true results, all at once, and earlier values are unaffected **(proved, given rounding)**.
- Each keeps its range and its limit, they have no more unknowns among them than the count, and a list that already fits comes back unchanged **(proved)**.
- An unknown is kept in all the values, with its weights as they were, or in none **(proved)**. The number that are kept is the count less twice the number of values.
- Those with the largest shares are kept, and the oldest of any that tie **(proved)**. An unknown's share is the largest part that it has of any one value's total weight, so units don't matter. Working out the shares is only tested.
- The rest become fresh unknowns: up to one for each value that they may all share, and one of its own. Sharing may add to a value's weights, so a later range can be wider than it would have been.

**A list of more than 256 values shares less,** to save time. It's taken in groups of 60, in order, and a fresh unknown is only shared within a group. So list the values that move together side by side. The unknowns that are kept are still chosen across the whole list, and still cancel between groups.

### Starting again, and the rule against ballooning
A result that *starts again* becomes one fresh unknown over its range, as a new input would. Its range stays as it was, but it shares nothing. Any operation does that if its own error would be as wide as its range. That happens where no line fits better than a level one, as for the square of [-1, 1] or the sine of a whole turn, and where the range is so narrow that it's mostly rounding.

**No call makes a value's weights add up to more than its range's whole width.** An input's usually add up to half of it. A range can be far narrower than the weights allow, as a clamp's is, and without this rule they could grow unseen from step to step, until they spilled into a later range.
- A calculated result whose weights would pass the width starts again. So they're within it, or the result has the center and the total weight of a new input over its range **(proved, given rounding)**. For `abs`, `min` and `max`, the proof leaves out a result that has an operand's weights or their negations, and for `min` and `max`, an operand with more terms than the result's limit.
- After `fold_together`, a value's weights are within the width, or it has at most one term that it didn't have before **(proved, given rounding)**. That term is its own fresh unknown, which takes all that was folded, so its total stays as it was. The other values still share.
- The power 1, `with_limit`, and an `abs`, `min` or `max` whose choice is certain hand on their operand's weights, and add none. A certain `min` or `max` may cut the range down to less than those add up to. Then they stay as they are until something is calculated from the value.

In the last two cases, folding may still round the total up, by at most 1e-15 of it for each term.

**The rule doesn't make every loop tight,** and no method does. It ties the weights to the range, and not the range to the truth. Where plain intervals balloon, a range can still grow along with its weights, since each fold and each new start loses something. That can happen even in a loop that's tight without folding together. Some chains of up to four springs, each following the last, still grow exponentially if they're folded at every step with a count of 24 or 32, and stay tight with 64. So if a range keeps growing, raise the count and the limit, fold less often, or try the loop without folding together.

## The functions and their allowances
The functions keep their operands' unknowns, as the arithmetic does.

**A range is no wider than the function reaches** over its operands' ranges. For `abs`, `min` and `max` that's exact **(proved)**. For the others, an end may be out by 1e-12 of its size, or by 1e-300 if that's more. For an exponent n beyond ±1,000, it may be out by a factor of e^(4.5e-16 × |n|), which is 1.00000045 at a billion and 90 at 1e16.
- An exponential never goes below zero, and a sine or cosine never leaves [-1, 1] **(proved)**. An even power is never negative.
- An end that comes from the exponential, sine or cosine of 0, or the logarithm of 1, is exact.
- The power 0 is exactly 1, with no terms, even if the range includes zero, and the power 1 is the operand **(proved)**.

**A choice that's certain loses nothing.** If x's range doesn't cross zero, `abs(x)` has x's center and weights, or their negations **(proved)**. If the two ranges or the range of `sub(x, y)` show that one value is never above the other, `min` and `max` stay inside the chosen one's range, and have its center and terms if those fit in the limit **(proved)**. There's only a fresh unknown if the other's smaller limit forces a fold.

**Otherwise the fresh unknown is small,** unless the result starts again. Let w be the width of the operand's range, or for `min` and `max`, of the difference's. Apart from rounding and folded terms, the fresh weight is at most w/4 for `abs`, `min` and `max`. For the others it's at most M × w² / 8, where M is the largest size of the second derivative over the range.

**Some functions rest on more than the rounding condition.**
- `pow` is multiplied out, and relies on a curve that bends one way lying between its chord and any tangent.
- `exp` and `ln` rely on that too, and on std's `F64.exp` and `ln` being off by less than one unit in the last place, as std documents.
- `sin` and `cos` rely on the same accuracy of `F64.sin_full_range` and `cos_full_range`, and on a limit on how far a wave strays between two samples.

## At the edges of the floats
A function may also start again in these cases:
- The largest size in the result's range is above 1e300 or below 1e-300, or the function's average slope is, as it is for the power -1 beyond 1e150 or below 1e-150.
- The sizes of an operand's center and weights, or the result's, add up to more than the largest float, which is about 1.8e308.
- For `min` and `max`, the difference's range or its weights overflow, and the choice isn't certain. The difference's range can make it certain even then, although `sub` would fail.

Folding together does less in these cases:
- If sharing would make a value's weights add up to more than the largest float, that value shares nothing. The same unknowns are kept.
- If a value's weights add up to that even without sharing, nothing is kept either, and every value starts again. The proofs would allow that for any list that has to be folded.
- A weight that's below about 1e-308, or below 1e-308 of its value's total, has few digits to work with. So it's shared only in part, or not at all.

## How long it takes
An operation takes about 3 µs at 128 terms, in proportion to their number. A function takes from 1 to 4 µs, and the largest exponents about 100 µs.

Folding two values of 128 terms together takes about 40 µs. The time grows with the number of unknowns that values share, times the square of the number of values, so 64 values take about 30 ms, and 256 take from 2 to 5 s. A longer list shares in groups, so a ring of 1,000 cells, of 54 terms each, takes about 1 s, and one of 10,000 about 11 s.

## How it's checked
**The claims** are on the calls in affine.stet. The files in specs/ and core/meaning.stet say what they mean, and the lemmas are in proofs/ and core/proofs/. For the calls that the main proof covers, they show that each input covers all that it may be, and that each result's fresh unknown covers all that its other terms miss. proofs/chaining.stet carries that from one call to the next.

**The tests** are beside each module and in tests/, and the helpers that they share are in tests/helpers/. The scripts in test/ time the folds of long lists, and run the first example on this page.
- The rounding condition, which is `is_sound` in core/rounding.stet, is tried on the edges of the floats and on random ones. Each rounded bound is also the nearest possible.
- Random calculations are compared with exact fractions, which checks ranges and fresh unknowns without that condition. Irrational roots and the other functions are worked out to 200 bits. Short calculations go from the smallest floats to the largest, with limits up to 8. Long ones have up to 400 steps, and limits up to 128.
- The functions are checked alone against their series, on ranges of every size, for exponents up to the largest, and next to a wave's peaks.
- Random lists of up to six values are folded together. For up to three, the fresh unknowns are checked against every value that the folded ones could have had.

**Some rules are checked on every call,** so a bug there would panic, and not give a wrong answer.
- Each range is finite and in order, and each center and fresh weight is finite. So is each weight that `abs`, `min` or `max` negates.
- The cutoff for a fold, which comes from std's `select_nth`, leaves exactly the right number of terms. The proofs of the limit and of folding rely on this.
