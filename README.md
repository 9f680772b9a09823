# affine
Guaranteed bounds on a calculation whose inputs are only roughly known, for Stet programs.

Plain intervals treat each use of an input as unrelated, so their bounds balloon. Here a value is a `Form`: a center plus weighted unknowns that each lie between -1 and 1. Values that came from the same input share its unknown, so their errors can cancel. Products, reciprocals and square roots add a fresh unknown to cover curvature and rounding.

## Using it
Add this folder to your project with `stet add PATH local/affine`. Then put the line `may use Random`, indented, below its entry in your package.stet. The package draws one random number for each `Space`, to tell spaces apart, and no result depends on it.

```stet
import local/affine

fn main() {
  var space = affine.Space.new()
  x = space.between(0.0, 1.0)
  rest = space.sub(space.exactly(1.0), x)
  Console.print("{space.mul(x, rest).range()}")  // [0, 0.25], where plain intervals give [0, 1]

  y = space.around(0.5, 0.5)
  corners = affine.polygon(space.add(x, y), space.sub(x, y))
  Console.print("{corners}")  // [(0, 0), (1, -1), (2, 0), (1, 1)]

  _ = space.div(y, x) catch problem { Console.print("{problem}") }  // the divisor's range includes zero
}
```

demo/main.stet follows a spring for 200 steps. Build it with `stet build demo/main.stet -o tmp/demo`, and run tmp/demo.

| Call | What it gives |
|-|-|
| `Space.new(limit: 128)` | The space that makes inputs and does arithmetic. Use one for a whole calculation |
| `space.between(low, high)`, `around(center, tolerance)` | An input that's unrelated to every other. Make it once and reuse it, or it can't cancel |
| `space.exactly(value)` | A constant that's exactly this float |
| `space.nearly(value)` | A constant that was rounded to this float, such as 0.1 or pi |
| `space.add(x, y)`, `sub`, `mul`, `div`, `reciprocal(x)`, `sqrt(x)` | Arithmetic on forms |
| `space.shift(x, amount)`, `scale(x, factor)` | A form plus a float, or times one |
| `space.with_limit(x, limit)` | The same value, keeping at most that many terms |
| `x.range()` | The guaranteed `low` and `high`, with `has(number)` and `width()` |
| `x.center()`, `x.terms()`, `x.limit` | The form's parts. A term has an `unknown` and a `weight` |
| `polygon(x, y)` | The corners of the convex polygon that the pair lies in, counterclockwise |

A call fails with a `Problem`:

| Problem | When |
|-|-|
| `:division_by_zero` | The divisor's range includes zero, even at one end |
| `:negative_root` | The range under a square root goes below zero |
| `:overflow` | The result's range doesn't fit in an F64 |
| `:not_finite`, `:empty_range` | An input is infinite or NaN, its ends are reversed or its tolerance is negative |
| `:other_space` | A form came from another space, whose unknowns mean something else |

**Floats are taken as they are.** `0.1` isn't quite a tenth, so `scale(x, 0.1)` bounds x times that float. For a true tenth, multiply by `nearly(0.1)`.

**The limit trades time for tightness.** An input gets its space's limit, and a result gets the smaller of its operands' limits. A result with too many terms has the smallest folded into its fresh unknown. That keeps its range, but the folded part can't cancel any more. So a calculation that keeps turning, like the demo's spring, balloons in the end, and later with a higher limit. An operation takes about 3 µs at 128 terms, in proportion to their number.

## What's proved
- A value never keeps more terms than its limit, and no term is folded while a smaller one is kept. The first relies on a count that's checked at each fold.
- `div` and `reciprocal` fail with `:division_by_zero` exactly when the divisor's range includes zero, and `sqrt` with `:negative_root` exactly when the range goes below zero, given forms of their own space.
- `with_limit` leaves the range as it was.
- A space's count of unknowns never goes back.
- `add`, `sub`, `mul`, `div`, `reciprocal`, `sqrt` and `with_limit` refuse a form with another space's id. Ids are random, and two match with a chance of 1 in 2^63.

## What's only tested
- **The true result lies inside the range, and the true pair inside the polygon.** Random calculations are compared with exact fractions, from the smallest floats to the largest. Each step is also checked to cover, with its fresh unknown, all that its other terms miss.
- No range is wider than plain intervals would give, and some calculations of hundreds or thousands of steps stay tight.
- Folding keeps as many terms as the limit allows, and no fresh unknown was in use before.
- The other refusals, and that valid input is accepted.

That each range is finite and in order is checked on every call.
