# Reviews

## 2027-01-07, at 23c817c
No true result was found outside its range, polygon or text, and nothing panicked. Two answers are far wider than the documents allow.

### Bugs
Both show in this loop, where noise is smoothed twice and then added up. It uses the default limit, and no true value passes ±30 in 3,000 steps.

```stet
var space = affine.Space.new()
var a = space.exactly(0.0), b = space.exactly(0.0), p = space.exactly(0.0)
for step in 1..=steps {
  p = space.add(p, space.scale(b, 0.01))
  b = space.add(space.scale(b, 0.9), space.scale(a, 0.1))
  a = space.add(space.scale(a, 0.9), space.around(0.0, 0.1))
  if step % period == 0 {
    folded = space.fold_together([a, b, p], count)
    a = folded[0]
    b = folded[1]
    p = folded[2]
  }
}
```

**1. A polygon can be vastly larger than its two ranges.**
- Input: the loop with `steps` 1,000, `count` 16 and `period` 1, and then `polygon(b, p)`.
- Right answer: corners whose y is within about ±9.8, which is `p.range()`. A polygon "is cut down to the two ranges, and passes them only by rounding" (NOTES.md, and likewise README.md). Without the folds it's ±9.8.
- What it did: y runs from -4398046511104 to 4398046511104, with no warning. After 3,000 steps it's ±5.5e70, for a range of ±29.8. With `count` 32 and 10,000 steps it's ±65536, for a range of ±99.8. NOTES.md lets an axis round "at the scale of its largest number", but no input, range or true value is anywhere near that size.
- It happens without `fold_together` too. Start from `x = between(-0.75, 1.25)`, and repeat `x = min(add(abs(x), x), x)` 374 times. The range is still [-0.75, 1.25], but `polygon(x, x)` is `[(-1, -1), (2, -1), (2, 2), (-1, 2)]`.

**2. Folding together can make a later range about 80 times wider than not folding.**
- Input: the loop with `steps` 3,000, `count` 16 and `period` 10, and then `sub(p, scale(p, 0.99))`.
- Right answer: not much more than ±0.75, which it is without the folds. The true range is ±0.298. README.md says that after folding together "a later range can be a little wider than it would have been", and the loop follows its advice: all the changing values, every ten steps, and a count well above twice their number.
- What it did: ±59.3, which is what plain intervals give. `p`'s range is ±29.8 either way, but its weights add up to 121,452, where they add up to 29.8 without the folds. With `count` 64, `period` 1 and 20,000 steps, the result is ±40.8, against ±5.1.

### For the owner to decide
These are documented, and keep the true result inside.
- **An ordinary size gains a digit of tolerance.** At 2 places `around(25.4, 0.05)` is `25.40 ± 0.06`, and `exactly(25.4)` is `25.40 ± 0.01`. On a drawing that reads as out of tolerance. It's the open question in NOTES.md.
- **A huge power can be refused though it fits.** `pow(exactly(1.0000000000000002), 3e18)` fails with `:overflow`, and is truly about 2e289. With the exponent 1e16 it gives [9.2, 84.9] for 9.2. At a billion it's right to 6 places.

### What was tried
All of it went through a built caller that isn't committed.
- About 700,000 operations in random calculations, with every call, limits from 1 to 128, floats from the smallest to the largest, and exponents up to the largest. Each was compared with 2,600-bit arithmetic for its range, its allowance and any overflow, and for its fresh unknown until values were folded together. About 140,000 polygons, printed ranges and `plus_minus` texts were compared with exact fractions.
- `exp`, `ln`, `sin` and `cos` at 57,000 single floats, including those nearest to a multiple of a quarter turn at each binary exponent.
- About 500,000 random loops, of up to 400 steps, with and without folding together. That's what found the bugs.
- Values of 50,000 terms, with tied, ascending and random weights, and folds of up to 256 values. The times grow roughly as README.md says.
- The other gaps that the documents name: division by 1e160, an end at 1e-20 in a polygon, and weights that reach the largest float. None did any further harm.

## 2027-01-07, at c1e0ad0
This looked where the review above didn't. Again no true result was outside its range. One bug was found, which looks like a far worse case of bug 2 above, so check a fix against both.

### Bugs
**1. Folding together can make a range grow exponentially, until a call fails with `:overflow`, in a loop that's tight without it.** This is the loop above, with a damped spring `x` that follows `p`.

```stet
var space = affine.Space.new()
var a = space.exactly(0.0), b = a, p = a, x = a, v = a
for step in 1..=steps {
  v = space.add(space.scale(v, 0.5), space.scale(space.sub(p, x), 0.5))
  x = space.add(x, v)
  p = space.add(p, space.scale(b, 0.01))
  b = space.add(space.scale(b, 0.9), space.scale(a, 0.1))
  a = space.add(space.scale(a, 0.9), space.around(0.0, 0.1))
  if step % period == 0 {
    folded = space.fold_together([a, b, p, x, v], count)
    a = folded[0]
    b = folded[1]
    p = folded[2]
    x = folded[3]
    v = folded[4]
  }
}
```

- Input: `steps` 3,000, `count` 32 and `period` 1, and then `x.range()`.
- Right answer: not much more than ±31.5, which it is without the folds. The true range is ±29.8. README.md says that folding together leaves a later range "a little wider", and the loop follows its advice: all the changing values, a count of over six times their number, and no value near its limit.
- What it did: ±2.1e38, with no warning. At step 17,880 it fails with `:overflow`, where the true range is ±179. With `period` 2 it's ±7.9e15 after 3,000 steps. With `period` 4 it's still tight then, but is ±5.7e12 after 10,000, against ±106. With `count` 64 this loop stayed tight for 30,000 steps.

### For the owner to decide
Each is a gap or a cost that README.md names.
- **Two spaces that are made under a seeded `Random` give a wrong answer, with no warning.** A caller who wants repeatable runs may provide their own `Random`, and README.md says that "no result depends on it". Two spaces that were made with the same seed accept each other's forms. With `between(0.0, 1.0)` from each, `sub` gave `[0, 0]`, where the truth is anywhere in [-1, 1] and the call should fail with `:other_space`. It takes a caller who also mixes up their spaces.
- **An ordinary clamp makes later ranges far too wide, without `fold_together`.** Start from `p = between(-1.0, 1.0)`, and replace the loop's lines for `p`, `b` and `a` with `p = min(max(scale(p, 2.0), exactly(-1.0)), exactly(1.0))`, ahead of the spring's two. After 10,000 steps with no folds, `p`'s range is still [-1, 1], but its weights add up to 5,834, and `x` is [-5434, 7101]. Replacing `p` at each step with an unrelated input of the same range, which knows less, gives ±1.67.
- **One fold of 1,000 short values takes over six minutes.** In a ring of 1,000 cells, each `around(1.0, 0.1)` with a limit of 8,000, give each cell 0.6 of itself and 0.2 of each neighbor, four times. That takes 5 ms, and leaves about 54 terms in each. `fold_together(cells, 4000)` then took 395 s. At the same proportions, 500 cells took 38 s and 250 took 4 s. That's the growth that README.md gives, but it also says to pass all the values every few steps.

### What was tried
The caller was a separate project that added the package as README.md says, and isn't committed.
- README.md's four examples and the demo print what they say, and `stet release` passes.
- The tests pass optimized, as JavaScript and as Wasm. About 550,000 calls, many at the edges of the floats, gave the same answers natively, in JavaScript and in Wasm.
- The bounds on the fresh weight, for about 200,000 calls on operands that had been calculated, cut down or folded together.
- 120,000 calls with their operands swapped or negated, or in other units, or beside another call for the same function.
- Fourteen models against sampled true runs, with and without folding together. They included a thermostat, an orbit, a loan, an epidemic and a Kalman filter.
- Some thousands of linear systems of three to six values, for 2,000 steps, with and without folding together. That's what found the bug.
- Copying a space, directly or through `Frozen`, and writing a form as JSON. The compiler refuses each.
- The largest `Int` as a limit and a count, and the smallest as a count, an exponent and a number of places.
- Times. A fold or a polygon of a million unknowns takes under a second. An operation on weights near the smallest floats takes up to 20 times as long as usual.
