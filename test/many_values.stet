// Times one fold of many short values, which only an optimized build can show.
import affine { Form, Space }
import random { Rng }

const time_allowed = 10s

// Four times, each cell becomes 0.6 of itself plus 0.2 of each neighbor.
fn ring(edit space: Space, size: Size) -> List<Form> {
  var cells = List.filled_by(size, _ => space.around(1.0, 0.1))
  for _ in 0..4 {
    cells = List.filled_by(size, at => {
      left = space.scale(cells[(at + size - 1) % size], 0.2)
      right = space.scale(cells[(at + 1) % size], 0.2)
      space.add(space.add(space.scale(cells[at], 0.6), left), right)
    })
  }

  cells
}

// Each value is a mix of twenty inputs, which are no farther than `spread` from its own.
fn mixes(edit space: Space, edit rng: Rng, size: Size, spread: Int) -> List<Form> {
  inputs = List.filled_by(size, _ => space.around(1.0, 0.1))
  List.filled_by(size, at => {
    var total = space.exactly(0.0)
    for _ in 0..20 {
      input = inputs[(at + rng.below(spread)) % size]
      total = space.add(total, space.scale(input, rng.normal()))
    }

    total
  })
}

fn count_unknowns(values: [Form]) -> Int {
  Set.of(values.flat_map(value => value.terms().map(term => term.unknown))).size
}

fn check_fold(edit space: Space, name: Str, values: [Form], count: Int) {
  start = Clock.monotonic()
  folded = space.fold_together(values, count)
  time = Clock.monotonic() - start
  Console.print("{name}: {values.size} values took {time}")
  if count_unknowns(values) <= count { panic("there was nothing to fold") }
  if time >= time_allowed { panic("that's too slow") }
  if count_unknowns(folded) > count { panic("too many unknowns are left") }
  if folded.map(value => value.range()) != values.map(value => value.range()) {
    panic("a range changed")
  }
}

fn main() {
  for size in [500, 1_000] {
    var space = Space.new(8 * size)
    cells = ring(edit space, size)
    check_fold(edit space, "A ring", cells, 4 * size)
  }

  // Whichever values share, and however many there are, the time has to stay in bounds.
  var rng = random.new(1)
  for size in [100, rng.between(257, 1_000), rng.between(1_000, 4_000)] {
    for spread in [3, 50, size] {
      var space = Space.new(2 * size)
      values = mixes(edit space, edit rng, size, spread)
      check_fold(edit space, "A list with a spread of {spread}", values, 2 * size)
    }
  }
}
