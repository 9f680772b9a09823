// Where will a mass on a damped spring be, if its start and the spring's stiffness are only roughly
// known?
import affine { Form, Space }

const seconds_per_step = 0.1
const speed_kept_per_step = 0.99
const steps_between_folds = 10

data Motion { position: Form, speed: Form }

// With a `fold_count`, position and speed are folded together to that many unknowns now and then.
fn after_steps(steps: Int, limit: affine.Limit, fold_count: Int? = none) -> Motion {
  var space = Space.new(limit)
  stiffness = space.around(1.0, 0.001)
  var position = space.around(1.0, 0.01), speed = space.around(0.0, 0.01)
  for step in 1..=steps {
    pull = space.scale(space.mul(stiffness, position), seconds_per_step)
    speed = space.sub(space.scale(speed, speed_kept_per_step), pull)
    position = space.add(position, space.scale(speed, seconds_per_step))
    if step % steps_between_folds == 0 and fold_count is some(count) {
      folded = space.fold_together([position, speed], count)
      position = folded[0]
      speed = folded[1]
    }
  }

  Motion { position, speed }
}

// The corners go counterclockwise, so the shoelace formula gives a positive area.
fn area(corners: [affine.Point]) -> F64 {
  var twice = 0.0
  for i, a in corners {
    b = corners[(i + 1) % corners.size]
    twice += a.x * b.y - a.y * b.x
  }

  twice / 2.0
}

fn main() {
  Console.print("The position after 200 steps:")

  // With one term nothing stays shared for long, so that's much like plain intervals.
  for limit in [1, 16, 128] {
    range = after_steps(200, limit).position.range()
    Console.print(
      "  with a limit of {limit}, about {range.low.to_fixed(3)} to {range.high.to_fixed(3)}"
    )
  }

  Motion { position, speed } = after_steps(200, 128)
  box = position.range().width() * speed.range().width()
  percent = 100.0 * area(affine.polygon(position, speed)) / box
  Console.print(
    "Position and speed together fill {percent.to_fixed(0)}% of the box of their ranges."
  )

  Console.print("The position after 3,000 steps, with a limit of 128:")
  apart = after_steps(3_000, 128).position.range()
  Console.print("  with each value folded alone, about 10^{apart.width().log10().round()} wide")
  together = after_steps(3_000, 128, fold_count: 64).position.range()
  Console.print(
    "  folded together, about {together.low.to_fixed(9)} to {together.high.to_fixed(9)}"
  )
}
