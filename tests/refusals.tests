// Plants that are built to have no safe answer. Their numbers are small multiples of powers of two,
// so the flaw is exact, and it's only the package's own rounding that could hide it.
import lqg
import random
import /src/matrix { Matrix }
import ./harness { refused_part }

// A steering problem. Turned around, it's an estimating one that has the same flaw.
data Plant { a: Matrix, b: Matrix, q: Matrix, effort: F64 }

fn quarters(edit rng: random.Rng, height: Size, width: Size) -> Matrix {
  Matrix.filled_by(height, width, (_, _) => F64(rng.between(-4, 4)) / 4.0)
}

// The first state is multiplied by `pole` at each step, whatever the others do.
fn random_plant(edit rng: random.Rng, pole: F64) -> Plant {
  states = rng.between(2, 4)
  var a = quarters(edit rng, states, states)
  for i in 0..states {
    a.row(0)[i] = 0.0
    a.row(i)[0] = 0.0
  }

  a.row(0)[0] = pole
  Plant { a, b: quarters(edit rng, states, 2), q: Matrix.identity(states), effort: 1.0 }
}

// Changes coordinates, so that the first state's motion is spread over all of them.
fn Plant.disguise(edit self, edit rng: random.Rng) {
  identity = Matrix.identity(@a.height)
  for other in 1..@a.height {
    for (i, j) in [(0, other), (other, 0)] {
      var shear = identity.scaled(0.0)
      shear.row(i)[j] = F64(rng.between(-1, 1))
      @a = identity.minus(shear).times(@a).times(identity.plus(shear))
      @b = identity.minus(shear).times(@b)
      @q = @q.seen_through(identity.plus(shear))
    }
  }
}

fn sensors(rows: Matrix, noise: F64) -> List<lqg.Sensor> {
  List.filled_by(rows.height, i => lqg.Sensor { name: "{i}", measures: rows.row(i), noise })
}

// The other part of the problem is as easy as it can be.
fn Plant.problem(self, part: lqg.Part) -> lqg.Problem {
  identity = Matrix.identity(@a.height)
  match part {
    :feedback => lqg.Problem {
      model: lqg.Model { a: @a.rows(), b: @b.rows() },
      error_cost: @q.rows(),
      effort_cost: Matrix.identity(@b.width).scaled(@effort).rows(),
      process_noise: identity.rows(),
      sensors: sensors(identity, 1.0),
      command_limits: List.filled(@b.width, lqg.Limits {}),
    }
    :estimator => lqg.Problem {
      model: lqg.Model { a: @a.transposed().rows(), b: identity.rows() },
      error_cost: identity.rows(),
      effort_cost: identity.rows(),
      process_noise: @q.rows(),
      sensors: sensors(@b.transposed(), @effort.sqrt()),
      command_limits: List.filled(@a.height, lqg.Limits {}),
    }
  }
}

test "a lasting motion that's out of reach is always refused" (seed: u32, part: lqg.Part) {
  var rng = random.new(seed)
  for _ in 0..5 {
    var plant = random_plant(edit rng, [1.0, -1.0, 1.25][rng.below(3)])
    if rng.chance(0.8) { plant.q.row(0)[0] = 0.0 }

    // Two cheap commands that are nearly the same get huge gains.
    plant.effort = (10.0).powi(-rng.between(11, 16))
    difference = (2.0).powi(-rng.between(10, 22))
    for i in 0..plant.b.height {
      plant.b.row(i)[1] = plant.b.at(i, 0) + difference * plant.b.at(i, 1)
    }

    for edit cell in plant.b.row(0) { cell = 0.0 }

    plant.disguise(edit rng)
    expect refused_part(plant.problem(part)) == part
  }
}

test "a motion with no cost or noise is refused unless it dies away by itself" (
  seed: u32,
  part: lqg.Part,
) {
  var rng = random.new(seed)
  for pole in [1.0, -1.0, 1.25, 0.875] {
    var plant = random_plant(edit rng, pole)
    plant.b = Matrix.identity(plant.a.height)
    plant.q.row(0)[0] = 0.0
    plant.disguise(edit rng)
    expect refused_part(plant.problem(part)) == if pole.abs() < 1.0 { none } else { part }
  }
}

// A row of tanks, each with a pump, and with a pipe to the next. Water only moves between them, so
// its total lasts. Only the difference of the first two levels has a cost, which misses that total.
fn row_of_tanks(pipes: [F64]) -> Plant {
  size = pipes.size + 1
  differences = Matrix.filled_by(pipes.size, size, (i, j) => {
    if j == i { 1.0 } else if j == i + 1 { -1.0 } else { 0.0 }
  })

  first = Matrix.diagonal(List.filled_by(pipes.size, i => if i == 0 { 1.0 } else { 0.0 }))
  rates = Matrix.diagonal(pipes).seen_through(differences).scaled(-1.0)
  model = lqg.Model.from_continuous(rates.rows(), Matrix.identity(size).rows(), 1.0)
  Plant {
    a: Matrix.of(model.a),
    b: Matrix.of(model.b),
    q: first.seen_through(differences),
    effort: 1.0,
  }
}

test "seven tanks in a row are refused if their total has no cost, or no noise" {
  part = each(lqg.Part.all)
  expect refused_part(row_of_tanks([1.0; 6]).problem(part)) == part
}

// Two copies of the plant that turn into each other at each step, so a lasting motion swings.
fn Plant.swinging(self, angle: F64) -> Plant {
  turn = Matrix.of([[angle.cos(), angle.sin()], [-angle.sin(), angle.cos()]])
  both = Matrix.identity(2)
  Plant { a: tiled(turn, @a), b: tiled(both, @b), q: tiled(both, @q), effort: @effort }
}

fn tiled(pattern: Matrix, tile: Matrix) -> Matrix {
  Matrix.filled_by(pattern.height * tile.height, pattern.width * tile.width, (i, j) => {
    pattern.at(i / tile.height, j / tile.width) * tile.at(i % tile.height, j % tile.width)
  })
}

type Motion = steady | alternating | swinging

test "however many states a steady or swinging motion mixes, it needs a cost or noise" (
  seed: u32,
  part: lqg.Part,
  motion: Motion,
) {
  var rng = random.new(seed)
  pipes = List.filled_by(rng.between(1, if motion == :swinging { 7 } else { 13 }), _ => {
    0.1 + rng.float()
  })

  var plant = Plant { ..row_of_tanks(pipes), effort: (10.0).powi(rng.between(-4, 4)) }
  match motion {
    :steady => {}
    :alternating => plant.a = plant.a.scaled(-1.0)
    :swinging => plant = plant.swinging(0.1 + 2.0 * rng.float())
  }

  expect refused_part(plant.problem(part)) == part

  // A cost on any one level is enough.
  level = rng.below(plant.a.height)
  plant.q.row(level)[level] += 1.0
  expect refused_part(plant.problem(part)) is none
}
