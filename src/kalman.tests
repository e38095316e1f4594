import ./helpers { vectors_agree }

fn falling_pole() -> Plant {
  Plant {
    a: Matrix.of([[1.0, 0.1], [1.0, 1.0]]),
    b: Matrix.of([[0.0], [0.5]]),
    noise_root: Matrix.of([[0.0, 12.0]]),
  }
}

test "a prediction follows the model, and adds its noise" {
  belief = Belief.new([1.0, 2.0], [3.0, 4.0]).predicted(falling_pole(), [2.0])
  expect vectors_agree(belief.state, [1.2, 4.0], 1e-15)
  expect vectors_agree(belief.uncertainty(), [(9.16).sqrt(), 13.0], 1e-15)
}

test "a correction weighs the reading and the belief by their variances" {
  belief = Belief.new([0.0, 7.0], [3.0, 2.0]).corrected([1.0, 0.0], 4.0, 25.0)
  expect vectors_agree(belief.state, [9.0, 7.0], 1e-15)
  expect vectors_agree(belief.uncertainty(), [2.4, 2.0], 1e-15)
}

test "surprise allows for both the belief's uncertainty and the sensor's noise" {
  expect Belief.new([1.0], [1.5]).surprise([2.0], 4.0, each(12.0, -8.0)) == 2.0
}

test "a precise reading of an unknown state leaves just the sensor's noise" {
  belief = Belief.new([0.0], [each(1e9, 1e100, 1e250)]).corrected([1.0], 1e-6, 5.0)
  expect belief.state[0].is_near(5.0, 1e-14)
  expect belief.uncertainty()[0].is_near(1e-6, 1e-20)
}

test "an unstable plant's estimate recovers from an outage of any length" {
  plant = falling_pole()
  var interrupted = Belief.new([0.0, 0.0], [1.0, 1.0])
  var steady = copy interrupted
  for _ in 0..each(10, 100, 1_000, 10_000) { interrupted = interrupted.predicted(plant, [0.0]) }
  expect interrupted.uncertainty().all(spread => spread < 1.01e100)

  // The pole is found leaning at 0.5, where a push of -1 holds it.
  for _ in 0..30 {
    interrupted = interrupted.corrected([1.0, 0.0], 0.01, 0.5).predicted(plant, [-1.0])
    steady = steady.corrected([1.0, 0.0], 0.01, 0.5).predicted(plant, [-1.0])
  }

  expect vectors_agree(interrupted.state, [0.5, 0.0], 1e-9)
  expect vectors_agree(interrupted.uncertainty(), steady.uncertainty(), 1e-9)
}

test "a state that's far from zero is known as well as one that's near it" {
  place = each(0.0, 1e6, -1e12)
  belief = Belief.new([place], [0.03]).corrected([1.0], 0.04, place)
  expect belief.uncertainty()[0].is_near(0.024, 1e-16)
}

test "a belief isn't finite if its state or its uncertainty isn't" {
  expect Belief.new([1.0], [1.0]).is_finite()
  expect not Belief.new([F64.infinity()], [1.0]).is_finite()
  expect not Belief.new([1.0], [F64.nan()]).is_finite()
}

test "a prediction that's held keeps its direction, and its small parts" {
  plant = Plant {
    a: Matrix.identity(5).scaled(2.0),
    b: Matrix.identity(5),
    noise_root: Matrix.identity(5),
  }

  belief = Belief.new([-1e120, 5e119, -1e60, 3.0, -1e308], [1.0; 5]).predicted(plant, [0.0; 5])
  expect vectors_agree(belief.state, [-1e100, 5e99, -1e50, 6.0, -1e100], 1e-15)
}

test "a state that a wild command takes to unknown is uncertain too" {
  belief = Belief.new([0.0, 0.0], [1.0, 1.0]).predicted(falling_pole(), [each(1e120, 1e300)])
  expect belief.state[1].is_near(1e100, 1e86) and belief.uncertainty()[1] > 1e84
}
