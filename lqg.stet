// Designs and runs a linear-quadratic controller, with a Kalman estimator that carries on when
// sensors drop out. README.md has an example.

pub module

// A panic would stop the caller's control loop, so every index and matrix shape is proved.
must only panic explicitly

import ./src/controller
import ./src/designs
import ./src/limits
import ./src/matrix { Matrix }
import ./src/problem
import ./src/sensors

// Describing a problem.
pub type Problem = problem.Problem
pub type Model = problem.Model
pub type Sensor = sensors.Sensor
pub type Gate = sensors.Gate
pub type Disturbance = problem.Disturbance
pub type Limits = limits.Limits
pub type InvalidInput = problem.InvalidInput
pub type Flaw = problem.Flaw

// Designing a controller.
pub type Design = designs.Design
pub type Refusal = designs.Refusal
pub type Part = designs.Part

// Running it.
pub type Controller = controller.Controller
pub type Step = controller.Step
pub type Skipped = sensors.Skipped
pub type Reason = sensors.Reason
pub type Forced = sensors.Forced
pub type Overflow = controller.Overflow

// A square matrix with these values on its diagonal, as most costs and noises are.
pub fn diagonal(values: [F64]) -> List<List<F64>> { Matrix.diagonal(values).rows() }

expect diagonal([1.0, 2.0]) == [[1.0, 0.0], [0.0, 2.0]]
