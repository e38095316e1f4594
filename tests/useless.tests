// A sensor can be switched off by giving it a vast noise.
import lqg
import /src/helpers { digits, plain_encoder, sloped_cart }

test "a cart's useless second sensor changes nothing" {
  off = lqg.Sensor { name: "speed", measures: [0.0, 1.0], noise: each(1e150, 1e200, 1.7e308) }
  sensors: List<lqg.Sensor> = [plain_encoder("encoder"), off]
  design = lqg.Design(lqg.Problem { ..sloped_cart(), sensors, disturbances: [], held: [] })
  expect design.estimator_gain().map(row => digits(row, 4)) == ["0.4481 0.0000", "0.7946 0.0000"]

  var controller = lqg.Controller(design, [0.0, 0.0], [1.0, 1.0])
  step = controller.step([0.01, 5.0])
  expect step.skipped.is_empty()
  expect digits(step.estimate, 4) == "0.0100 0.0000"
  expect digits(step.uncertainty, 4) == "0.0100 1.0000"
}
