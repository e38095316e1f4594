// Balances a pole on a cart, and moves it a meter while its sensors fail.
import lqg
import random
import ./robot { Robot, steps_per_second }

const encoder = 0
const tilt = 1
const gyro = 2

fn break_sensors(edit readings: List<F64?>, tick: Int) {
  match tick {
    100..=199 => readings[tilt] = none
    250 => readings[tilt] = 0.8
    400..=474 => readings[gyro] = F64.nan()
    525 => readings[tilt] = 99.0
    575..=649 => readings[encoder] = none
    701..=725 => readings = [none, none, none]
    else => {}
  }
}

fn print_row(cells: [Text], note: Str) {
  Console.print("{cells.map(cell => cell.pad_start(9)).join("")}  {note}".trim_end())
}

fn print_step(tick: Int, cart: Robot, step: lqg.Step) {
  var notes = step.skipped.map(entry => "{entry.name} {entry.reason}")
  if step.commands != step.requested { notes.push("force limited") }
  seconds = F64(tick) / F64(steps_per_second)
  numbers = [seconds, cart.position, cart.tilt, cart.speed, step.estimate[1], step.commands[0]]
  print_row(numbers.map(number => number.to_fixed(3)), notes.join(", "))
}

fn main() {
  design = lqg.Design(robot.problem())
  var controller = lqg.Controller(design, [0.0, 0.0, 0.0, 0.0], [0.1, 0.1, 0.2, 0.1])
  var cart = Robot { tilt: 0.15 }, rng = random.new(1)

  print_row(["time", "position", "tilt", "speed", "estimate", "force"], "")
  for tick in 0..=9 * steps_per_second {
    if tick == 3 * steps_per_second { controller.set_target([1.0, 0.0, 0.0, 0.0], [0.0]) }

    var readings = cart.readings(edit rng)
    break_sensors(edit readings, tick)
    step = controller.step(readings)
    if tick % 25 == 0 { print_step(tick, cart, step) }
    cart.advance(step.commands[0], edit rng)
  }
}
