// Checks the derivatives of a ball's motion, with gravity, drag and a springy floor. They were
// written by hand, and have three slips.
import derivcheck { Bounds, Options }

const drag = 0.3
const stiffness = 50.0

// The state is [height, speed, mass], and the result is how fast the height and the speed change,
// and the kinetic energy.
fn motion(state: [F64]) -> List<F64> {
  (height, speed, mass) = (state[0], state[1], state[2])
  force = stiffness * max(-height, 0.0) - drag * speed * speed.abs()
  [speed, force / mass - 9.81, 0.5 * mass * speed * speed]
}

fn forward(state: [F64], v: [F64]) -> List<F64> {
  (height, speed, mass) = (state[0], state[1], state[2])
  force = stiffness * max(-height, 0.0) - drag * speed * speed.abs()
  by_height = if height < 0.0 { -stiffness } else { 0.0 }
  by_speed = -drag * speed.abs()  // Slip: this should be twice as much.
  [
    v[1],
    (by_height * v[0] + by_speed * v[1]) / mass - force / (mass * mass) * v[2],
    mass * speed * v[1] + 0.5 * speed * speed * v[2],
  ]
}

fn transposed(state: [F64], w: [F64]) -> List<F64> {
  (height, speed, mass) = (state[0], state[1], state[2])
  force = stiffness * max(-height, 0.0) - drag * speed * speed.abs()
  by_height = if height < 0.0 { stiffness } else { 0.0 }  // Slip: the sign is wrong.
  by_speed = -2.0 * drag * speed.abs()
  [
    by_height / mass * w[1],
    w[0] + by_speed / mass * w[1] + mass * speed * w[2],
    -force / (mass * mass) * w[1],  // Slip: the energy depends on the mass too.
  ]
}

fn main() {
  // At rest in the air, pressed into the floor, and just touching it.
  points: List<List<F64>> = [[2.0, 0.0, 1.3], [-0.1, -4.2, 1.3], [0.0, -4.2, 1.3]]
  options = Options { bounds: [Bounds {}, Bounds {}, Bounds { low: 0.1 }], budget: 2000 }
  report = derivcheck.check(motion, forward, transposed, points, options)
  Console.print("{report}")
}
