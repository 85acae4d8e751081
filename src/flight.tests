import math { pi }
import ./helpers { curve_of }

const g = 9.80665

fn rocket_of(dry_mass: F64, diameter: F64, propellant: F64, pairs: [(F64, F64)]) -> Rocket {
  Rocket { dry_mass, diameter, propellant, curve: curve_of(pairs) }
}

test "with no drag, the flight follows the rocket equation" {
  // Half of the mass burns in 2 s, at an exhaust speed of 800 m/s.
  apogee = fly(rocket_of(50.0, 25.0, 50.0, [(0.0, 20.0), (2.0, 20.0)]), 0.0)
  speed = 800.0 * F64(2.0).ln() - g * 2.0
  height = 800.0 * 2.0 * (1.0 - F64(2.0).ln()) - g * 2.0
  expect apogee.time.v.is_near(2.0 + speed / g, 1e-6)
  expect apogee.altitude.v.is_near(height + speed * speed / (2.0 * g), 1e-4)
}

test "a low flight with drag matches the closed form for constant mass and air" {
  // The second is a saucer so light that steps of the usual length would be unstable.
  (grams, millimeters, newtons) = each((100.0, 60.0, 10.0), (2.0, 300.0, 30.0))
  apogee = fly(rocket_of(grams, millimeters, 1e-9, [(0.0, newtons), (0.2, newtons)]), 1.0)

  (mass, k) = (grams / 1000.0, 1.225 * pi * (millimeters / 2000.0).powi(2) / 2.0)
  top_speed = ((newtons - mass * g) / k).sqrt()
  x = k * top_speed / mass * 0.2
  ratio = top_speed * x.tanh() / (mass * g / k).sqrt()
  height = mass / k * (x.cosh().ln() + (1.0 + ratio * ratio).ln() / 2.0)
  expect apogee.altitude.v.is_near(height, height * 0.001)
  expect apogee.time.v.is_near(0.2 + (mass / (k * g)).sqrt() * ratio.atan(), 0.001)
}

test "a rocket that's too heavy stays on the pad" {
  expect fly(rocket_of(1100.0, 25.0, 10.0, [(0.5, 10.0), (1.0, 0.0)]), 0.75) fails :stays_on_pad
}

test "a hop on the igniter's spike doesn't end the flight" {
  burn = [(1.0, 0.0), (1.1, 60.0), (2.0, 0.0)]
  smooth = fly(rocket_of(500.0, 40.0, 1e-9, burn), 0.75)
  hopping =
    fly(rocket_of(500.0, 40.0, 1e-9, [(0.02, 20.0), (0.04, 0.0)].list() + burn.list()), 0.75)
  expect hopping.altitude.v.is_near(smooth.altitude.v, 1e-4)
  expect hopping.time.v.is_near(smooth.time.v, 1e-5)
}

// The first pulse alone peaks at about 5 s, and reaches the ground at about 10 s.
fn two_pulses(second_at: F64, second_thrust: F64) -> Apogee {
  pairs = [
    (0.5, 10.0),
    (1.0, 0.0),
    (second_at, 0.0),
    (second_at + 0.5, second_thrust),
    (second_at + 1.0, 0.0),
  ]
  fly(rocket_of(100.0, 25.0, 1e-9, pairs), 0.75)
}

test "apogee is the highest of several peaks" {
  first = two_pulses(6.0, 0.0)
  expect two_pulses(6.0, 20.0).time.v > 8.0 and two_pulses(6.0, 20.0).altitude.v > first.altitude.v
  expect two_pulses(7.0, 8.0).time.v.is_near(first.time.v, 1e-6)
}

test "a rocket that has crashed doesn't fly again" {
  expect two_pulses(20.0, 50.0).time.v.is_near(two_pulses(6.0, 0.0).time.v, 1e-6)
}

test "a flight that can't be worked out is refused" {
  pairs = each([(0.5, 1e300), (1.0, 0.0)], [(0.5, 10.0), (1e9, 10.0)])
  expect fly(rocket_of(100.0, 25.0, 10.0, pairs), 0.75, spare: 5000) fails :intractable
}
