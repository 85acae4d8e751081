// The forces on a rocket that flies straight up, and one step of their integration.
import math { pi }
import extra/dual { Dual, Elementary }
import ./air { gravity }
import ./thrust { Curve, NonNegative, Segment }

pub type Positive = F64 where 0.0 < it <= F64.max_value(), "has to be above 0"

// Masses are in grams and the diameter is in millimeters, as flyers measure them.
pub data Rocket { dry_mass: Positive, diameter: Positive, propellant: Positive, curve: Curve }

// A number, and its derivative with respect to the drag coefficient.
pub type Tracked = Dual<F64, 1>

// In meters, meters per second and grams. A State also holds the rates at which those change.
pub data State { altitude: Tracked, velocity: Tracked, mass: Tracked }

pub State is vector

// The pad lets go at this acceleration, which is when thrust exceeds weight by a billionth. That's
// far more than rounding, which could otherwise lift a rocket whose thrust equals its weight.
const least_lift = gravity * 1e-9

pub fn Rocket.on_pad(self) -> State {
  claim result.mass.v >= @dry_mass

  State { altitude: Tracked(0.0), velocity: Tracked(0.0), mass: Tracked(@dry_mass + @propellant) }
}

// Returns how fast the state changes under `thrust` newtons.
pub fn Rocket.rates(self, drag_coefficient: NonNegative, state: State, thrust: F64) -> State {
  proved require state.mass.v >= @dry_mass

  [coefficient] = Dual.variables([F64(drag_coefficient)])
  area = pi / 4.0 * (@diameter / 1000.0).powi(2)
  dynamic_pressure = air.density(state.altitude) * state.velocity * state.velocity.abs() / 2.0
  drag = dynamic_pressure * coefficient * area
  acceleration = (thrust - drag) / (state.mass / 1000.0) - gravity
  is_held_by_pad =
    state.altitude.v <= 0.0 and state.velocity.v == 0.0 and acceleration.v < least_lift

  State {
    altitude: state.velocity,
    velocity: if is_held_by_pad { Tracked(0.0) } else { acceleration },
    // Each newton-second of impulse uses up the same amount of propellant.
    mass: Tracked(-@propellant * (thrust / @curve.impulse)),
  }
}

// Takes one Runge-Kutta step between two times, which are both within `segment`.
pub fn Rocket.step(
  self,
  drag_coefficient: NonNegative,
  state: State,
  segment: Segment,
  from: F64,
  to: F64,
) -> State {
  proved require state.mass.v >= @dry_mass
  proved require segment.start.time <= from <= to <= segment.end.time

  claim never panics
  claim result.mass.v >= @dry_mass

  span = to - from
  middle_thrust = segment.thrust_at(midpoint(from, to))
  k1 = @rates(drag_coefficient, state, segment.thrust_at(from))
  k2 = @rates(drag_coefficient, @changed(state, k1 * (span / 2.0)), middle_thrust)
  k3 = @rates(drag_coefficient, @changed(state, k2 * (span / 2.0)), middle_thrust)
  k4 = @rates(drag_coefficient, @changed(state, k3 * span), segment.thrust_at(to))
  @changed(state, (k1 + (k2 + k3) * 2.0 + k4) * (span / 6.0))
}

// The `min` is for the prover, which has to allow that the sum may round to more than `to`.
pub fn midpoint(from: F64, to: F64) -> F64 {
  proved require 0.0 <= from <= to <= F64.max_value()

  claim from <= result <= to

  min(from + (to - from) / 2.0, to)
}

// The steps of a burn add up to exactly the propellant, apart from rounding, which could take a
// little more than there is. So the mass stops at the dry mass.
fn Rocket.changed(self, state: State, change: State) -> State {
  claim result.mass.v >= @dry_mass

  next = state + change
  if next.mass.v >= @dry_mass { next } else { State { ..next, mass: Tracked(@dry_mass) } }
}
