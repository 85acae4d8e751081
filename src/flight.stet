// Steps a rocket from ignition until it can't climb any higher.
import ./motion { Positive, Rocket, State, Tracked, midpoint }
import ./thrust { NonNegative, Point, Segment }

// The highest point of a flight, in meters above the pad and seconds since ignition.
pub data Apogee { altitude: Tracked, time: Tracked }

fn Apogee.is_finite(self) -> Bool {
  @altitude.v.is_finite()
    and @altitude.d[0].is_finite()
    and @time.v.is_finite()
    and @time.d[0].is_finite()
}

// Speeds are in meters per second.
pub data Ascent {
  apogee: Apogee,
  top_speed: F64,  // of the fastest climb, since a fall doesn't count
  rod_speed: F64,  // on first climbing past the launch rod, or 0 if the rocket never does
}

pub table FlightError | message: Str {
  stays_on_pad        | "the rocket stays on the pad, because the thrust never exceeds its weight"
  intractable         | "the flight is too long or too violent to work out. Check the inputs' units"
}

const longest_step = 0.01    // s
const error_per_step = 1e-7  // m or m/s, or that share of a value that's above 1

// Enough for over five hours of flight. Without a limit, a mistyped input could run for years.
const spare_steps = 2_000_000

// A rocket that sinks back from below this many meters can lift off again, however long its rod is.
// That happens when a heavy rocket hops on the igniter's spike.
const highest_hop = 1.0

const no_thrust = Segment {
  start: Point { time: 0.0, thrust: 0.0 },
  end: Point { time: F64.max_value(), thrust: 0.0 },
}

type Flight {
  rocket: Rocket,
  drag_coefficient: NonNegative,
  rod: Positive,
  state: State,
  time: F64 = 0.0,
  step_size: F64 = longest_step,
  steps_left: Int,
  highest: Apogee? = none,
  top_speed: F64 = 0.0,
  rod_speed: F64? = none,
  has_crashed: Bool = false,
}
  claim @state.mass.v >= @rocket.dry_mass
  claim @steps_left >= 0 and @time >= 0.0 and @step_size >= 0.0

// A weak or interrupted burn can have its apogee before burnout, or have several peaks, so this
// follows the whole burn and returns the highest. The rod's length only decides `rod_speed`.
pub fn fly(
  rocket: Rocket,
  drag_coefficient: NonNegative,
  rod: Positive,
  spare: Size = spare_steps,
) -> Ascent {
  claim terminates
  claim never panics
  claim if succeeds { result.apogee.is_finite() }

  segments = rocket.curve.segments
  var flight = Flight {
    rocket,
    drag_coefficient,
    rod,
    state: rocket.on_pad(),
    steps_left: segments.size + spare,
  }

  for index, segment in segments {
    invariant flight.has_crashed
      or index == segments.size
      or segments[index].start.time <= flight.time

    while flight.time < segment.end.time and not flight.has_crashed {
      invariant flight.has_crashed or segment.start.time <= flight.time

      flight.advance(segment)
    }
  }

  while flight.state.velocity.v > 0.0 { flight.advance(no_thrust) }

  apogee = flight.highest else fail FlightError.stays_on_pad
  if not apogee.is_finite() { fail FlightError.intractable }
  Ascent { apogee, top_speed: flight.top_speed, rod_speed: flight.rod_speed else 0.0 }
}

// Tries one step. It never passes the segment's end, since the thrust has a corner there, and it
// stops early where the rocket turns or lands. So the rocket only moves one way within a step. If
// the step isn't accurate enough, time stands still and the next try is shorter.
fn Flight.advance(edit self, segment: Segment) {
  proved require segment.start.time <= @time

  claim never panics
  claim @time >= old @time
  claim if succeeds { @steps_left < old @steps_left }

  to = min(@time + @step_size, segment.end.time)
  if @steps_left == 0 or to <= @time { fail FlightError.intractable }
  @steps_left -= 1

  next = @state_at(segment, to)
  error = step_error(next, @rocket.step(@drag_coefficient, @state, segment, @time, to))
  is_accurate = error <= error_per_step  // An overflow makes the error NaN.
  if not is_accurate or @may_hide_turn(segment, to, next) {
    @step_size = min(@step_size, to - @time) / 2.0
    return
  }

  // A step that's twice as long has 32 times the error.
  if error * 32.0 < error_per_step { @step_size = min(@step_size * 2.0, longest_step) }

  if @has_turned_or_landed(next) {
    @stop_at_turn_or_ground(segment, to)
  } else {
    @move_to(segment, to, next)
  }
}

// Takes a step that has been worked out.
fn Flight.move_to(edit self, segment: Segment, to: F64, next: State) {
  proved require segment.start.time <= @time <= to <= segment.end.time
  proved require next.mass.v >= @rocket.dry_mass

  claim never panics
  claim @time == to

  @top_speed = max(@top_speed, @top_speed_until(segment, to, next))
  if @rod_speed is none and next.altitude.v > @rod { @rod_speed = @speed_off_rod(segment, to) }
  @time = to
  @state = next
}

// Looks ahead to where the rocket passes the end of the rod, given that it does so before `to`. The
// step isn't cut short there, so that the rod's length can't change the rest of the flight.
fn Flight.speed_off_rod(self, segment: Segment, to: F64) -> F64 {
  proved require segment.start.time <= @time <= to <= segment.end.time

  claim never panics

  (before, _) = @bisect(segment, to, state => state.altitude.v > @rod)
  @state_at(segment, before).velocity.v
}

// The speed peaks partway through a step if the acceleration falls through zero. That peak is read
// from the cubic that has the right velocity and acceleration at both ends, which is about as
// accurate as the step itself, and far cheaper than a search.
fn Flight.top_speed_until(self, segment: Segment, to: F64, next: State) -> F64 {
  proved require segment.start.time <= @time <= to <= segment.end.time
  proved require next.mass.v >= @rocket.dry_mass

  claim never panics

  (first, last) = (@state.velocity.v, next.velocity.v)
  gaining = @acceleration(@state, segment.thrust_at(@time))
  if gaining <= 0.0 { return last }
  losing = -@acceleration(next, segment.thrust_at(to))
  if losing <= 0.0 { return last }

  share = gaining / (gaining + losing)
  rest = 1.0 - share
  blend = first + (last - first) * share * share * (3.0 - 2.0 * share)
  max(last, blend + (to - @time) * share * rest * (gaining * rest + losing * share))
}

fn Flight.acceleration(self, state: State, thrust: F64) -> F64 {
  proved require state.mass.v >= @rocket.dry_mass

  @rocket.rates(@drag_coefficient, state, thrust).velocity.v
}

// A step that ends in the direction that it began in can still have gone the other way for a while.
// That's possible if the acceleration at its start is enough to turn the rocket in that time.
fn Flight.may_hide_turn(self, segment: Segment, to: F64, next: State) -> Bool {
  proved require segment.start.time <= @time <= segment.end.time

  (first, last) = (@state.velocity.v, next.velocity.v)
  acceleration = @acceleration(@state, segment.thrust_at(@time))
  projected = first + acceleration * (to - @time)
  if last < 0.0 { first <= 0.0 <= projected } else { last > 0.0 and projected < 0.0 <= first }
}

fn Flight.has_turned_or_landed(self, later: State) -> Bool {
  (now, then) = (@state.velocity.v, later.velocity.v)
  then <= 0.0 < now or now < 0.0 < then or later.altitude.v < 0.0
}

// Moves on to just after the rocket first turns or lands, given that it does so before `to`.
fn Flight.stop_at_turn_or_ground(edit self, segment: Segment, to: F64) {
  proved require segment.start.time <= @time <= to <= segment.end.time

  claim never panics
  claim @time >= old @time

  (before, after) = @bisect(segment, to, state => @has_turned_or_landed(state))
  if @state.velocity.v > 0.0 {
    peak = @peak_at(segment, before)
    if not @has_been_above(peak.altitude.v) { @highest = peak }
  }

  @move_to(segment, after, @state_at(segment, after))
  if @state.altitude.v < 0.0 {
    @has_crashed = @has_been_above(highest_hop)
    @state = @landed(segment.thrust_at(after))
  }
}

// Returns the state of a rocket that the ground has just stopped. If the thrust lifts it again at
// once, a change in drag that makes it land later leaves it that much less time to gain speed.
fn Flight.landed(self, thrust: F64) -> State {
  claim result.mass.v >= @rocket.dry_mass

  at_rest = State { ..@state, altitude: Tracked(0.0), velocity: Tracked(0.0) }
  acceleration = @acceleration(at_rest, thrust)
  later_by = if @state.velocity.v < 0.0 { -@state.altitude.d[0] / @state.velocity.v } else { 0.0 }
  State { ..at_rest, velocity: Tracked { v: 0.0, d: [-acceleration * later_by] } }
}

fn Flight.has_been_above(self, altitude: F64) -> Bool {
  @highest is some(peak) and peak.altitude.v > altitude
}

// This many halvings take the longest step down to 1e-14 s. That's about as finely as an F64 can
// tell the time a minute into a flight, so more would add nothing that a report could show.
const bisection_rounds = 40

// Returns the times just before and just after something happens, given that it does so before
// `to`.
fn Flight.bisect(self, segment: Segment, to: F64, has_happened: fn(State) -> Bool) -> (F64, F64) {
  proved require segment.start.time <= @time <= to <= segment.end.time

  claim @time <= result.0 <= result.1 <= to

  var before = @time, after = to
  for _ in 0..bisection_rounds {
    invariant @time <= before <= after <= to

    middle = midpoint(before, after)
    if has_happened(@state_at(segment, middle)) { after = middle } else { before = middle }
  }

  (before, after)
}

// Looks ahead to the time `to`, in two half steps.
fn Flight.state_at(self, segment: Segment, to: F64) -> State {
  proved require segment.start.time <= @time <= to <= segment.end.time

  claim never panics
  claim result.mass.v >= @rocket.dry_mass

  middle = midpoint(@time, to)
  halfway = @rocket.step(@drag_coefficient, @state, segment, @time, middle)
  @rocket.step(@drag_coefficient, halfway, segment, middle, to)
}

// Compares two half steps with one whole one.
fn step_error(fine: State, coarse: State) -> F64 {
  disagreement(fine.altitude, coarse.altitude) + disagreement(fine.velocity, coarse.velocity)
}

fn disagreement(a: Tracked, b: Tracked) -> F64 {
  (a.v - b.v).abs() / (1.0 + a.v.abs()) + (a.d[0] - b.d[0]).abs() / (1.0 + a.d[0].abs())
}

// Looks ahead to a time at which the velocity falls to zero.
fn Flight.peak_at(self, segment: Segment, time: F64) -> Apogee {
  proved require segment.start.time <= @time <= time <= segment.end.time

  claim never panics

  // A change in drag that leaves the rocket with more velocity here delays the peak, by as long as
  // it takes to lose that velocity. The altitude is level, so moving the peak doesn't change it.
  top = @state_at(segment, time)
  acceleration = @acceleration(top, segment.thrust_at(time))
  Apogee {
    altitude: top.altitude,
    time: Tracked { v: time, d: [-top.velocity.d[0] / acceleration] },
  }
}
