import math { pi }
import ./helpers { curve_of }

const g = 9.80665

fn rocket_of(dry_mass: F64, diameter: F64, propellant: F64, pairs: [(F64, F64)]) -> Rocket {
  Rocket { dry_mass, diameter, propellant, curve: curve_of(pairs) }
}

fn apogee_of(rocket: Rocket, drag_coefficient: NonNegative) -> Apogee {
  fly(rocket, drag_coefficient, rod: 1.0).apogee
}

test "with no drag, the flight follows the rocket equation" {
  // Half of the mass burns in 2 s, at an exhaust speed of 800 m/s.
  apogee = apogee_of(rocket_of(50.0, 25.0, 50.0, [(0.0, 20.0), (2.0, 20.0)]), 0.0)
  speed = 800.0 * F64(2.0).ln() - g * 2.0
  height = 800.0 * 2.0 * (1.0 - F64(2.0).ln()) - g * 2.0
  expect apogee.time.v.is_near(2.0 + speed / g, 1e-6)
  expect apogee.altitude.v.is_near(height + speed * speed / (2.0 * g), 1e-4)
}

test "a low flight with drag matches the closed form for constant mass and air" {
  // The second is a saucer so light that steps of the usual length would be unstable.
  (grams, millimeters, newtons) = each((100.0, 60.0, 10.0), (2.0, 300.0, 30.0))
  apogee = apogee_of(rocket_of(grams, millimeters, 1e-9, [(0.0, newtons), (0.2, newtons)]), 1.0)

  (mass, k) = (grams / 1000.0, 1.225 * pi * (millimeters / 2000.0).powi(2) / 2.0)
  top_speed = ((newtons - mass * g) / k).sqrt()
  x = k * top_speed / mass * 0.2
  ratio = top_speed * x.tanh() / (mass * g / k).sqrt()
  height = mass / k * (x.cosh().ln() + (1.0 + ratio * ratio).ln() / 2.0)
  expect apogee.altitude.v.is_near(height, height * 0.001)
  expect apogee.time.v.is_near(0.2 + (mass / (k * g)).sqrt() * ratio.atan(), 0.001)
}

test "a rocket that's too heavy stays on the pad" {
  rocket = rocket_of(1100.0, 25.0, 10.0, [(0.5, 10.0), (1.0, 0.0)])
  expect apogee_of(rocket, 0.75) fails :stays_on_pad
}

test "a rocket leaves the pad if its thrust exceeds its weight, however briefly" {
  (share, burn) = (each(0.999, 1.001, 1.01, 1.1), each(0.005, 0.01, 0.1, 1.0))
  rocket = rocket_of(100.0, 25.0, 1e-9, [(0.0, share * 0.1 * g), (burn, 0.0)])
  if share < 1.0 {
    expect apogee_of(rocket, 0.0) fails :stays_on_pad
  } else {
    // The net force falls in a straight line, so the climb lasts twice as long as it's upward.
    expect apogee_of(rocket, 0.0).time.v.is_near(2.0 * burn * (1.0 - 1.0 / share), 1e-7)
  }
}

test "a rocket whose thrust only equals its weight stays on the pad" {
  // 71 g weighs 0.69627215 N, and the thrust falls a little faster than the weight.
  pairs = [(0.0, 0.69627215), (1.0, 0.6472389), (1.1, 0.0)]
  expect apogee_of(rocket_of(66.0, 25.0, 5.0, pairs), 0.7) fails :stays_on_pad
}

test "rounding never lifts a rocket whose thrust equals its weight" {
  for grams in 20..=400 {
    // This is the weight in newtons, as it's read from a file that gives all of its digits.
    weight = F64((grams + 5) * 980_665) / 1e8
    dry_weight = F64(grams * 980_665) / 1e8
    at_ignition = rocket_of(F64(grams), 25.0, 5.0, [(0.0, weight), (0.1, 0.0)])
    at_burnout = rocket_of(F64(grams), 25.0, 5.0, [(0.1, dry_weight)])
    expect apogee_of(at_ignition, 0.75) fails :stays_on_pad
    expect apogee_of(at_burnout, 0.75) fails :stays_on_pad
  }
}

test "a hop on the igniter's spike doesn't end the flight" {
  burn = [(1.0, 0.0), (1.1, 60.0), (2.0, 0.0)]
  smooth = apogee_of(rocket_of(500.0, 40.0, 1e-9, burn), 0.75)
  hopping =
    apogee_of(rocket_of(500.0, 40.0, 1e-9, [(0.02, 20.0), (0.04, 0.0)].list() + burn.list()), 0.75)
  expect hopping.altitude.v.is_near(smooth.altitude.v, 1e-4)
  expect hopping.time.v.is_near(smooth.time.v, 1e-5)
}

// The first pulse alone peaks at about 5 s, and reaches the ground at about 10 s.
fn two_pulses(second_at: F64, second_thrust: F64) -> Apogee {
  pairs = [
    (0.5, 10.0),
    (1.0, 0.0),
    (second_at, 0.0),
    (second_at + 0.5, second_thrust),
    (second_at + 1.0, 0.0),
  ]
  apogee_of(rocket_of(100.0, 25.0, 1e-9, pairs), 0.75)
}

test "apogee is the highest of several peaks" {
  first = two_pulses(6.0, 0.0)
  expect two_pulses(6.0, 20.0).time.v > 8.0 and two_pulses(6.0, 20.0).altitude.v > first.altitude.v
  expect two_pulses(7.0, 8.0).time.v.is_near(first.time.v, 1e-6)
}

test "a rocket that has crashed doesn't fly again" {
  expect two_pulses(20.0, 50.0).time.v.is_near(two_pulses(6.0, 0.0).time.v, 1e-6)
}

test "a rocket can lift off again after a hop of 0.99 m, but not after one of 1.01 m" {
  (newtons, height, lifts_off) = each((4.922, 0.99, true), (4.966, 1.01, false))
  hop: List<(F64, F64)> = [(0.0, newtons), (0.1, newtons), (0.1001, 0.0)]
  burn: List<(F64, F64)> = [(2.0, 0.0), (2.5, 10.0), (3.0, 0.0)]
  hop_alone = apogee_of(rocket_of(100.0, 25.0, 1e-9, hop), 0.0)
  expect hop_alone.altitude.v.is_near(height, 0.001)

  expected = if lifts_off { apogee_of(rocket_of(100.0, 25.0, 1e-9, burn), 0.0) } else { hop_alone }
  apogee = apogee_of(rocket_of(100.0, 25.0, 1e-9, hop + burn), 0.0)
  expect apogee.altitude.v.is_near(expected.altitude.v, 1e-4)
  expect apogee.time.v.is_near(expected.time.v, 1e-5)
}

test "a rocket that lands from a hop as its motor comes up to thrust starts again from rest" {
  pairs = [(0.013, 239.1), (0.052, 0.0), (0.185, 0.0), (0.209, 2208.0), (0.8, 2208.0), (0.9, 0.0)]
  apogee = apogee_of(rocket_of(5000.0, 25.0, 1000.0, pairs), 0.75)

  // These are from a separate integrator, with steps of a microsecond.
  expect apogee.altitude.v.is_near(3028.901, 0.01)
  expect apogee.time.v.is_near(24.9199, 1e-4)
}

test "a rocket has crashed even if thrust would have stopped its fall just below the ground" {
  pairs = [(0.05, 1200.0), (0.06, 0.0), (1.1853, 0.0), (1.1953, 5000.0), (1.4853, 0.0)]
  expect apogee_of(rocket_of(5000.0, 25.0, 1000.0, pairs), 0.75).altitude.v.is_near(1.636, 0.001)
}

test "a flight that can't be worked out is refused" {
  pairs = each([(0.5, 1e300), (1.0, 0.0)], [(0.5, 10.0), (1e9, 10.0)])
  expect fly(rocket_of(100.0, 25.0, 10.0, pairs), 0.75, rod: 1.0, spare: 5000) fails :intractable
}

test "a flight whose sensitivity isn't a number is refused" {
  pairs = [(0.0, 5.0), (2e-239, 0.980665), (6e-82, 1e-9)]
  expect apogee_of(rocket_of(90.0, 1e-199, 10.0, pairs), 0.0) fails :intractable
}

test "the limit on steps leaves one for each segment of the curve" {
  // The coast takes about 400 steps.
  rocket = rocket_of(100.0, 25.0, 10.0, retraced([(0.0, 0.0), (0.5, 10.0), (1.0, 0.0)], 1000))
  expect fly(rocket, 0.75, rod: 1.0, spare: 500) succeeds
  expect fly(rocket, 0.75, rod: 1.0, spare: 300) fails :intractable
}

// Returns the same lines, each cut into `parts`.
fn retraced(pairs: [(F64, F64)], parts: Int) -> List<(F64, F64)> {
  var traced: List<(F64, F64)> = [pairs[0]]
  for index in 1..pairs.size {
    (before, after) = (pairs[index - 1], pairs[index])
    for part in 1..=parts {
      share = F64(part) / F64(parts)
      traced.push(
        (before.0 + (after.0 - before.0) * share, before.1 * (1.0 - share) + after.1 * share)
      )
    }
  }

  traced
}

// Any rocket from 20 g to 2 kg, on a motor with a spike and then an uneven burn.
data Sample {
  grams: Grams,
  millimeters: Millimeters,
  drag_percent: DragPercent,
  burn: [Loading; 4],
}

type Grams = Int where 20 <= it <= 2000
type Millimeters = Int where 10 <= it <= 150
type DragPercent = Int where 10 <= it <= 150
type Loading = Int where 0 <= it <= 20  // thrust, in multiples of the dry weight

// The points are a quarter of a second apart, and start at ignition.
fn Sample.launch(self) -> Launch {
  var loadings: List<F64> = [0.0, 15.0], pairs = List<(F64, F64)>()
  for loading in @burn { loadings.push(F64(loading)) }
  for index, loading in loadings {
    pairs.push((F64(index) / 4.0, loading * F64(@grams) / 1000.0 * g))
  }

  Launch {
    grams: F64(@grams),
    millimeters: F64(@millimeters),
    propellant: F64(@grams) / 4.0,
    drag_coefficient: F64(@drag_percent) / 100.0,
    pairs,
  }
}

// A flight in plain numbers. The first pair is at ignition.
data Launch {
  grams: F64,
  millimeters: F64,
  propellant: F64,
  drag_coefficient: F64,
  pairs: List<(F64, F64)>,
}

fn Launch.rocket(self) -> Rocket { rocket_of(@grams, @millimeters, @propellant, @pairs) }

fn plain_density(altitude: F64) -> F64 {
  if altitude <= 11_000.0 { return 1.225 * (1.0 - 2.25577e-5 * altitude).pow(4.25588) }
  0.363918 * ((11_000.0 - altitude) / 6341.62).exp()
}

// The altitude and the time are those of apogee, and the rod is 1 m long.
data PlainAscent {
  altitude: F64 = 0.0,
  time: F64 = 0.0,
  top_speed: F64 = 0.0,
  rod_speed: F64 = 0.0,
}

// A plain model that shares no code with `fly`. It takes tiny Euler steps.
fn Launch.plain_ascent(self, dt: F64 = 0.0001) -> PlainAscent {
  area = pi * (@millimeters / 2000.0).powi(2)
  var impulse = 0.0
  for index in 1..@pairs.size {
    (before, after) = (@pairs[index - 1], @pairs[index])
    impulse += (before.1 + after.1) / 2.0 * (after.0 - before.0)
  }

  var altitude = 0.0, velocity = 0.0, delivered = 0.0, tick = 0, next = 1
  var found = PlainAscent {}
  while next < @pairs.size or velocity > 0.0 {
    time = (F64(tick) + 0.5) * dt
    while next < @pairs.size and @pairs[next].0 < time { next += 1 }
    thrust = if next < @pairs.size {
      (before, after) = (@pairs[next - 1], @pairs[next])
      share = (time - before.0) / (after.0 - before.0)
      before.1 * (1.0 - share) + after.1 * share
    } else {
      0.0
    }

    mass = (@grams + @propellant * (1.0 - delivered / impulse)) / 1000.0
    drag = 0.5 * plain_density(altitude) * velocity * velocity.abs() * @drag_coefficient * area
    velocity += ((thrust - drag) / mass - g) * dt
    altitude += velocity * dt
    delivered += thrust * dt
    tick += 1
    if velocity > found.top_speed { found.top_speed = velocity }
    if found.altitude <= 1.0 < altitude { found.rod_speed = velocity }
    if altitude > found.altitude {
      found.altitude = altitude
      found.time = F64(tick) * dt
    }

    if altitude < 0.0 {
      if found.altitude > 1.0 { break }
      altitude = 0.0
      velocity = 0.0
    }
  }

  found
}

fn Launch.expect_plain_ascent(self) {
  Ascent { apogee, top_speed, rod_speed } = fly(@rocket(), @drag_coefficient, rod: 1.0)
  plain = @plain_ascent()
  expect apogee.altitude.v.is_near(plain.altitude, plain.altitude * 0.0005)
  expect apogee.time.v.is_near(plain.time, 0.001)
  expect top_speed.is_near(plain.top_speed, plain.top_speed * 0.0005)

  // The model's speed changes by up to 0.02 m/s in one of its steps.
  expect rod_speed.is_near(plain.rod_speed, 0.02)
}

fn Launch.expect_true_slopes(self) {
  (rocket, drag, nudge) = (@rocket(), @drag_coefficient, 0.0001)
  (below, apogee, above) =
    (apogee_of(rocket, drag - nudge), apogee_of(rocket, drag), apogee_of(rocket, drag + nudge))
  meters = (above.altitude.v - below.altitude.v) / (2.0 * nudge)
  seconds = (above.time.v - below.time.v) / (2.0 * nudge)
  expect apogee.altitude.d[0].is_near(meters, 0.01 + meters.abs() * 0.001)
  expect apogee.time.d[0].is_near(seconds, 0.002 + seconds.abs() * 0.001)
}

test "matches a plain model" (sample: Sample) {
  set_time_limit(120s)
  sample.launch().expect_plain_ascent()
}

test "the sensitivities match what a small change in drag does" (sample: Sample) {
  set_time_limit(120s)
  sample.launch().expect_true_slopes()
}

// Generated samples stay below a kilometer or so, and seldom peak before burnout.
test "a flight above 11 km has the right apogee and sensitivities" {
  set_time_limit(120s)
  (drag_coefficient, lowest) = each((0.4, 11_000.0), (0.3, 14_000.0), (0.2, 23_000.0))
  pairs: List<(F64, F64)> = [(0.0, 0.0), (0.1, 2200.0), (4.0, 1800.0), (4.5, 0.0)]
  launch = Launch { grams: 3000.0, millimeters: 75.0, propellant: 4000.0, drag_coefficient, pairs }
  expect apogee_of(launch.rocket(), drag_coefficient).altitude.v > lowest
  launch.expect_plain_ascent()
  launch.expect_true_slopes()
}

test "a burn in two pulses has the right apogee and sensitivities" {
  set_time_limit(120s)

  // The first pulse is a hop, a crash from a few meters, or a flight of about eight seconds. The
  // second comes on the way up, on the way down or after that, and may be too weak to stop a fall.
  (first, pause, second) = (each(2.0, 3.0, 10.0), each(2.0, 6.0, 12.0), each(0.5, 8.0, 30.0))
  pairs: List<(F64, F64)> = [
    (0.0, 0.0),
    (0.5, first),
    (1.0, 0.0),
    (pause, 0.0),
    (pause + 0.5, second),
    (pause + 4.0, 0.0),
  ]
  launch = Launch {
    grams: 100.0,
    millimeters: 25.0,
    propellant: 20.0,
    drag_coefficient: 0.75,
    pairs,
  }

  launch.expect_plain_ascent()
  launch.expect_true_slopes()
}

// Flights with sudden changes, where the length of a step matters most. Each curve ends with a
// trace of thrust, so that it lasts past apogee.
fn abrupt_launches() -> List<Launch> {
  usual = Launch {
    grams: 100.0,
    millimeters: 25.0,
    propellant: 20.0,
    drag_coefficient: 0.75,
    pairs: [],
  }

  [
    // It leaves the pad partway through a step.
    Launch { ..usual, pairs: [(0.0, 0.0), (0.073, 10.0), (0.3, 0.0), (2.0, 1e-12)] },
    // Drag stops it within milliseconds.
    Launch {
      ..usual,
      grams: 2.0,
      millimeters: 300.0,
      pairs: [(0.0, 30.0), (0.2, 30.0), (0.21, 0.0), (0.4, 1e-12)],
    },
  ]
}

// A step never passes a point of the curve, so more points force shorter steps. This is far more
// exact than the plain model, but only shows errors that come from the length of a step.
fn Launch.expect_same_with_shorter_steps(self, within: F64, parts: Int = 5000) {
  apogee = apogee_of(@rocket(), @drag_coefficient)
  exact = apogee_of(Launch { ..self, pairs: retraced(@pairs, parts) }.rocket(), @drag_coefficient)
  for (found, expected) in [(apogee.altitude, exact.altitude), (apogee.time, exact.time)] {
    expect found.v.is_near(expected.v, within)
    expect found.d[0].is_near(expected.d[0], within)
  }
}

test "a flight with sudden changes has the right apogee and sensitivities" {
  set_time_limit(120s)
  launch = abrupt_launches()[each(0..2)]
  launch.expect_same_with_shorter_steps(1e-6)
  launch.expect_true_slopes()
}

test "a rocket that lands from a hop under full thrust has the right apogee and sensitivities" {
  set_time_limit(120s)
  pairs: List<(F64, F64)> = [
    (0.0, 8.0),
    (0.1, 0.0),
    (0.55, 0.0),
    (0.6, 2.0),
    (1.0, 6.0),
    (1.1, 0.0),
    (2.5, 1e-12),
  ]
  launch = Launch {
    grams: 100.0,
    millimeters: 200.0,
    propellant: 20.0,
    drag_coefficient: 0.75,
    pairs,
  }

  launch.expect_plain_ascent()
  launch.expect_same_with_shorter_steps(1e-6)
  launch.expect_true_slopes()
}

// A spike lifts a 1 kg rocket for a few hundredths of a second, and the main pulse comes up to
// thrust before, during or after its landing. Thrusts are in multiples of the weight.
data Hop { spike: Spike, pause_us: Pause, rise_ms: Rise, pulse: Pulse }

type Spike = Int where 2 <= it <= 4
type Pause = Int where 1 <= it <= 50_000
type Rise = Int where 1 <= it <= 20
type Pulse = Int where 10 <= it <= 30

fn Hop.launch(self) -> Launch {
  start = 0.02 + F64(@pause_us) / 1e6
  pairs: List<(F64, F64)> = [
    (0.0, 0.0),
    (0.01, F64(@spike) * g),
    (0.02, 0.0),
    (start, 0.0),
    (start + F64(@rise_ms) / 1000.0, F64(@pulse) * g),
    (start + 0.03, 0.0),
  ]
  Launch { grams: 1000.0, millimeters: 25.0, propellant: 10.0, drag_coefficient: 0.75, pairs }
}

test "the ground stops a hop, whenever the main pulse comes" {
  set_time_limit(120s)
  hop = Hop { spike: 3, pause_us: each(1..=60) * 500, rise_ms: each(5, 20), pulse: 10 }
  time = hop.launch().plain_ascent(dt: 1e-6).time
  expect apogee_of(hop.launch().rocket(), 0.75).time.v.is_near(time, 2e-5)
}

test "a flight that starts with a hop doesn't depend on the length of its steps" (hop: Hop) {
  set_time_limit(120s)

  // This is as fine as a report goes. Much finer isn't possible for a hop that only grazes the
  // ground, since its speed there is the square root of a tiny difference in height.
  hop.launch().expect_same_with_shorter_steps(0.001, parts: 200)
}

test "a hop that only grazes the ground has the right time to apogee" {
  launch = Hop { spike: 4, pause_us: 48_418, rise_ms: 2, pulse: 13 }.launch()
  expect apogee_of(launch.rocket(), 0.75).time.v.is_near(launch.plain_ascent(dt: 1e-7).time, 0.0005)
}

test "the ground stops a rocket that turns twice within a hundredth of a second" {
  set_time_limit(120s)

  // After a tiny hop, thrust either starts below the weight and rises, or starts above it and
  // falls. So the rocket can end that hundredth of a second going the way that it began.
  (first, last) = each((0.0, 2.5 * g), (1.9 * g, 0.0))
  start = 0.001 + F64(each(1..=30)) * 0.000_1
  pairs: List<(F64, F64)> = [
    (0.0, 2.0 * g),
    (0.001, 2.0 * g),
    (0.001_001, 0.0),
    (start, 0.0),
    (start + 0.000_001, first),
    (start + 0.01, last),
    (start + 0.011, 5.0 * g),
    (start + 0.02, 0.0),
  ]
  launch = Launch {
    grams: 1000.0,
    millimeters: 25.0,
    propellant: 1.0,
    drag_coefficient: 0.0,
    pairs,
  }

  expect apogee_of(launch.rocket(), 0.0).time.v.is_near(launch.plain_ascent(dt: 1e-7).time, 2e-5)
}

// Flies a 1 kg rocket with no drag, whose mass hardly changes.
fn ideal_ascent(pairs: [(F64, F64)], rod: F64 = 1.0) -> Ascent {
  fly(rocket_of(1000.0, 25.0, 1e-9, pairs), 0.0, rod)
}

test "the top speed is at burnout if the thrust stops all at once" {
  expect ideal_ascent([(0.0, 100.0), (3.0, 100.0)]).top_speed.is_near(3.0 * (100.0 - g), 1e-6)
}

test "the top speed is where thrust falls to the weight, wherever that is within a step" {
  (newtons, tail) = (each(11.0, 20.0, 300.0), each(0.004, 0.01, 0.017, 0.123, 2.0))
  gained_in_tail = (newtons - g) / 2.0 * tail * (1.0 - g / newtons)
  expect ideal_ascent([(0.0, newtons), (1.0, newtons), (1.0 + tail, 0.0)]).top_speed
    .is_near(newtons - g + gained_in_tail, 1e-6)
}

test "a fall doesn't count toward the top speed, but a climb after apogee does" {
  // It peaks at 40 s and 3.9 km, and is falling at 245 m/s by 65 s.
  slow_climb: List<(F64, F64)> = [(0.0, 2.0 * g), (20.0, 2.0 * g), (20.000_001, 0.0)]
  expect ideal_ascent(slow_climb + [(65.0, 0.0), (65.1, 1e-9)]).top_speed.is_near(20.0 * g, 1e-4)

  // This pulse turns that fall into a climb at 216 m/s, which ends below the first peak.
  pulse: List<(F64, F64)> = [(65.0, 0.0), (65.000_001, 48.0 * g), (66.000_001, 48.0 * g)]
  ascent = ideal_ascent(slow_climb + pulse)
  expect ascent.apogee.time.v.is_near(40.0, 1e-4) and ascent.top_speed.is_near(22.0 * g, 1e-3)
}

// A rocket that gets near the speed of sound, and whose thrust then dies away.
data Dash { grams: Grams, millimeters: Millimeters, loading: Boost, tail_ms: Tail }

type Boost = Int where 30 <= it <= 300  // thrust, in multiples of the dry weight
type Tail = Int where 1 <= it <= 500

test "the top speed doesn't depend on the length of the steps" (dash: Dash) {
  set_time_limit(120s)
  (grams, loading) = (F64(dash.grams), F64(dash.loading))
  (newtons, burn) = (loading * grams / 1000.0 * g, 30.0 / loading)
  pairs = [(0.0, newtons), (burn, newtons), (burn + F64(dash.tail_ms) / 1000.0, 0.0)]
  speeds = [pairs.list(), retraced(pairs, 2000)].map(traced => {
    rocket = rocket_of(grams, F64(dash.millimeters), grams / 4.0, traced)
    fly(rocket, 0.5, rod: 1.0).top_speed
  })

  expect speeds[0].is_near(speeds[1], 0.001)
}

test "the speed off the rod is read at the rod's end, wherever that is within a step" {
  (newtons, rod) = (each(20.0, 300.0, 50_000.0), each(1e-6, 0.3, 1.0, 1.1, 2.5))
  expect ideal_ascent([(0.0, newtons), (1.0, newtons)], rod).rod_speed
    .is_near((2.0 * (newtons - g) * rod).sqrt(), 1e-6)
}

test "a rocket can coast off the rod, and its speed is 0 if it never gets that far" {
  // It burns out at g / 2 meters, and peaks at g meters.
  (burn, rod) = ([(0.0, 2.0 * g), (1.0, 2.0 * g)], each(6.0, 9.8, g - 1e-6))
  expect ideal_ascent(burn, rod).rod_speed.is_near((2.0 * g * (g - rod)).sqrt(), 1e-6)
  expect ideal_ascent(burn, g + 1e-6).rod_speed == 0.0
}

test "only the first climb past the rod counts" {
  // The hop peaks at 0.098 m, and the rocket is at rest again when the main pulse comes.
  hop: List<(F64, F64)> = [(0.0, 2.0 * g), (0.1, 2.0 * g), (0.100_000_001, 0.0)]
  pairs = hop + [(2.0, 0.0), (2.000_000_001, 11.0 * g), (3.0, 11.0 * g)]
  expect ideal_ascent(pairs, 0.04).rod_speed.is_near((2.0 * g * 0.04).sqrt(), 1e-6)
  expect ideal_ascent(pairs, 0.1).rod_speed.is_near((20.0 * g * 0.1).sqrt(), 1e-6)
}

test "the rod's length changes nothing but the speed off it" (sample: Sample, centimeters: u16) {
  launch = sample.launch()
  usual = fly(launch.rocket(), launch.drag_coefficient, rod: 1.0)
  other = fly(launch.rocket(), launch.drag_coefficient, (F64(centimeters) + 1.0) / 100.0)
  expect other == Ascent { ..usual, rod_speed: other.rod_speed }
  expect 0.0 <= other.rod_speed <= usual.top_speed + 0.001
}

test "a fall from above 1 m is a crash, and one from below it isn't, on a rod of any length" {
  (newtons, rod) = (each(4.922, 4.966), each(0.5, 3.0))
  pairs = [(0.0, newtons), (0.1, newtons), (0.1001, 0.0), (2.0, 0.0), (2.5, 10.0), (3.0, 0.0)]
  rocket = rocket_of(100.0, 25.0, 1e-9, pairs)
  expect fly(rocket, 0.0, rod).apogee == apogee_of(rocket, 0.0)
}
