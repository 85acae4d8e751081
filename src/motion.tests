import ./helpers { curve_of }

// 10 Ns, which rises to a peak of 10 N.
fn sample() -> Rocket {
  Rocket {
    dry_mass: 80.0,
    diameter: 40.0,
    propellant: 20.0,
    curve: curve_of([(1.0, 10.0), (2.0, 0.0)]),
  }
}

fn moving(velocity: F64) -> State {
  State { altitude: Tracked(1000.0), velocity: Tracked(velocity), mass: Tracked(100.0) }
}

test "the pad holds the rocket until thrust exceeds its weight" {
  rocket = sample()
  expect rocket.rates(0.75, rocket.on_pad(), 0.98).velocity.v == 0.0
  expect rocket.rates(0.75, rocket.on_pad(), 2.0).velocity.v.is_near(20.0 - 9.80665, 1e-9)
}

test "only a rocket that's at rest on the pad is held" {
  expect sample().rates(0.0, moving(0.0), 0.0).velocity.v == -gravity
  leaving = State { ..moving(1.0), altitude: Tracked(0.0) }
  expect sample().rates(0.0, leaving, 0.0).velocity.v == -gravity
}

test "drag opposes the motion, in proportion to its coefficient" {
  // ½ × 1.1116 kg/m³ × (50 m/s)² × 0.0012566 m² ÷ 0.1 kg
  per_coefficient = 17.461
  direction = each(1.0, -1.0)
  acceleration = sample().rates(0.5, moving(50.0 * direction), 0.0).velocity
  expect acceleration.v.is_near(-9.80665 - direction * 0.5 * per_coefficient, 0.001)
  expect acceleration.d[0].is_near(-direction * per_coefficient, 0.001)
}

test "mass falls with the impulse delivered, and ends at the dry mass" {
  rocket = sample()
  var state = rocket.on_pad(), masses = List<F64>()
  for segment in rocket.curve.segments {
    for half in [0.0, 0.5] {
      from = segment.start.time + half
      state = rocket.step(0.0, state, segment, from, from + 0.5)
      masses.push(state.mass.v.round_to(9))
    }
  }

  expect masses == [97.5, 90.0, 82.5, 80.0]
}

// The flight's control of its error counts on this.
test "a step that's half as long has about a 32nd of the error" {
  rocket = sample()
  errors = [0.04, 0.02].map(span => {
    segment = rocket.curve.segments[0]
    var fine = moving(100.0)
    for tick in 0..64 {
      fine = rocket.step(0.75, fine, segment, span * F64(tick) / 64.0, span * F64(tick + 1) / 64.0)
    }

    rocket.step(0.75, moving(100.0), segment, 0.0, span).velocity.v - fine.velocity.v
  })

  expect (errors[0] / errors[1]).is_near(32.0, 4.0)
}
