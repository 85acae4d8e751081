import ./helpers { motor_of, usual_settings, usual_setup }
import ./plan { DragRange }

fn c6(delays: Str = "3-5-7") -> Motor { motor_of("C6 18 70 {delays} 0.011 0.023 Example") }

fn values_of(setup: Setup, motor: Motor) -> Values {
  run(setup, motor).values() else panic("this motor flies")
}

test "a motor that suits has the plan that it would get by itself" {
  :suits(suitable) = run(usual_setup, c6()).finding else panic("it suits")
  Suitable { values, request, .. } = suitable
  expect values.smaller_apogee == 258.6 and values.larger_apogee == 289.2
  expect values.flights.coasts == Coasts { low_drag: 5.717, high_drag: 5.231 }
  expect values.flights.slower_rod_speed == 16.2
  expect suitable.delay == 5

  expect request.rocket.dry_mass.is_near(70.0, 1e-12)
  expect request.rocket.propellant.is_near(11.0, 1e-12)
  expect suitable.plan() == plan.make(request)
}

test "a value that's printed the same as its limit passes" {
  // Before it's rounded, the apogee is 289.222 m.
  settings = Settings { ..usual_settings, least_rod_speed: 16.2 }
  exact = Setup { ..usual_setup, mount: 18.0, ceiling: 289.2, settings }
  faster = Settings { ..settings, least_rod_speed: 16.200_001 }
  expect run(exact, c6()).finding is :suits(_)
  expect run(Setup { ..exact, mount: 17.999 }, c6()).finding == :too_wide
  expect run(Setup { ..exact, settings: faster }, c6()).finding is :out_of_limits(:too_slow, _, _)
  expect run(Setup { ..exact, ceiling: 289.199_999 }, c6()).finding
    is :out_of_limits(:above_ceiling, _, _)
}

test "the note is the first that applies" {
  fast = motor_of("H160 29 194 P 0.062 0.1 Example", "0.02 160\n0.8 160\n0.82 0")
  var setup = Setup {
    ..usual_setup,
    empty_mass: 1e5,
    diameter: 29.0,
    ceiling: 1.0,
    settings: Settings { ..usual_settings, least_rod_speed: 99.0 },
  }

  expect run(setup, fast) == Trial { title: "Example H160", finding: :too_wide }
  setup.mount = 29.0
  expect run(setup, fast) == Trial { title: "Example H160", finding: :no_flight(:stays_on_pad) }
  setup.empty_mass = 58.0
  expect run(Setup { ..setup, diameter: 1e300 }, fast)
    == Trial { title: "Example H160", finding: :no_flight(:intractable) }
  expect run(setup, fast).finding is :out_of_limits(:too_slow, _, _)
  setup.settings.least_rod_speed = 15.0
  expect run(setup, fast).finding is :out_of_limits(:too_fast, _, _)
  expect run(setup, c6("P")).finding is :out_of_limits(:above_ceiling, _, _)
  setup.ceiling = none
  expect run(setup, c6("P")).finding is :plugged(_)
  expect run(setup, c6("3-P")).finding is :no_delay_fits(_)
}

test "a motor whose masses overflow can't be worked out" {
  masses = each("0.011 1e306", "1e306 1e306")
  expect run(usual_setup, motor_of("C6 18 70 5 {masses} Example")).finding
    == :no_flight(:intractable)
}

fn speed_off(rod: Positive, low: NonNegative, high: NonNegative) -> F64 {
  settings = Settings { ..usual_settings, drag: DragRange { low, high }, rod }
  values_of(Setup { ..usual_setup, settings }, c6()).flights.slower_rod_speed
}

test "the speed off the rod is the slower end's, and is 0 if either end never gets there" {
  expect speed_off(100.0, 0.7, 0.9) == speed_off(100.0, 0.9, 0.9)
  expect speed_off(100.0, 0.7, 0.9) < speed_off(100.0, 0.7, 0.7)
  expect speed_off(270.0, 0.7, 0.9) == 0.0
}

test "the ceiling holds where more drag makes the higher flight" {
  // With no drag, the first hop is just high enough to end in a crash.
  points = "0 4.966\n0.1 4.966\n0.1001 0\n2 0\n2.5 10\n3 0"
  motor = motor_of("X 18 70 P 1e-12 1e-12 Example", points)
  setup = Setup {
    ..usual_setup,
    empty_mass: 100.0,
    ceiling: 10.0,
    settings: Settings {
      ..usual_settings,
      drag: DragRange { low: 0.0, high: 20.0 },
      rod: 0.5,
      least_rod_speed: 1.0,
    },
  }

  expect values_of(setup, motor).smaller_apogee == 1.0
  expect run(setup, motor).finding is :out_of_limits(:above_ceiling, _, _)
}
