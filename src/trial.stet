// Tries one motor in a rocket, and says whether it suits.
import ./delay { Aim, Coasts, Span, fits }
import ./flight { Ascent, FlightError }
import ./motion { Positive, Rocket }
import ./motor_file { Motor }
import ./plan { Flights, Plan, Request, Settings, as_printed }
import ./thrust { NonNegative }

// The rocket without a motor, and what the flyer asks of a motor for it.
pub data Setup {
  empty_mass: Positive,  // g
  diameter: Positive,    // mm
  mount: Positive,       // mm
  ceiling: Positive?,    // m
  settings: Settings,
} where mount <= diameter

pub data Trial { title: Text, finding: Finding }

// The first of these that applies. Each holds just what's known of such a motor.
pub type Finding =
  | too_wide
  | no_flight(FlightError)
  | out_of_limits(Breach, Values, delay: Span?)
  | plugged(Values)
  | no_delay_fits(Values)
  | suits(Suitable)

pub type Breach = too_slow | too_fast | above_ceiling

// The apogees are rounded as they're printed.
pub data Values { flights: Flights, smaller_apogee: NonNegative, larger_apogee: NonNegative }

pub data Suitable { values: Values, delay: Span, request: Request }

pub fn Suitable.plan(self) -> Plan {
  Plan { flights: @values.flights, advice: :recommend(@delay) }
}

pub fn Trial.values(self) -> Values? {
  claim (result is none) == (@finding is :too_wide | :no_flight(_))
  claim if @finding is :suits(suitable) {
    result is some(values) and identical(values, suitable.values)
  }

  match @finding {
    :too_wide | :no_flight(_) => none
    :out_of_limits(_, values, _) | :plugged(values) | :no_delay_fits(values) => values
    :suits(suitable) => suitable.values
  }
}

pub fn Trial.delay(self) -> Span? {
  match @finding {
    :too_wide | :no_flight(_) | :plugged(_) | :no_delay_fits(_) => none
    :out_of_limits(_, _, chosen) => chosen
    :suits(suitable) => suitable.delay
  }
}

// All that the flyer asks of a motor.
pub spec fn is_safe(setup: Setup, motor: Motor) -> Bool {
  motor.header.diameter <= setup.mount
    and setup.loaded_with(motor) returns rocket
    and plan.fly_both(rocket, setup.settings.drag, setup.settings.rod) returns flights
    and is_within_limits(setup, flights.low_drag)
    and is_within_limits(setup, flights.high_drag)
    and motor.header.delays is some(delays)
    and any offered in delays { fits(offered, flights.coasts, setup.settings.tolerance) }
}

spec fn is_within_limits(setup: Setup, ascent: Ascent) -> Bool {
  as_printed(ascent.rod_speed) returns speed
    and speed >= setup.settings.least_rod_speed
    and not (ascent.top_speed > 270.0)
    and as_printed(ascent.apogee.altitude.v) returns apogee
    and if setup.ceiling is some(ceiling) { apogee <= ceiling }
}

pub fn run(setup: Setup, motor: Motor) -> Trial {
  claim terminates
  claim never panics
  claim result.title == motor.header.title
  claim (result.finding is :suits(_)) == is_safe(setup, motor)
  claim (result.finding is :too_wide) == (motor.header.diameter > setup.mount)

  // The values are those of this motor's own flights.
  spec settings = setup.settings
  claim if result.values() is some(values) {
    setup.loaded_with(motor) returns rocket
      and plan.fly_both(rocket, settings.drag, settings.rod) returns flights
      and as_printed(flights.low_drag.apogee.altitude.v) returns low
      and as_printed(flights.high_drag.apogee.altitude.v) returns high
      and values.smaller_apogee == min(low, high)
      and values.larger_apogee == max(low, high)
      and identical(values.flights, flights)
      and (result.finding is :out_of_limits(:too_slow, _, _))
        == (flights.slower_rod_speed < settings.least_rod_speed)
  }

  // Even a motor that doesn't suit has the delay that the flyer's aim picks from its own.
  claim if result.values() is some(values)
      and motor.header.delays is some(delays)
      and delay.choose(delays, values.flights.coasts, settings.tolerance, settings.aim)
        is :recommend(chosen) {
    result.delay() == chosen
  } else {
    result.delay() is none
  }

  // The plan is the one that this motor would get by itself.
  claim if result.finding is :suits(suitable) {
    identical(suitable.request.rocket, setup.loaded_with(motor))
      and identical(suitable.request.settings, settings)
      and motor.header.delays == suitable.request.delays
      and identical(
        suitable.plan().flights,
        plan.fly_both(suitable.request.rocket, settings.drag, settings.rod),
      )
      and suitable.plan().advice == delay.choose(
        suitable.request.delays,
        suitable.plan().flights.coasts,
        settings.tolerance,
        settings.aim,
      )
      and suitable.plan().advice is :recommend(chosen)
      and result.delay() == chosen
  }

  finding = try_motor(setup, motor) catch e { Finding.no_flight(e) }
  Trial { title: motor.header.title, finding }
}

// The aim changes neither whether a motor suits, nor any of its values.
pub proof fn aim_only_changes_delay(setup: Setup, motor: Motor, aim: Aim) {
  claim (run(setup.with_aim(aim), motor).finding is :suits(_))
    == (run(setup, motor).finding is :suits(_))
  claim if run(setup, motor).values() is some(values) {
    run(setup.with_aim(aim), motor).values() is some(other) and identical(other, values)
  }
}

spec fn Setup.with_aim(self, aim: Aim) -> Setup {
  Setup { ..self, settings: Settings { ..@settings, aim } }
}

fn try_motor(setup: Setup, motor: Motor) -> Finding {
  if motor.header.diameter > setup.mount { return :too_wide }

  rocket = setup.loaded_with(motor)
  values = measure(rocket, setup.settings)
  chosen = choose_delay(motor, values.flights.coasts, setup.settings)
  if setup.first_breach(values) is some(breach) { return :out_of_limits(breach, values, chosen) }

  delays = motor.header.delays else return :plugged(values)
  fitting = chosen else return :no_delay_fits(values)
  request = Request { rocket, delays, settings: setup.settings }
  :suits(Suitable { values, delay: fitting, request })
}

fn measure(rocket: Rocket, settings: Settings) -> Values {
  flights = plan.fly_both(rocket, settings.drag, settings.rod)
  low = as_printed(flights.low_drag.apogee.altitude.v)
  high = as_printed(flights.high_drag.apogee.altitude.v)
  Values { flights, smaller_apogee: min(low, high), larger_apogee: max(low, high) }
}

fn choose_delay(motor: Motor, coasts: Coasts, settings: Settings) -> Span? {
  advice = delay.choose(try motor.header.delays, coasts, settings.tolerance, settings.aim)
  if advice is :recommend(chosen) { chosen } else { none }
}

fn Setup.first_breach(self, values: Values) -> Breach? {
  if values.flights.leaves_rod_below(@settings.least_rod_speed) { return :too_slow }
  if values.flights.reaches_drag_rise() { return :too_fast }
  if @ceiling is some(ceiling) and values.larger_apogee > ceiling { return :above_ceiling }
  none
}

// The masses can only be out of range if they overflow.
pub fn Setup.loaded_with(self, motor: Motor) -> Rocket {
  // The harm to avoid: a rocket that's lighter with a motor than without.
  claim if succeeds { result.dry_mass >= @empty_mass }

  casing = (motor.header.loaded_kg - motor.header.propellant_kg) * 1000.0
  Rocket {
    dry_mass: Positive.of(@empty_mass + casing) else fail FlightError.intractable,
    diameter: @diameter,
    propellant: Positive.of(motor.header.propellant_kg * 1000.0) else fail FlightError.intractable,
    curve: motor.curve,
  }
}
