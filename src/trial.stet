// Tries one motor in a rocket, and says whether it suits.
import ./delay { Advice, Aim, Coasts, Span, fits }
import ./flight { Ascent, FlightError }
import ./motion { Positive, Rocket }
import ./motor_file { Motor }
import ./plan { Flights, Plan, Request, Settings, as_printed }
import ./thrust { NonNegative }

// The rocket without a motor, and what the flyer asks of a motor for it.
pub data Setup {
  empty_mass: Positive,  // g
  diameter: Positive,    // mm
  mount: Positive,       // mm
  ceiling: Positive?,    // m
  settings: Settings,
} where mount <= diameter

// A motor that wasn't flown, or whose flight has no apogee, has no values.
pub data Trial { title: Text, values: Values?, note: Note }

// The apogees and the speed are rounded as they're printed.
pub data Values {
  smaller_apogee: NonNegative,
  larger_apogee: NonNegative,
  coasts: Coasts,
  slower_rod_speed: NonNegative,
  delay: Span?,
}

pub type Note =
  | too_wide
  | stays_on_pad
  | intractable
  | too_slow
  | too_fast
  | above_ceiling
  | plugged
  | no_delay_fits
  | suits(Request, Plan)

// All that the flyer asks of a motor.
pub spec fn is_safe(setup: Setup, motor: Motor) -> Bool {
  motor.header.diameter <= setup.mount
    and setup.loaded_with(motor) returns rocket
    and plan.fly_both(rocket, setup.settings.drag, setup.settings.rod) returns flights
    and is_within_limits(setup, flights.low_drag)
    and is_within_limits(setup, flights.high_drag)
    and motor.header.delays is some(delays)
    and any offered in delays { fits(offered, flights.coasts, setup.settings.tolerance) }
}

spec fn is_within_limits(setup: Setup, ascent: Ascent) -> Bool {
  as_printed(ascent.rod_speed) returns speed
    and speed >= setup.settings.least_rod_speed
    and not (ascent.top_speed > 270.0)
    and as_printed(ascent.apogee.altitude.v) returns apogee
    and if setup.ceiling is some(ceiling) { apogee <= ceiling }
}

pub fn run(setup: Setup, motor: Motor) -> Trial {
  claim terminates
  claim never panics
  claim result.title == motor.header.title
  claim (result.note is :suits(_, _)) == is_safe(setup, motor)
  claim (result.note is :too_wide) == (motor.header.diameter > setup.mount)
  claim (result.values is none) == (result.note is :too_wide | :stays_on_pad | :intractable)

  // The values are those of this motor's own flights.
  claim if result.values is some(values) {
    setup.loaded_with(motor) returns rocket
      and plan.fly_both(rocket, setup.settings.drag, setup.settings.rod) returns flights
      and as_printed(flights.low_drag.apogee.altitude.v) returns low
      and as_printed(flights.high_drag.apogee.altitude.v) returns high
      and values.smaller_apogee == min(low, high)
      and values.larger_apogee == max(low, high)
      and values.coasts == flights.coasts
      and values.slower_rod_speed == flights.slower_rod_speed
      and (result.note is :too_slow) == (flights.slower_rod_speed < setup.settings.least_rod_speed)
  }

  // Even a motor that doesn't suit has the delay that the flyer's aim picks from its own.
  claim if result.values is some(values) {
    if motor.header.delays is some(delays)
        and delay.choose(delays, values.coasts, setup.settings.tolerance, setup.settings.aim)
          is :recommend(chosen) {
      values.delay == chosen
    } else {
      values.delay is none
    }
  }

  // The plan is for this motor, and recommends the delay that's in its values.
  claim if result.note is :suits(request, planned) {
    identical(request.rocket, setup.loaded_with(motor))
      and identical(request.settings, setup.settings)
      and motor.header.delays == request.delays
      and identical(
        planned.flights,
        plan.fly_both(request.rocket, setup.settings.drag, setup.settings.rod),
      )
      and planned.advice == delay.choose(
        request.delays, planned.flights.coasts, setup.settings.tolerance, setup.settings.aim,
      )
      and planned.advice is :recommend(chosen)
      and result.values?.delay == chosen
  }

  title = motor.header.title
  if motor.header.diameter > setup.mount { return Trial { title, values: none, note: :too_wide } }

  fly_motor(setup, motor) catch e {
    note: Note = match e {
      :stays_on_pad => :stays_on_pad
      :intractable => :intractable
    }

    Trial { title, values: none, note }
  }
}

// The aim changes neither whether a motor suits, nor any of its values but the delay.
pub proof fn aim_only_changes_delay(setup: Setup, motor: Motor, aim: Aim) {
  claim (run(setup.with_aim(aim), motor).note is :suits(_, _))
    == (run(setup, motor).note is :suits(_, _))
  claim if run(setup, motor).values is some(values) {
    run(setup.with_aim(aim), motor).values is some(other)
      and Values { ..other, delay: values.delay } == values
  }
}

spec fn Setup.with_aim(self, aim: Aim) -> Setup {
  Setup { ..self, settings: Settings { ..@settings, aim } }
}

fn fly_motor(setup: Setup, motor: Motor) -> Trial {
  rocket = setup.loaded_with(motor)
  flights = plan.fly_both(rocket, setup.settings.drag, setup.settings.rod)
  low = as_printed(flights.low_drag.apogee.altitude.v)
  high = as_printed(flights.high_drag.apogee.altitude.v)
  advice = motor.header.delays.map(
    delays => delay.choose(delays, flights.coasts, setup.settings.tolerance, setup.settings.aim)
  )
  values = Values {
    smaller_apogee: min(low, high),
    larger_apogee: max(low, high),
    coasts: flights.coasts,
    slower_rod_speed: flights.slower_rod_speed,
    delay: if advice is some(:recommend(chosen)) { chosen } else { none },
  }

  note: Note = if flights.leaves_rod_below(setup.settings.least_rod_speed) {
    :too_slow
  } else if flights.reaches_drag_rise() {
    :too_fast
  } else if setup.ceiling is some(ceiling) and values.larger_apogee > ceiling {
    :above_ceiling
  } else {
    match (motor.header.delays, values.delay) {
      (none, _) => :plugged
      (some(_), none) => :no_delay_fits
      (some(delays), some(chosen)) => :suits(
        Request { rocket, delays, settings: setup.settings },
        Plan { flights, advice: :recommend(chosen) },
      )
    }
  }

  Trial { title: motor.header.title, values, note }
}

// The masses can only be out of range if they overflow.
pub fn Setup.loaded_with(self, motor: Motor) -> Rocket {
  // The harm to avoid: a rocket that's lighter with a motor than without.
  claim if succeeds { result.dry_mass >= @empty_mass }

  casing = (motor.header.loaded_kg - motor.header.propellant_kg) * 1000.0
  Rocket {
    dry_mass: Positive.of(@empty_mass + casing) else fail FlightError.intractable,
    diameter: @diameter,
    propellant: Positive.of(motor.header.propellant_kg * 1000.0) else fail FlightError.intractable,
    curve: motor.curve,
  }
}
