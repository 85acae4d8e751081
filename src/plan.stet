// Flies the rocket at both ends of its drag range, and chooses a delay for those two flights.
import ./air { gravity }
import ./delay { Advice, Aim, Coasts, Delays, Seconds, Span, Time, fits }
import ./flight { Apogee, Ascent, FlightError, fly }
import ./motion { Positive, Rocket }
import ./thrust { NonNegative }

pub data DragRange { low: NonNegative, high: NonNegative } where low <= high

// What the flyer asks of a flight, whether it's on one motor or in a comparison.
pub data Settings {
  drag: DragRange,
  tolerance: Span,
  aim: Aim,
  rod: Positive,              // m
  least_rod_speed: Positive,  // m/s
}

pub data Request { rocket: Rocket, delays: Delays, settings: Settings }

// The flights at the two ends of the drag range.
pub data Flights {
  low_drag: Ascent,
  high_drag: Ascent,
  coasts: Coasts,
  slower_rod_speed: NonNegative,  // rounded as it's printed
}

pub data Plan { flights: Flights, advice: Advice }

pub fn fly_both(rocket: Rocket, drag: DragRange, rod: Positive) -> Flights {
  claim terminates
  claim never panics

  // The coasts are those of the flights at the two ends of the range.
  claim if succeeds {
    identical(result.low_drag, fly(rocket, drag.low, rod))
      and identical(result.high_drag, fly(rocket, drag.high, rod))
      and result.coasts.low_drag == coast(rocket, result.low_drag.apogee)
      and result.coasts.high_drag == coast(rocket, result.high_drag.apogee)
  }

  claim if succeeds {
    result.slower_rod_speed
      == min(as_printed(result.low_drag.rod_speed), as_printed(result.high_drag.rod_speed))
  }

  // Nothing is refused but a flight that can't be worked out.
  claim if fly(rocket, drag.low, rod) returns low
      and fly(rocket, drag.high, rod) returns high
      and coast(rocket, low.apogee) returns _
      and coast(rocket, high.apogee) returns _
      and as_printed(low.rod_speed) returns _
      and as_printed(high.rod_speed) returns _ {
    succeeds
  }

  low_drag = fly(rocket, drag.low, rod)
  high_drag = fly(rocket, drag.high, rod)
  coasts = Coasts {
    low_drag: coast(rocket, low_drag.apogee),
    high_drag: coast(rocket, high_drag.apogee),
  }

  slower_rod_speed = min(as_printed(low_drag.rod_speed), as_printed(high_drag.rod_speed))
  Flights { low_drag, high_drag, coasts, slower_rod_speed }
}

pub fn make(request: Request) -> Plan {
  claim terminates
  claim never panics
  claim if succeeds {
    identical(result.flights, fly_both(request.rocket, request.settings.drag, request.settings.rod))
  }

  claim if fly_both(request.rocket, request.settings.drag, request.settings.rod) returns _ {
    succeeds
  }

  claim if succeeds {
    result.advice == delay.choose(
      request.delays, result.flights.coasts, request.settings.tolerance, request.settings.aim,
    )
  }

  claim if succeeds and result.advice is :recommend(chosen) {
    request.delays.has(chosen) and fits(chosen, result.flights.coasts, request.settings.tolerance)
  }

  claim if succeeds and result.advice is :none_fits(reason) {
    delay.is_true(reason, request.delays, result.flights.coasts, request.settings.tolerance)
      and request.delays.all(
        offered => not fits(offered, result.flights.coasts, request.settings.tolerance)
      )
  }

  settings = request.settings
  flights = fly_both(request.rocket, settings.drag, settings.rod)
  advice = delay.choose(request.delays, flights.coasts, settings.tolerance, settings.aim)
  Plan { flights, advice }
}

// The aim changes no apogee, time or speed.
pub proof fn aim_leaves_flights_alone(request: Request, aim: Aim) {
  claim if make(request) returns planned {
    make(Request { ..request, settings: Settings { ..request.settings, aim } }) returns other
      and identical(other.flights, planned.flights)
  }
}

// In meters per second. Nearer to the speed of sound, the drag coefficient isn't constant.
const drag_rise_speed = 270.0

pub fn Flights.reaches_drag_rise(self) -> Bool {
  @low_drag.top_speed > drag_rise_speed or @high_drag.top_speed > drag_rise_speed
}

pub fn Flights.leaves_rod_below(self, least_speed: Positive) -> Bool {
  @slower_rod_speed < least_speed
}

// A low flight can be over within the tolerance. This ignores drag, which only slows the fall, so
// it errs toward a warning.
pub fn Flights.may_land_before(self, chosen: Span) -> Bool {
  claim result
    == (falls_in(@low_drag.apogee.altitude.v, F64(chosen - @coasts.low_drag))
      or falls_in(@high_drag.apogee.altitude.v, F64(chosen - @coasts.high_drag)))

  [(@low_drag, @coasts.low_drag), (@high_drag, @coasts.high_drag)].any(((ascent, ideal)) => {
    falling = F64(chosen - ideal)
    falling > 0.0 and gravity * falling * falling / 2.0 >= ascent.apogee.altitude.v
  })
}

// Whether something that's dropped from this height in a vacuum is down by this time.
pub spec fn falls_in(meters: F64, seconds: F64) -> Bool {
  seconds > 0.0 and gravity * seconds * seconds / 2.0 >= meters
}

// Returns the time from burnout to apogee, to the nearest millisecond.
fn coast(rocket: Rocket, apogee: Apogee) -> Time {
  seconds = Seconds.from_float(apogee.time.v - rocket.curve.burnout(), :half_even)
    else fail FlightError.intractable
  Time.of(seconds) else fail FlightError.intractable
}

// Returns the number that the flyer sees. This goes through the text, since `round_to` can differ
// from `to_fixed` near a tie.
pub fn as_printed(number: F64) -> NonNegative {
  printed = number.to_fixed(1).to_float() else fail FlightError.intractable
  NonNegative.of(printed) else fail FlightError.intractable
}
