// Flies the rocket at both ends of its drag range, and chooses a delay for those two flights.
import ./air { gravity }
import ./delay { Advice, Coasts, Delays, Seconds, Span, Time, fits }
import ./flight { Apogee, Ascent, FlightError, fly }
import ./motion { Rocket }
import ./thrust { NonNegative }

pub data DragRange { low: NonNegative, high: NonNegative } where low <= high

pub data Request { rocket: Rocket, drag: DragRange, delays: Delays, tolerance: Span }

pub data Plan { low_drag: Ascent, high_drag: Ascent, coasts: Coasts, advice: Advice }

pub fn make(request: Request) -> Plan {
  claim terminates
  claim never panics

  // The coasts are those of the flights at the two ends of the range.
  claim if succeeds {
    identical(result.low_drag, fly(request.rocket, request.drag.low))
      and identical(result.high_drag, fly(request.rocket, request.drag.high))
      and result.coasts.low_drag == coast(request.rocket, result.low_drag.apogee)
      and result.coasts.high_drag == coast(request.rocket, result.high_drag.apogee)
  }

  // Nothing is refused but a flight that can't be worked out.
  claim if fly(request.rocket, request.drag.low) returns low
      and fly(request.rocket, request.drag.high) returns high
      and coast(request.rocket, low.apogee) returns _
      and coast(request.rocket, high.apogee) returns _ {
    succeeds
  }

  claim if succeeds {
    result.advice == delay.choose(request.delays, result.coasts, request.tolerance)
  }

  claim if succeeds and result.advice is :recommend(chosen) {
    request.delays.has(chosen) and fits(chosen, result.coasts, request.tolerance)
  }

  claim if succeeds and result.advice is :none_fits(reason) {
    delay.is_true(reason, request.delays, result.coasts, request.tolerance)
      and request.delays.all(offered => not fits(offered, result.coasts, request.tolerance))
  }

  low_drag = fly(request.rocket, request.drag.low)
  high_drag = fly(request.rocket, request.drag.high)
  coasts = Coasts {
    low_drag: coast(request.rocket, low_drag.apogee),
    high_drag: coast(request.rocket, high_drag.apogee),
  }

  Plan {
    low_drag,
    high_drag,
    coasts,
    advice: delay.choose(request.delays, coasts, request.tolerance),
  }
}

// In meters per second. Nearer to the speed of sound, the drag coefficient isn't constant.
const drag_rise_speed = 270.0

pub fn Plan.reaches_drag_rise(self) -> Bool {
  @low_drag.top_speed > drag_rise_speed or @high_drag.top_speed > drag_rise_speed
}

// A low flight can be over within the tolerance. This ignores drag, which only slows the fall, so
// it errs toward a warning.
pub fn Plan.may_land_before(self, chosen: Span) -> Bool {
  claim result
    == (falls_in(@low_drag.apogee.altitude.v, F64(chosen - @coasts.low_drag))
      or falls_in(@high_drag.apogee.altitude.v, F64(chosen - @coasts.high_drag)))

  [(@low_drag, @coasts.low_drag), (@high_drag, @coasts.high_drag)].any(((ascent, ideal)) => {
    falling = F64(chosen - ideal)
    falling > 0.0 and gravity * falling * falling / 2.0 >= ascent.apogee.altitude.v
  })
}

// Whether something that's dropped from this height in a vacuum is down by this time.
pub spec fn falls_in(meters: F64, seconds: F64) -> Bool {
  seconds > 0.0 and gravity * seconds * seconds / 2.0 >= meters
}

// Returns the time from burnout to apogee, to the nearest millisecond.
fn coast(rocket: Rocket, apogee: Apogee) -> Time {
  seconds = Seconds.from_float(apogee.time.v - rocket.curve.burnout(), :half_even)
    else fail FlightError.intractable
  Time.of(seconds) else fail FlightError.intractable
}
