// Chooses an ejection delay. Times here are whole milliseconds, so every comparison is exact, and
// the numbers in a report are the ones that the choice was made on.

pub type Seconds = Decimal(3)

// The bound, about 30 years, only keeps the arithmetic from overflowing.
pub type Time = Seconds where -1_000_000_000 <= it <= 1_000_000_000
pub type Span = Seconds where 0 <= it <= 1_000_000_000

pub type Delays = List<Span> where it.size > 0

// The time from burnout to apogee at each end of the drag range, which is the ideal delay there.
// It's negative if apogee comes first.
pub data Coasts { low_drag: Time, high_drag: Time }

// The delays that are within tolerance at both ends. There are none if `shortest > longest`.
pub data Window { shortest: Seconds, longest: Seconds }

// Which delay the flyer wants, of those that fit.
pub type Aim = closest | early

pub type Advice = recommend(Span) | none_fits(Reason)

pub type Reason =
  | apogee_during_burn
  | drag_range_too_wide
  | all_too_short
  | all_too_long
  | window_between_delays

pub spec fn fits(delay: Span, coasts: Coasts, tolerance: Span) -> Bool {
  -tolerance <= delay - coasts.low_drag <= tolerance
    and -tolerance <= delay - coasts.high_drag <= tolerance
}

spec fn is_late(delay: Span, coasts: Coasts) -> Bool {
  delay > coasts.low_drag or delay > coasts.high_drag
}

// Returns how far from apogee the charge fires, at the end of the drag range where that's worse.
pub fn Coasts.miss(self, delay: Span) -> Seconds {
  claim every tolerance: Span { (result <= tolerance) == fits(delay, self, tolerance) }

  max((delay - @low_drag).abs(), (delay - @high_drag).abs())
}

pub fn Coasts.window(self, tolerance: Span) -> Window {
  claim every delay: Span {
    (result.shortest <= delay <= result.longest) == fits(delay, self, tolerance)
  }

  Window {
    shortest: max(max(@low_drag, @high_drag) - tolerance, 0),
    longest: min(@low_drag, @high_drag) + tolerance,
  }
}

// Returns the delay that misses by the least. A tie goes to the shorter, which leaves the parachute
// more time to open.
pub fn Coasts.closest(self, delays: Delays) -> Span {
  claim delays.has(result)
  claim every delay in delays { @miss(result) <= @miss(delay) }
  claim every delay in delays {
    if delay < result { @miss(result) < @miss(delay) }
  }

  delays.min_by(delay => (@miss(delay), delay)) else panic("there's at least one delay")
}

fn Coasts.longest_not_late(self, delays: Delays) -> Span? {
  delays.filter(delay => delay <= min(@low_drag, @high_drag)).max()
}

// The tolerance comes before the aim, so a late delay is still recommended if no other fits.
pub fn choose(delays: Delays, coasts: Coasts, tolerance: Span, aim: Aim) -> Advice {
  claim (result is :recommend(_)) == any delay in delays { fits(delay, coasts, tolerance) }
  claim if result is :recommend(chosen) { delays.has(chosen) and fits(chosen, coasts, tolerance) }
  claim if result is :recommend(chosen) { is_preferred(chosen, delays, coasts, tolerance, aim) }
  claim if result is :none_fits(reason) { is_true(reason, delays, coasts, tolerance) }

  // The harm to avoid: wherever apogee really falls between the two ends, the charge is near it.
  claim if result is :recommend(chosen) {
    every coast: Time {
      if min(coasts.low_drag, coasts.high_drag) <= coast <= max(coasts.low_drag, coasts.high_drag) {
        coast - tolerance <= chosen <= coast + tolerance
      }
    }
  }

  if aim == :early
      and coasts.longest_not_late(delays) is some(early)
      and coasts.miss(early) <= tolerance {
    return :recommend(early)
  }

  closest = coasts.closest(delays)
  if coasts.miss(closest) <= tolerance { return :recommend(closest) }

  window = coasts.window(tolerance)
  :none_fits(
    if window.longest < 0 {
      :apogee_during_burn
    } else if window.shortest > window.longest {
      :drag_range_too_wide
    } else if delays.all(delay => delay < window.shortest) {
      :all_too_short
    } else if delays.all(delay => delay > window.longest) {
      :all_too_long
    } else {
      :window_between_delays
    }
  )
}

// The harm to avoid: aiming early, and being given a later charge, or a different refusal.
pub proof fn early_is_never_longer(delays: Delays, coasts: Coasts, tolerance: Span) {
  claim match choose(delays, coasts, tolerance, :closest) {
    :recommend(usual) =>
      choose(delays, coasts, tolerance, :early) is :recommend(early) and early <= usual
    :none_fits(reason) => choose(delays, coasts, tolerance, :early) == :none_fits(reason)
  }
}

// If the aim is early and some delay fits without being late, the choice is the longest that isn't
// late. Otherwise it's the closest, or the shorter in a tie.
spec fn is_preferred(
  chosen: Span,
  delays: Delays,
  coasts: Coasts,
  tolerance: Span,
  aim: Aim,
) -> Bool {
  if aim == :early
      and delays.any(delay => fits(delay, coasts, tolerance) and not is_late(delay, coasts)) {
    not is_late(chosen, coasts) and delays.all(delay => delay <= chosen or is_late(delay, coasts))
  } else {
    every delay in delays { (coasts.miss(chosen), chosen) <= (coasts.miss(delay), delay) }
  }
}

// What each reason tells the flyer.
pub spec fn is_true(reason: Reason, delays: Delays, coasts: Coasts, tolerance: Span) -> Bool {
  (first, last) = (min(coasts.low_drag, coasts.high_drag), max(coasts.low_drag, coasts.high_drag))
  could_fit = first + tolerance >= 0 and last - first <= tolerance * 2
  match reason {
    :apogee_during_burn => first + tolerance < 0
    :drag_range_too_wide => last - first > tolerance * 2
    :all_too_short => could_fit and delays.all(delay => delay + tolerance < last)
    :all_too_long => could_fit and delays.all(delay => delay - tolerance > first)
    :window_between_delays => could_fit
      and delays.any(delay => delay + tolerance < last)
      and delays.any(delay => delay - tolerance > first)
  }
}
