// Words a plan for the flyer.
import unicode
import ./delay { Aim, Coasts, Delays, Reason, Seconds, Span, Time, fits }
import ./motion { Tracked }
import ./plan { Plan, Request }

// Sensitivities are shown per 0.1 of drag coefficient, since a whole unit is more than most rockets
// have.
const drag_step = 0.1

pub fn write(request: Request, plan: Plan) -> Text {
  claim result.ends_with("\n{verdict(request, plan)}{warnings(request, plan)}")
  claim warns_of_rod(result) == (plan.flights.slower_rod_speed < request.settings.least_rod_speed)
  claim if plan.advice is :recommend(chosen) {
    result.contains("\nUse the {digits(chosen)} s delay.")
  } by {
    if plan.advice is :recommend(chosen) {
      contains_start_of_ending(
        result.bytes,
        "\n{verdict(request, plan)}{warnings(request, plan)}".bytes,
        "\nUse the {digits(chosen)} s delay.".bytes,
      )
    }
  }

  curve = request.rocket.curve
  motor = "The motor gives {curve.impulse.to_fixed(2)} Ns, and burns out at {curve.burnout().to_fixed(3)} s."
  "{motor}\n\n{drag_table(request, plan)}\n{verdict(request, plan)}{warnings(request, plan)}"
}

proof fn contains_start_of_ending(text: [u8], ending: [u8], start: [u8]) {
  require text.ends_with(ending), ending.starts_with(start)

  claim text.contains(start)
}

// A table with a column for each end of the drag range.
fn drag_table(request: Request, plan: Plan) -> Text {
  apogees = [plan.flights.low_drag.apogee, plan.flights.high_drag.apogee]
  coasts = [plan.flights.coasts.low_drag, plan.flights.coasts.high_drag]
  per_step = "  per +{drag_step} of drag"
  var rows: List<List<Text>> = [
    row(
      "Drag coefficient",
      [request.settings.drag.low, request.settings.drag.high].map(drag => "{drag}"),
    ),
    row("Apogee", apogees.map(top => "{top.altitude.v.to_fixed(1)} m")),
    row(per_step, apogees.map(top => "{change(top.altitude, 1)} m")),
    row("Time to apogee", apogees.map(top => "{top.time.v.to_fixed(3)} s")),
    row(per_step, apogees.map(top => "{change(top.time, 3)} s")),
    row("Ideal delay", coasts.map(coast => "{coast} s")),
    [],
  ]

  rows.append(delay_rows(request.delays, plan.flights.coasts, request.settings.tolerance))
  unicode.format_table(rows, [:left, :right, :right])
}

// Lists each delay once, from the shortest to the longest.
fn delay_rows(delays: Delays, coasts: Coasts, tolerance: Span) -> List<List<Text>> {
  claim every offered in delays { result.has(delay_row(offered, coasts, tolerance)) }

  // The harm to avoid: a table that disagrees with the verdict.
  claim every aim: Aim {
    match delay.choose(delays, coasts, tolerance, aim) {
      :recommend(chosen) =>
        result.any(cells => cells.first() == "{digits(chosen)} s delay" and cells.has("fits"))
      :none_fits(_) => result.all(cells => not cells.has("fits"))
    }
  }

  var distinct = delays.sorted()
  distinct.dedup()
  distinct.map(offered => delay_row(offered, coasts, tolerance))
}

fn delay_row(offered: Span, coasts: Coasts, tolerance: Span) -> List<Text> {
  claim result.first() == "{digits(offered)} s delay"
  claim result.has("fits") == fits(offered, coasts, tolerance)

  var cells: List<Text> = [timing(offered, coasts.low_drag), timing(offered, coasts.high_drag)]
  if coasts.miss(offered) <= tolerance { cells.push("fits") }
  row("{seconds(offered)} delay", cells)
}

fn row(label: Text, cells: List<Text>) -> List<Text> { [label] + cells }

// Returns what `drag_step` does to a number, with a sign unless it rounds to nothing.
fn change(number: Tracked, places: Int) -> Text {
  require 0 <= places <= 3

  amount = (number.d[0] * drag_step).round_to(places)
  sign = if amount < 0.0 { "-" } else if amount > 0.0 { "+" } else { "" }
  "{sign}{amount.abs().to_fixed(places)}"
}

fn timing(offered: Span, coast: Time) -> Text {
  if offered < coast {
    "{coast - offered} s early"
  } else if offered > coast {
    "{offered - coast} s late"
  } else {
    "at apogee"
  }
}

// The recommendation, or the reason that there's none.
fn verdict(request: Request, plan: Plan) -> Text {
  claim match plan.advice {
    :recommend(chosen) => result.starts_with("Use the {digits(chosen)} s delay.")
    :none_fits(_) =>
      result.starts_with("No delay fires within {digits(request.settings.tolerance)} s")
  }

  // So a report has no warning but those from `warnings`.
  claim ends_unlike_warnings(result)

  tolerance = seconds(request.settings.tolerance)
  match plan.advice {
    :recommend(chosen) => {
      miss = seconds(plan.flights.coasts.miss(chosen))
      "Use the {seconds(chosen)} delay. It fires within {miss} of apogee, and the tolerance is {tolerance}.\n"
    }
    :none_fits(reason) => {
      miss = seconds(plan.flights.coasts.miss(plan.flights.coasts.closest(request.delays)))
      "No delay fires within {tolerance} of apogee at both ends of the drag range. The best misses by {miss}.\n"
        + explanation(reason, request, plan)
    }
  }
}

fn explanation(reason: Reason, request: Request, plan: Plan) -> Text {
  claim ends_unlike_warnings(result)

  (low_drag, high_drag) = (plan.flights.coasts.low_drag, plan.flights.coasts.high_drag)
  window = plan.flights.coasts.window(request.settings.tolerance)
  needed = "It takes one from {seconds(window.shortest)} to {seconds(window.longest)}.\n"
  match reason {
    :apogee_during_burn => "Apogee can come {seconds(-min(low_drag, high_drag))} before burnout, so even a delay of 0 s is too late.\n"
    :drag_range_too_wide => "The drag range is too wide: it moves apogee by {seconds((low_drag - high_drag).abs())}, more than twice the tolerance.\n"
    :all_too_short => "Every delay is too short. {needed}"
    :all_too_long => "Every delay is too long. {needed}"
    :window_between_delays => "Some delays are too short, and the rest are too long. {needed}"
  }
}

const speed_warning = "Warning: the rocket climbs faster than 270 m/s, where drag rises, so apogee may come lower and sooner than shown.\n"

const low_flight_warning =
  "Warning: the flight is so low that the rocket may hit the ground before the charge fires.\n"

fn rod_warning(speed: F64) -> Text {
  "Warning: the rocket leaves the rod at only {speed.to_fixed(1)} m/s, so it may not fly straight.\n"
}

// Returns a line for each warning that applies.
fn warnings(request: Request, plan: Plan) -> Text {
  spec is_fast = plan.flights.low_drag.top_speed > 270.0 or plan.flights.high_drag.top_speed > 270.0
  spec is_low = plan.advice is :recommend(chosen) and plan.flights.may_land_before(chosen)
  spec is_slow = plan.flights.slower_rod_speed < request.settings.least_rod_speed
  claim result.bytes
    == line_if(is_fast, speed_warning)
      + line_if(is_low, low_flight_warning)
      + line_if(is_slow, rod_warning(plan.flights.slower_rod_speed))

  // No other warning can be taken for the rod's.
  claim if is_slow {
    warns_of_rod(result)
  } else {
    result.is_empty() or ends_unlike(result, rod_warning_end)
  }

  flights = plan.flights
  var text = ""
  if flights.reaches_drag_rise() { text.add(speed_warning) }
  if plan.advice is :recommend(chosen) and flights.may_land_before(chosen) {
    text.add(low_flight_warning)
  }

  if flights.leaves_rod_below(request.settings.least_rod_speed) {
    text.add(rod_warning(flights.slower_rod_speed))
  }

  text
}

spec fn line_if(applies: Bool, line: [u8]) -> [u8] {
  if applies { line } else { [] }
}

// Only claims use this. It's apart from `rod_warning`, so that they check its wording.
const rod_warning_end = " m/s, so it may not fly straight.\n"

pub spec fn warns_of_rod(text: [u8]) -> Bool { text.ends_with(rod_warning_end) }

spec fn ends_unlike_warnings(text: [u8]) -> Bool {
  ends_unlike(text, speed_warning)
    and ends_unlike(text, low_flight_warning)
    and ends_unlike(text, rod_warning_end)
}

// Whether they differ at any place, counting from their ends. That still holds with other text in
// front, and the prover finds the place itself, so no proof depends on a particular letter.
spec fn ends_unlike(text: [u8], ending: [u8]) -> Bool {
  claim if result { not text.ends_with(ending) }

  any back in 1..=min(text.size, ending.size) {
    text[text.size - back] != ending[ending.size - back]
  }
}

fn seconds(time: Seconds) -> Text { "{digits(time)} s" }

pub fn digits(time: Seconds) -> Text {
  // Nothing is rounded. All that's left out of the three decimals is zeros at their end.
  claim any zeros in ["", "0", "00", ".000"] { result + zeros == time.text() }

  time.text().without_trailing_zeros()
}
