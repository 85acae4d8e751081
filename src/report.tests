import ./helpers { curve_of, made_up_flights, usual_settings }
import ./motion { Rocket, Tracked }
import ./plan { DragRange, Settings }

// Reports on two made-up flights whose motor burns out at 2 s.
fn report_on(
  delays: Delays,
  coasts: Coasts,
  tolerance: Span = 1,
  top_speeds: (F64, F64) = (80.0, 70.0),
  aim: Aim = :closest,
  rod_speed: F64 = 20.0,
) -> Text {
  curve = curve_of([(0.5, 10.0), (2.0, 0.0)])
  rocket = Rocket { dry_mass: 80.0, diameter: 25.0, propellant: 11.0, curve }
  settings = Settings { ..usual_settings, drag: DragRange { low: 0.6, high: 0.9 }, tolerance, aim }
  flights = made_up_flights(coasts, top_speeds, rod_speed)
  advice = delay.choose(delays, coasts, tolerance, aim)
  write(Request { rocket, delays, settings }, Plan { flights, advice })
}

const usual = Coasts { low_drag: 5.4, high_drag: 4.6 }

test "a report lists each delay once, in order, and recommends one" {
  expect report_on([10, 5, 3, 5.4, 5], usual) == """
    The motor gives 10.00 Ns, and burns out at 2.000 s.

    Drag coefficient              0.6            0.9
    Apogee                    250.0 m        210.0 m
      per +0.1 of drag        -15.0 m        -11.0 m
    Time to apogee            7.400 s        6.600 s
      per +0.1 of drag       -0.300 s       -0.200 s
    Ideal delay               5.400 s        4.600 s

    3 s delay           2.400 s early  1.600 s early
    5 s delay           0.400 s early   0.400 s late  fits
    5.4 s delay             at apogee   0.800 s late  fits
    10 s delay           4.600 s late   5.400 s late

    Use the 5 s delay. It fires within 0.4 s of apogee, and the tolerance is 1 s.

    """
}

test "each reason for having no delay is explained" {
  expect report_on([2, 3], usual).lines().last_items(2) == [
    "No delay fires within 1 s of apogee at both ends of the drag range. The best misses by 2.4 s.",
    "Every delay is too short. It takes one from 4.4 s to 5.6 s.",
  ]
  expect report_on([7], usual).lines().last()
    == "Every delay is too long. It takes one from 4.4 s to 5.6 s."
  expect report_on([3, 7], usual).lines().last()
    == "Some delays are too short, and the rest are too long. It takes one from 4.4 s to 5.6 s."
  expect report_on([5], usual, 0.3).lines().last()
    == "The drag range is too wide: it moves apogee by 0.8 s, more than twice the tolerance."
  expect report_on([0], Coasts { low_drag: -0.9, high_drag: -1.2 }).lines().last()
    == "Apogee can come 1.2 s before burnout, so even a delay of 0 s is too late."
}

test "a delay that may fire after the rocket has landed comes with a warning" {
  // A fall from 210 m takes at least 6.544 s.
  expect report_on([11.145], usual, 7).ends_with(low_flight_warning)
  expect not report_on([11.144], usual, 7).contains("Warning")
  expect not report_on([0], Coasts { low_drag: 9, high_drag: 8 }, 9).contains("Warning")
}

test "the warning also comes if only the low-drag flight may have landed" {
  // A fall from 250 m takes at least 7.140 s. A motor with several pulses can peak in this order.
  coasts = Coasts { low_drag: 4, high_drag: 6 }
  expect report_on([11.141], coasts, 8).ends_with(low_flight_warning)
  expect not report_on([11.14], coasts, 8).contains("Warning")
}

test "the warning about a low flight goes by the delay that's recommended" {
  // The closer delay fires 6.6 s after the lower flight's apogee.
  coasts = Coasts { low_drag: 12, high_drag: 4.6 }
  expect report_on([4, 11.2], coasts, 8).ends_with(low_flight_warning)
  expect report_on([4, 11.2], coasts, 8, aim: :early).lines().last()
    == "Use the 4 s delay. It fires within 8 s of apogee, and the tolerance is 8 s."
}

test "a climb faster than 270 m/s at either end of the drag range adds just the speed warning" {
  delays: Delays = [each(3, 5, 7)]
  usual_report = report_on(delays, usual)
  expect not usual_report.contains("Warning")
  expect report_on(delays, usual, top_speeds: (270.0, 270.0)) == usual_report
  expect report_on(delays, usual, top_speeds: each((270.001, 70.0), (80.0, 270.001)))
    == usual_report + speed_warning
}

test "the speed warning comes before the one about a low flight" {
  expect report_on([11.145], usual, 7, (500.0, 500.0))
    .ends_with("and the tolerance is 7 s.\n{speed_warning}{low_flight_warning}")
}

test "a slow launch adds just the rod warning, after any others, whether or not a delay fits" {
  (delays, tolerance) =
    each((Delays([5]), Span(1)), (Delays([3]), Span(1)), (Delays([11.145]), Span(7)))
  top_speeds = each((80.0, 70.0), (500.0, 500.0))
  usual_report = report_on(delays, usual, tolerance, top_speeds)
  expect report_on(delays, usual, tolerance, top_speeds, rod_speed: 15.0) == usual_report
  expect report_on(delays, usual, tolerance, top_speeds, rod_speed: 14.9)
    == "{usual_report}Warning: the rocket leaves the rod at only 14.9 m/s, so it may not fly straight.\n"
}

test "a sensitivity has a sign unless it rounds to nothing" {
  changes = [-12.0, -0.2, 0.0, 3.0].map(slope => change(Tracked { v: 1.0, d: [slope] }, 1))
  expect changes == ["-1.2", "0.0", "0.0", "+0.3"]
}

test "the verdict names the chosen delay to the millisecond" {
  (offered, written) = each(
    (Span(5.4), "5.4"),
    (Span(5.05), "5.05"),
    (Span(4.999), "4.999"),
    (Span(0.001), "0.001"),
    (Span(0), "0"),
    (Span(100), "100"),
    (Span(999_999_999.999), "999999999.999"),
  )
  expect report_on([offered], Coasts { low_drag: offered, high_drag: offered }, 0).lines().last()
    == "Use the {written} s delay. It fires within 0 s of apogee, and the tolerance is 0 s."
}

test "a delay on the edge of the tolerance is marked and recommended, and the next isn't marked" {
  expect report_on([4.399, 4.4, 5.6, 5.601], usual).lines().last_items(6) == [
    "4.399 s delay       1.001 s early  0.201 s early",
    "4.4 s delay         1.000 s early  0.200 s early  fits",
    "5.6 s delay          0.200 s late   1.000 s late  fits",
    "5.601 s delay        0.201 s late   1.001 s late",
    "",
    "Use the 4.4 s delay. It fires within 1 s of apogee, and the tolerance is 1 s.",
  ]
}

// Times are small multiples of one unit, so that ties and misses that equal the tolerance are
// common.
data Sample {
  unit: Unit,
  delays: Multiples,
  low_drag: Signed,
  high_drag: Signed,
  tolerance: Multiple,
  top_speeds: (Speed, Speed),
}

table Unit | ms: Int {
  tiny     | 1
  small    | 50
  odd      | 333
  large    | 1250
}

type Multiple = Int where 0 <= it <= 12
type Multiples = List<Multiple> where 1 <= it.size <= 5
type Speed = Int where 268 <= it <= 271
type Signed = Int where -4 <= it <= 12

fn padded(ms: Int) -> Text { "{(F64(ms) / 1000.0).to_fixed(3)} s" }

fn short(ms: Int) -> Text { "{F64(ms) / 1000.0} s" }

fn plain_timing(late_by: Int) -> Text {
  if late_by == 0 { return "at apogee" }
  padded(late_by.abs()) + if late_by > 0 { " late" } else { " early" }
}

// A plain model of the report from "Ideal delay" on, with single spaces between words. It works in
// whole milliseconds, and shares no code with the report or the choice.
fn plain_ending(
  delays: [Int],
  low: Int,
  high: Int,
  tolerance: Int,
  speeds: (Int, Int),
  aim: Aim,
) -> List<Text> {
  var lines: List<Text> = ["Ideal delay {padded(low)} {padded(high)}", ""]
  var best = 0, least_miss = Int.max_value()
  var early: (Int, Int)? = none
  for offered in Set.of(delays).keys().sorted() {
    miss = max((offered - low).abs(), (offered - high).abs())
    mark = if miss <= tolerance { " fits" } else { "" }
    lines.push(
      "{short(offered)} delay {plain_timing(offered - low)} {plain_timing(offered - high)}{mark}"
    )
    if miss < least_miss {
      best = offered
      least_miss = miss
    }

    if offered <= low and offered <= high and miss <= tolerance { early = (offered, miss) }
  }

  var fast = List<Text>()
  if max(speeds.0, speeds.1) > 270 {
    fast.push(
      "Warning: the rocket climbs faster than 270 m/s, where drag rises, so apogee may come lower and sooner than shown."
    )
  }

  lines.push("")
  if least_miss > tolerance {
    return lines
      + [
        "No delay fires within {short(tolerance)} of apogee at both ends of the drag range. The best misses by {short(least_miss)}.",
        plain_reason(delays, min(low, high), max(low, high), tolerance),
      ]
      + fast
  }

  (chosen, chosen_miss) = if aim == :early and early is some(found) {
    found
  } else {
    (best, least_miss)
  }

  lines.push(
    "Use the {short(chosen)} delay. It fires within {short(chosen_miss)} of apogee, and the tolerance is {short(tolerance)}."
  )

  lines.append(fast)

  // Falls from 250 m and 210 m take just over 7.140 s and 6.544 s.
  if chosen - low > 7140 or chosen - high > 6544 {
    lines.push(
      "Warning: the flight is so low that the rocket may hit the ground before the charge fires."
    )
  }

  lines
}

fn plain_reason(delays: [Int], first: Int, last: Int, tolerance: Int) -> Text {
  (shortest, longest) = (max(last - tolerance, 0), first + tolerance)
  needed = "It takes one from {short(shortest)} to {short(longest)}."
  if longest < 0 {
    "Apogee can come {short(-first)} before burnout, so even a delay of 0 s is too late."
  } else if last - first > 2 * tolerance {
    "The drag range is too wide: it moves apogee by {short(last - first)}, more than twice the tolerance."
  } else if not delays.any(offered => offered > longest) {
    "Every delay is too short. {needed}"
  } else if not delays.any(offered => offered < shortest) {
    "Every delay is too long. {needed}"
  } else {
    "Some delays are too short, and the rest are too long. {needed}"
  }
}

fn expect_plain_ending(
  delays: [Int],
  low: Int,
  high: Int,
  tolerance: Int,
  speeds: (Int, Int) = (80, 70),
) {
  for aim in Aim.all {
    lines = report_on(
      delays.map(ms => Span(Seconds.units(ms))),
      Coasts { low_drag: Seconds.units(low), high_drag: Seconds.units(high) },
      Seconds.units(tolerance),
      (F64(speeds.0), F64(speeds.1)),
      aim,
    )
      .lines()
      .map(line => line.words().list().join(" "))
    expect lines[7..] == plain_ending(delays, low, high, tolerance, speeds, aim)
  }
}

test "the delays and the verdict match a plain model" (sample: Sample) {
  ms = sample.unit.ms
  expect_plain_ending(
    sample.delays.map(n => n * ms),
    sample.low_drag * ms,
    sample.high_drag * ms,
    sample.tolerance * ms,
    (sample.top_speeds.0, sample.top_speeds.1),
  )
}

test "every small case matches the plain model" {
  for low in -2..=4 {
    for high in -2..=4 {
      for tolerance in 0..=2 {
        for delays in [[0, 0], [1, 0], [1, 3], [5, 0], [4, 2], [6, 5]] {
          expect_plain_ending(delays.map(n => n * 1005), low * 1005, high * 1005, tolerance * 1005)
        }
      }
    }
  }
}
