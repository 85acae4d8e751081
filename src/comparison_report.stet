// Words a comparison of motors for the flyer.
import unicode
import ./comparison { Comparison }
import ./motor_file { Motor }
import ./plan { Request }
import ./report
import ./trial { Finding, Setup, Trial, Values }

pub fn write(compared: Comparison) -> Text {
  claim match compared.choice {
    some(choice) => result.ends_with(
      "\nFly the {choice.title}.\n{report.write(choice.suitable.request, choice.suitable.plan())}"
    )
    none => result.ends_with("\nNo motor suits this rocket.\n")
  }

  "{motor_table(compared)}\n{verdict(compared)}"
}

// The harm to avoid: a report that's silent about a launch that a comparison would reject.
pub proof fn forms_agree_on_rod(setup: Setup, motor: Motor, request: Request) {
  require setup.loaded_with(motor) returns rocket and identical(request.rocket, rocket)
  require identical(request.settings.drag, setup.settings.drag)
  require identical(request.settings.rod, setup.settings.rod)
  require request.settings.least_rod_speed == setup.settings.least_rod_speed

  claim if trial.run(setup, motor).values() is some(values) {
    plan.make(request) returns planned
      and planned.flights.slower_rod_speed == values.flights.slower_rod_speed
      and report.warns_of_rod(report.write(request, planned))
        == (trial.run(setup, motor).finding is :out_of_limits(:too_slow, _, _))
  }
}

pub proof fn choice_has_no_rod_warning(setup: Setup, motors: [Motor]) {
  claim if comparison.make(setup, motors).choice is some(choice) {
    not report.warns_of_rod(report.write(choice.suitable.request, choice.suitable.plan()))
  }
}

fn verdict(compared: Comparison) -> Text {
  choice = compared.choice else return "No motor suits this rocket.\n"
  "Fly the {choice.title}.\n{report.write(choice.suitable.request, choice.suitable.plan())}"
}

fn motor_table(compared: Comparison) -> Text {
  var rows: List<List<Text>> = [["Motor", "Apogee", "Ideal delay", "Off the rod", "Delay"]]
  for index, tried in compared.trials { rows.push(row(tried, compared.choice?.index == index)) }
  unicode.format_table(rows, [:left, :right, :right, :right, :right])
}

fn row(tried: Trial, is_best: Bool) -> List<Text> {
  values = if tried.values() is some(known) { cells(known) } else { List.filled(3, Text("-")) }
  chosen = if tried.delay() is some(seconds) { "{report.digits(seconds)} s" } else { "-" }
  [tried.title] + values + [chosen, if is_best { "best" } else { note(tried.finding) }]
}

fn cells(values: Values) -> List<Text> {
  (low_drag, high_drag) = (values.flights.coasts.low_drag, values.flights.coasts.high_drag)
  [
    "{values.smaller_apogee.to_fixed(1)} to {values.larger_apogee.to_fixed(1)} m",
    "{min(low_drag, high_drag)} to {max(low_drag, high_drag)} s",
    "{values.flights.slower_rod_speed.to_fixed(1)} m/s",
  ]
}

table note(finding: Finding) -> Str {
  :too_wide                            => "too wide"
  :no_flight(:stays_on_pad)            => "stays on the pad"
  :no_flight(:intractable)             => "can't be worked out"
  :out_of_limits(:too_slow, _, _)      => "too slow off the rod"
  :out_of_limits(:too_fast, _, _)      => "too fast to predict"
  :out_of_limits(:above_ceiling, _, _) => "above the ceiling"
  :plugged(_)                          => "plugged"
  :no_delay_fits(_)                    => "no delay fits"
  :suits(_)                            => "suits"
}
