// Words a comparison of motors for the flyer.
import unicode
import ./comparison { Comparison }
import ./report
import ./trial { Note, Trial, Values }

pub fn write(compared: Comparison) -> Text {
  claim match compared.choice {
    some(choice) =>
      result.ends_with("\nFly the {choice.title}.\n{report.write(choice.request, choice.plan)}")
    none => result.ends_with("\nNo motor suits this rocket.\n")
  }

  "{motor_table(compared)}\n{verdict(compared)}"
}

fn verdict(compared: Comparison) -> Text {
  choice = compared.choice else return "No motor suits this rocket.\n"
  "Fly the {choice.title}.\n{report.write(choice.request, choice.plan)}"
}

fn motor_table(compared: Comparison) -> Text {
  var rows: List<List<Text>> = [["Motor", "Apogee", "Ideal delay", "Off the rod", "Delay"]]
  for index, tried in compared.trials { rows.push(row(tried, compared.choice?.index == index)) }
  unicode.format_table(rows, [:left, :right, :right, :right, :right])
}

fn row(tried: Trial, is_best: Bool) -> List<Text> {
  values = if tried.values is some(known) { cells(known) } else { List.filled(4, Text("-")) }
  note = if is_best { "best" } else { wording(tried.note) }
  [tried.title] + values + [note]
}

fn cells(values: Values) -> List<Text> {
  (low_drag, high_drag) = (values.coasts.low_drag, values.coasts.high_drag)
  [
    "{values.smaller_apogee.to_fixed(1)} to {values.larger_apogee.to_fixed(1)} m",
    "{min(low_drag, high_drag)} to {max(low_drag, high_drag)} s",
    "{values.rod_speed.to_fixed(1)} m/s",
    if values.delay is some(chosen) { "{report.digits(chosen)} s" } else { "-" },
  ]
}

table wording(note: Note) -> Str {
  :too_wide      => "too wide"
  :stays_on_pad  => "stays on the pad"
  :intractable   => "can't be worked out"
  :too_slow      => "too slow off the rod"
  :too_fast      => "too fast to predict"
  :above_ceiling => "above the ceiling"
  :plugged       => "plugged"
  :no_delay_fits => "no delay fits"
  :suits(_, _)   => "suits"
}
