// What can be wrong with a file, in either form of the command.

// A mistake in a file as a whole has no line.
pub data Mistake { line_number: Int? = none, problem: Problem }

pub fn Mistake.message(self) -> Text {
  if @line_number is some(number) { "line {number}: {@problem.message}" } else { @problem.message }
}

pub table Problem   | message: Str {
  // In a point or a curve
  not_a_point       | "expected a time in seconds and a thrust in newtons"
  negative          | "a time or a thrust can't be negative"
  out_of_order      | "the time has to be later than the one before it"
  no_impulse        | "the curve has no thrust"
  impulse_overflows | "the curve's total impulse is too large to work out"
  starts_late       | "the curve starts late, so count from ignition or add a zero where thrust begins"
  cut_short         | "the file may be cut short, because a whole curve ends at zero thrust"

  // In a header
  pasted_point      | "the maker ends in two numbers, but each point needs its own line"
  bad_diameter      | "the motor's diameter has to be above 0"
  bad_delays        | "the delays have to be seconds or P, joined by -, with at most three decimals"
  bad_propellant    | "the propellant's mass has to be above 0"
  heavy_propellant  | "the propellant can't be heavier than the loaded motor"

  // In where the headers come
  second_header     | "only one motor can be in the file, with its header first"
  no_header         | "expected a motor's header before any points"
  no_motor          | "the file has no motor"
}
