// What the tests in end_to_end/ share. They run the real main on a simulated machine, and have a
// file for each subject.
import server/scenarios { CommandResult, run_command, start_command }
import ./helpers { c6_points }

with scenarios

pub const c6: [u8] = embed "../examples/c6.eng"
pub const box: [u8] = embed "../examples/box.eng"

pub const a8_points = "0.04 0.5\n0.22 9.7\n0.30 3.0\n0.67 2.2\n0.73 0"
pub const b6_points = "0.05 2.0\n0.20 12.1\n0.30 5.2\n0.80 4.3\n0.86 0"
pub const d12_points = "0.05 2.6\n0.28 29.7\n0.40 11.0\n1.55 8.5\n1.65 0"
pub const f40_points = "0.02 50\n0.3 62\n1.8 25\n2.1 0"

// The C6's points, on a clock that was started 30 s before ignition.
pub const late_points = "30.05 2.0\n30.20 14.0\n30.30 6.0\n30.45 4.5\n31.80 4.2\n31.86 0.0\n"

pub const usual_rocket = "--dry-mass 70 --diameter 25 --propellant 11 --drag 0.7 0.9"
pub const usual = "{usual_rocket} --delays 3,5,7"
pub const empty_rocket = "--empty-mass 58 --diameter 25 --drag 0.7 0.9"

// How a report starts for `usual_rocket` on the C6, which is also `empty_rocket` with that motor.
pub const usual_flight = """
  The motor gives 9.04 Ns, and burns out at 1.860 s.

  Drag coefficient              0.7            0.9
  Apogee                    289.2 m        258.6 m
    per +0.1 of drag        -17.8 m        -13.2 m
  Time to apogee            7.577 s        7.091 s
    per +0.1 of drag       -0.278 s       -0.213 s
  Ideal delay               5.717 s        5.231 s
  """

// The same rocket, with a narrower range of drag.
pub const narrow_rocket = "--dry-mass 70 --diameter 25 --propellant 11 --drag 0.7 0.8"

pub const narrow_flight = """
  The motor gives 9.04 Ns, and burns out at 1.860 s.

  Drag coefficient              0.7            0.8
  Apogee                    289.2 m        272.7 m
    per +0.1 of drag        -17.8 m        -15.2 m
  Time to apogee            7.577 s        7.318 s
    per +0.1 of drag       -0.278 s       -0.242 s
  Ideal delay               5.717 s        5.458 s
  """

// The machine starts with c6.eng, and with bad.eng, whose two points are out of order.
pub fn with_tool(scene: fn()) {
  scenarios.run(main, autostart: false, () => {
    scenarios.write_file("c6.eng", c6)
    scenarios.write_file("bad.eng", "0.2 14\n0.1 5\n")
    scene()
  })
}

// Nothing is printed but the message.
pub fn expect_error(arguments: Str, message: Str, exit_code: Int = 2) {
  expect run_command(arguments) == CommandResult { exit_code, stderr: "apogee: {message}\n" }
}

// A mistake in the command line also points to the help.
pub fn expect_refusal(arguments: Str, message: Str) {
  expect_error(arguments, "{message} (see --help)")
}

// A generated motor. Every mass is a whole number of grams, so that a plan on one motor can be
// given the same ones as a comparison.
pub data Candidate { points: Points, propellant: Grams, casing: Grams, delays: WholeDelays }

pub table Points | text: Str {
  a8             | a8_points
  b6             | b6_points
  c6             | c6_points
  d12            | d12_points
}

pub type Grams = Int where 1 <= it <= 20

type WholeDelay = Int where 0 <= it <= 9
pub type WholeDelays = List<WholeDelay> where 1 <= it.size <= 3

pub fn Candidate.file(self) -> Text {
  delays = @delays.map(seconds => "{seconds}").join("-")
  masses = "{@propellant}e-3 {@propellant + @casing}e-3"
  "{@points.name} 18 70 {delays} {masses} Example\n{@points.text}\n"
}

// Plans a flight on this motor, in a rocket that weighs `empty_mass` without it.
pub fn Candidate.options(self, empty_mass: Int) -> Text {
  delays = @delays.map(seconds => "{seconds}").join(",")
  "--dry-mass {empty_mass + @casing} --propellant {@propellant} --delays {delays}"
}

test "a reader that goes away ends the tool with 141" {
  with_tool(() => {
    process = start_command("c6.eng {usual}")
    process.close_output()
    expect process.wait_for_exit(1m) == 141
  })
}
