// The `apogee` command. It reads the command line and the thrust curve, and prints the plan.
must not panic

import cli
import io
import system
import ./command_line { Options, all_delays }
import ./curve_file
import ./delay
import ./motion { Rocket }
import ./plan { DragRange, Request }
import ./report

// So the claims on `run` cover all that's printed, apart from the help.
claim never uses Stdout except [run, cli.read, cli.report]

table Outcome | exit_code: u8 {
  recommended | 0
  no_delay    | 1
  bad_input   | 2
  output_lost | 3
}

type Failure { outcome: Outcome, message: Text }

fn read_request(options: Options) -> Request {
  claim if succeeds {
    result.rocket.dry_mass == options.dry_mass
      and result.rocket.diameter == options.diameter
      and result.rocket.propellant == options.propellant
      and (result.drag.low, result.drag.high) == options.drag
      and result.delays == all_delays(options.delays)
      and result.tolerance == options.tolerance
  }

  // A RASP file only leads to a request, and so to a report, if its curve ends at zero thrust.
  claim if succeeds {
    any io.Reader.read_all(_, _) returned bytes {
      if curve_file.has_header(bytes) { result.rocket.curve.final_thrust() == 0.0 }
    }
  }

  contents = io.reader(options.curve.path()).read_all() catch e {
    fail Failure { outcome: :bad_input, message: "{e}" }
  }

  curve = curve_file.parse(contents) catch e {
    fail Failure { outcome: :bad_input, message: "{options.curve.text()}: {e.message()}" }
  }

  Request {
    rocket: Rocket {
      dry_mass: options.dry_mass,
      diameter: options.diameter,
      propellant: options.propellant,
      curve,
    },
    drag: DragRange { low: options.drag.0, high: options.drag.1 },
    delays: all_delays(options.delays),
    tolerance: options.tolerance,
  }
}

fn run(options: Options) -> Outcome {
  // All that's printed is the report on the plan for these options, and the outcome agrees with it.
  claim if succeeds {
    any read_request(given) returned request {
      identical(given, options)
        and plan.make(request) returns planned
        and io.printed() == report.write(request, planned).bytes
        and result
          == if planned.advice is :recommend(_) { Outcome.recommended } else { Outcome.no_delay }
    }
  }

  // The harm to avoid: being told to use a delay that wasn't supplied, or that doesn't fit.
  claim if succeeds and result == :recommended {
    io.printed() is some(output) and any plan.make(_) returned planned {
      any offered in all_delays(options.delays) {
        output.contains("\nUse the {report.digits(offered)} s delay.".bytes)
          and delay.fits(offered, planned.flights.coasts, options.tolerance)
      }
    }
  }

  request = read_request(options)
  planned = plan.make(request) catch e {
    outcome: Outcome = match e {
      :stays_on_pad => :no_delay
      :intractable => :bad_input
    }

    fail Failure { outcome, message: e.message }
  }

  io.with_stdout(add => add(report.write(request, planned))) catch e {
    fail Failure { outcome: :output_lost, message: "the output is incomplete: {e.text()}" }
  }

  if planned.advice is :recommend(_) { :recommended } else { :no_delay }
}

fn main() -> u8 {
  claim run.calls.size <= 1
  claim before run(given) {
    last cli.read<Options>(_, _, _, _, _) returned read and identical(given, read)
  }

  claim every run(_) returned outcome {
    result == if outcome == :recommended { 0 } else { 1 }
  }

  options = cli.read<Options>("apogee") catch e { return cli.report(e) }
  outcome = run(options) catch failure {
    return io.report(failure.outcome.exit_code, "apogee: {system.unquoted_line(failure.message)}")
  }

  outcome.exit_code
}
