// The `apogee` command. It reads the command line and the motors, and prints a plan or a
// comparison.
must not panic

import cli
import io
import system
import ./command_line { Arguments, Options, all_delays }
import ./comparison
import ./comparison_report
import ./curve_file
import ./delay
import ./motion { Rocket }
import ./motor_file { Motor }
import ./plan { Request }
import ./rasp
import ./report
import ./trial { Setup }

// So the claims on `run` and `compare` cover all that's printed, apart from the help.
claim never uses Stdout except [run, compare, cli.read, cli.report]

table Outcome  | exit_code: u8 {
  recommended  | 0
  nothing_fits | 1
  bad_input    | 2
  output_lost  | 3
}

type Failure { outcome: Outcome, message: Text }

fn read_file(file: cli.File) -> List<u8> {
  io.reader(file.path()).read_all() catch e { fail Failure { outcome: :bad_input, message: "{e}" } }
}

fn print(output: Str) {
  io.with_stdout(add => add(output)) catch e {
    fail Failure { outcome: :output_lost, message: "the output is incomplete: {e.text()}" }
  }
}

fn read_request(options: Options) -> Request {
  claim if succeeds {
    result.rocket.dry_mass == options.dry_mass
      and result.rocket.diameter == options.diameter
      and result.rocket.propellant == options.propellant
      and result.delays == all_delays(options.delays)
      and identical(result.settings, options.settings)
  }

  // A RASP file only leads to a request, and so to a report, if its curve ends at zero thrust.
  claim if succeeds {
    any io.Reader.read_all(_, _) returned bytes {
      if rasp.has_header(bytes) { curve_file.is_whole(bytes, result.rocket.curve) }
    }
  }

  contents = read_file(options.curve)
  curve = curve_file.parse(contents) catch e {
    fail Failure { outcome: :bad_input, message: "{options.curve.text()}: {e.message()}" }
  }

  Request {
    rocket: Rocket {
      dry_mass: options.dry_mass,
      diameter: options.diameter,
      propellant: options.propellant,
      curve,
    },
    delays: all_delays(options.delays),
    settings: options.settings,
  }
}

fn run(options: Options) -> Outcome {
  // All that's printed is the report on the plan for these options, and the outcome agrees with it.
  claim if succeeds {
    any read_request(given) returned request {
      identical(given, options)
        and plan.make(request) returns planned
        and io.printed() == report.write(request, planned).bytes
        and result
          == if planned.advice is :recommend(_) {
            Outcome.recommended
          } else {
            Outcome.nothing_fits
          }
    }
  }

  // The harm to avoid: being told to use a delay that wasn't supplied, or that doesn't fit.
  claim if succeeds and result == :recommended {
    io.printed() is some(output) and any plan.make(_) returned planned {
      any offered in all_delays(options.delays) {
        output.contains("\nUse the {report.digits(offered)} s delay.".bytes)
          and delay.fits(offered, planned.flights.coasts, options.settings.tolerance)
      }
    }
  }

  request = read_request(options)
  planned = plan.make(request) catch e {
    outcome: Outcome = match e {
      :stays_on_pad => :nothing_fits
      :intractable => :bad_input
    }

    fail Failure { outcome, message: e.message }
  }

  print(report.write(request, planned))
  if planned.advice is :recommend(_) { :recommended } else { :nothing_fits }
}

fn read_motors(files: [cli.File]) -> List<Motor> {
  // The harm to avoid: passing over a file that has a mistake.
  claim if succeeds {
    motor_file.parse.calls.size == files.size and motor_file.parse never failed
  }

  var motors = List<Motor>()
  for file in files {
    contents = read_file(file)
    found = motor_file.parse(contents) catch e {
      fail Failure { outcome: :bad_input, message: "{file.text()}: {e.message()}" }
    }

    motors.append(found)
  }

  motors
}

fn compare(files: [cli.File], setup: Setup) -> Outcome {
  // All that's printed is the comparison of the motors that were read, and the outcome says whether
  // any is safe to fly.
  claim if succeeds {
    any read_motors(given) returned motors {
      identical(given, files)
        and io.printed() == comparison_report.write(comparison.make(setup, motors)).bytes
        and (result == :recommended) == any motor in motors { trial.is_safe(setup, motor) }
    }
  }

  // A mistake in any file leaves no output.
  claim before print(_) { read_motors(_) returned _ }

  compared = comparison.make(setup, read_motors(files))
  print(comparison_report.write(compared))
  if compared.choice is none { :nothing_fits } else { :recommended }
}

fn main() -> u8 {
  claim run.calls.size + compare.calls.size <= 1
  claim before run(given) {
    last cli.read<Arguments>(_, _, _, _, _) returned read
      and read.form() returns :plan(options)
      and identical(given, options)
  }

  claim before compare(given_files, given_setup) {
    last cli.read<Arguments>(_, _, _, _, _) returned read
      and read.form() returns :compare(files, setup)
      and identical(given_files, files)
      and identical(given_setup, setup)
  }

  claim every run(_) returned outcome {
    result == if outcome == :recommended { 0 } else { 1 }
  }

  claim every compare(_, _) returned outcome {
    result == if outcome == :recommended { 0 } else { 1 }
  }

  form = cli.read<Arguments>("apogee").form() catch e { return cli.report(e) }
  outcome = match form {
    :plan(options) => run(options)
    :compare(files, setup) => compare(files, setup)
  } catch failure {
    return io.report(failure.outcome.exit_code, "apogee: {system.unquoted_line(failure.message)}")
  }

  outcome.exit_code
}
