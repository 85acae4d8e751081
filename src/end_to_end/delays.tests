// Which delay is recommended for one motor, or why there's none.
import server/scenarios { CommandResult, run_command }
import ../main {
  expect_error, narrow_flight, narrow_rocket, usual, usual_flight, usual_rocket, with_tool,
}

with scenarios

test "recommends a delay" {
  with_tool(() => {
    expect run_command("c6.eng {usual}") == CommandResult {
      stdout: """
        {usual_flight}

        3 s delay           2.717 s early  2.231 s early
        5 s delay           0.717 s early  0.231 s early  fits
        7 s delay            1.283 s late   1.769 s late

        Use the 5 s delay. It fires within 0.717 s of apogee, and the tolerance is 1 s.

        """,
    }
  })
}

test "a delay with decimals is recommended as it was supplied" {
  with_tool(() => {
    result = run_command("c6.eng {usual_rocket} --delays 3.25,5.4,7.125 --tolerance 0.35")
    expect result.exit_code == 0
    expect result.stdout.lines().last()
      == "Use the 5.4 s delay. It fires within 0.317 s of apogee, and the tolerance is 0.35 s."
  })
}

test "exits with 1 if there's no delay to recommend" {
  with_tool(() => {
    tight = run_command("c6.eng {usual} --tolerance 0.5")
    expect tight.exit_code == 1 and not tight.stdout.contains("Use the")
    expect tight.stdout.contains("Some delays are too short, and the rest are too long.")

    expect_error(
      "c6.eng {usual} --dry-mass {each(1500, 5000)}",
      "the rocket stays on the pad, because the thrust never exceeds its weight",
      exit_code: 1,
    )
  })
}

test "a drag range can be too wide for any delay" {
  with_tool(() => {
    rocket = "--dry-mass 90 --diameter 25 --propellant 11 --drag 0.4 1.2"
    expect run_command("c6.eng {rocket} --delays 3,5,7 --tolerance 0.5") == CommandResult {
      exit_code: 1,
      stdout: """
        The motor gives 9.04 Ns, and burns out at 1.860 s.

        Drag coefficient              0.4            1.2
        Apogee                    275.0 m        193.6 m
          per +0.1 of drag        -16.7 m         -6.3 m
        Time to apogee            7.951 s        6.454 s
          per +0.1 of drag       -0.292 s       -0.123 s
        Ideal delay               6.091 s        4.594 s

        3 s delay           3.091 s early  1.594 s early
        5 s delay           1.091 s early   0.406 s late
        7 s delay            0.909 s late   2.406 s late

        No delay fires within 0.5 s of apogee at both ends of the drag range. The best misses by 1.091 s.
        The drag range is too wide: it moves apogee by 1.497 s, more than twice the tolerance.
        Warning: the rocket leaves the rod at only 14.5 m/s, so it may not fly straight.

        """,
    }
  })
}

test "apogee can come too long before burnout for any delay" {
  with_tool(() => {
    scenarios.write_file("smolder.txt", "0.05 14\n0.2 14\n0.4 0.2\n8 0.2\n")
    rocket = "--dry-mass 100 --diameter 25 --propellant 11 --drag 0.7 0.9"
    expect run_command("smolder.txt {rocket} --delays 0,3") == CommandResult {
      exit_code: 1,
      stdout: """
        The motor gives 5.39 Ns, and burns out at 8.000 s.

        Drag coefficient             0.7           0.9
        Apogee                    64.9 m        62.8 m
          per +0.1 of drag        -1.1 m        -1.0 m
        Time to apogee           4.151 s       4.066 s
          per +0.1 of drag      -0.044 s      -0.041 s
        Ideal delay             -3.849 s      -3.934 s

        0 s delay           3.849 s late  3.934 s late
        3 s delay           6.849 s late  6.934 s late

        No delay fires within 1 s of apogee at both ends of the drag range. The best misses by 3.934 s.
        Apogee can come 3.934 s before burnout, so even a delay of 0 s is too late.

        """,
    }
  })
}

test "--early recommends the longest delay that isn't late, and not the closest" {
  with_tool(() => {
    expect run_command("c6.eng {narrow_rocket} --delays 3,4,5,6,7 --early") == CommandResult {
      stdout: """
        {narrow_flight}

        3 s delay           2.717 s early  2.458 s early
        4 s delay           1.717 s early  1.458 s early
        5 s delay           0.717 s early  0.458 s early  fits
        6 s delay            0.283 s late   0.542 s late  fits
        7 s delay            1.283 s late   1.542 s late

        Use the 5 s delay. It fires within 0.717 s of apogee, and the tolerance is 1 s.

        """,
    }

    expect run_command("c6.eng {narrow_rocket} --delays 3,4,5,6,7") == CommandResult {
      stdout: """
        {narrow_flight}

        3 s delay           2.717 s early  2.458 s early
        4 s delay           1.717 s early  1.458 s early
        5 s delay           0.717 s early  0.458 s early  fits
        6 s delay            0.283 s late   0.542 s late  fits
        7 s delay            1.283 s late   1.542 s late

        Use the 6 s delay. It fires within 0.542 s of apogee, and the tolerance is 1 s.

        """,
    }
  })
}

test "a delay that equals the ideal delay as printed isn't late" {
  with_tool(() => {
    expect run_command("--early c6.eng {narrow_rocket} --delays 5.6,5.458 --delays 5,5.459")
      == CommandResult {
        stdout: """
          {narrow_flight}

          5 s delay           0.717 s early  0.458 s early  fits
          5.458 s delay       0.259 s early      at apogee  fits
          5.459 s delay       0.258 s early   0.001 s late  fits
          5.6 s delay         0.117 s early   0.142 s late  fits

          Use the 5.458 s delay. It fires within 0.259 s of apogee, and the tolerance is 1 s.

          """,
      }
  })
}

test "--early passes over a much closer delay if the tolerance allows it" {
  with_tool(() => {
    expect run_command("c6.eng {narrow_rocket} --delays 2,4,6 --tolerance 2 --early")
      == CommandResult {
        stdout: """
          {narrow_flight}

          2 s delay           3.717 s early  3.458 s early
          4 s delay           1.717 s early  1.458 s early  fits
          6 s delay            0.283 s late   0.542 s late  fits

          Use the 4 s delay. It fires within 1.717 s of apogee, and the tolerance is 2 s.

          """,
      }
  })
}

// A table's column is a space narrower if no delay is early at that end of the drag range.
fn shrink_column(flight: Str, column: Int) -> Text {
  at = [20, 35][column]
  lines = flight.lines()
  rows = lines[2..].map(row => row[..at] + row[at + 1..])
  "{lines[0]}\n\n{rows.join("\n")}"
}

test "if every delay is late, --early gives the usual answer" {
  with_tool(() => {
    expect run_command("c6.eng {narrow_rocket} --delays 5.5,5.7,7 --early") == CommandResult {
      stdout: """
        {shrink_column(narrow_flight, 1)}

        5.5 s delay         0.217 s early  0.042 s late  fits
        5.7 s delay         0.017 s early  0.242 s late  fits
        7 s delay            1.283 s late  1.542 s late

        Use the 5.5 s delay. It fires within 0.217 s of apogee, and the tolerance is 1 s.

        """,
    }

    expect run_command("c6.eng {narrow_rocket} --delays 7,9 --early") == CommandResult {
      exit_code: 1,
      stdout: """
        {shrink_column(shrink_column(narrow_flight, 1), 0)}

        7 s delay           1.283 s late  1.542 s late
        9 s delay           3.283 s late  3.542 s late

        No delay fires within 1 s of apogee at both ends of the drag range. The best misses by 1.542 s.
        Every delay is too long. It takes one from 4.717 s to 6.458 s.

        """,
    }
  })
}

test "--early gives the usual answer if only a late delay is within the tolerance" {
  with_tool(() => {
    result = run_command("c6.eng {narrow_rocket} --delays 2,4,6 --early")
    expect result == run_command("c6.eng {narrow_rocket} --delays 2,4,6")
    expect result.exit_code == 0 and result.stdout.contains("\nUse the 6 s delay.")

    expect run_command("c6.eng {narrow_rocket} --delays 4,6 --early") == CommandResult {
      stdout: """
        {narrow_flight}

        4 s delay           1.717 s early  1.458 s early
        6 s delay            0.283 s late   0.542 s late  fits

        Use the 6 s delay. It fires within 0.542 s of apogee, and the tolerance is 1 s.

        """,
    }
  })
}

test "if no delay fits, the best miss is the closest delay's, even with --early" {
  with_tool(() => {
    expect run_command("c6.eng {narrow_rocket} --delays 3,7 --early") == CommandResult {
      exit_code: 1,
      stdout: """
        {narrow_flight}

        3 s delay           2.717 s early  2.458 s early
        7 s delay            1.283 s late   1.542 s late

        No delay fires within 1 s of apogee at both ends of the drag range. The best misses by 1.542 s.
        Some delays are too short, and the rest are too long. It takes one from 4.717 s to 6.458 s.

        """,
    }
  })
}
