// When a report has each warning, and that a warning changes nothing else.
import server/scenarios { CommandResult, run_command }
import ../main { Candidate, late_points, usual, with_tool }

with scenarios

test "reports on a flight above 11 km" {
  with_tool(() => {
    scenarios.write_file("big.eng", "0.1 2200\n4 1800\n4.5 0\n")
    rocket = "--dry-mass 3000 --diameter 75 --propellant 4000 --drag 0.275 0.325"
    expect run_command("big.eng {rocket} --delays 39.5,42.25,45 --tolerance 3.5") == CommandResult {
      stdout: """
        The motor gives 8360.00 Ns, and burns out at 4.500 s.

        Drag coefficient            0.275         0.325
        Apogee                  16541.4 m     13891.5 m
          per +0.1 of drag      -6486.0 m     -4325.5 m
        Time to apogee           49.118 s      43.551 s
          per +0.1 of drag      -13.227 s      -9.351 s
        Ideal delay              44.618 s      39.051 s

        39.5 s delay        5.118 s early  0.449 s late
        42.25 s delay       2.368 s early  3.199 s late  fits
        45 s delay           0.382 s late  5.949 s late

        Use the 42.25 s delay. It fires within 3.199 s of apogee, and the tolerance is 3.5 s.
        Warning: the rocket climbs faster than 270 m/s, where drag rises, so apogee may come lower and sooner than shown.

        """,
    }
  })
}

test "a climb that passes 270 m/s before burnout gets a warning, and the same delay" {
  with_tool(() => {
    scenarios.write_file("tail.txt", "0.02 200\n0.5 200\n2.0 20\n2.1 0\n")
    command = "tail.txt --diameter 38 --propellant 130 --drag 0.5 0.6 --delays 14,16,18"
    expect run_command("{command} --dry-mass 745") == CommandResult {
      stdout: """
        The motor gives 264.00 Ns, and burns out at 2.100 s.

        Drag coefficient              0.5            0.6
        Apogee                   2050.3 m       1864.5 m
          per +0.1 of drag       -208.8 m       -165.4 m
        Time to apogee           18.538 s       17.472 s
          per +0.1 of drag       -1.178 s       -0.964 s
        Ideal delay              16.438 s       15.372 s

        14 s delay          2.438 s early  1.372 s early
        16 s delay          0.438 s early   0.628 s late  fits
        18 s delay           1.562 s late   2.628 s late

        Use the 16 s delay. It fires within 0.628 s of apogee, and the tolerance is 1 s.
        Warning: the rocket climbs faster than 270 m/s, where drag rises, so apogee may come lower and sooner than shown.

        """,
    }

    expect run_command("{command} --dry-mass 756") == CommandResult {
      stdout: """
        The motor gives 264.00 Ns, and burns out at 2.100 s.

        Drag coefficient              0.5            0.6
        Apogee                   2036.2 m       1853.8 m
          per +0.1 of drag       -204.9 m       -162.7 m
        Time to apogee           18.528 s       17.474 s
          per +0.1 of drag       -1.164 s       -0.954 s
        Ideal delay              16.428 s       15.374 s

        14 s delay          2.428 s early  1.374 s early
        16 s delay          0.428 s early   0.626 s late  fits
        18 s delay           1.572 s late   2.626 s late

        Use the 16 s delay. It fires within 0.626 s of apogee, and the tolerance is 1 s.

        """,
    }
  })
}

test "the speed warning also follows the reason for having no delay" {
  with_tool(() => {
    scenarios.write_file("fast.txt", "0.02 160\n0.8 160\n0.82 0\n")
    rocket = "--dry-mass 180 --diameter 29 --propellant 62 --drag 0.5 0.6"
    expect run_command("fast.txt {rocket} --delays 10,12") == CommandResult {
      exit_code: 1,
      stdout: """
        The motor gives 128.00 Ns, and burns out at 0.820 s.

        Drag coefficient              0.5            0.6
        Apogee                   1861.4 m       1626.9 m
          per +0.1 of drag       -274.4 m       -200.6 m
        Time to apogee           14.751 s       13.576 s
          per +0.1 of drag       -1.342 s       -1.031 s
        Ideal delay              13.931 s       12.756 s

        10 s delay          3.931 s early  2.756 s early
        12 s delay          1.931 s early  0.756 s early

        No delay fires within 1 s of apogee at both ends of the drag range. The best misses by 1.931 s.
        Every delay is too short. It takes one from 12.931 s to 13.756 s.
        Warning: the rocket climbs faster than 270 m/s, where drag rises, so apogee may come lower and sooner than shown.

        """,
    }
  })
}

test "a low flight gets a warning, which comes before the one about the rod" {
  with_tool(() => {
    expect run_command("c6.eng {usual} --dry-mass 340 --tolerance 2.5") == CommandResult {
      stdout: """
        The motor gives 9.04 Ns, and burns out at 1.860 s.

        Drag coefficient             0.7           0.9
        Apogee                    14.0 m        14.0 m
          per +0.1 of drag         0.0 m         0.0 m
        Time to apogee           2.701 s       2.699 s
          per +0.1 of drag      -0.001 s      -0.001 s
        Ideal delay              0.841 s       0.839 s

        3 s delay           2.159 s late  2.161 s late  fits
        5 s delay           4.159 s late  4.161 s late
        7 s delay           6.159 s late  6.161 s late

        Use the 3 s delay. It fires within 2.161 s of apogee, and the tolerance is 2.5 s.
        Warning: the flight is so low that the rocket may hit the ground before the charge fires.
        Warning: the rocket leaves the rod at only 4.6 m/s, so it may not fly straight.

        """,
    }
  })
}

test "a rocket that leaves the rod too slowly gets a warning, and the same delay" {
  with_tool(() => {
    expect run_command("c6.eng {usual} --dry-mass 220") == CommandResult {
      stdout: """
        The motor gives 9.04 Ns, and burns out at 1.860 s.

        Drag coefficient             0.7           0.9
        Apogee                    47.9 m        47.5 m
          per +0.1 of drag        -0.2 m        -0.2 m
        Time to apogee           4.045 s       4.026 s
          per +0.1 of drag      -0.010 s      -0.009 s
        Ideal delay              2.185 s       2.166 s

        3 s delay           0.815 s late  0.834 s late  fits
        5 s delay           2.815 s late  2.834 s late
        7 s delay           4.815 s late  4.834 s late

        Use the 3 s delay. It fires within 0.834 s of apogee, and the tolerance is 1 s.
        Warning: the rocket leaves the rod at only 7.6 m/s, so it may not fly straight.

        """,
    }
  })
}

test "the rod warning goes by --rod and --rod-speed" {
  with_tool(() => {
    scenarios.write_file("stand.txt", "30 0\n{late_points}")
    expect run_command("stand.txt {usual} --dry-mass 137 --rod 2 --rod-speed 14") == CommandResult {
      exit_code: 1,
      stdout: """
        The motor gives 9.04 Ns, and burns out at 31.860 s.

        Drag coefficient              0.7            0.9
        Apogee                    130.3 m        125.4 m
          per +0.1 of drag         -2.6 m         -2.3 m
        Time to apogee           35.900 s       35.770 s
          per +0.1 of drag       -0.068 s       -0.062 s
        Ideal delay               4.040 s        3.910 s

        3 s delay           1.040 s early  0.910 s early
        5 s delay            0.960 s late   1.090 s late
        7 s delay            2.960 s late   3.090 s late

        No delay fires within 1 s of apogee at both ends of the drag range. The best misses by 1.04 s.
        Some delays are too short, and the rest are too long. It takes one from 3.04 s to 4.91 s.

        """,
    }
  })
}

test "the speed off the rod is judged as it's printed, and is 0 if the rocket never gets there" {
  (options, speed) = each(("--rod-speed 16.200001", "16.2"), ("--rod 270", "0.0"))
  with_tool(() => {
    plain = run_command("c6.eng {usual}")
    expect run_command("c6.eng {usual} --rod-speed 16.2") == plain
    expect run_command("c6.eng {usual} {options}") == CommandResult {
      stdout: "{plain.stdout}Warning: the rocket leaves the rod at only {speed} m/s, so it may not fly straight.\n",
    }
  })
}

type EmptyMass = Int where 1 <= it <= 250

table Rod | options: Str {
  usual   | ""
  short   | " --rod 0.3"
  long    | " --rod 2.5"
  endless | " --rod 1000"
  lenient | " --rod-speed 8"
  both    | " --rod 2 --rod-speed 17.1"
}

test "a report has the rod warning exactly when a comparison calls the flight too slow" (
  candidate: Candidate,
  empty_mass: EmptyMass,
  rod: Rod,
) {
  set_time_limit(120s)
  rocket = "--diameter 25 --drag 0.7 0.9{rod.options}"
  with_tool(() => {
    scenarios.write_file("one.eng", candidate.file())
    compared = run_command("one.eng --empty-mass {empty_mass} {rocket}").stdout
    planned = run_command("one.eng {candidate.options(empty_mass)} {rocket}").stdout
    expect planned.starts_with("The motor gives") and not compared.contains("leaves the rod")

    row = compared.lines()[1]
    if row.ends_with("too slow off the rod") {
      speed = row.cut_text(" m/s").0.words().last() else panic("the row has a speed")
      expect planned.lines().last()
        == "Warning: the rocket leaves the rod at only {speed} m/s, so it may not fly straight."
    } else {
      expect not planned.contains("leaves the rod")
    }
  })
}
