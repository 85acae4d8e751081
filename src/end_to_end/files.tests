// How both forms read their files, and what they say of one that they can't use.
import server/scenarios { CommandResult, run_command }
import ../helpers { c6_points }
import ../main {
  a8_points, b6_points, c6, d12_points, empty_rocket, expect_error, late_points, usual, with_tool,
}

with scenarios

test "a file with old Mac line ends gives the usual report" {
  with_tool(() => {
    scenarios.write_file("mac.eng", c6.replace("\n", "\r"))
    expect run_command("mac.eng {usual}") == run_command("c6.eng {usual}")
  })
}

test "a plan takes no number from a header, even that of a motor that's wider than the rocket" {
  with_tool(() => {
    scenarios.write_file("d12.eng", "D12 24 70 S,M,L 0.0426 0.0211 Sample Works\n{d12_points}\n")
    rocket = "--dry-mass 120 --diameter 18 --propellant 21.1 --drag 0.7 0.8"
    expect run_command("d12.eng {rocket} --delays 3,5,7,8") == CommandResult {
      stdout: """
        The motor gives 17.86 Ns, and burns out at 1.650 s.

        Drag coefficient              0.7            0.8
        Apogee                    541.5 m        518.1 m
          per +0.1 of drag        -24.9 m        -22.2 m
        Time to apogee           10.472 s       10.188 s
          per +0.1 of drag       -0.298 s       -0.269 s
        Ideal delay               8.822 s        8.538 s

        3 s delay           5.822 s early  5.538 s early
        5 s delay           3.822 s early  3.538 s early
        7 s delay           1.822 s early  1.538 s early
        8 s delay           0.822 s early  0.538 s early  fits

        Use the 8 s delay. It fires within 0.822 s of apogee, and the tolerance is 1 s.

        """,
    }
  })
}

test "other input that can't be used exits with 2" {
  (arguments, message) = each(
    ("x.eng {usual}", "\"x.eng\": no such file or folder"),
    ("bad.eng {usual}", "bad.eng: line 2: the time has to be later than the one before it"),
    (
      "c6.eng {usual} --diameter 1e300",
      "the flight is too long or too violent to work out. Check the inputs' units",
    ),
  )
  with_tool(() => expect_error(arguments, message))
}

test "a file that's missing, or has no motor, ends a comparison" {
  (file, message) = each(
    ("x.eng", "\"x.eng\": no such file or folder"),
    ("empty.eng", "empty.eng: the file has no motor"),
    ("bad.eng", "bad.eng: line 1: expected a motor's header before any points"),
  )
  with_tool(() => {
    scenarios.write_file("empty.eng", "")
    expect_error("c6.eng {file} {empty_rocket}", message)
  })
}

test "a mistake in a later file is named, and nothing is printed" {
  with_tool(() => {
    scenarios.write_file(
      "c6.eng",
      """
        C6 18 70 3-5-7 0.011 0.023 Example
        {c6_points}
        """,
    )
    scenarios.write_file(
      "b6.eng",
      """
        ; The masses are swapped.
        B6 18 70 0-2-4-6 0.0182 0.0056 Example
        {b6_points}
        """,
    )
    expect_error(
      "c6.eng b6.eng {empty_rocket}",
      "b6.eng: line 2: the propellant can't be heavier than the loaded motor",
    )
  })
}

test "a motor with no points is named by its header's line, before a later mistake" {
  with_tool(() => {
    rest = """
      B6 18 70 2-4-6 0.0056 0.0182 Example
      ; Its points are lost.
      D12 24 70 0-3-5-7 0.0211 0.0426 Sample Works
      0.05 2.6
      0.28 29.7

      """
    scenarios.write_file("box.eng", concat([c6, rest]))
    expect_error("box.eng {empty_rocket}", "box.eng: line 9: the curve has no thrust")
  })
}

test "points that are pasted onto a header's line are refused" {
  options = each("{usual} --dry-mass 130", empty_rocket)
  with_tool(() => {
    pasted = c6.replace("Example\n0.05 2.0\n", "Example 0.05 2.0 ")
    scenarios.write_file("pasted.eng", pasted)
    expect_error(
      "pasted.eng {options}",
      "pasted.eng: line 2: the maker ends in two numbers, but each point needs its own line",
    )
  })
}

const first_points = "0.05 2.0\n0.20 14.0\n0.30 6.0\n0.45 4.5\n"

test "a RASP file that's cut short is refused" {
  with_tool(() => {
    scenarios.write_file("cut.eng", "; A C6\nC6 18 70 3-5-7 0.011 0.023 Example\n{first_points}")
    expect_error(
      "cut.eng {usual}",
      "cut.eng: line 6: the file may be cut short, because a whole curve ends at zero thrust",
    )
  })
}

test "a RASP file that ends on a faint reading is cut short" {
  with_tool(() => {
    scenarios.write_file("cut.eng", concat([c6, "3.5 0\n3.6 0.01\n"]))
    expect_error(
      "cut.eng {each(usual, empty_rocket)}",
      "cut.eng: line 10: the file may be cut short, because a whole curve ends at zero thrust",
    )
  })
}

test "a curve that's cut short is refused, even if its motor is too wide to fly" {
  with_tool(() => {
    scenarios.write_file(
      "box.eng",
      """
        A8 18 70 3-5 0.0033 0.0164 Example
        {a8_points}
        D12 24 70 0-3-5-7 0.0211 0.0426 Sample Works
        0.05 2.6
        0.28 29.7
        0.40 11.0
        1.55 8.5
        C6 18 70 3-5-7 0.011 0.023 Example
        {c6_points}
        """,
    )
    options = "{empty_rocket} --mount 18"
    expect_error(
      "box.eng {options}",
      "box.eng: line 11: the file may be cut short, because a whole curve ends at zero thrust",
    )
  })
}

test "readings with no header may end above zero" {
  with_tool(() => {
    scenarios.write_file("stand.txt", first_points)
    expect run_command("stand.txt {usual}") == CommandResult {
      stdout: """
        The motor gives 3.04 Ns, and burns out at 0.450 s.

        Drag coefficient              0.7            0.9
        Apogee                     61.7 m         59.1 m
          per +0.1 of drag         -1.3 m         -1.2 m
        Time to apogee            3.683 s        3.587 s
          per +0.1 of drag       -0.050 s       -0.046 s
        Ideal delay               3.233 s        3.137 s

        3 s delay           0.233 s early  0.137 s early  fits
        5 s delay            1.767 s late   1.863 s late
        7 s delay            3.767 s late   3.863 s late

        Use the 3 s delay. It fires within 0.233 s of apogee, and the tolerance is 1 s.

        """,
    }
  })
}

test "noise after the burn changes nothing" {
  with_tool(() => {
    scenarios.write_file("stand.txt", "{c6_points}\n1.9 0\n3.5 0\n3.6 0.01\n3.7 0\n")
    expect run_command("stand.txt {usual}") == run_command("c6.eng {usual}")
  })
}

test "a faint tail counts as zero, unless a later reading isn't faint" {
  with_tool(() => {
    burn = "{first_points}1.80 4.2\n1.86 0.13\n2.5 0.05"
    scenarios.write_file(
      "stand.eng",
      """
        C6 18 70 3-5-7 0.011 0.023 Team 7
        {burn}
        3.6 0.13
        3.7 0
        C6 18 70 3-5-7 0.011 0.023 Team 8
        {burn}
        3.6 0.15
        3.7 0
        """,
    )
    options =
      "--empty-mass 114 --diameter 25 --mount 25 --drag 0.7 0.9 --rod-speed 10 --ceiling 152"
    expect run_command("stand.eng {options}") == CommandResult {
      stdout: """
        Motor                Apogee       Ideal delay  Off the rod  Delay
        Team 7 C6  143.3 to 150.1 m  4.192 to 4.359 s     12.0 m/s    5 s  best
        Team 8 C6  147.1 to 154.2 m  2.463 to 2.634 s     12.0 m/s    3 s  above the ceiling

        Fly the Team 7 C6.
        The motor gives 9.04 Ns, and burns out at 1.860 s.

        Drag coefficient              0.7            0.9
        Apogee                    150.1 m        143.3 m
          per +0.1 of drag         -3.6 m         -3.2 m
        Time to apogee            6.219 s        6.052 s
          per +0.1 of drag       -0.089 s       -0.079 s
        Ideal delay               4.359 s        4.192 s

        3 s delay           1.359 s early  1.192 s early
        5 s delay            0.641 s late   0.808 s late  fits
        7 s delay            2.641 s late   2.808 s late

        Use the 5 s delay. It fires within 0.808 s of apogee, and the tolerance is 1 s.

        """,
    }
  })
}

const starts_late =
  "the curve starts late, so count from ignition or add a zero where thrust begins"

test "a curve that starts late is refused" {
  with_tool(() => {
    scenarios.write_file("stand.txt", late_points)
    expect_error("stand.txt {usual}", "stand.txt: line 1: {starts_late}")
  })
}

test "a comparison refuses a curve that starts late, even if its motor is too wide to fly" {
  with_tool(() => {
    scenarios.write_file("box.eng", concat([c6, "C6 29 70 5 0.011 0.023 Example\n{late_points}"]))
    expect_error("box.eng {empty_rocket}", "box.eng: line 10: {starts_late}")
  })
}

test "a zero where thrust begins makes up for an offset clock" {
  with_tool(() => {
    scenarios.write_file("stand.txt", "30 0\n{late_points}")
    result = run_command("stand.txt {usual}")
    expect result.stdout.starts_with("The motor gives 9.04 Ns, and burns out at 31.860 s.\n")
    expect result.exit_code == 0 and result.stdout.contains("\nUse the 5 s delay.")
  })
}
