// What the table of motors shows, and which motor is chosen.
import server/scenarios { CommandResult, run_command }
import ../helpers { c6_points }
import ../main {
  Candidate, a8_points, b6_points, d12_points, empty_rocket, f40_points, narrow_flight,
  usual_flight, with_tool,
}

with scenarios

test "compares the motors of several files, and says which to fly" {
  with_tool(() => {
    scenarios.write_file(
      "small.eng",
      """
        ; Made-up motors.
        A8 18 70 3-5 0.0033 0.0164 Example
        {a8_points}
        ;
        C6 18 70 3-5-7 0.011 0.023 Example
        {c6_points}
        ;
        B6 18 70 0-2-4-6 0.0056 0.0182 Example
        {b6_points}
        """,
    )
    scenarios.write_file(
      "d12.eng",
      """
        D12 24 70 0-3-5-7 0.0211 0.0426 Sample Works
        {d12_points}
        """,
    )
    options = "{empty_rocket} --mount 18"
    expect run_command("small.eng d12.eng {options}") == CommandResult {
      stdout: """
        Motor                       Apogee       Ideal delay  Off the rod  Delay
        Example A8          42.2 to 43.4 m  2.457 to 2.514 s     13.9 m/s    3 s  too slow off the rod
        Example C6        258.6 to 289.2 m  5.231 to 5.717 s     16.2 m/s    5 s  best
        Example B6        111.2 to 119.1 m  3.991 to 4.199 s     15.5 m/s    4 s  suits
        Sample Works D12                 -                 -            -      -  too wide

        Fly the Example C6.
        {usual_flight}

        3 s delay           2.717 s early  2.231 s early
        5 s delay           0.717 s early  0.231 s early  fits
        7 s delay            1.283 s late   1.769 s late

        Use the 5 s delay. It fires within 0.717 s of apogee, and the tolerance is 1 s.

        """,
    }
  })
}

test "a motor that's exactly at each limit suits" {
  with_tool(() => {
    scenarios.write_file(
      "box.eng",
      """
        D12 24 70 0-3-5-7 0.0211 0.0426 Sample Works
        {d12_points}
        C6 18 70 3-5-7 0.011 0.023 Example
        {c6_points}
        B6 18 70 0-2-4-6 0.0056 0.0182 Example
        {b6_points}
        A8 18 70 3-5 0.0033 0.0164 Example
        {a8_points}
        F40 29 124 5-8-11 0.040 0.126 Example
        {f40_points}
        """,
    )
    options =
      "--empty-mass 58 --diameter 24 --drag 0.7 0.9 --ceiling 299.5 --rod 1.1 --rod-speed 17.1"
    expect run_command("box.eng {options}") == CommandResult {
      stdout: """
        Motor                       Apogee       Ideal delay  Off the rod  Delay
        Sample Works D12  458.8 to 528.5 m  6.819 to 7.573 s     18.5 m/s    7 s  above the ceiling
        Example C6        268.4 to 299.5 m  5.388 to 5.876 s     17.1 m/s    5 s  best
        Example B6        113.9 to 121.5 m  4.061 to 4.263 s     16.3 m/s    4 s  too slow off the rod
        Example A8          42.6 to 43.8 m  2.477 to 2.530 s     14.5 m/s    3 s  too slow off the rod
        Example F40                      -                 -            -      -  too wide

        Fly the Example C6.
        The motor gives 9.04 Ns, and burns out at 1.860 s.

        Drag coefficient              0.7            0.9
        Apogee                    299.5 m        268.4 m
          per +0.1 of drag        -18.1 m        -13.4 m
        Time to apogee            7.736 s        7.248 s
          per +0.1 of drag       -0.278 s       -0.214 s
        Ideal delay               5.876 s        5.388 s

        3 s delay           2.876 s early  2.388 s early
        5 s delay           0.876 s early  0.388 s early  fits
        7 s delay            1.124 s late   1.612 s late

        Use the 5 s delay. It fires within 0.876 s of apogee, and the tolerance is 1 s.

        """,
    }
  })
}

test "exits with 1 if no motor suits" {
  with_tool(() => {
    scenarios.write_file(
      "box.eng",
      """
        A3 13 45 2-4 0.0033 0.0085 Example
        0.1 1.9
        0.9 1.9
        1.0 0
        A8 18 70 3-5 0.0033 0.0164 Example
        {a8_points}
        C6 18 70 3-5-7 0.011 0.023 Example
        {c6_points}
        D12 24 70 0-3-5-7 0.0211 0.0426 Sample Works
        {d12_points}
        """,
    )
    options = "--empty-mass 388 --diameter 66 --drag 0.6 0.8"
    expect run_command("box.eng {options}") == CommandResult {
      exit_code: 1,
      stdout: """
        Motor                     Apogee         Ideal delay  Off the rod  Delay
        Example A3                     -                   -            -      -  stays on the pad
        Example A8          0.4 to 0.4 m  -0.052 to -0.052 s      0.0 m/s      -  too slow off the rod
        Example C6          7.6 to 7.6 m    0.444 to 0.447 s      3.5 m/s      -  too slow off the rod
        Sample Works D12  53.3 to 55.2 m    2.335 to 2.416 s      9.6 m/s    3 s  too slow off the rod

        No motor suits this rocket.

        """,
    }
  })
}

test "a plugged motor doesn't suit, and a tie goes to the first" {
  with_tool(() => {
    scenarios.write_file(
      "box.eng",
      """
        D12 24 70 P 0.0211 0.0426 Sample Works
        {d12_points}
        D12T 24 70 100-1000 0.0211 0.0426 Sample Works
        {d12_points}
        D12B 24 70 0-3 0.0211 0.0426 Sample Works
        {d12_points}
        C6 18 70 5-P 0.011 0.023 Zenith
        {c6_points}
        C6 18 70 5.5 0.011 0.023 Example
        {c6_points}
        """,
    )
    expect run_command("box.eng {empty_rocket}") == CommandResult {
      stdout: """
        Motor                        Apogee       Ideal delay  Off the rod  Delay
        Sample Works D12   437.8 to 505.0 m  6.584 to 7.323 s     17.4 m/s      -  plugged
        Sample Works D12T  437.8 to 505.0 m  6.584 to 7.323 s     17.4 m/s      -  plugged
        Sample Works D12B  437.8 to 505.0 m  6.584 to 7.323 s     17.4 m/s      -  no delay fits
        Zenith C6          258.6 to 289.2 m  5.231 to 5.717 s     16.2 m/s    5 s  best
        Example C6         258.6 to 289.2 m  5.231 to 5.717 s     16.2 m/s  5.5 s  suits

        Fly the Zenith C6.
        {usual_flight}

        5 s delay           0.717 s early  0.231 s early  fits

        Use the 5 s delay. It fires within 0.717 s of apogee, and the tolerance is 1 s.

        """,
    }
  })
}

test "a motor that's too fast to predict doesn't suit" {
  with_tool(() => {
    scenarios.write_file(
      "box.eng",
      """
        H150 29 194 6-10-14 0.09 0.2 Example
        0.03 170
        1.05 150
        1.2 0
        F40 29 124 5-8-11 0.040 0.126 Example
        {f40_points}
        D12 24 70 0-3-5-7 0.0211 0.0426 Sample Works
        {d12_points}
        """,
    )
    options = "--empty-mass 140 --diameter 31 --drag 0.5 0.6 --tolerance 1.5 --ceiling 1500"
    expect run_command("box.eng {options}") == CommandResult {
      stdout: """
        Motor                         Apogee         Ideal delay  Off the rod  Delay
        Example H150      1902.4 to 2169.7 m  13.855 to 15.130 s     31.1 m/s   14 s  too fast to predict
        Example F40       1251.2 to 1397.9 m  11.410 to 12.359 s     19.4 m/s   11 s  best
        Sample Works D12    298.3 to 315.6 m    6.295 to 6.572 s     14.3 m/s    7 s  too slow off the rod

        Fly the Example F40.
        The motor gives 85.18 Ns, and burns out at 2.100 s.

        Drag coefficient              0.5            0.6
        Apogee                   1397.9 m       1251.2 m
          per +0.1 of drag       -168.3 m       -128.0 m
        Time to apogee           14.459 s       13.510 s
          per +0.1 of drag       -1.068 s       -0.845 s
        Ideal delay              12.359 s       11.410 s

        5 s delay           7.359 s early  6.410 s early
        8 s delay           4.359 s early  3.410 s early
        11 s delay          1.359 s early  0.410 s early  fits

        Use the 11 s delay. It fires within 1.359 s of apogee, and the tolerance is 1.5 s.

        """,
    }
  })
}

test "--early sets a comparison's delays" {
  with_tool(() => {
    scenarios.write_file(
      "box.eng",
      """
        A8 18 70 3-5 0.0033 0.0164 Example
        {a8_points}
        B6 18 70 2-4-6 0.0056 0.0182 Example
        {b6_points}
        C6 18 70 3-4-5-6-7 0.011 0.023 Example
        {c6_points}
        """,
    )
    options = "--empty-mass 58 --diameter 25 --drag 0.7 0.8 --tolerance 2 --early"
    expect run_command("box.eng {options}") == CommandResult {
      stdout: """
        Motor                 Apogee       Ideal delay  Off the rod  Delay
        Example A8    42.8 to 43.4 m  2.485 to 2.514 s     13.9 m/s    3 s  too slow off the rod
        Example B6  115.0 to 119.1 m  4.091 to 4.199 s     15.5 m/s    4 s  suits
        Example C6  272.7 to 289.2 m  5.458 to 5.717 s     16.2 m/s    5 s  best

        Fly the Example C6.
        {narrow_flight}

        3 s delay           2.717 s early  2.458 s early
        4 s delay           1.717 s early  1.458 s early  fits
        5 s delay           0.717 s early  0.458 s early  fits
        6 s delay            0.283 s late   0.542 s late  fits
        7 s delay            1.283 s late   1.542 s late  fits

        Use the 5 s delay. It fires within 0.717 s of apogee, and the tolerance is 2 s.

        """,
    }
  })
}

test "with --early, a motor still suits if only a late delay is within the tolerance" {
  with_tool(() => {
    scenarios.write_file("box.eng", "C6 18 70 4-6 0.011 0.023 Example\n{c6_points}")
    result = run_command("box.eng {empty_rocket} --early")
    expect result == run_command("box.eng {empty_rocket}")
    expect result.exit_code == 0 and result.stdout.contains(" 6 s  best\n")
  })
}

type Candidates = List<Candidate> where 1 <= it.size <= 4

test "each row is the same as for that motor alone, and the best has the report that it gets alone" (
  candidates: Candidates,
  is_early: Bool,
) {
  set_time_limit(120s)
  rocket = "--diameter 25 --drag 0.7 0.9 --tolerance 1.5" + if is_early { " --early" } else { "" }
  with_tool(() => {
    scenarios.write_file("all.eng", candidates.map(candidate => candidate.file()).join(""))
    together = run_command("all.eng --empty-mass 40 {rocket}")
    rows = together.stdout.lines()[1..=candidates.size].map(line => line.words().list().join(" "))
    expect rows.count(row => row.ends_with("best")) == if together.exit_code == 0 { 1 } else { 0 }

    for index, candidate in candidates {
      scenarios.write_file("one.eng", candidate.file())
      alone =
        run_command("one.eng --empty-mass 40 {rocket}").stdout.lines()[1].words().list().join(" ")
      expect alone == rows[index].replace("suits", "best")
      if rows[index].ends_with("best") {
        planned = run_command("one.eng {candidate.options(40)} {rocket}").stdout
        expect together.stdout.ends_with("\n\nFly the Example {candidate.points.name}.\n{planned}")
      }
    }
  })
}
