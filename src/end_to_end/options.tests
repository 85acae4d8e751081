// Which command lines are accepted, and what is said of the others.
import server/scenarios { run_command }
import ../main { WholeDelays, box, empty_rocket, expect_refusal, usual, usual_rocket, with_tool }

with scenarios

test "the ends of each option's range are accepted" {
  with_tool(() => {
    result =
      run_command("c6.eng {usual_rocket} --drag 0 0 --delays 1000000000,0 --tolerance 1000000000")
    expect result.exit_code == 0 and result.stdout.contains("\nUse the 0 s delay.")

    exact = run_command("c6.eng {usual_rocket} --drag 0.7 0.7 --delays 5.716,5.717 --tolerance 0")
    expect exact.exit_code == 0 and exact.stdout.contains("\nUse the 5.717 s delay.")
  })
}

test "for any other option that's given twice, the last counts" {
  earlier = "--dry-mass 9 --diameter 9 --propellant 9 --drag 0.1 0.2 --tolerance 9"
  with_tool(() => {
    expect run_command("c6.eng {earlier} {usual} --tolerance 1") == run_command("c6.eng {usual}")
  })
}

test "--early takes no value, and may be given twice" {
  with_tool(() => {
    command = "c6.eng {each(usual, empty_rocket)}"
    expect_refusal("{command} --early=yes", "--early doesn't take a value")
    expect run_command("{command} --early --early") == run_command("{command} --early")
  })
}

test "each --delays adds to the others" {
  with_tool(() => {
    result = run_command("c6.eng {usual_rocket} --delays 5 --delays 7")
    expect result.exit_code == 0 and result.stdout.contains("\nUse the 5 s delay.")
    expect run_command("c6.eng --delays 7,5 {usual_rocket} --delays 7 --delays 3")
      == run_command("c6.eng {usual}")
  })
}

type Split = List<WholeDelays> where 1 <= it.size <= 4

test "every delay is considered, however they're split among options" (split: Split) {
  lists = split.map(delays => delays.map(seconds => "{seconds}").join(","))
  with_tool(() => {
    result = run_command("c6.eng {usual_rocket} --delays {lists.join(" --delays ")}")
    expect result == run_command("c6.eng {usual_rocket} --delays {lists.join(",")}")
    for seconds in 0..=9 {
      expect result.stdout.contains("\n{seconds} s delay")
        == split.any(delays => delays.has(seconds))
    }
  })
}

const bad_delays =
  "--delays has to be a list of seconds such as 3,5,7.5, with at most three decimals"

table Mistake           | options: Str              | message: Str {
  no_mass               | "--dry-mass 0"            | "--dry-mass: has to be above 0"
  no_width              | "--diameter -25"          | "--diameter: has to be above 0"
  not_a_number          | "--propellant nan"        | "--propellant has to be a number, such as 0.5 or 1e-8"
  negative_drag         | "--drag -1 1"             | "--drag: can't be negative"
  reversed_drag         | "--drag 0.9 0.7"          | "--drag takes the lower coefficient first"
  missing_delay         | "--delays 3,,7"           | bad_delays
  no_delays             | "--delays="               | bad_delays
  negative_delay        | "--delays 3,-5"           | bad_delays
  too_precise_delay     | "--delays 5.0004"         | bad_delays
  too_long_delay        | "--delays 1000000000.001" | bad_delays
  too_precise_tolerance | "--tolerance 0.7165"      | "--tolerance has to be a number with at most 3 decimal places"
  no_rod                | "--rod 0"                 | "--rod: has to be above 0"
  negative_rod_speed    | "--rod-speed -1"          | "--rod-speed: has to be above 0"
  negative_tolerance    | "--tolerance -1"          | "--tolerance must be 0 to 1000000000"
}

test "a wrong option is named" {
  mistake = each(Mistake.all)
  with_tool(() => {
    expect_refusal("c6.eng {usual} {mistake.options}", mistake.message)
  })
}

test "a bad list of delays is refused, wherever it comes" {
  var lists: List<Text> = ["3", "5,7", "9"]
  lists[each(0..3)] = each("3,,7", "", "x", "-5", "5.0004", "1000000000.001")
  with_tool(() => {
    expect_refusal("c6.eng {usual_rocket} --delays={lists.join(" --delays=")}", bad_delays)
  })
}

test "each number of a comparison has to be above 0" {
  name = each("--empty-mass", "--diameter", "--mount", "--rod", "--rod-speed", "--ceiling")
  with_tool(() => {
    expect_refusal("c6.eng {empty_rocket} {name} {each(0, -1)}", "{name}: has to be above 0")
  })
}

test "a mount can be as wide as the rocket, but no wider" {
  with_tool(() => {
    scenarios.write_file("box.eng", box)
    command = "box.eng --empty-mass 180 --mount 24 --rod 2 --drag 0.7 0.9"
    expect_refusal(
      "{command} --diameter {each("18", "23.999")}",
      "--mount can't be above --diameter, because the diameter is the rocket's widest part",
    )

    result = run_command("{command} --diameter 24")
    expect result.exit_code == 0 and result.stdout.contains("\nFly the Sample Works D12.\n")
    expect result.stdout.contains("\nUse the 5 s delay.")
  })
}

test "each form refuses the other's options" {
  with_tool(() => {
    for name in ["--dry-mass", "--propellant", "--delays"] {
      expect_refusal("c6.eng {empty_rocket} {name} 5", "{name} can't be used with --empty-mass")
    }

    expect_refusal(
      "c6.eng {empty_rocket} --delays 3,5,7",
      "--delays can't be used with --empty-mass",
    )
    expect_refusal("c6.eng {usual} --empty-mass 58", "--dry-mass can't be used with --empty-mass")
    for name in ["--mount", "--ceiling"] {
      expect_refusal("c6.eng {usual} {name} 1", "{name} can only be used with --empty-mass")
    }
  })
}

test "each form names what it lacks" {
  (arguments, message) = each(
    ("c6.eng", "--dry-mass is needed"),
    ("c6.eng --dry-mass 70", "--diameter is needed"),
    ("c6.eng --dry-mass 70 --diameter 25", "--propellant is needed"),
    ("c6.eng --dry-mass 70 --diameter 25 --propellant 11", "--drag is needed"),
    ("{usual}", "too few arguments for CURVE: expected 1"),
    ("c6.eng c6.eng {usual}", "too many arguments for CURVE: expected 1"),
    ("c6.eng --empty-mass 58", "--diameter is needed"),
    ("c6.eng --empty-mass 58 --diameter 25", "--drag is needed"),
    ("c6.eng {empty_rocket} --drag 0.9 0.7", "--drag takes the lower coefficient first"),
    ("{empty_rocket}", "too few arguments for FILE: expected at least 1"),
  )
  with_tool(() => expect_refusal(arguments, message))
}

test "at least one --delays is needed" {
  with_tool(() => {
    expect_refusal("c6.eng {usual_rocket}", "--delays is needed")
  })
}
