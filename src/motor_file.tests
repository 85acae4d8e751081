import ./curve_file
import ./helpers { complaint, curve_of }

const c6 = "C6 18 70 3-5-7 0.011 0.023 Example\n"
const points = "0.2 14\n1.8 0\n"

fn header_of(line: [u8]) -> Header { parse(concat([line, "\n", points]))[0].header }

test "reads each motor's header and curve" {
  d12 = "D12 24.5 70 0-3 0.0211 0.0426 Sample \t Works ; a comment\r"
  motors = parse("; Two motors\r\n{c6}{points};\n\n{d12}0.1 30\r1 0")
  expect motors.map(motor => motor.header) == [
    Header {
      title: "Example C6",
      diameter: 18.0,
      delays: [3, 5, 7],
      propellant_kg: 0.011,
      loaded_kg: 0.023,
    },
    Header {
      title: "Sample Works D12",
      diameter: 24.5,
      delays: [0, 3],
      propellant_kg: 0.0211,
      loaded_kg: 0.0426,
    },
  ]
  expect motors.map(motor => motor.curve)
    == [curve_of([(0.2, 14.0), (1.8, 0.0)]), curve_of([(0.1, 30.0), (1.0, 0.0)])]
}

test "P, or a number from 100 up, is no delay" {
  plugged = each("P", "100", "100.0004", "1000", "99999999999999999999", "100-P")
  expect header_of("C6 18 70 {plugged} 0.011 0.023 Example").delays is none
  expect header_of("C6 18 70 5.5-{plugged}-99.999 0.011 0.023 Example").delays is some(delays)
    and delays == [5.5, 99.999]
}

test "unreadable delays are refused" {
  delays = each("3,5", "3-5-", "-5", "3--5", "-", "S", "p", "5P", "5.0004", "nan", "inf", "1e999")
  expect complaint(parse, "{c6}{points}C6 18 70 {delays} 0.011 0.023 Example\n{points}")
    == "line 4: the delays have to be seconds or P, joined by -, with at most three decimals"
}

test "a header with an impossible number is refused" {
  (numbers, message) = each(
    ("0 70 5 0.011 0.023", "the motor's diameter has to be above 0"),
    ("-18 70 5 0.011 0.023", "the motor's diameter has to be above 0"),
    ("18 70 5 0 0.023", "the propellant's mass has to be above 0"),
    ("18 70 5 -0.011 0.023", "the propellant's mass has to be above 0"),
    ("18 70 5 0.0231 0.023", "the propellant can't be heavier than the loaded motor"),
    ("18 70 5 0.011 0", "the propellant can't be heavier than the loaded motor"),
  )
  expect complaint(parse, "; note\nC6 {numbers} Example\n{points}") == "line 2: {message}"
}

test "a maker that ends in two numbers is refused, wherever its header comes" {
  maker = each("0.05 2", "Team 7 8", "Example -1 1e3 ; a comment")
  expect complaint(parse, "{c6}{points}C6 18 70 5 0.011 0.023 {maker}\n{points}")
    == "line 4: the maker ends in two numbers, but each point needs its own line"
}

test "a motor may be all propellant, and its length isn't used" {
  expect header_of("C6 18 0 5 0.011 0.011 Example").loaded_kg == 0.011
}

test "a file needs a motor, with its header before any points" {
  expect complaint(parse, each("", "; nothing\n\n")) == "the file has no motor"
  expect complaint(parse, "; note\n{points}{each("", c6 + points)}")
    == "line 2: expected a motor's header before any points"
}

test "every curve is checked, wherever it comes in the file" {
  (before, after) = (each(0, 1), each(0, 1))
  (bad, line, message) = each(
    ("0.2 14\n1.8 4\n", 3, "the file may be cut short, because a whole curve ends at zero thrust"),
    ("0.2 14\n0.2 0\n", 3, "the time has to be later than the one before it"),
    ("0.2 -14\n1.8 0\n", 2, "a time or a thrust can't be negative"),
    ("0.2 14\n1.8\n", 3, "expected a time in seconds and a thrust in newtons"),
    (
      "0.6 14\n1.8 0\n",
      2,
      "the curve starts late, so count from ignition or add a zero where thrust begins",
    ),
    ("0.2 0\n1.8 0\n", 1, "the curve has no thrust"),
    ("", 1, "the curve has no thrust"),
    ("1e200 1e200\n1e201 0\n", 1, "the curve's total impulse is too large to work out"),
  )
  good = c6 + points
  expect complaint(parse, "{good.repeat(before)}{c6}{bad}{good.repeat(after)}")
    == "line {3 * before + line}: {message}"
}

test "the first motor with a mistake is named" {
  expect complaint(parse, "{c6}0.2 14\nC6 0 70 5 0.011 0.023 Example\n{points}")
    .starts_with("line 2: the file may be cut short")
}

test "a title is safe to print" {
  line = concat(["C6", [0x1B], "[2J 18 70 5 0.011 0.023 M", [0xFC], "ller Frères"])
  expect header_of(line).title == "M\u{FFFD}ller Frères C6\u{FFFD}[2J"
}

data Sample { diameter: u8, delays: List<u8>, thrusts: List<u8> }

fn Sample.text(self) -> Text {
  delays = (@delays.map(seconds => "{seconds}") + ["P"]).join("-")
  var text = "M{@diameter} {Int(@diameter) + 1} 70 {delays} 0.011 0.023 Example\n"
  for index, thrust in [u8(5)] + @thrusts + [u8(0)] { text.add("{index}.5 {thrust}\n") }
  text
}

test "a motor is read the same among others as it is alone" (first: Sample, rest: List<Sample>) {
  texts = ([first] + rest).map(sample => sample.text())
  motors = parse(texts.join(""))
  expect motors == texts.flat_map(text => parse(text))
  expect motors.map(motor => motor.curve) == texts.map(text => curve_file.parse(text))
}

test "a damaged file is read or refused, with no panic" (position: u16, new_byte: u8?) {
  var contents = copy "; note\n{c6}{points}{c6}{points}".bytes
  index = Int(position) % contents.size
  if new_byte is some(byte) { contents[index] = byte } else { contents.truncate(index) }
  _ = complaint(parse, contents)
}
