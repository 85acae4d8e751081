import ./helpers { complaint, curve_of }
import ./motor_file

const header = "C6 18 70 3-5-7 0.0108 0.0231 Example\n"

test "reads plain points, and a RASP file" {
  expected = curve_of([(0.2, 14.0), (1.8, 0.0)])
  expect parse("0.2 14\n1.8 0") == expected
  expect parse("; a comment\n{header}   0.2\t14.0 ; the peak\n\n1.8 0.000\n;\n") == expected
}

test "reads a file that was saved on Windows" {
  contents = concat([[0xEF, 0xBB, 0xBF], "; 20", [0xB0], "C\r\n0.2 14\r\n1.8 0\r\n"])
  expect parse(contents) == curve_of([(0.2, 14.0), (1.8, 0.0)])
}

test "line ends can be mixed" {
  contents =
    "; A C6\rC6 18 70 3-5-7 0.011 0.023 Example\r\n0.05 2.0\n\r0.20 14.0 ; the peak\r0.30 6.0\r\n"
  expect complaint(parse, contents).starts_with("line 6: the file may be cut short")
}

table LineEnd | text: Str {
  lf          | "\n"
  cr_lf       | "\r\n"
  cr          | "\r"
}

data Line { has_point: Bool, has_comment: Bool, end: LineEnd }

test "each kind of line end ends a comment, and counts as one line" (lines: List<Line>) {
  var contents = "0 1\n", pairs: List<(F64, F64)> = [(0.0, 1.0)]
  for index, line in lines {
    if line.has_point {
      contents.add("{index + 1} 5")
      pairs.push((F64(index + 1), 5.0))
    }

    if line.has_comment { contents.add("; note") }

    // An empty line needs a space here, or its LF would make a CR LF with the line before it.
    if contents.ends_with("\r") and line.end == :lf { contents.add(" ") }
    contents.add(line.end.text)
  }

  expect parse("{contents}1e9 0") == curve_of(pairs + [(1e9, 0.0)])
  expect complaint(parse, "{contents}x")
    == "line {lines.size + 2}: expected a time in seconds and a thrust in newtons"
}

test "a line that isn't a point is refused, even where a header could be" {
  line = each("0.1", "0.1 x", "0,1 5", "0.1 5 6", "0.1 nan", "0.1 1e999", "1 5 2 5 3 5 4 0")
  expect complaint(parse, "{line}\n9 1\n")
    == "line 1: expected a time in seconds and a thrust in newtons"
}

test "a header is skipped, whatever its name, delays and maker are" {
  line = each(
    "C6 18 70 P 0.0108 0.0231 Example",
    "C6 18 70 5 0.0108 0.0231 Example Motor Works",
    "1200 18 70 5 0.0108 0.0231 Example",
  )
  expect parse("{line}\n0.2 14\n1.8 0") == curve_of([(0.2, 14.0), (1.8, 0.0)])
}

test "a line that's nearly a header isn't skipped" {
  line = each(
    "C6 18 70 P 0.0108 0.0231",
    "0.1 5 0.2 6 0.3 N",
    "0.1 5 is the first point of all",
    "C6 x 70 P 0.0108 0.0231 Example",
    "C6 18 x P 0.0108 0.0231 Example",
    "C6 18 70 P x 0.0231 Example",
    "C6 18 70 P 0.0108 x Example",
  )
  expect complaint(parse, "{line}\n9 1\n")
    == "line 1: expected a time in seconds and a thrust in newtons"
}

test "a header can't follow a point or another header" {
  expect complaint(parse, "{each("1 5\n", header)}{header}2 5")
    == "line 2: only one motor can be in the file, with its header first"
}

test "each other mistake is named" {
  expect complaint(parse, "1 5\n2 -0.1") == "line 2: a time or a thrust can't be negative"
  expect complaint(parse, "-1 5") == "line 1: a time or a thrust can't be negative"
  expect complaint(parse, "{header}1 5\n;\n1 0")
    == "line 4: the time has to be later than the one before it"
  expect complaint(parse, "{header}1 5\n{header}2 5")
    == "line 3: only one motor can be in the file, with its header first"
  expect complaint(parse, header) == "the curve has no thrust"
  expect complaint(parse, "") == "the curve has no thrust"
  expect complaint(parse, "1e200 1e200") == "the curve's total impulse is too large to work out"
}

test "points that are written out are read back, apart from noise at the end" (
  steps: List<(u8, u16)>,
) {
  var pairs: List<(F64, F64)> = [(0.5, 3.0)], time = 0.5
  for (gap, thrust) in steps {
    time += (F64(gap) + 1.0) / 100.0
    pairs.push((time, F64(thrust) / 10.0))
  }

  text = pairs.map(pair => "{pair.0} {pair.1}").join("\n")
  tenths = [30].list() + steps.map(step => Int(step.1))
  for index in reverse 0..pairs.size {
    if tenths.all(other => tenths[index] * 100 >= other) { break }
    pairs[index].1 = 0.0
  }

  expect parse(text) == curve_of(pairs)
}

test "a RASP file with another mistake is refused for that, even if it's cut short" {
  (points, message) = each(
    ("1 5\n1 6", "line 3: the time has to be later than the one before it"),
    ("0 5", "the curve has no thrust"),
    (
      "1 5\n2 6",
      "line 2: the curve starts late, so count from ignition or add a zero where thrust begins",
    ),
    ("1e200 1e200", "the curve's total impulse is too large to work out"),
  )
  expect complaint(parse, "{header}{points}") == message
}

test "the least thrust at the end of a RASP file counts" {
  expect complaint(parse, "{header}0.5 5\n2 1e-300").contains("cut short")
}

type Newtons = Int where 0 <= it <= 3

test "a RASP file is read only as far as a zero, wherever it's cut" (thrusts: List<Newtons>) {
  var contents = "; note\n{header}", pairs = List<(F64, F64)>()
  for index, thrust in [2] + thrusts + [0] {
    contents.add("{index}.5 {thrust}")
    pairs.push((F64(index) + 0.5, F64(thrust)))
    for rest in ["", "\n", " ; a comm", "\n\n; note\n"] {
      if thrust == 0 {
        expect parse(contents + rest) == curve_of(pairs)
      } else {
        expect complaint(parse, contents + rest)
          == "line {index + 3}: the file may be cut short, because a whole curve ends at zero thrust"
      }
    }

    expect complaint(parse, "{contents}\n{index + 2}")
      == "line {index + 4}: expected a time in seconds and a thrust in newtons"
    contents.add("\n")
  }
}

test "a damaged file is read or refused, with no panic" (position: u16, new_byte: u8?) {
  var contents = copy "; note\n{header}0.2 14\n0.4 5\n1.8 0\n".bytes
  index = Int(position) % contents.size
  if new_byte is some(byte) { contents[index] = byte } else { contents.truncate(index) }
  _ = complaint(parse, contents)
}

// Thrusts are in hundredths of a newton, and are often near 1% of the peak, which is 14 N.
type Reading = low(LowThrust) | high(HighThrust)
type LowThrust = Int where 0 <= it <= 16
type HighThrust = Int where 17 <= it <= 1400
type Noise = Int where 0 <= it <= 13

fn Reading.hundredths(self) -> Int {
  match self {
    :low(thrust) => thrust
    :high(thrust) => thrust
  }
}

// The points are a quarter of a second apart.
fn text_of(hundredths: [Int], first_ms: Int = 250) -> Text {
  var text = ""
  for index, thrust in hundredths { text.add("{first_ms + 250 * index}e-3 {thrust}e-2\n") }
  text
}

test "a faint reading counts as zero unless a later one isn't faint" (
  before: List<Reading>,
  after: List<Reading>,
) {
  written = (before + [Reading.high(1400)] + after).map(reading => reading.hundredths())
  var pairs = List<(F64, F64)>()
  for index, thrust in written {
    counts = written[index..].any(later => later >= 14)
    pairs.push((F64(index + 1) / 4.0, if counts { F64(thrust) / 100.0 } else { 0.0 }))
  }

  expect parse(text_of(written)) == curve_of(pairs)
}

test "faint readings after a curve ends at zero change nothing" (
  burn: List<Reading>,
  noise: List<Noise>,
) {
  clean = ([Reading.high(1400)] + burn + [Reading.low(0)]).map(reading => reading.hundredths())
  noisy = clean + noise.map(thrust => Int(thrust))
  curve = parse(text_of(clean))
  expect parse(text_of(noisy)) == curve
  expect parse(header + text_of(noisy + [0])) == curve
  expect motor_file.parse(header + text_of(noisy + [0]))[0].curve == curve
}

test "a reading that's written as exactly 1% of the peak isn't faint, and any less is" {
  for peak in 1..=3000 {
    expect parse("0.1 {peak}e-1\n1 {peak}e-3\n2 0").burnout() == 2.0
    expect parse("0.1 {peak}e-1\n1 {peak - 1}99999999999e-14\n2 0").burnout() == 1.0
  }
}

test "an offset clock is refused, or adds at most half a second's rise to the first reading" (
  burn: List<Reading>,
  offset_ms: u16,
) {
  written = (burn + [Reading.high(1400), Reading.low(0)]).map(reading => reading.hundredths())
  measured = parse(text_of(written, 0)).impulse
  for first_ms in [Int(offset_ms), 500, 501] {
    contents = header + text_of(written, first_ms)
    if first_ms > 500 and written[0] > 0 {
      expect complaint(parse, contents).starts_with("line 2: the curve starts late")
      expect motor_file.parse(contents) fails Mistake { line_number: some(2), .. }
    } else {
      expect -1e-9 <= parse(contents).impulse - measured <= F64(written[0]) / 400.0 + 1e-9
      expect motor_file.parse(contents)[0].curve == parse(contents)
    }
  }
}

test "the least thrust at a first point that's just past 0.5 s counts" {
  expect complaint(parse, "; note\n0.5000001 5e-324\n1 5")
    .starts_with("line 2: the curve starts late")
}

table Maker | text: Str {
  one_word  | "Example"
  two_words | "Sample Works"
  numbered  | "Team 7"
  number    | "7"
  address   | "10 20 Works"
}

// Each Bool says whether the line end before that point is lost.
test "a motor that has lost line ends is refused, and never read as another curve" (
  maker: Maker,
  burn: List<(Bool, Reading)>,
) {
  points = burn + [(false, Reading.high(1400)), (false, Reading.low(0))]
  var contents = "C6 18 70 3-5-7 0.011 0.023 {maker.text}"
  for index, (is_joined, reading) in points {
    contents.add(if is_joined { " " } else { "\n" })
    contents.add("{25 * (index + 1)}e-2 {reading.hundredths()}e-2")
  }

  if burn.any(point => point.0) {
    expect parse(contents) fails Mistake { line_number: some(_), .. }
    expect motor_file.parse(contents) fails Mistake { line_number: some(_), .. }
  } else {
    whole = parse(text_of(points.map(point => point.1.hundredths())))
    expect parse(contents) == whole and motor_file.parse(contents)[0].curve == whole
  }
}
