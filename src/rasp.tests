// These rules are tested through the readers that use them.
import ./curve_file { parse }
import ./helpers { complaint, curve_of }
import ./mistake { Mistake }
import ./motor_file
import ./readings { Reading, text_of }

test "reads a file that was saved on Windows" {
  contents = concat([byte_order_mark, "; 20", [0xB0], "C\r\n0.2 14\r\n1.8 0\r\n"])
  expect parse(contents) == curve_of([(0.2, 14.0), (1.8, 0.0)])
}

test "line ends can be mixed" {
  contents =
    "; A C6\rC6 18 70 3-5-7 0.011 0.023 Example\r\n0.05 2.0\n\r0.20 14.0 ; the peak\r0.30 6.0\r\n"
  expect complaint(parse, contents).starts_with("line 6: the file may be cut short")
}

table LineEnd | text: Str {
  lf          | "\n"
  cr_lf       | "\r\n"
  cr          | "\r"
}

data Line { has_point: Bool, has_comment: Bool, end: LineEnd }

test "each kind of line end ends a comment, and counts as one line" (lines: List<Line>) {
  var contents = "0 1\n", pairs: List<(F64, F64)> = [(0.0, 1.0)]
  for index, line in lines {
    if line.has_point {
      contents.add("{index + 1} 5")
      pairs.push((F64(index + 1), 5.0))
    }

    if line.has_comment { contents.add("; note") }

    // An empty line needs a space here, or its LF would make a CR LF with the line before it.
    if contents.ends_with("\r") and line.end == :lf { contents.add(" ") }
    contents.add(line.end.text)
  }

  expect parse("{contents}1e9 0") == curve_of(pairs + [(1e9, 0.0)])
  expect complaint(parse, "{contents}x")
    == "line {lines.size + 2}: expected a time in seconds and a thrust in newtons"
}

test "a line that isn't a point is refused, even where a header could be" {
  line = each("0.1", "0.1 x", "0,1 5", "0.1 5 6", "0.1 nan", "0.1 1e999", "1 5 2 5 3 5 4 0")
  expect complaint(parse, "{line}\n9 1\n")
    == "line 1: expected a time in seconds and a thrust in newtons"
}

test "a header is skipped, whatever its name, delays and maker are" {
  line = each(
    "C6 18 70 P 0.0108 0.0231 Example",
    "C6 18 70 5 0.0108 0.0231 Example Motor Works",
    "1200 18 70 5 0.0108 0.0231 Example",
  )
  expect parse("{line}\n0.2 14\n1.8 0") == curve_of([(0.2, 14.0), (1.8, 0.0)])
}

test "a line that's nearly a header isn't skipped" {
  line = each(
    "C6 18 70 P 0.0108 0.0231",
    "0.1 5 0.2 6 0.3 N",
    "0.1 5 is the first point of all",
    "C6 x 70 P 0.0108 0.0231 Example",
    "C6 18 x P 0.0108 0.0231 Example",
    "C6 18 70 P x 0.0231 Example",
    "C6 18 70 P 0.0108 x Example",
  )
  expect complaint(parse, "{line}\n9 1\n")
    == "line 1: expected a time in seconds and a thrust in newtons"
}

table Maker | text: Str {
  one_word  | "Example"
  two_words | "Sample Works"
  numbered  | "Team 7"
  number    | "7"
  address   | "10 20 Works"
}

// Each Bool says whether the line end before that point is lost.
test "a motor that has lost line ends is refused, and never read as another curve" (
  maker: Maker,
  burn: List<(Bool, Reading)>,
) {
  points = burn + [(false, Reading.high(1400)), (false, Reading.low(0))]
  var contents = "C6 18 70 3-5-7 0.011 0.023 {maker.text}"
  for index, (is_joined, reading) in points {
    contents.add(if is_joined { " " } else { "\n" })
    contents.add("{25 * (index + 1)}e-2 {reading.hundredths()}e-2")
  }

  if burn.any(point => point.0) {
    expect parse(contents) fails Mistake { line_number: some(_), .. }
    expect motor_file.parse(contents) fails Mistake { line_number: some(_), .. }
  } else {
    whole = parse(text_of(points.map(point => point.1.hundredths())))
    expect parse(contents) == whole and motor_file.parse(contents)[0].curve == whole
  }
}
