import ./helpers { complaint, curve_of }

pub const header = "C6 18 70 3-5-7 0.0108 0.0231 Example\n"

test "reads plain points, and a RASP file" {
  expected = curve_of([(0.2, 14.0), (1.8, 0.0)])
  expect parse("0.2 14\n1.8 0") == expected
  expect parse("; a comment\n{header}   0.2\t14.0 ; the peak\n\n1.8 0.000\n;\n") == expected
}

test "a header can't follow a point or another header" {
  expect complaint(parse, "{each("1 5\n", header)}{header}2 5")
    == "line 2: only one motor can be in the file, with its header first"
}

test "each other mistake is named" {
  expect complaint(parse, "1 5\n2 -0.1") == "line 2: a time or a thrust can't be negative"
  expect complaint(parse, "-1 5") == "line 1: a time or a thrust can't be negative"
  expect complaint(parse, "{header}1 5\n;\n1 0")
    == "line 4: the time has to be later than the one before it"
  expect complaint(parse, "{header}1 5\n{header}2 5")
    == "line 3: only one motor can be in the file, with its header first"
  expect complaint(parse, header) == "the curve has no thrust"
  expect complaint(parse, "") == "the curve has no thrust"
  expect complaint(parse, "1e200 1e200") == "the curve's total impulse is too large to work out"
}

test "a damaged file is read or refused, with no panic" (position: u16, new_byte: u8?) {
  var contents = copy "; note\n{header}0.2 14\n0.4 5\n1.8 0\n".bytes
  index = Int(position) % contents.size
  if new_byte is some(byte) { contents[index] = byte } else { contents.truncate(index) }
  _ = complaint(parse, contents)
}
