// These rules are tested through the readers that use them.
import ./curve_file { header, parse }
import ./helpers { complaint, curve_of }
import ./motor_file

test "points that are written out are read back, apart from noise at the end" (
  steps: List<(u8, u16)>,
) {
  var pairs: List<(F64, F64)> = [(0.5, 3.0)], time = 0.5
  for (gap, thrust) in steps {
    time += (F64(gap) + 1.0) / 100.0
    pairs.push((time, F64(thrust) / 10.0))
  }

  text = pairs.map(pair => "{pair.0} {pair.1}").join("\n")
  tenths = [30].list() + steps.map(step => Int(step.1))
  for index in reverse 0..pairs.size {
    if tenths.all(other => tenths[index] * 100 >= other) { break }
    pairs[index].1 = 0.0
  }

  expect parse(text) == curve_of(pairs)
}

test "a RASP file with another mistake is refused for that, even if it's cut short" {
  (points, message) = each(
    ("1 5\n1 6", "line 3: the time has to be later than the one before it"),
    ("0 5", "the curve has no thrust"),
    (
      "1 5\n2 6",
      "line 2: the curve starts late, so count from ignition or add a zero where thrust begins",
    ),
    ("1e200 1e200", "the curve's total impulse is too large to work out"),
  )
  expect complaint(parse, "{header}{points}") == message
}

test "the least thrust at the end of a RASP file counts" {
  expect complaint(parse, "{header}0.5 5\n2 1e-300").contains("cut short")
}

type Newtons = Int where 0 <= it <= 3

test "a RASP file is read only as far as a zero, wherever it's cut" (thrusts: List<Newtons>) {
  var contents = "; note\n{header}", pairs = List<(F64, F64)>()
  for index, thrust in [2] + thrusts + [0] {
    contents.add("{index}.5 {thrust}")
    pairs.push((F64(index) + 0.5, F64(thrust)))
    for rest in ["", "\n", " ; a comm", "\n\n; note\n"] {
      if thrust == 0 {
        expect parse(contents + rest) == curve_of(pairs)
      } else {
        expect complaint(parse, contents + rest)
          == "line {index + 3}: the file may be cut short, because a whole curve ends at zero thrust"
      }
    }

    expect complaint(parse, "{contents}\n{index + 2}")
      == "line {index + 4}: expected a time in seconds and a thrust in newtons"
    contents.add("\n")
  }
}

// Thrusts are in hundredths of a newton, and are often near 1% of the peak, which is 14 N.
pub type Reading = low(LowThrust) | high(HighThrust)

pub type LowThrust = Int where 0 <= it <= 16
pub type HighThrust = Int where 17 <= it <= 1400
type Noise = Int where 0 <= it <= 13

pub fn Reading.hundredths(self) -> Int {
  match self {
    :low(thrust) => thrust
    :high(thrust) => thrust
  }
}

// The points are a quarter of a second apart.
pub fn text_of(hundredths: [Int], first_ms: Int = 250) -> Text {
  var text = ""
  for index, thrust in hundredths { text.add("{first_ms + 250 * index}e-3 {thrust}e-2\n") }
  text
}

test "a faint reading counts as zero unless a later one isn't faint" (
  before: List<Reading>,
  after: List<Reading>,
) {
  written = (before + [Reading.high(1400)] + after).map(reading => reading.hundredths())
  var pairs = List<(F64, F64)>()
  for index, thrust in written {
    counts = written[index..].any(later => later >= 14)
    pairs.push((F64(index + 1) / 4.0, if counts { F64(thrust) / 100.0 } else { 0.0 }))
  }

  expect parse(text_of(written)) == curve_of(pairs)
}

test "faint readings after a curve ends at zero change nothing" (
  burn: List<Reading>,
  noise: List<Noise>,
) {
  clean = ([Reading.high(1400)] + burn + [Reading.low(0)]).map(reading => reading.hundredths())
  noisy = clean + noise.map(thrust => Int(thrust))
  curve = parse(text_of(clean))
  expect parse(text_of(noisy)) == curve
  expect parse(header + text_of(noisy + [0])) == curve
  expect motor_file.parse(header + text_of(noisy + [0]))[0].curve == curve
}

test "a reading that's written as exactly 1% of the peak isn't faint, and any less is" {
  for peak in 1..=3000 {
    expect parse("0.1 {peak}e-1\n1 {peak}e-3\n2 0").burnout() == 2.0
    expect parse("0.1 {peak}e-1\n1 {peak - 1}99999999999e-14\n2 0").burnout() == 1.0
  }
}

test "an offset clock is refused, or adds at most half a second's rise to the first reading" (
  burn: List<Reading>,
  offset_ms: u16,
) {
  written = (burn + [Reading.high(1400), Reading.low(0)]).map(reading => reading.hundredths())
  measured = parse(text_of(written, 0)).impulse
  for first_ms in [Int(offset_ms), 500, 501] {
    contents = header + text_of(written, first_ms)
    if first_ms > 500 and written[0] > 0 {
      expect complaint(parse, contents).starts_with("line 2: the curve starts late")
      expect motor_file.parse(contents) fails Mistake { line_number: some(2), .. }
    } else {
      expect -1e-9 <= parse(contents).impulse - measured <= F64(written[0]) / 400.0 + 1e-9
      expect motor_file.parse(contents)[0].curve == parse(contents)
    }
  }
}

test "the least thrust at a first point that's just past 0.5 s counts" {
  expect complaint(parse, "; note\n0.5000001 5e-324\n1 5")
    .starts_with("line 2: the curve starts late")
}
