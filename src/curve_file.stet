// Reads a thrust curve from text that has a time and a thrust on each line. A RASP file (.eng), in
// which motor data is usually published, is such a text with a header.
import ./mistake { Mistake, Problem }
import ./noise { is_faint, without_noise }
import ./thrust { Curve, CurveError, NonNegative, Point }

const byte_order_mark: [u8] = [0xEF, 0xBB, 0xBF]

// This takes bytes, because the comments in old motor files often aren't UTF-8.
pub fn parse(contents: [u8]) -> Curve {
  // The harm to avoid: taking the start of a RASP file for a whole, smaller motor.
  claim if succeeds and has_header(contents) {
    result.final_thrust() == 0.0 and ends_at_zero(lines_of(contents))
  }

  var readings = Readings(), is_rasp = false
  lines = lines_of(contents)
  for index, line in lines {
    invariant is_rasp or every done in lines[..index] { not is_header(words_of(done)) }
    invariant if readings.ends_at_zero() { ends_at_zero(lines[..index]) }

    line_number = index + 1
    words = words_of(line)
    if words.is_empty() { continue }

    if is_header(words) {
      if is_rasp or not readings.points.is_empty() {
        fail Mistake { line_number, problem: :second_header }
      }

      if has_pasted_point(words) { fail Mistake { line_number, problem: :pasted_point } }

      is_rasp = true
    } else {
      readings.add(words, line_number)
    }
  }

  readings.curve(is_rasp)
}

// The points of one curve, and the lines that they're on.
pub type Readings { points: List<Point>, line_numbers: List<Int> }
  claim @points.size == @line_numbers.size

pub fn Readings.new() -> Readings { Readings { points: [], line_numbers: [] } }

pub fn Readings.add(edit self, words: [[u8]], line_number: Int) {
  claim if succeeds { @ends_at_zero() == has_zero_thrust(words) }

  point = parse_point(words) catch problem { fail Mistake { line_number, problem } }
  @points.push(point)
  @line_numbers.push(line_number)
}

// Thrust is taken to rise from zero at ignition to the first point, which may take this long.
const latest_start = 0.5  // s

pub fn Readings.curve(self, is_rasp: Bool) -> Curve {
  claim if succeeds and is_rasp { result.final_thrust() == 0.0 and @ends_at_zero() }
  claim if succeeds { identical(result, Curve.new(without_noise(@points))) }

  // The harm to avoid: counting a delay from the end of noise, or from before the end of the burn.
  claim if succeeds {
    any index, point in @points {
      point.time == result.burnout()
        and (not is_faint(point, @points)
          or (index > 0 and not is_faint(@points[index - 1], @points)))
    }
  }

  claim if succeeds {
    every point in @points {
      if point.time > result.burnout() { is_faint(point, @points) }
    }
  }

  // The harm to avoid: making up thrust over more than half a second that has no readings.
  claim if succeeds {
    every segment in result.segments {
      if segment.start.time < @points[0].time and segment.end.time > 0.5 {
        segment.start.thrust == 0.0 and segment.end.thrust == 0.0
      }
    }
  }

  curve = Curve.new(without_noise(@points)) catch e {
    fail match e {
      :out_of_order(index) => Mistake { line_number: @line_numbers[index], problem: :out_of_order }
      :no_impulse => Mistake { problem: :no_impulse }
      :impulse_overflows => Mistake { problem: :impulse_overflows }
    }
  }

  proof noise.burnout_is_where_noise_starts(@points, curve)

  if @points[0].time > latest_start and @points[0].thrust > 0.0 {
    fail Mistake { line_number: @line_numbers[0], problem: :starts_late }
  }

  // Readings from a test stand have no header, and may stop while there's still thrust.
  last = @points.size - 1
  if is_rasp and @points[last].thrust > 0.0 {
    fail Mistake { line_number: @line_numbers[last], problem: :cut_short }
  }

  curve
}

pub spec fn Readings.ends_at_zero(self) -> Bool {
  @points.last() is some(last) and last.thrust == 0.0
}

// Faint readings after a curve has ended at zero leave it the same curve, and so the same flight.
pub proof fn noise_changes_nothing(clean: Readings, noisy: Readings, is_rasp: Bool) {
  require clean.points.size <= noisy.points.size
  require every index, point in clean.points { identical(noisy.points[index], point) }
  require clean.points.last() is some(last) and last.thrust == 0.0
  require every point in noisy.points[clean.points.size..] { is_faint(point, clean.points) }

  claim if clean.curve(is_rasp) returns curve and noisy.curve(is_rasp) returns other {
    identical(other, curve)
  }

  noise.more_noise_leaves_its_start_alone(clean.points, noisy.points)
  thrust.zeros_change_nothing(without_noise(clean.points), without_noise(noisy.points))
}

// A line ends at LF, at CR LF or at a lone CR.
pub fn lines_of(contents: [u8]) -> List<[u8]> {
  text = contents.strip_prefix(byte_order_mark) else contents
  text.lines().flat_map(line => line.split('\r').list())
}

// Leaves out any comment.
pub fn words_of(line: [u8]) -> List<[u8]> { line.cut(';').0.words().list() }

pub spec fn has_header(contents: [u8]) -> Bool {
  any line in lines_of(contents) { is_header(words_of(line)) }
}

// Whether the last of these lines that isn't empty is a point whose thrust is written as zero.
pub spec fn ends_at_zero(lines: [[u8]]) -> Bool {
  last = lines.last() else return false
  words = words_of(last)
  if words.is_empty() { ends_at_zero(lines[..lines.size - 1]) } else { has_zero_thrust(words) }
}

pub spec fn has_zero_thrust(words: [[u8]]) -> Bool {
  words.size == 2 and words[1].to_float() == 0.0
}

// A header has the motor's name, diameter, length, delays, propellant mass, total mass and maker.
// A row of nothing but numbers isn't one, so that points run together on a line aren't skipped.
pub fn is_header(words: [[u8]]) -> Bool {
  words.size >= 7
    and [1, 2, 4, 5].all(at => words[at].to_float() is not none)
    and words.any(word => word.to_float() is none)
}

// The maker takes up the rest of a header's line, so it would swallow any points that are on it.
pub fn has_pasted_point(header: [[u8]]) -> Bool {
  require header.size >= 7

  maker = header[6..]
  maker.size >= 2 and maker.last_items(2).all(word => word.to_float() is not none)
}

fn parse_point(words: [[u8]]) -> Point {
  [time, thrust] = words else fail Problem.not_a_point
  Point { time: parse_number(time), thrust: parse_number(thrust) }
}

fn parse_number(word: [u8]) -> NonNegative {
  number = word.to_float() else fail Problem.not_a_point
  NonNegative.of(number) else fail Problem.negative
}
