// The rules for lines, headers and points, which curve_file and motor_file share. They're those of
// a RASP file (.eng), in which motor data is usually published. They take bytes, because the
// comments in old motor files often aren't UTF-8.
import ./mistake { Problem }
import ./thrust { NonNegative, Point }

const byte_order_mark: [u8] = [0xEF, 0xBB, 0xBF]

// A line ends at LF, at CR LF or at a lone CR.
pub fn lines_of(contents: [u8]) -> List<[u8]> {
  text = contents.strip_prefix(byte_order_mark) else contents
  text.lines().flat_map(line => line.split('\r').list())
}

// Leaves out any comment.
pub fn words_of(line: [u8]) -> List<[u8]> { line.cut(';').0.words().list() }

// A header has the motor's name, diameter, length, delays, propellant mass, total mass and maker.
// A row of nothing but numbers isn't one, so that points run together on a line aren't skipped.
pub fn is_header(words: [[u8]]) -> Bool {
  words.size >= 7
    and [1, 2, 4, 5].all(at => words[at].to_float() is not none)
    and words.any(word => word.to_float() is none)
}

// The maker takes up the rest of a header's line, so it would swallow any points that are on it.
pub fn has_pasted_point(header: [[u8]]) -> Bool {
  require header.size >= 7

  maker = header[6..]
  maker.size >= 2 and maker.last_items(2).all(word => word.to_float() is not none)
}

pub fn parse_point(words: [[u8]]) -> Point {
  [time, thrust] = words else fail Problem.not_a_point
  Point { time: parse_number(time), thrust: parse_number(thrust) }
}

fn parse_number(word: [u8]) -> NonNegative {
  number = word.to_float() else fail Problem.not_a_point
  NonNegative.of(number) else fail Problem.negative
}

pub spec fn has_header(contents: [u8]) -> Bool {
  any line in lines_of(contents) { is_header(words_of(line)) }
}

// Whether the last of these lines that isn't empty is a point whose thrust is written as zero.
pub spec fn ends_in_written_zero(lines: [[u8]]) -> Bool {
  last = lines.last() else return false
  words = words_of(last)
  if words.is_empty() {
    ends_in_written_zero(lines[..lines.size - 1])
  } else {
    has_zero_thrust(words)
  }
}

pub spec fn has_zero_thrust(words: [[u8]]) -> Bool {
  words.size == 2 and words[1].to_float() == 0.0
}
