// Reads the motors of a RASP file, with what their headers say about them.
import printf
import ./delay { Delays, Seconds, Span }
import ./mistake { Mistake, Problem }
import ./motion { Positive }
import ./rasp { ends_in_written_zero, has_pasted_point, is_header, lines_of, words_of }
import ./readings { Readings }
import ./thrust { Curve }

pub data Header {
  title: Text,         // the maker and the name, made safe to print
  diameter: Positive,  // mm
  delays: Delays?,     // none if the motor only comes plugged
  propellant_kg: Positive,
  loaded_kg: Positive,
} where propellant_kg <= loaded_kg

pub type Motor { pub readonly header: Header, pub readonly curve: Curve }
  // The harm to avoid: taking the start of a curve for a whole, smaller motor.
  claim @curve.final_thrust() == 0.0

pub fn parse(contents: [u8]) -> List<Motor> {
  // The harm to avoid: leaving a motor out of the comparison.
  claim if succeeds { result.size == header_count(lines_of(contents)) }

  // Each curve ends at zero as it's written, and Motor claims that it does as it's flown.
  // `curve_file.is_whole` says why it takes both.
  claim if succeeds {
    ends_in_written_zero(lines_of(contents)) and headers_follow_zeros(lines_of(contents))
  }

  var motors = List<Motor>(), current: Draft? = none
  lines = lines_of(contents)
  for index, line in lines {
    invariant motors.size + (if current is none { 0 } else { 1 }) == header_count(lines[..index])
    invariant if current is some(draft) and draft.readings.ends_in_written_zero() {
      ends_in_written_zero(lines[..index])
    }

    invariant if current is none { motors.is_empty() }
    invariant headers_follow_zeros(lines[..index])

    line_number = index + 1
    words = words_of(line)
    if words.is_empty() { continue }

    if is_header(words) {
      if current is some(draft) { motors.push(draft.finish()) }
      header = parse_header(words) catch problem { fail Mistake { line_number, problem } }
      current = Draft { header, line_number, readings: Readings() }
    } else {
      edit draft = current else fail Mistake { line_number, problem: :no_header }
      draft.readings.add(words, line_number)
    }
  }

  last = current else fail Mistake { problem: :no_motor }
  motors.push(last.finish())
  motors
}

spec fn header_count(lines: [[u8]]) -> Int { lines.count(line => is_header(words_of(line))) }

// Whether each header but the first comes after a curve that has ended at zero.
spec fn headers_follow_zeros(lines: [[u8]]) -> Bool {
  last = lines.last() else return true
  before = lines[..lines.size - 1]
  headers_follow_zeros(before)
    and if is_header(words_of(last)) and header_count(before) > 0 { ends_in_written_zero(before) }
}

// A motor whose points are still being read. The line is its header's.
type Draft { header: Header, line_number: Int, readings: Readings }

fn Draft.finish(self) -> Motor {
  // A file can have several curves, so a mistake in one as a whole is put on its header's line.
  curve = @readings.curve(is_rasp: true) catch e {
    fail Mistake { ..e, line_number: e.line_number else @line_number }
  }

  Motor { header: @header, curve }
}

fn parse_header(words: [[u8]]) -> Header {
  require words.size >= 7

  diameter = parse_positive(words[1]) else fail Problem.bad_diameter
  delays = parse_delays(words[3])
  propellant_kg = parse_positive(words[4]) else fail Problem.bad_propellant
  loaded_kg = parse_positive(words[5]) else fail Problem.heavy_propellant
  if propellant_kg > loaded_kg { fail Problem.heavy_propellant }
  if has_pasted_point(words) { fail Problem.pasted_point }

  maker = words[6..].map(word => word.utf8_lossy()).join(" ")
  title = printf.replace_control_chars("{maker} {words[0].utf8_lossy()}")
  Header { title, diameter, delays, propellant_kg, loaded_kg }
}

fn parse_positive(word: [u8]) -> Positive? { Positive.of(try word.to_float()) }

// Published files write 100 or 1000 for a plugged motor, as well as P.
const least_plugged = 100.0

fn parse_delays(word: [u8]) -> Delays? {
  text = word.utf8() else fail Problem.bad_delays
  var delays = List<Span>()
  for part in text.split('-') {
    if part == "P" or (part.to_float() is some(number) and number >= least_plugged) { continue }
    seconds = Seconds.read(part) else fail Problem.bad_delays
    delays.push(Span.of(seconds) else fail Problem.bad_delays)
  }

  Delays.of(delays)
}
