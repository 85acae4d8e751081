// Reads the one curve that a plan needs, from a time and a thrust on each line. A RASP header may
// come first, but no number is taken from it.
import ./mistake { Mistake }
import ./rasp { ends_in_written_zero, has_header, has_pasted_point, is_header, lines_of, words_of }
import ./readings { Readings }
import ./thrust { Curve }

pub fn parse(contents: [u8]) -> Curve {
  // The harm to avoid: taking the start of a RASP file for a whole, smaller motor.
  claim if succeeds and has_header(contents) { is_whole(contents, result) }

  var readings = Readings(), is_rasp = false
  lines = lines_of(contents)
  for index, line in lines {
    invariant is_rasp or every done in lines[..index] { not is_header(words_of(done)) }
    invariant if readings.ends_in_written_zero() { ends_in_written_zero(lines[..index]) }

    line_number = index + 1
    words = words_of(line)
    if words.is_empty() { continue }

    if is_header(words) {
      if is_rasp or not readings.points.is_empty() {
        fail Mistake { line_number, problem: :second_header }
      }

      if has_pasted_point(words) { fail Mistake { line_number, problem: :pasted_point } }

      is_rasp = true
    } else {
      readings.add(words, line_number)
    }
  }

  readings.curve(is_rasp)
}

// A whole curve ends at zero thrust, both as it's written and as it's flown. The flown curve alone
// can't show that, since a faint last point is flown as zero, even in a file that's cut short. Nor
// can the file alone, since it's only tested that a curve has its file's points.
pub spec fn is_whole(contents: [u8], curve: Curve) -> Bool {
  ends_in_written_zero(lines_of(contents)) and curve.final_thrust() == 0.0
}
