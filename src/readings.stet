// Collects a curve's points as a file is read, and checks them as a whole.
import ./mistake { Mistake }
import ./noise { is_faint, without_noise }
import ./rasp { has_zero_thrust, parse_point }
import ./thrust { Curve, Point }

// The points of one curve, and the lines that they're on.
pub type Readings { pub readonly points: List<Point>, line_numbers: List<Int> }
  claim @points.size == @line_numbers.size

pub fn Readings.new() -> Readings { Readings { points: [], line_numbers: [] } }

pub fn Readings.add(edit self, words: [[u8]], line_number: Int) {
  claim if succeeds { @ends_in_written_zero() == has_zero_thrust(words) }

  point = parse_point(words) catch problem { fail Mistake { line_number, problem } }
  @points.push(point)
  @line_numbers.push(line_number)
}

// Thrust is taken to rise from zero at ignition to the first point, which may take this long.
const latest_start = 0.5  // s

pub fn Readings.curve(self, is_rasp: Bool) -> Curve {
  claim if succeeds and is_rasp { result.final_thrust() == 0.0 and @ends_in_written_zero() }
  claim if succeeds { identical(result, Curve.new(without_noise(@points))) }

  // The harm to avoid: counting a delay from the end of noise, or from before the end of the burn.
  claim if succeeds {
    any index, point in @points {
      point.time == result.burnout()
        and (not is_faint(point, @points)
          or (index > 0 and not is_faint(@points[index - 1], @points)))
    }
  }

  claim if succeeds {
    every point in @points {
      if point.time > result.burnout() { is_faint(point, @points) }
    }
  }

  // The harm to avoid: making up thrust over more than half a second that has no readings.
  claim if succeeds {
    every segment in result.segments {
      if segment.start.time < @points[0].time and segment.end.time > 0.5 {
        segment.start.thrust == 0.0 and segment.end.thrust == 0.0
      }
    }
  }

  curve = Curve.new(without_noise(@points)) catch e {
    fail match e {
      :out_of_order(index) => Mistake { line_number: @line_numbers[index], problem: :out_of_order }
      :no_impulse => Mistake { problem: :no_impulse }
      :impulse_overflows => Mistake { problem: :impulse_overflows }
    }
  }

  proof noise.burnout_is_where_noise_starts(@points, curve)

  if @points[0].time > latest_start and @points[0].thrust > 0.0 {
    fail Mistake { line_number: @line_numbers[0], problem: :starts_late }
  }

  // Readings from a test stand have no header, and may stop while there's still thrust.
  last = @points.size - 1
  if is_rasp and @points[last].thrust > 0.0 {
    fail Mistake { line_number: @line_numbers[last], problem: :cut_short }
  }

  curve
}

// These points still have their noise, so the last one is as it was written.
pub spec fn Readings.ends_in_written_zero(self) -> Bool {
  @points.last() is some(last) and last.thrust == 0.0
}

// Faint readings after a curve has ended at zero leave it the same curve, and so the same flight.
pub proof fn noise_changes_nothing(clean: Readings, noisy: Readings, is_rasp: Bool) {
  require clean.points.size <= noisy.points.size
  require every index, point in clean.points { identical(noisy.points[index], point) }
  require clean.points.last() is some(last) and last.thrust == 0.0
  require every point in noisy.points[clean.points.size..] { is_faint(point, clean.points) }

  claim if clean.curve(is_rasp) returns curve and noisy.curve(is_rasp) returns other {
    identical(other, curve)
  }

  noise.more_noise_leaves_its_start_alone(clean.points, noisy.points)
  thrust.zeros_change_nothing(without_noise(clean.points), without_noise(noisy.points))
}
