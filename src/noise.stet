// Tells the end of a burn from the noise that a test stand goes on recording after it.
import ./thrust { Curve, Point }

// A faint reading counts as zero, unless a later one isn't faint.
pub fn without_noise(points: [Point]) -> List<Point> {
  claim result.size == points.size
  claim every index, point in points {
    identical(
      result[index],
      if index < noise_start(points) { point } else { Point { ..point, thrust: 0.0 } },
    )
  }

  var cleaned = copy points
  for index in noise_start(points)..points.size { cleaned[index].thrust = 0.0 }
  cleaned
}

// A reading is faint if the largest is over 100 times as strong. This is a hair more, so that
// rounding can't make a reading faint when it's written as exactly 1%.
const faint_ratio = 100.000_000_000_000_06

// Returns the index after the last reading that isn't faint.
fn noise_start(points: [Point]) -> Size {
  claim result <= points.size
  claim points.is_empty() or (result > 0 and not is_faint(points[result - 1], points))
  claim every index in result..points.size { is_faint(points[index], points) }
  claim every point in points {
    if point.thrust > 0.0 { points[result - 1].thrust > 0.0 }
  }

  peak = points.max_by(point => point.thrust) else return 0
  last = points.find_last_where(point => point.thrust * faint_ratio >= peak.thrust) else return 0
  last + 1
}

// Whether a reading is under 1% of the largest, by more than rounding could account for.
pub spec fn is_faint(reading: Point, points: [Point]) -> Bool {
  any point in points { reading.thrust * 100.000_000_000_000_06 < point.thrust }
}

pub proof fn burnout_is_where_noise_starts(points: [Point], curve: Curve) {
  require Curve.new(without_noise(points)) returns made and identical(made, curve)

  claim any index, point in points {
    point.time == curve.burnout() and noise_start(points) - 1 <= index <= noise_start(points)
  }

  claim every index in 0..noise_start(points) {
    if points[index].thrust > 0.0 { points[index].time <= curve.burnout() }
  }

  spec cleaned = without_noise(points)
  spec added = thrust.from_ignition(cleaned).size - cleaned.size
  spec end = curve.segments.size - added
  prove cleaned[end].thrust > 0.0 or (end > 0 and cleaned[end - 1].thrust > 0.0)
}

pub proof fn more_noise_leaves_its_start_alone(clean: [Point], noisy: [Point]) {
  require 0 < clean.size <= noisy.size
  require every index, point in clean { identical(noisy[index], point) }
  require every point in noisy[clean.size..] { is_faint(point, clean) }

  claim noise_start(noisy) == noise_start(clean)

  spec start = noise_start(clean)

  prove not is_faint(noisy[start - 1], noisy)
}
