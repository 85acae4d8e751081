// A motor's thrust over time, as straight lines between measured points.

pub type NonNegative = F64 where 0.0 <= it <= F64.max_value(), "can't be negative"

// The time is in seconds since ignition, and the thrust is in newtons.
pub data Point { time: NonNegative, thrust: NonNegative }

// The line between two neighboring points of a curve.
pub data Segment { start: Point, end: Point } where start.time < end.time

pub fn Segment.thrust_at(self, time: F64) -> F64 {
  require @start.time <= time <= @end.time

  claim result <= max(@start.thrust, @end.thrust)
  claim result >= 0.0

  // This measures down from the higher end, because the usual `a + (b - a) * share` can round to
  // more than either end.
  duration = @end.time - @start.time
  if @start.thrust >= @end.thrust {
    below_peak(@start.thrust, @end.thrust, (time - @start.time) / duration)
  } else {
    below_peak(@end.thrust, @start.thrust, (@end.time - time) / duration)
  }
}

// Returns the thrust at a share of the way from `high` down to `low`.
fn below_peak(high: NonNegative, low: NonNegative, share: F64) -> F64 {
  proved require low <= high, 0.0 <= share <= 1.0

  claim 0.0 <= result <= high

  high - (high - low) * share
}

// In newton-seconds.
pub fn Segment.impulse(self) -> F64 {
  (@start.thrust + @end.thrust) / 2.0 * (@end.time - @start.time)
}

// A whole burn, from ignition to burnout. Its segments follow one another without gaps.
pub type Curve { pub readonly segments: List<Segment>, pub readonly impulse: F64 }
  claim @segments.size > 0 and @impulse > 0.0

pub type CurveError =
  | out_of_order(Size)  // the index of the point that's no later than the one before it
  | no_impulse
  | impulse_overflows

// Joins the points. Thrust rises from zero at ignition if the first point is later than that, and
// stops at the last point. Zeros after the thrust has ended aren't part of the burn.
pub fn Curve.new(points: [Point]) -> Curve {
  var segments = List<Segment>(), previous = Point { time: 0.0, thrust: 0.0 }
  for index, point in points {
    if previous.time < point.time {
      segments.push(Segment { start: previous, end: point })
    } else if index > 0 {
      fail CurveError.out_of_order(index)
    }

    previous = point
  }

  last =
    segments.find_last_where(segment => segment.impulse() > 0.0) else fail CurveError.no_impulse
  segments.truncate(last + 1)

  impulse = segments.sum(segment => segment.impulse())
  if not (0.0 < impulse <= F64.max_value()) { fail CurveError.impulse_overflows }
  Curve { segments, impulse }
}

// In seconds since ignition. An ejection delay counts from here.
pub fn Curve.burnout(self) -> NonNegative { @segments[@segments.size - 1].end.time }
