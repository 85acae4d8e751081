// A motor's thrust over time, as straight lines between measured points.

pub type NonNegative = F64 where 0.0 <= it <= F64.max_value(), "can't be negative"

// The time is in seconds since ignition, and the thrust is in newtons.
pub data Point { time: NonNegative, thrust: NonNegative }

// The line between two neighboring points of a curve.
pub data Segment { start: Point, end: Point } where start.time < end.time

pub fn Segment.thrust_at(self, time: F64) -> F64 {
  // Every caller has to prove this, so thrust is never read outside its segment.
  proved require @start.time <= time <= @end.time

  claim result <= max(@start.thrust, @end.thrust)
  claim result >= 0.0

  // This measures down from the higher end, because the usual `a + (b - a) * share` can round to
  // more than either end.
  duration = @end.time - @start.time
  if @start.thrust >= @end.thrust {
    below_peak(@start.thrust, @end.thrust, (time - @start.time) / duration)
  } else {
    below_peak(@end.thrust, @start.thrust, (@end.time - time) / duration)
  }
}

// Returns the thrust at a share of the way from `high` down to `low`.
fn below_peak(high: NonNegative, low: NonNegative, share: F64) -> F64 {
  proved require low <= high, 0.0 <= share <= 1.0

  claim 0.0 <= result <= high

  high - (high - low) * share
}

fn Segment.has_thrust(self) -> Bool { @start.thrust > 0.0 or @end.thrust > 0.0 }

// In newton-seconds.
pub fn Segment.impulse(self) -> F64 {
  (@start.thrust + @end.thrust) / 2.0 * (@end.time - @start.time)
}

// A whole burn, from ignition to burnout. Its segments follow one another without gaps.
pub type Curve { pub readonly segments: List<Segment>, pub readonly impulse: F64 }
  claim @segments.size > 0 and @impulse > 0.0
  claim @segments[0].start.time == 0.0
  claim every index in 1..@segments.size { @segments[index - 1].end == @segments[index].start }

pub type CurveError =
  | out_of_order(Size)  // the index of the point that's no later than the one before it
  | no_impulse
  | impulse_overflows

// Joins the points. Thrust rises from zero at ignition if the first point is later than that, and
// stops at the last point. Zeros after the thrust has ended aren't part of the burn.
pub fn Curve.new(points: [Point]) -> Curve {
  // Each segment joins two neighboring points, in order.
  claim if succeeds {
    every index, segment in result.segments {
      index + 1 < from_ignition(points).size
        and identical(segment.start, from_ignition(points)[index])
        and identical(segment.end, from_ignition(points)[index + 1])
    }
  }

  claim if succeeds {
    result.impulse == result.segments.sum(segment => segment.impulse())
  }

  // Burnout is when thrust ends for good: there's some until then, and none after.
  claim if succeeds {
    result.segments.last() is some(last) and last.start.thrust + last.end.thrust > 0.0
  }

  claim if succeeds {
    every point in points {
      if point.time > result.burnout() { point.thrust == 0.0 }
    }
  }

  claim if succeeds {
    every index, point in from_ignition(points) {
      if index > result.segments.size { point.thrust == 0.0 }
    }
  }

  claim if succeeds {
    points.last() is some(last) and result.final_thrust() == last.thrust
  }

  var segments = List<Segment>(), previous = Point { time: 0.0, thrust: 0.0 }
  spec path = from_ignition(points)
  spec added = path.size - points.size
  for index, point in points {
    invariant segments.size == max(index + added - 1, 0)
    invariant if index > 0 {
      identical(previous, points[index - 1])
    } else {
      identical(previous, Point { time: 0.0, thrust: 0.0 })
    }

    invariant every at, segment in segments {
      identical(segment.start, path[at]) and identical(segment.end, path[at + 1])
    }

    invariant every a in 0..index {
      every b in a..index { points[a].time <= points[b].time }
    }

    if previous.time < point.time {
      segments.push(Segment { start: previous, end: point })
    } else if index > 0 {
      fail CurveError.out_of_order(index)
    }

    previous = point
  }

  last = segments.find_last_where(segment => segment.has_thrust()) else fail CurveError.no_impulse
  prove every at in 0..points.size {
    if at + added > last + 1 {
      points[at].thrust == 0.0
    } else {
      points[at].time <= segments[last].end.time
    }
  } by {
    prove segments[last].end == points[last + 1 - added]
  }

  segments.truncate(last + 1)

  impulse = segments.sum(segment => segment.impulse())
  if impulse == 0.0 { fail CurveError.no_impulse }
  if not (0.0 < impulse <= F64.max_value()) { fail CurveError.impulse_overflows }
  Curve { segments, impulse }
}

// More zeros after a curve has ended at zero leave it the same curve.
pub proof fn zeros_change_nothing(points: [Point], longer: [Point]) {
  require 0 < points.size <= longer.size
  require every index, point in points { identical(longer[index], point) }
  require every index in points.size - 1..longer.size { longer[index].thrust == 0.0 }

  claim if Curve.new(points) returns curve and Curve.new(longer) returns other {
    identical(other, curve)
  }

  if Curve.new(points) returns curve and Curve.new(longer) returns other {
    spec path = from_ignition(points)
    spec longer_path = from_ignition(longer)
    prove every index, point in path { identical(longer_path[index], point) }
    spec size = curve.segments.size
    spec other_size = other.segments.size
    prove path[size - 1].thrust > 0.0 or path[size].thrust > 0.0
    prove longer_path[other_size - 1].thrust > 0.0 or longer_path[other_size].thrust > 0.0
    prove other.segments.size < path.size
    prove path[size].thrust == 0.0
    prove longer_path[other_size].thrust == 0.0
    prove other.segments.size <= curve.segments.size
    prove other.segments.size >= curve.segments.size
    prove identical(other.segments, curve.segments)
  }
}

// The points that a curve passes through.
pub spec fn from_ignition(points: [Point]) -> [Point] {
  if points.size > 0 and points[0].time == 0.0 {
    points
  } else {
    [Point { time: 0.0, thrust: 0.0 }] + points
  }
}

// In seconds since ignition. An ejection delay counts from here.
pub fn Curve.burnout(self) -> NonNegative { @segments[@segments.size - 1].end.time }

// The thrust at burnout, as it's flown. That's after any noise has been taken as zero, so it may
// not be the thrust that a file ends with.
pub spec fn Curve.final_thrust(self) -> F64 { @segments[@segments.size - 1].end.thrust }
