import ./helpers { curve_of }

test "thrust follows the line between two points" {
  curve = curve_of([(1.0, 8.0), (3.0, 4.0)])
  expect [0.0, 0.25, 1.0].map(time => curve.segments[0].thrust_at(time)) == [0.0, 2.0, 8.0]
  expect [1.0, 1.5, 3.0].map(time => curve.segments[1].thrust_at(time)) == [8.0, 7.0, 4.0]
}

test "thrust is the weighted mean of its two neighbors" (first: u16, second: u16, share: u8) {
  (start, end) = (F64(first) / 10.0, F64(second) / 10.0)
  segment = Segment {
    start: Point { time: 2.0, thrust: start },
    end: Point { time: 3.0, thrust: end },
  }

  weight = F64(share) / 255.0
  expect segment.thrust_at(2.0 + weight).is_near(start * (1.0 - weight) + end * weight, 1e-9)
}

test "a curve rises from zero unless it has a point at ignition" {
  expect curve_of([(1.0, 10.0), (2.0, 10.0)]).impulse == 15.0
  expect curve_of([(0.0, 10.0), (2.0, 10.0)]).impulse == 20.0
}

test "burnout is when thrust ends for good" {
  expect curve_of([(1.0, 10.0), (2.0, 0.0), (9.0, 0.0)]).burnout() == 2.0
  expect curve_of([(1.0, 10.0), (2.0, 0.0), (3.0, 0.0), (4.0, 1.0)]).burnout() == 4.0
  expect curve_of([(1.0, 10.0), (2.0, 0.0), (3.0, 5e-324)]).burnout() == 3.0
}

test "points have to be in order of time" {
  expect curve_of([(1.0, 5.0), (0.5, 5.0)]) fails CurveError.out_of_order(1)
  expect curve_of([(0.0, 0.0), (0.0, 5.0), (1.0, 5.0)]) fails CurveError.out_of_order(1)
}

test "a curve needs an impulse that can be added up" {
  expect curve_of([]) fails CurveError.no_impulse
  expect curve_of([(0.0, 5.0)]) fails CurveError.no_impulse
  expect curve_of([(1.0, 0.0), (2.0, 0.0)]) fails CurveError.no_impulse
  expect curve_of([(1.0, 5e-324)]) fails CurveError.no_impulse
  expect curve_of([(1e200, 1e200)]) fails CurveError.impulse_overflows
}
