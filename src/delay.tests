const coasts = Coasts { low_drag: 5.4, high_drag: 4.6 }

test "the closest delay is recommended, in whatever order they come" {
  expect choose([3, 5, 7], coasts, 1, :closest) == :recommend(5)
  expect choose([5.5, 4.5, 5.1, 5.1], coasts, 1, :closest) == :recommend(5.1)
}

test "a tie goes to the shorter delay" {
  expect choose([5.5, 4.5], coasts, 1, :closest) == :recommend(4.5)
  expect choose([4.5, 5.5], coasts, 1, :closest) == :recommend(4.5)
}

test "a delay on the edge of the tolerance fits, and one a millisecond past it doesn't" {
  expect coasts.window(1) == Window { shortest: 4.4, longest: 5.6 }
  expect choose([4.4], coasts, 1, :closest) == :recommend(4.4)
  expect choose([5.6], coasts, 1, :closest) == :recommend(5.6)
  expect choose([4.399], coasts, 1, :closest) == :none_fits(:all_too_short)
  expect choose([5.601], coasts, 1, :closest) == :none_fits(:all_too_long)
  expect choose([4.399, 5.601], coasts, 1, :closest) == :none_fits(:window_between_delays)
}

test "a delay that's right for the middle of the range can still miss its ends" {
  expect choose([5], coasts, 0.4, :closest) == :recommend(5)
  expect choose([5], coasts, 0.399, :closest) == :none_fits(:drag_range_too_wide)
}

test "an apogee before burnout can only be met if it's within the tolerance" {
  early = Coasts { low_drag: -0.5, high_drag: -0.7 }
  expect choose([0, 3], early, 1, :closest) == :recommend(0)
  expect choose([0, 3], early, 0.6, :closest) == :none_fits(:apogee_during_burn)
}

// The ideal delays of a 70 g rocket on a C6, for drag coefficients of 0.7 and 0.8.
const c6_coasts = Coasts { low_drag: 5.717, high_drag: 5.458 }

test "aiming early gives the longest delay that isn't late, even if another is closer" {
  delays: Delays = each([3, 4, 5, 6, 7], [7, 5, 6, 5, 4])
  expect choose(delays, c6_coasts, 2, :closest) == :recommend(6)
  expect choose(delays, c6_coasts, 2, :early) == :recommend(5)
}

test "a delay that equals the smaller ideal delay isn't late, whichever end that's from" {
  ends = each(c6_coasts, Coasts { low_drag: 5.458, high_drag: 5.717 })
  expect choose([5.6, 5.458, 5, 5.459], ends, 1, :early) == :recommend(5.458)
}

test "if every delay is late, aiming early gives the closest, which needn't be the shortest" {
  expect choose([5.5, 5.6, 7], c6_coasts, 1, :early) == :recommend(5.6)
  expect choose([7, 9], c6_coasts, 1, :early) == :none_fits(:all_too_long)
  expect choose([0, 3], Coasts { low_drag: -0.5, high_drag: -0.7 }, 1, :early) == :recommend(0)
}

test "aiming early never goes outside the tolerance, and never loses a recommendation" {
  expect choose([4, 6], c6_coasts, 1.717, :early) == :recommend(4)
  expect choose([4, 6], c6_coasts, 1.716, :early) == :recommend(6)
  expect choose([4, 5.5, 5.6], c6_coasts, 1, :early) == :recommend(5.6)
  expect choose([4, 7], c6_coasts, 1, :early) == :none_fits(:window_between_delays)
}
