const coasts = Coasts { low_drag: 5.4, high_drag: 4.6 }

test "the closest delay is recommended, in whatever order they come" {
  expect choose([3, 5, 7], coasts, 1) == :recommend(5)
  expect choose([5.5, 4.5, 5.1, 5.1], coasts, 1) == :recommend(5.1)
}

test "a tie goes to the shorter delay" {
  expect choose([5.5, 4.5], coasts, 1) == :recommend(4.5)
  expect choose([4.5, 5.5], coasts, 1) == :recommend(4.5)
}

test "a delay on the edge of the tolerance fits, and one a millisecond past it doesn't" {
  expect coasts.window(1) == Window { shortest: 4.4, longest: 5.6 }
  expect choose([4.4], coasts, 1) == :recommend(4.4)
  expect choose([5.6], coasts, 1) == :recommend(5.6)
  expect choose([4.399], coasts, 1) == :none_fits(:all_too_short)
  expect choose([5.601], coasts, 1) == :none_fits(:all_too_long)
  expect choose([4.399, 5.601], coasts, 1) == :none_fits(:window_between_delays)
}

test "a delay that's right for the middle of the range can still miss its ends" {
  expect choose([5], coasts, 0.4) == :recommend(5)
  expect choose([5], coasts, 0.399) == :none_fits(:drag_range_too_wide)
}

test "an apogee before burnout can only be met if it's within the tolerance" {
  early = Coasts { low_drag: -0.5, high_drag: -0.7 }
  expect choose([0, 3], early, 1) == :recommend(0)
  expect choose([0, 3], early, 0.6) == :none_fits(:apogee_during_burn)
}
