// Shorthand for the values that several modules' tests need.
import ./thrust { Curve, Point }

// Each pair is a time and a thrust.
pub fn curve_of(pairs: [(F64, F64)]) -> Curve {
  Curve.new(pairs.map(((time, thrust)) => Point { time, thrust }))
}
