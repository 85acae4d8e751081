// Shorthand for the values that several modules' tests need.
import ./delay { Coasts }
import ./flight { Apogee, Ascent }
import ./mistake { Mistake }
import ./motion { Tracked }
import ./motor_file { Motor }
import ./plan { DragRange, Flights, Settings }
import ./thrust { Curve, Point }
import ./trial { Setup }

// Each pair is a time and a thrust.
pub fn curve_of(pairs: [(F64, F64)]) -> Curve {
  Curve.new(pairs.map(((time, thrust)) => Point { time, thrust }))
}

// Returns what a reader says is wrong with a file.
pub fn complaint<T>(parse: fn([u8]) -> T fails Mistake, contents: [u8]) -> Text {
  _ = parse(contents) catch e { return e.message() }
  "none"
}

pub const c6_points = "0.05 2.0\n0.20 14.0\n0.30 6.0\n0.45 4.5\n1.80 4.2\n1.86 0.0"

pub fn motor_of(header: Str, points: Str = c6_points) -> Motor {
  motor_file.parse("{header}\n{points}")[0]
}

pub const usual_settings = Settings {
  drag: DragRange { low: 0.7, high: 0.9 },
  tolerance: 1,
  aim: :closest,
  rod: 1.0,
  least_rod_speed: 15.0,
}

// On a C6, this leaves the rod at 16.2 m/s, and climbs from 258.6 to 289.2 m.
pub const usual_setup = Setup {
  empty_mass: 58.0,
  diameter: 25.0,
  mount: 25.0,
  ceiling: none,
  settings: usual_settings,
}

// Flights to 250 m and 210 m, on a motor that burns out at 2 s.
pub fn made_up_flights(coasts: Coasts, top_speeds: (F64, F64), rod_speed: F64) -> Flights {
  Flights {
    low_drag: Ascent {
      apogee: Apogee {
        altitude: Tracked { v: 250.0, d: [-150.0] },
        time: Tracked { v: 2.0 + F64(coasts.low_drag), d: [-3.0] },
      },
      top_speed: top_speeds.0,
      rod_speed,
    },
    high_drag: Ascent {
      apogee: Apogee {
        altitude: Tracked { v: 210.0, d: [-110.0] },
        time: Tracked { v: 2.0 + F64(coasts.high_drag), d: [-2.0] },
      },
      top_speed: top_speeds.1,
      rod_speed,
    },
    coasts,
    slower_rod_speed: rod_speed,
  }
}
