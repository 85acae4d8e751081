import ./helpers { curve_of, usual_settings }

fn request_for(dry_mass: F64, pairs: [(F64, F64)]) -> Request {
  Request {
    rocket: Rocket { dry_mass, diameter: 25.0, propellant: 11.0, curve: curve_of(pairs) },
    delays: [0, 1, 2, 3, 4, 5, 6, 7, 8],
    settings: Settings { ..usual_settings, drag: DragRange { low: 0.6, high: 0.9 } },
  }
}

type Grams = Int where 20 <= it <= 200

test "the charge fires near apogee for any drag in the range" (grams: Grams, share: u8, aim: Aim) {
  var request = request_for(F64(grams), [(0.2, 14.0), (0.3, 4.5), (1.8, 4.5), (1.9, 0.0)])
  request.settings.aim = aim
  :recommend(chosen) = make(request).advice else panic("these delays are close enough together")
  apogee = fly(request.rocket, 0.6 + 0.3 * F64(share) / 255.0, request.settings.rod).apogee
  expect (1.9 + F64(chosen) - apogee.time.v).abs() <= 1.0005
}

test "a coast counts from burnout, and is rounded to the nearest millisecond" {
  rocket = request_for(80.0, [(0.5, 10.0), (2.0, 0.0)]).rocket
  (time, expected) = each((7.0004, Time(5)), (7.0006, Time(5.001)), (1.5, Time(-0.5)))
  expect coast(rocket, Apogee { altitude: motion.Tracked(100.0), time: motion.Tracked(time) })
    == expected
}

test "a coast is never over half a millisecond from the flight's own" (microseconds: u32) {
  (rocket, time) = (request_for(80.0, [(0.5, 10.0), (2.0, 0.0)]).rocket, F64(microseconds) / 1e6)
  rounded = coast(rocket, Apogee { altitude: motion.Tracked(100.0), time: motion.Tracked(time) })
  expect F64(rounded).is_near(time - 2.0, 0.000_500_001)
}

test "no delay is recommended for a rocket that's falling long before burnout" {
  request = request_for(100.0, [(0.2, 14.0), (0.4, 0.2), (8.0, 0.2)])
  expect make(request).advice == :none_fits(:apogee_during_burn)
}

test "a burn that outlasts any delay is refused" {
  burnout = each(1e12, 1e300)
  expect make(request_for(100.0, [(0.2, 14.0), (0.4, 0.0), (burnout, 1e-9)])) fails :intractable
}

test "a number is rounded as it's printed, even near a tie" (hundredths: u32) {
  number = F64(hundredths) / 100.0
  expect as_printed(number).to_fixed(1) == number.to_fixed(1)
  expect as_printed(number).is_near(number, 0.050_001)
  expect [0.15, 0.25, 0.35, 0.45].map(tie => F64(as_printed(tie))) == [0.1, 0.3, 0.3, 0.5]
}
