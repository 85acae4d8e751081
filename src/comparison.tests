import ./helpers { motor_of, usual_setup }

// The heavier it is, the lower it climbs.
fn c6(name: Str, loaded_kg: Str, delays: Str = "5") -> Motor {
  motor_of("{name} 18 70 {delays} 0.011 {loaded_kg} Example")
}

fn chosen(motors: [Motor]) -> Int? { make(usual_setup, motors).choice?.index }

test "the highest motor that suits is chosen, wherever it comes" {
  var motors: List<Motor> = [c6("Low", "0.028"), c6("Plugged", "0.015", "P"), c6("Mid", "0.026")]
  at = each(0..=3)
  motors.insert(at, c6("High", "0.023"))
  expect chosen(motors) == at
}

test "apogees that are printed the same are a tie, which goes to the first" {
  (heavier, lighter) = (c6("A", "0.023001"), c6("B", "0.023"))
  expect chosen([heavier, lighter]) == 0 and chosen([lighter, heavier]) == 0
}

test "it's the smaller apogee that counts" {
  // A fast climb gains more from low drag than a slow one does.
  var setup = usual_setup
  setup.settings.tolerance = 9
  fast = motor_of("Fast 18 70 5 0.011 0.023 Example", "0.01 52\n0.18 52\n0.19 0")
  result = make(setup, [fast, c6("Slow", "0.023")])
  [some(first), some(second)] = result.trials.map(tried => tried.values()) else panic("both fly")
  expect result.trials[0].finding is :suits(_) and first.larger_apogee > second.larger_apogee
  expect result.choice?.index == 1
}

test "there's no choice if no motor suits" {
  expect chosen([c6("Plugged", "0.023", "P"), c6("Heavy", "0.2")]) is none
}
