// Tries each motor, and chooses the one to fly.
import ./motor_file { Motor }
import ./plan { Plan, Request }
import ./trial { Setup, Trial }

pub data Comparison { trials: List<Trial>, choice: Choice? }

// The motor to fly. The index is its place among the trials.
pub data Choice { index: Size, title: Text, smaller_apogee: F64, request: Request, plan: Plan }

pub fn make(setup: Setup, motors: [Motor]) -> Comparison {
  trials = motors.map(motor => trial.run(setup, motor))
  choice = choose(trials)
  Comparison { trials, choice }
}

// Returns the motor that suits whose smaller apogee is highest. A tie goes to the first.
fn choose(trials: [Trial]) -> Choice? {
  var best: Choice? = none
  for index, tried in trials {
    :suits(request, plan) = tried.note else continue
    values = tried.values else continue
    if best is some(leader) and leader.smaller_apogee >= values.smaller_apogee { continue }
    best = Choice {
      index,
      title: tried.title,
      smaller_apogee: values.smaller_apogee,
      request,
      plan,
    }
  }

  best
}
