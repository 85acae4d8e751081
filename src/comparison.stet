// Tries each motor, and chooses the one to fly.
import ./motor_file { Motor }
import ./trial { Setup, Suitable, Trial }

pub data Comparison { trials: List<Trial>, choice: Choice? }

// The motor to fly. The index is its place among the trials.
pub data Choice { index: Size, title: Text, suitable: Suitable }

pub fn make(setup: Setup, motors: [Motor]) -> Comparison {
  claim terminates

  // Each motor has the trial that it would have alone.
  claim result.trials.size == motors.size
  claim every index, motor in motors { identical(result.trials[index], trial.run(setup, motor)) }

  // The harm to avoid: being told to fly an unsafe motor, or that none suits when one does.
  claim (result.choice is not none) == any motor in motors { trial.is_safe(setup, motor) }
  claim if result.choice is some(choice) {
    choice.index < motors.size
      and trial.is_safe(setup, motors[choice.index])
      and choice.title == motors[choice.index].header.title
      and is_best(choice, result.trials)
  }

  // The harm to avoid: a delay that's worked out for a thinner rocket than the motor makes it.
  claim if result.choice is some(choice) {
    motors[choice.index].header.diameter <= choice.suitable.request.rocket.diameter
  }

  trials = motors.map(motor => trial.run(setup, motor))
  choice = choose(trials)
  Comparison { trials, choice }
}

// Of the motors that suit, the choice is the one whose smaller apogee is highest, or the first of
// those.
spec fn is_best(choice: Choice, trials: [Trial]) -> Bool {
  apogee = choice.suitable.values.smaller_apogee
  choice.index < trials.size
    and choice.title == trials[choice.index].title
    and trials[choice.index].finding is :suits(suitable)
    and identical(choice.suitable, suitable)
    and every index, tried in trials {
      if tried.finding is :suits(other) {
        other.values.smaller_apogee < apogee
          or (other.values.smaller_apogee == apogee and index >= choice.index)
      }
    }
}

spec fn none_suits(trials: [Trial]) -> Bool {
  every tried in trials { tried.finding is not :suits(_) }
}

fn choose(trials: [Trial]) -> Choice? {
  claim if result is some(choice) { is_best(choice, trials) } else { none_suits(trials) }

  var best: Choice? = none
  for index, tried in trials {
    :suits(suitable) = tried.finding else continue
    apogee = suitable.values.smaller_apogee
    if best is some(leader) and leader.suitable.values.smaller_apogee >= apogee { continue }
    best = Choice { index, title: tried.title, suitable }
  }

  best
}
