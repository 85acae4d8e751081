// The command's options.
import cli
import ./delay { Delays, Seconds, Span }
import ./motion { Positive }
import ./thrust { NonNegative }

// Predicts a model rocket's apogee, and picks an ejection delay.
pub data Options {
  curve: cli.File,  // the thrust curve: seconds and newtons on each line, or a RASP .eng file
  dry_mass: Positive,  // all that's left at burnout, including the motor's casing
  diameter: Positive,  // of the body, where it's widest
  propellant: Positive,  // the mass that burns
  drag: (NonNegative, NonNegative),  // the range of the drag coefficient
  delays: DelayLists,  // the delays that the motor can have, such as 3,5,7
  tolerance: Span = 1,  // how far from apogee the charge may fire
} where drag.0 <= drag.1, "--drag takes the lower coefficient first"

Options is cli.Cli {
  curve as "CURVE",
  dry_mass as "--dry-mass GRAMS",
  diameter as "--diameter MM",
  propellant as "--propellant GRAMS",
  drag as "--drag LOW HIGH",
  delays as "--delays SECONDS",
  tolerance as "--tolerance SECONDS"
}

// There's one for each use of `--delays`.
type DelayLists = List<DelayList> where it.size > 0

pub fn all_delays(lists: DelayLists) -> Delays {
  claim every list in lists {
    every offered in list.delays { result.has(offered) }
  }

  claim every offered in result {
    any list in lists { list.delays.has(offered) }
  }

  lists.flat_map(list => list.delays)
}

data DelayList { delays: Delays }

pub DelayList is Shown, FromText {
  misfit = "has to be a list of seconds such as 3,5,7.5, with at most three decimals"

  fn text(self) -> Text { @delays.map(each => each.text()).join(",") }

  fn read(text: Str) -> DelayList? {
    claim if result is some(list) {
      list.delays.map(each => some(Seconds(each)))
        == text.split(',').list().map(word => Seconds.read(word.trim()))
    }

    var delays = List<Span>()
    for word in text.split(',') { delays.push(try Span.of(try Seconds.read(word.trim()))) }
    DelayList { delays: try Delays.of(delays) }
  }
}
