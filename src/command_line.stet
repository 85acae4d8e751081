// The command's options, and its two forms.
import cli
import ./delay { Delays, Seconds, Span }
import ./motion { Positive }
import ./plan { DragRange, Settings }
import ./thrust { NonNegative }
import ./trial { Setup }

// Predicts a model rocket's apogee, and picks an ejection delay or a motor.
//
// To plan a flight on one motor:
//   apogee CURVE --dry-mass GRAMS --diameter MM --propellant GRAMS --drag LOW HIGH --delays SECONDS
// To compare motors:
//   apogee FILE... --empty-mass GRAMS --diameter MM --drag LOW HIGH
pub data Arguments {
  files: List<cli.File>,  // RASP .eng files. A CURVE may also be just seconds and newtons
  diameter: Positive?,  // of the body, where it's widest
  drag: (NonNegative, NonNegative)?,  // the range of the drag coefficient
  tolerance: Span = 1,  // how far from apogee the charge may fire
  early: Bool,  // pick the longest delay that fits and isn't late, if there is one, not the closest
  rod: Positive?,  // the launch rod's length (1 by default)
  least_rod_speed: Positive?,  // the least safe speed off the rod, in m/s (15 by default)
  dry_mass: Positive?,  // to plan: all that's left at burnout, including the motor's casing
  propellant: Positive?,  // to plan: the mass that burns
  delays: List<DelayList>,  // to plan: the delays that the motor can have, such as 3,5,7
  empty_mass: Positive?,  // to compare: the rocket without a motor
  // to compare: the widest motor that goes in (at most the diameter, which is the default)
  mount: Positive?,
  ceiling: Positive?,  // to compare: the highest allowed apogee (none by default)
}

pub Arguments is cli.Cli {
  files as "FILE",
  diameter as "--diameter MM",
  drag as "--drag LOW HIGH",
  tolerance as "--tolerance SECONDS",
  early as "--early",
  rod as "--rod METERS",
  least_rod_speed as "--rod-speed SPEED",
  dry_mass as "--dry-mass GRAMS",
  propellant as "--propellant GRAMS",
  delays as "--delays SECONDS",
  empty_mass as "--empty-mass GRAMS",
  mount as "--mount MM",
  ceiling as "--ceiling METERS"
}

pub type Form = plan(Options) | compare(List<cli.File>, Setup)

// What it takes to plan a flight on one motor.
pub data Options {
  curve: cli.File,
  dry_mass: Positive,
  diameter: Positive,
  propellant: Positive,
  delays: DelayLists,
  settings: Settings,
}

// Which options are needed or refused depends on the form, so `cli.read` can't check that.
pub fn Arguments.form(self) -> Form {
  // Each form has the values that were given, and no option is ignored.
  claim if succeeds and result is :plan(options) {
    identical(@files, [options.curve])
      and @dry_mass == options.dry_mass
      and @diameter == options.diameter
      and @propellant == options.propellant
      and @delays == options.delays
      and @asks_for(options.settings)
      and [@empty_mass, @mount, @ceiling].all(option => option is none)
  }

  claim if succeeds and result is :compare(files, setup) {
    identical(@files, files)
      and @empty_mass == setup.empty_mass
      and @diameter == setup.diameter
      and setup.mount == (@mount else setup.diameter)
      and setup.ceiling == @ceiling
      and @asks_for(setup.settings)
      and @dry_mass is none
      and @propellant is none
      and @delays.is_empty()
  }

  if @empty_mass is some(empty_mass) { @compare_form(empty_mass) } else { @plan_form() }
}

fn Arguments.plan_form(self) -> Form {
  if @mount is not none { fail refusal("--mount can only be used with --empty-mass") }
  if @ceiling is not none { fail refusal("--ceiling can only be used with --empty-mass") }
  if @files.size > 1 { fail refusal("too many arguments for CURVE: expected 1") }

  dry_mass = @dry_mass else fail refusal("--dry-mass is needed")
  diameter = @diameter else fail refusal("--diameter is needed")
  propellant = @propellant else fail refusal("--propellant is needed")
  settings = @settings()
  delays = DelayLists.of(@delays) else fail refusal("--delays is needed")
  curve = @files.first() else fail refusal("too few arguments for CURVE: expected 1")
  :plan(Options { curve, dry_mass, diameter, propellant, delays, settings })
}

fn Arguments.compare_form(self, empty_mass: Positive) -> Form {
  if @dry_mass is not none { fail refusal("--dry-mass can't be used with --empty-mass") }
  if @propellant is not none { fail refusal("--propellant can't be used with --empty-mass") }
  if not @delays.is_empty() { fail refusal("--delays can't be used with --empty-mass") }

  diameter = @diameter else fail refusal("--diameter is needed")
  settings = @settings()
  mount = @mount else diameter
  if mount > diameter {
    fail refusal(
      "--mount can't be above --diameter, because the diameter is the rocket's widest part"
    )
  }

  if @files.is_empty() {
    fail refusal("too few arguments for FILE: expected at least 1")
  }

  :compare(@files, Setup { empty_mass, diameter, mount, ceiling: @ceiling, settings })
}

const usual_rod: Positive = 1.0               // m
const usual_least_rod_speed: Positive = 15.0  // m/s

fn Arguments.settings(self) -> Settings {
  (low, high) = @drag else fail refusal("--drag is needed")
  if low > high { fail refusal("--drag takes the lower coefficient first") }

  Settings {
    drag: DragRange { low, high },
    tolerance: @tolerance,
    aim: if @early { :early } else { :closest },
    rod: @rod else usual_rod,
    least_rod_speed: @least_rod_speed else usual_least_rod_speed,
  }
}

// Whether each setting is the one that was given, or else the default that the help names.
spec fn Arguments.asks_for(self, settings: Settings) -> Bool {
  @drag == (settings.drag.low, settings.drag.high)
    and @tolerance == settings.tolerance
    and @early == (settings.aim == :early)
    and settings.rod == (@rod else 1.0)
    and settings.least_rod_speed == (@least_rod_speed else 15.0)
}

fn refusal(message: LogLine) -> cli.Error { cli.invalid("apogee", message) }

// There's one for each use of `--delays`.
type DelayLists = List<DelayList> where it.size > 0

pub fn all_delays(lists: DelayLists) -> Delays {
  claim every list in lists {
    every offered in list.delays { result.has(offered) }
  }

  claim every offered in result {
    any list in lists { list.delays.has(offered) }
  }

  lists.flat_map(list => list.delays)
}

data DelayList { delays: Delays }

pub DelayList is Shown, FromText {
  misfit = "has to be a list of seconds such as 3,5,7.5, with at most three decimals"

  fn text(self) -> Text { @delays.map(each => each.text()).join(",") }

  fn read(text: Str) -> DelayList? {
    claim if result is some(list) {
      list.delays.map(each => some(Seconds(each)))
        == text.split(',').list().map(word => Seconds.read(word.trim()))
    }

    var delays = List<Span>()
    for word in text.split(',') { delays.push(try Span.of(try Seconds.read(word.trim()))) }
    DelayList { delays: try Delays.of(delays) }
  }
}
