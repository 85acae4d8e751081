# Notes

## Open questions
- Should the first form refuse a RASP file whose header gives a motor that's wider than `--diameter`?
  Rule 17 is taken to be about the motor that a comparison says to fly. The first form chooses no
  motor and uses no number from a header, so it still gives a delay for the diameter that I gave.

## Rules that must always hold
1. The delay that I'm told to use is one of those that I supplied.
2. With that delay, the charge fires within my tolerance of apogee at both ends of my drag range.
3. If none of my delays does that, none is recommended. If one does, I get a recommendation.
4. The reason that I'm given for having no delay is true.
5. My rocket never weighs less than its dry mass.
6. Thrust between two points of my curve is never above the larger of them, and never negative.
7. The apogee, its time and their sensitivities are those of the flight that I described. If that
   flight can't be worked out, I'm told so, and I'm not given a guess.
8. A report has the speed warning exactly when the rocket climbs faster than 270 m/s at either end
   of my drag range.
9. I'm never given a report or a table for a RASP file with a curve whose last point, as written,
   is above zero thrust.
10. Every delay that I supply is considered, however I split them among `--delays` options.
11. The motor that I'm told to fly goes in my mount and, at both drag ends, leaves the rod fast
    enough, stays within 270 m/s and my ceiling, and fires within tolerance on one of its own delays.
12. If any motor does all that, I'm given the highest: the one whose smaller apogee is highest, or
    the first given in a tie.
13. A motor's values never depend on the other motors.
14. `--early` never gives me a longer delay than I'd get without it, and changes no apogee, time or
    speed.
15. Adding faint readings after a curve ends at zero never gives me a different flight or delay.
16. A report has the rod warning exactly when a comparison would call that flight too slow off the
    rod.
17. I'm never told to fly a motor that's wider than my rocket.

## Other rules
- Only the two ends of the drag range have to fit, so only they are flown.
- The flyer states the tolerance in seconds, and it's 1 by default. Times are judged as they're
  printed, to the millisecond.
- If two delays miss by the same amount, the shorter is the closer. A miss that equals the tolerance
  qualifies.
- With `--early`, I'm given the longest delay that qualifies and isn't late, or the closest that
  qualifies if there's no such delay. A delay is late if it's longer than either ideal delay.
- If no delay qualifies, "The best misses by" is about the closest, even with `--early`.
- The table marks each delay that qualifies with "fits", so it always agrees with the verdict.
- A delay that may fire after landing is still recommended. It comes with a warning if, at either
  end of the drag range, a fall from apogee without drag would be over when the charge fires.
- The speed warning follows the recommendation, or the reason that there's none, and comes before any
  warning about a low flight. It changes neither the choice of delay nor the exit code, though in a
  comparison such a motor doesn't suit. A climb at any moment counts, even before burnout, but a
  fall doesn't.
- `--rod` only says where the speed is read. The height from which a fall is a crash stays 1 m, and
  a hop that passes a shorter rod is the first climb past it.
- A bad list of delays is refused wherever it comes. For any other option that's given twice, the
  last counts.
- Delays and the tolerance have at most three decimals, and are from 0 to a billion seconds.
- A line of the curve's file ends at LF, at CR LF or at a lone CR, in any mix. Each ends a comment,
  and counts as one line in messages.
- A curve's times have to increase, and it needs some thrust. Thrust rises from zero at ignition
  unless there's a point at time 0, and stops at the last point.
- A curve is only said to start late if its points can be read, are in order, and have an impulse
  that can be added up. Otherwise that mistake is named.
- A RASP file that ends above zero thrust is refused as cut short, with its last point's line number.
  Any other mistake in the file is named instead. No rocket is flown on it, so it's never said to
  stay on the pad, or to be too violent to work out.
- Burnout is when thrust ends for good, so zeros and faint readings at the end of a curve don't put
  it off. Thrust falls in a straight line to the first of them.
- A reading that's written as exactly 1% of the largest isn't faint. That's judged to 15 digits.
- The dry mass includes the motor's casing, and the launch is from sea level on a standard day.
- The pad holds the rocket until thrust exceeds its weight, by a billionth of that weight or more. If
  that never happens, there's no report, and the exit code is 1.
- Apogee is the highest point of the whole flight, even if it comes before burnout.
- A rocket that sinks back without having climbed above 1 m can lift off again. From any higher, it
  has crashed, and later thrust doesn't lift it.
- A flight is refused with exit code 2 if its numbers overflow, or if it needs over two million steps
  more than its curve has segments. That's about five hours of ordinary flight.

When motors are compared:
- `--empty-mass` is what asks for a comparison, even of one motor.
- Apogee and the speed off the rod are judged as they're printed, to a tenth. That goes for ties
  between motors too.
- The smaller apogee and the smaller ideal delay each come first, even if they're from different
  ends of the drag range.
- In a header's delays, only a capital `P` means plugged. A delay below 100 has at most three
  decimals, and an empty one, as in `3-5-`, is unreadable.
- Files and motors are checked in order, and the first motor with a mistake is the one that's named,
  even if it's only cut short. A total impulse that overflows is blamed on the header's line.
- A motor whose masses overflow can't be worked out.
- A motor that's given twice has two rows.
- In a maker or a name, control characters and bytes that aren't UTF-8 are shown as U+FFFD.
