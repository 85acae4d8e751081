# Notes

## Rules that must always hold
1. I'm told to use a delay exactly when one of mine, from any `--delays` option, fires within my
   tolerance of apogee at both ends of my drag range. The delay that I'm given is such a one.
2. The reason that I'm given for having no delay is true.
3. `--early` never gives me a longer delay than I'd get without it, and changes no apogee, time or
   speed.
4. The apogee, its time and their sensitivities are those of the flight that I described. If that
   flight can't be worked out, I'm told so, and I'm not given a guess.
5. My rocket never weighs less than its dry mass.
6. Thrust between two points of my curve is never above the larger of them, and never negative.
7. Adding faint readings after a curve ends at zero never gives me a different flight or delay.
8. I'm never given a report or a table for a RASP file with a curve whose last point, as written,
   is above zero thrust.
9. A report has the speed warning exactly when the rocket climbs faster than 270 m/s at either end
   of my drag range.
10. A report has the rod warning exactly when a comparison would call that flight too slow off the
    rod.
11. The motor that a comparison tells me to fly goes in my mount and is no wider than my rocket. At
    both drag ends, it leaves the rod fast enough, stays within 270 m/s and my ceiling, and fires
    within tolerance on one of its own delays.
12. If any motor does all that, I'm given the highest: the one whose smaller apogee is highest, or
    the first given in a tie.
13. A motor's values never depend on the other motors.

## Other rules
Options:
- A bad list of delays is refused wherever it comes. For any other option that's given twice, the
  last counts.
- Delays and the tolerance have at most three decimals, and are from 0 to a billion seconds.

Files:
- A line ends at LF, at CR LF or at a lone CR, in any mix. Each ends a comment, and counts as one
  line in messages.
- A curve's times have to increase, and it needs some thrust. Thrust rises from zero at ignition
  unless there's a point at time 0, and stops at the last point.
- Burnout is when thrust ends for good, so zeros and faint readings at the end of a curve don't put
  it off. Thrust falls in a straight line to the first of them.
- A reading that's written as exactly 1% of the largest isn't faint. That's judged to 15 digits.
- Of a curve's mistakes, the first of these is named: a line that can't be read, a time that's out of
  order, an impulse that's zero or overflows, a late start, and being cut short. That last is put on
  the last point's line. A curve with a mistake is never flown.

The flight:
- The pad holds the rocket until thrust exceeds its weight, by a billionth of that weight or more. If
  that never happens, there's no report, and the exit code is 1.
- Apogee is the highest point of the whole flight, even if it comes before burnout.
- A rocket that sinks back without having climbed above 1 m can lift off again, however long its rod
  is. From any higher, it has crashed, and later thrust doesn't lift it.
- A hop that passes the top of the rod counts as the first climb past it.
- The top speed is that of a climb at any moment, even before burnout. A fall doesn't count.
- A flight can't be worked out if its numbers overflow, which includes a motor's masses, or if it
  needs over two million steps more than its curve has segments. That's about five hours of ordinary
  flight. The first form then exits with 2.

The report:
- Times are judged as they're printed, to the millisecond, and a miss that equals the tolerance fits.
- "The best misses by" is always about the closest delay.

Comparisons:
- A comparison can be of one motor, and a motor that's given twice has two rows.
- Two motors tie if their smaller apogees are printed the same, to a tenth.
- The smaller apogee and the smaller ideal delay each come first, even if they're from different
  ends of the drag range.
- In a header's delays, only a capital `P` means plugged. A delay below 100 has at most three
  decimals, and an empty one, as in `3-5-`, is unreadable.
- Files and motors are checked in order, and the first motor with a mistake is the one that's named,
  even if it's only cut short. An impulse that's zero or overflows is put on the header's line.
- In a maker or a name, control characters and bytes that aren't UTF-8 are shown as U+FFFD.
