# Notes

## Open questions
- **Who states the tolerance, and in what?** The spec doesn't say. Here it's the flyer, in seconds on
  either side of apogee, and it's 1 s if they don't.
- **Does the dry mass include the motor's casing?** Here it does: it's all that's left at burnout.
- **Where is the launch site?** The spec has no input for it, so it's at sea level on a standard day.

## Rules that must always hold
1. The delay that I'm told to use is one of those that I supplied.
2. With that delay, the charge fires within my tolerance of apogee at both ends of my drag range.
3. If none of my delays does that, none is recommended. If one does, I get a recommendation.
4. The reason that I'm given for having no delay is true.
5. My rocket never weighs less than its dry mass.
6. Thrust between two points of my curve is never above the larger of them, and never negative.
7. The apogee, its time and their sensitivities are those of the flight that I described. If that
   flight can't be worked out, I'm told so, and I'm not given a guess.
