# Reviews

## 2027-01-07, of the program at a89f7c5
**No bug was found.**

### What was tried, on the built program
- About 13,700 random comparisons (41,000 motors, half of the runs with `--early`), against a separate
  integrator and a separate model of the rules. They had weak, pulsed and hopping burns. Apogees, ideal
  delays, speeds off the rod, delays, notes and the choice agreed. The one difference was in the
  review's integrator, and went away with shorter steps. The 3,200 chosen motors had the same report in
  both forms, and sensitivities that agreed with finite differences.
- Values at and just past the ceiling, the rod speed, the mount and the edge of "late". Ties, repeated
  options, oddly written numbers and wrong units.
- Both example files cut at every byte. Odd headers, byte order marks, UTF-16, control characters, files
  joined or given twice, a link, a folder, a closed output, and the program piped into itself.
- 111 runs with numbers from 1e-320 to 1e308. None panicked, and the slowest took 27 s.
- With `--early`: a million points (3 s), 3,000 motors (6 s) and 20,000 `--delays` options (0.3 s).
- 87,000 two-pulse burns in the separate integrator, looking for a delay that fits both ends of the drag
  range but clearly misses inside it, as README.md says can happen. None turned up.

### For the owner to decide
Each of these is as README.md or NOTES.md says, but could hurt a flyer. Worst first. `ROCKET` is
`--dry-mass 70 --diameter 25 --propellant 11 --drag 0.7 0.9 --delays 3,5,7`, and "the C6's points" are
examples/c6.eng without its first two lines. Alone, they need the 5 s delay.

1. **Noise after the burn moves burnout.** Add `1.9 0`, `3.5 0`, `3.6 0.01` and `3.7 0` to the C6's
   points, as a test stand might. With `ROCKET`, burnout goes from 1.86 s to 3.7 s, and it says "Use the
   3 s delay", with no warning. Lit at the real burnout, that fires 2.2 to 2.7 s early. README.md invites
   test stand readings, and only NOTES.md gives this rule. Should so faint a thrust count as burning?
2. **A clock that doesn't start at ignition adds thrust.** Add 30 s to each time of the C6's points.
   Thrust is taken to rise from zero over those 30 s, so the motor has 39.04 Ns, not 9.04. With `ROCKET`,
   it says "Use the 7 s delay", with no warning, which is 1.3 to 1.8 s late. Should a late first point be
   refused, or warned of?
3. **Some cut files still get a delay.** The first four of the C6's points, with `ROCKET`, give "Use the
   3 s delay". A RASP file that's cut between two motors silently loses the rest: the first 234 bytes of
   examples/box.eng, with `--empty-mass 58 --diameter 25 --drag 0.7 0.9`, give the B6, not the D12.
4. **`--early` can give a late delay, and the verdict doesn't say so.** examples/c6.eng with
   `--dry-mass 70 --diameter 25 --propellant 11 --drag 0.7 0.8 --delays 4,6 --early` says "Use the 6 s
   delay". Only its row shows that it's late. This is the open question in NOTES.md. In a comparison,
   the highest motor also wins with a late delay when another that suits has an early one:
   `examples/box.eng examples/c6.eng --empty-mass 58 --diameter 25 --drag 0.7 0.9 --early` gives the
   D12 with 7 s, up to 0.416 s late, though the C6's 5 s is early.
5. **A motor can be "best" though the rocket may land before its charge fires.** The A8 of
   examples/box.eng alone, with
   `--empty-mass 150 --diameter 25 --drag 0.7 0.9 --rod-speed 5 --tolerance 2.5`, climbs 7.2 m. It says
   "Fly the Example A8" and exits with 0. The report does end with the warning about a low flight.
