# Reviews
The owner has since decided the nine cases below. Cases 1, 2, 6, 8 and 9 are mended, and the others
stay as they are.

## 2027-01-07, of the program at a89f7c5
**No bug was found.**

### What was tried, on the built program
- About 13,700 random comparisons (41,000 motors, half of the runs with `--early`), against a separate
  integrator and a separate model of the rules. They had weak, pulsed and hopping burns. Apogees, ideal
  delays, speeds off the rod, delays, notes and the choice agreed. The one difference was in the
  review's integrator, and went away with shorter steps. The 3,200 chosen motors had the same report in
  both forms, and sensitivities that agreed with finite differences.
- Values at and just past the ceiling, the rod speed, the mount and the edge of "late". Ties, repeated
  options, oddly written numbers and wrong units.
- Both example files cut at every byte. Odd headers, byte order marks, UTF-16, control characters, files
  joined or given twice, a link, a folder, a closed output, and the program piped into itself.
- 111 runs with numbers from 1e-320 to 1e308. None panicked, and the slowest took 27 s.
- With `--early`: a million points (3 s), 3,000 motors (6 s) and 20,000 `--delays` options (0.3 s).
- 87,000 two-pulse burns in the separate integrator, looking for a delay that fits both ends of the drag
  range but clearly misses inside it, as README.md says can happen. None turned up.

### For the owner to decide
Each of these is as README.md or NOTES.md says, but could hurt a flyer. Worst first. `ROCKET` is
`--dry-mass 70 --diameter 25 --propellant 11 --drag 0.7 0.9 --delays 3,5,7`, and "the C6's points" are
examples/c6.eng without its first two lines. Alone, they need the 5 s delay.

1. **Noise after the burn moves burnout.** Add `1.9 0`, `3.5 0`, `3.6 0.01` and `3.7 0` to the C6's
   points, as a test stand might. With `ROCKET`, burnout goes from 1.86 s to 3.7 s, and it says "Use the
   3 s delay", with no warning. Lit at the real burnout, that fires 2.2 to 2.7 s early. README.md invites
   test stand readings, and only NOTES.md gives this rule. Should so faint a thrust count as burning?
2. **A clock that doesn't start at ignition adds thrust.** Add 30 s to each time of the C6's points.
   Thrust is taken to rise from zero over those 30 s, so the motor has 39.04 Ns, not 9.04. With `ROCKET`,
   it says "Use the 7 s delay", with no warning, which is 1.3 to 1.8 s late. Should a late first point be
   refused, or warned of?
3. **Some cut files still get a delay.** The first four of the C6's points, with `ROCKET`, give "Use the
   3 s delay". A RASP file that's cut between two motors silently loses the rest: the first 234 bytes of
   examples/box.eng, with `--empty-mass 58 --diameter 25 --drag 0.7 0.9`, give the B6, not the D12.
4. **`--early` can give a late delay, and the verdict doesn't say so.** examples/c6.eng with
   `--dry-mass 70 --diameter 25 --propellant 11 --drag 0.7 0.8 --delays 4,6 --early` says "Use the 6 s
   delay". Only its row shows that it's late. This is the open question in NOTES.md. In a comparison,
   the highest motor also wins with a late delay when another that suits has an early one:
   `examples/box.eng examples/c6.eng --empty-mass 58 --diameter 25 --drag 0.7 0.9 --early` gives the
   D12 with 7 s, up to 0.416 s late, though the C6's 5 s is early.
5. **A motor can be "best" though the rocket may land before its charge fires.** The A8 of
   examples/box.eng alone, with
   `--empty-mass 150 --diameter 25 --drag 0.7 0.9 --rod-speed 5 --tolerance 2.5`, climbs 7.2 m. It says
   "Fly the Example A8" and exits with 0. The report does end with the warning about a low flight.

## 2027-01-07, a second review, of the program at 6c87116
**No bug was found.** This review looked where the one above didn't, mostly at the first form.

### What was tried, on the built program
- About 8,000 random plans against a new, separate integrator: noisy test stand curves at 10 Hz to
  5 kHz, round times that fall on the steps' edges, thrust that equals or hovers around the weight, and
  motors of up to 40 kN. Apogees, times, sensitivities, verdicts and speed warnings agreed, and no flight
  was refused as too violent. The 18 differences were in the review's integrator, and went away with
  shorter steps or finer differences.
- The 6,500 of those with no delay. Each printed reason and its numbers were right. Both ends of every
  "It takes one from" were then supplied, and fit. A millisecond outside them didn't.
- The edge of the speed warning, found by bisecting the mass for 40 motors. It's within 0.00001 m/s of 270.
- 2,000 motors from 0.3 Ns to 40,000 Ns in six rockets, some absurd (9 s at most). As 2,000 files, with
  only 64 allowed open, they gave the same output as one file.
- About 55 odd command lines, such as `--early=false`, `--`, shortened options, decimal commas and odd file
  names. A slow pipe, the same pipe twice, lost lines and line ends, a lost header and a DOS end mark.
- 250,000 burns of two to four pulses in the separate integrator, looking again for a delay that fits both
  ends of the drag range but clearly misses inside it. None turned up.

### For the owner to decide
These add to the five above. None breaks SPEC.md, README.md or NOTES.md, but each could hurt a flyer, and
each exits with 0 and has no warning. Worst first.

6. **The first form recommends a delay for a rocket that's too slow off the rod.** examples/c6.eng with
   `--dry-mass 220 --diameter 25 --propellant 11 --drag 0.7 0.9 --delays 3,5,7` says "Use the 3 s delay".
   The same rocket in a comparison (`--empty-mass 208`) is "too slow off the rod", at 7.6 m/s. The ticket
   for comparisons left the first form unchanged. Should it warn?
7. **A slip in units can make an unsafe motor "best".** examples/c6.eng with
   `--empty-mass 158 --diameter 25 --drag 0.7 0.9` is too slow off the rod, at 9.7 m/s. With
   `--empty-mass 0.158` (kilograms, as in a header), or with `--rod 36` (inches), it says "Fly the Example
   C6". The output repeats neither number. Should it, or should unlikely values be warned of?
8. **A motor that's wider than the rocket adds no drag,** as NOTES.md says. examples/box.eng with
   `--empty-mass 180 --diameter 18 --mount 24 --rod 2 --drag 0.7 0.9` gives the 24 mm D12 with 7 s. But that
   rocket is 24 mm at its widest, and with `--diameter 24` it needs 5 s: 7 s is 1.1 to 1.3 s late. Should a
   mount that's wider than the diameter be refused?
9. **Points that run onto a header's line are dropped.** Join lines 2 to 4 of examples/c6.eng with spaces,
   as a bad paste might. Two points are read as part of the maker's name, so the motor has 7.69 Ns, not 9.04.
   With `--dry-mass 130 --diameter 25 --propellant 11 --drag 0.7 0.9 --delays 3,5,7`, it says "Use the 3 s
   delay", which is 1.1 to 1.2 s early. The whole file gives 5 s. A comparison shows the points in the motor's
   name, but the first form doesn't. Should a maker that ends in two numbers be refused?
