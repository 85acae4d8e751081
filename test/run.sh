#!/bin/sh
# Tests the output and exit codes of the built program, $PROGRAM. It runs in an empty folder.
set -eu

# Runs a command, saves what it prints in the files out and err, and checks its exit code.
expect_exit() {
  expected_code=$1
  shift
  code=0
  "$@" > out 2> err || code=$?
  if [ "$code" != "$expected_code" ]; then
    echo "$*: expected exit code $expected_code, but got $code: $(cat err)"
    exit 1
  fi
}

expect_text() {
  grep -qF -- "$2" "$1" || { echo "expected '$2' in $1, but got: $(cat "$1")"; exit 1; }
}

rocket='--dry-mass 70 --diameter 25 --propellant 11 --drag 0.7 0.9 --delays 3,5,7'

printf '0.25 12\n2 0\n' > few
expect_exit 0 "$PROGRAM" few $rocket --tolerance 1.5
expect_text out 'Use the 5 s delay. It fires within 1.149 s of apogee'
expect_text out 'leaves the rod at only 13.9 m/s'
mv out expected

# The same two lines, in a million points, make the same flight. They're traced until just before
# the thrust gets faint, and the rest is noise after the burn.
awk 'BEGIN {
  for (i = 1; i <= 990000; i++) {
    t = i / 500000
    printf "%.6f %.9f\n", t, (t <= 0.25 ? 48 * t : 12 * (2 - t) / 1.75)
  }
  for (i = 0; i < 10000; i++) printf "%.3f %.2f\n", 2 + i / 1000, (i % 11) / 100
}' > many
expect_exit 0 "$PROGRAM" many $rocket --tolerance 1.5
diff expected out

# With a header and old Mac line ends, and without its last point, it's refused at the right line.
{ echo 'C6 18 70 3-5-7 0.011 0.023 Example'; sed '$d' many; } | tr '\n' '\r' > cut_short
expect_exit 2 "$PROGRAM" cut_short $rocket
expect_text err 'line 1000000: the file may be cut short'

# A curve can come from a pipe.
cat few | expect_exit 0 "$PROGRAM" /dev/stdin $rocket --tolerance 1.5
diff expected out

expect_exit 1 "$PROGRAM" few $rocket --tolerance 0.1
expect_text out 'The drag range is too wide'

# The limit of two million steps allows five hours, but not six. Here they're spent on the pad.
printf '18000 0\n18000.25 12\n18002 0\n' > five_hours
expect_exit 0 "$PROGRAM" five_hours $rocket --tolerance 1.5
expect_text out 'Use the 5 s delay. It fires within 1.149 s of apogee'

printf '21600 0\n21600.25 12\n21602 0\n' > six_hours
expect_exit 2 "$PROGRAM" six_hours $rocket --tolerance 1.5
expect_text err 'too long or too violent'

# A burn of 30 years uses up every step that's allowed.
printf '0.25 12\n1e9 12\n' > endless
expect_exit 2 "$PROGRAM" endless $rocket
expect_text err 'too long or too violent'

# Among a thousand heavier motors, the one with a million points is the best, with the same report
# as the other form gives for the same least speed off the rod.
expect_exit 0 "$PROGRAM" few $rocket --tolerance 1.5 --rod-speed 10
mv out expected
empty_rocket='--empty-mass 58 --diameter 25 --drag 0.7 0.9 --tolerance 1.5 --rod-speed 10'
{ echo 'Many 18 70 3-5-7 0.011 0.023 Example'; cat many; } > many.eng
awk 'BEGIN {
  for (i = 1; i <= 1000; i++) printf "M%d 18 70 5 0.011 0.043 Example\n0.25 12\n2 0\n", i
}' > box.eng
expect_exit 0 "$PROGRAM" box.eng many.eng $empty_rocket
[ "$(grep -c ' suits$' out)" = 1000 ]
sed '1,/^Fly the Example Many\.$/d' out | diff expected -

if [ -w /dev/full ]; then
  expect_exit 3 sh -c '"$@" > /dev/full' sh "$PROGRAM" few $rocket
  expect_text err 'the output is incomplete'

  head -n 3 box.eng > one.eng
  expect_exit 3 sh -c '"$@" > /dev/full' sh "$PROGRAM" one.eng $empty_rocket
  expect_text err 'the output is incomplete'
fi

expect_exit 0 "$PROGRAM" --help
expect_text out usage
expect_text out 'apogee FILE... --empty-mass'
expect_text out --early
grep -q -- '--rod METERS  *the launch' out
grep -q -- '--rod-speed SPEED  *the least' out
