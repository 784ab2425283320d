#!/bin/sh
# Tests the output and exit codes of the built program, $PROGRAM. It runs in an empty folder.
set -eu

# Runs a command, saves what it prints in the files out and err, and checks its exit code.
expect_exit() {
  expected_code=$1
  shift
  code=0
  "$@" > out 2> err || code=$?
  if [ "$code" != "$expected_code" ]; then
    echo "$*: expected exit code $expected_code, but got $code: $(cat err)"
    exit 1
  fi
}

expect_text() {
  grep -qF -- "$2" "$1" || { echo "expected '$2' in $1, but got: $(cat "$1")"; exit 1; }
}

cat > glass <<'END'
scale C
reference 6mm
anneal 482
hold 1h
cool to 427 at 80
cool to 371 at 150
cool to 21 at 500
END

expect_exit 0 "$PROGRAM" 12mm glass --segments 3
expect_text out '1       full        482  4h00m    4h00m'
expect_text out '2         20        371      -    9h33m'
expect_text out '3        125         21      -   12h21m'

expect_exit 1 "$PROGRAM" 4in glass --segments 3
expect_text err 'Its longest hold is 99h59m, but the piece needs 286h45m.'
test ! -s out

expect_exit 2 "$PROGRAM" 12mm missing --segments 3
expect_text err 'no such file or folder'

expect_exit 0 "$PROGRAM" --help
expect_text out usage

# Far more stages than any real glass has. Their rates all differ, which makes exact times costly.
awk 'BEGIN {
  print "scale C\nreference 6mm\nanneal 1020\nhold 1h"
  for (i = 1; i <= 1000; i++) printf "cool to %d at %d.%04d\n", 1020 - i, i, i * 7919 % 10000
}' > long
expect_exit 0 "$PROGRAM" 6mm long --segments 9 --rate-step 0.0001
expect_text out 'to fit 9 segments'

# The same glass after 1,000 heating stages, with a hold after every 250.
awk 'BEGIN {
  print "scale C\nreference 6mm\nstart 20"
  for (i = 1; i <= 1000; i++)
    printf "heat to %d at %d.%04d%s\n", 20 + i, i, i * 7907 % 10000, i % 250 ? "" : " hold 5m"
}' > firing
expect_exit 0 "$PROGRAM" 6mm long --segments 12 --rate-step 0.0001 --firing firing
expect_text out 'to fit 12 segments'

# With a lower annealing temperature, those merges have time above it to add up.
sed 's/^anneal 1020$/anneal 21/; /^cool to/d' long > low
echo 'cool to 20 at 1' >> low
expect_exit 0 "$PROGRAM" 6mm low --segments 6 --rate-step 0.0001 --firing firing
expect_text out 'Merging keeps the glass above 21°C'

expect_exit 0 "$PROGRAM" 6mm long --segments 1990 --rate-step 0.0001 --firing firing
expect_text out 'to fit 1990 segments'
expect_exit 0 "$PROGRAM" 6mm long --segments 1990 --rate-step 0.0001 --firing firing --reads-low 20
expect_text out 'as the controller reads them, 20°C low.'
