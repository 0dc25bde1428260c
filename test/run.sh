#!/bin/sh
# Runs the built program, $PROGRAM, for a million slots at a time.
set -e

# Runs a race, saves its scoreboard's rows in `scores`, and checks that each method's deliveries and
# backlog add up to the arrivals.
check_accounts() {
  "$PROGRAM" "$@" > report
  tr -d , < report | grep -A 3 '^Method ' | tail -n 3 > scores
  arrived=$(tr -d , < report | awk '/^Every method faced/ { print $6 }')
  awk -v arrived="$arrived" '$(NF - 2) + $(NF - 1) == arrived { n++ } END { exit n != 3 }' scores ||
    { echo "the accounts are wrong for: $*"; cat report; exit 1; }
}

expect_delivered() {
  delivered=$(awk -v method="$1" '$1 == method { print $(NF - 2) }' scores)
  [ "$delivered" -ge "$2" ] && [ "$delivered" -le "$3" ] ||
    { echo "$1 delivered $delivered, and not $2 to $3"; exit 1; }
}

check_accounts
check_accounts --radios 1 --load 1
check_accounts --radios 1000 --load 1 --rush 100 --rush-every 100
check_accounts --warm-up 999999
check_accounts --radios 1000 --load 1 --rush 100 --rush-every 100 --warm-up 1000

# With more messages than anyone can carry, theory says what share of the slots succeed: 1/e = 0.368
# if the radios know the crowd's size, ln(2)/2 = 0.347 by tree splitting, and with 100 radios that
# each send one time in 20, 5 * 0.95^99 = 0.031.
check_accounts --load 1
expect_delivered Fixed 30500 32000
expect_delivered Tree 345000 350000
expect_delivered Bayesian 364000 371000

# A saved printout has a command on its first line, and then exactly what that prints.
expect_printout() {
  "$PROGRAM" $(sed -n '1s/^\$ crowd//p' "$1") > report
  sed 1d "$1" | diff - report || { echo "the program doesn't print $1"; exit 1; }
}

# Only a built program has threads and real vectors. The long printouts' charts and scores came from
# the untuned program, which played every slot in turn on one core.
tests=$(dirname "$0")
for saved in "$tests"/printouts/* "$tests"/long-printouts/*; do expect_printout "$saved"; done

for cores in 1 2 3 4; do
  export STET_CORES=$cores
  expect_printout "$tests/long-printouts/legs-soon-meet.txt"
  expect_printout "$tests/long-printouts/legs-seldom-meet.txt"
done

# Each warm-up ends just after a rush, in a different leg of the relay.
charts() { sed -n '/^Radios waiting/,/^Method /p' | sed '$d'; }
"$PROGRAM" --chart-slots 1000000 | charts > whole
for warm_up in 110 400110 990110; do
  for cores in 1 4; do
    STET_CORES=$cores "$PROGRAM" --chart-slots 1000000 --warm-up $warm_up > report-$cores
  done

  cmp report-1 report-4
  charts < report-4 | cmp whole -
done

# A report that was lost mustn't look like a success.
code=0
"$PROGRAM" --slots 200 > /dev/full 2> error || code=$?
[ "$code" = 1 ] && grep -q 'the report is incomplete' error ||
  { echo "a full disk gave exit code $code"; cat error; exit 1; }
