#!/bin/sh
# Runs studies through the built program, $PROGRAM, which alone has threads.
set -e

# Prints a single run's arrivals, deliveries, backlog and mean wait, on a line for each method.
single_run() {
  "$PROGRAM" "$@" | tr -d , | awk '
    /^Every method faced/ { arrived = $6 }
    left-- > 0 { print arrived, $(NF - 2), $(NF - 1), $NF }
    /^Method / { left = 3 }'
}

# The first load is played as a relay, and the second is an overload. The warm-up ends in a rush.
for warm_up in 0 20105; do
  options="--slots 60000 --rush-every 200 --rush 15 --retry 50 --warm-up $warm_up"
  for load in 0.25 1 0.25; do
    for seed in 7 8 9; do single_run $options --load $load --seed $seed; done
  done > singles

  for cores in 1 2 3 4; do
    STET_CORES=$cores "$PROGRAM" $options --trials 3 --seed 7 --loads 0.25,1,0.25 --csv > rows-$cores
    cmp rows-1 rows-$cores
  done

  # A report rounds a wait to one decimal, and a row to three.
  sed 1d rows-1 | cut -d , -f 4-7 | tr , ' ' | paste -d ' ' - singles | awk '
    $1 == $5 && $2 == $6 && $3 == $7 && $4 - $8 < 0.0505 && $8 - $4 < 0.0505 { same++ }
    END { exit !(same == 27 && NR == 27) }' ||
    { echo "a trial isn't its single run"; cat rows-1 singles; exit 1; }
done

# This has the most trials and loads that are allowed.
largest="--slots 20 --trials 1000 --loads $(seq -s , -f %ge-2 5 5 100)"
"$PROGRAM" $largest --csv > rows
awk -F , 'NR > 1 && $4 == $5 + $6 { sound++ } END { exit !(sound == 60000 && NR == 60001) }' rows ||
  { echo "the largest study's rows are wrong"; exit 1; }
[ "$("$PROGRAM" $largest | grep -c '^Bayesian - tree ')" = 20 ] ||
  { echo "the largest study lacks a table"; exit 1; }

for format in "" --csv; do
  code=0
  "$PROGRAM" --slots 200 --trials 2 $format > /dev/full 2> error || code=$?
  [ "$code" = 1 ] && grep -q 'the report is incomplete' error ||
    { echo "a full disk gave exit code $code"; cat error; exit 1; }
done

# These rows are more than a pipe holds.
{ "$PROGRAM" $largest --csv 2> error || echo $? > code; } | head -n 1 > /dev/null
[ "$(cat code)" = 141 ] && [ ! -s error ] || { echo "a closed pipe didn't end it quietly"; exit 1; }
