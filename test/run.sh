#!/bin/sh
# Runs the built program, $PROGRAM, at full size.
set -e

# Checks that each method's deliveries and backlog add up to the arrivals.
check_accounts() {
  "$PROGRAM" "$@" > report
  tr -d , < report | awk '
    /^Every method faced/ { arrived = $6 }
    /^Method .* Delivered/ { in_table = 1; next }
    /^$/ { in_table = 0 }
    in_table { rows++; if ($(NF - 2) + $(NF - 1) != arrived) wrong = 1 }
    END { exit wrong || rows != 2 }
  ' || { echo "the accounts are wrong for: $*"; cat report; exit 1; }
}

check_accounts
check_accounts --radios 1 --load 1
check_accounts --radios 1000 --load 1 --rush 100 --rush-every 100
