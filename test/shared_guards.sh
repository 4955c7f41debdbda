#!/bin/sh
# The page may run any code in share/, and a release only builds it if its guards are proved without
# the help of claims. `stet prove` lets claims help, so it can pass where a release fails.
# This fails if share/ has any guard left.
cd "$(dirname "$0")/.." || exit
report=$(stet check -v 2>&1) || { echo "$report"; exit 1; }
echo "$report" | grep -q '^Guards ' || { echo "stet check -v didn't count the guards."; exit 1; }
! echo "$report" | grep -E '^share/[^ ]+ (counted|warning: unproved):'
