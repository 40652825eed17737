#!/bin/sh
# Runs the built program, $PROGRAM, with its output in a file.
set -e

for seed in 0 1 2 3 4 5 6 7 18446744073709551615; do
  "$PROGRAM" "$seed" < /dev/null > first
  "$PROGRAM" "$seed" < /dev/null > second
  cmp first second
  grep -q "an invented history, seed $seed\$" first
  grep -q ' wavers into ' first
  grep -q '^Solemnly, she ' first
done

"$PROGRAM" --help | grep -q usage

# Each empty line asks for the next seed's history.
yes '' | head -n 999 | "$PROGRAM" 0 > many
test "$(grep -c '^Solemnly, she ' many)" = 1000

# Each w asks for the next warning, and seed 4 would leave BAIT THE LINE unchanged.
yes w | head -n 699 | "$PROGRAM" 4 --warning BOAT > many
test "$(grep -c 'had said MIND THE BOAT' many)" = 100
test "$(grep -c 'BAIT THE LINE' many)" = 100
test "$(grep -c '^Passed over for arriving unchanged: BAIT THE LINE\.$' many)" = 100

# Linux has a file that is always full.
if [ -w /dev/full ]; then
  status=0
  "$PROGRAM" 0 < /dev/null > /dev/full 2> complaint || status=$?
  test "$status" = 1
  echo 'warning: "standard output": the disk is full' | cmp - complaint
fi
