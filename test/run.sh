#!/bin/sh
# Runs the built program, $PROGRAM, on the example, and checks its tables against awk's powers.
set -eu
here=$(dirname "$0")

"$PROGRAM" compile "$here/../examples/ratings.csv" -o tables.csv
awk -f "$here/check_rules.awk" "$here/../examples/ratings.csv" tables.csv

# Output that's lost mustn't look like success.
if [ -w /dev/full ] && "$PROGRAM" compile "$here/../examples/ratings.csv" > /dev/full 2> err; then
  echo "writing to a full disk succeeded"
  exit 1
fi
