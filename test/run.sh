#!/bin/sh
# Runs the built program, $PROGRAM, on the example, and checks its tables against awk's powers.
set -eu
here=$(dirname "$0")

for method in direct incremental; do
  "$PROGRAM" compile "$here/../examples/ratings.csv" --method $method -o tables.csv
  awk -f "$here/check_rules.awk" "$here/../examples/ratings.csv" tables.csv
done

# Output that's lost mustn't look like success.
if [ -w /dev/full ] && "$PROGRAM" compile "$here/../examples/ratings.csv" > /dev/full 2> err; then
  echo "writing to a full disk succeeded"
  exit 1
fi
