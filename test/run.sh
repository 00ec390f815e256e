#!/bin/sh
# Runs the built program, $PROGRAM, on the example, and checks its tables against awk's powers.
set -eu
here=$(dirname "$0")

for method in direct incremental; do
  "$PROGRAM" compile "$here/../examples/ratings.csv" --method $method -o tables.csv
  awk -f "$here/check_rules.awk" "$here/../examples/ratings.csv" tables.csv
done

# Output that can't be written exits with 3, which tells it from a fault in the input.
expect_3() {
  code=0
  "$PROGRAM" "$@" 2> err || code=$?
  [ $code -eq 3 ] || { echo "$* exited with $code" >&2; failed=1; }
}

failed=0
ln -s loop loop
for out in loop "$(printf %0300d 1)" missing/out tables.csv/out .; do
  expect_3 compile "$here/../examples/ratings.csv" -o "$out"
done

if [ -w /dev/full ]; then
  expect_3 compile "$here/../examples/ratings.csv" > /dev/full
  expect_3 bench "$here/../examples/ratings.csv" > /dev/full
fi

exit $failed
