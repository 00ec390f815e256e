#!/bin/sh
# Runs the example in README.md, whose commands start with "$ ". Each has to print what's shown.
set -eu
top=$(dirname "$0")/..
mkdir tmp examples
ln -s "$PROGRAM" tmp/discharge
cp "$top/examples/ratings.csv" examples

sed -n '/^    \$ /,/^$/s/^    //p' "$top/README.md" > shown
grep -q '^\$ tmp/discharge verify' shown
sed -n 's/^\$ //p' shown | while read -r command; do
  printf '$ %s\n' "$command"
  sh -c "$command"
done > printed
diff shown printed
