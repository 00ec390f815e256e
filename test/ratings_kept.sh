#!/bin/sh
# The tables must never be written over the ratings that they're compiled from.
set -eu
example=$(dirname "$0")/../examples/ratings.csv

cat "$example" > in
code=0
"$PROGRAM" compile - -o in < in || code=$?
cmp "$example" in
[ $code -eq 2 ]
