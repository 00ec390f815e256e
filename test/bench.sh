#!/bin/sh
# Runs the bench on its own networks, with a real clock.
set -eu

"$PROGRAM" bench > out
cat out
[ "$(grep -c ': 200 stations, ' out)" = 3 ]
[ "$(grep -Ec '^  tables .* [0-9.]+ ms +[0-9.]+ ms  [0-9.]+x' out)" = 6 ]
