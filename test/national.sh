#!/bin/sh
# Compiles a national network, of 140 million entries, by both methods. The checksums are of the
# tables that the plain program wrote before it was tuned.
set -eu

awk -f "$(dirname "$0")/national.awk" > national.csv
[ "$(cksum < national.csv)" = "5933065 3017744" ]
[ "$("$PROGRAM" compile national.csv --method direct | cksum)" = "1240390283 3644604329" ]
[ "$("$PROGRAM" compile national.csv --method incremental | cksum)" = "883052020 3644604356" ]
