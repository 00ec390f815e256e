#!/bin/sh
# Compiles the widest rated range, up to nearly the largest flow, and a network of many stations.
set -eu
here=$(dirname "$0")
check_rules=$here/check_rules.awk
header=station,from_m,to_m,coefficient,offset_m,exponent

cp "$here/widest.csv" .
"$PROGRAM" compile widest.csv --method incremental | awk -f "$check_rules" widest.csv -
[ "$("$PROGRAM" compile widest.csv --method direct | wc -l)" -eq 20000002 ]

# Each station's second segment starts 0.8% below its first, so the two have to share the drop.
awk -v header=$header 'BEGIN {
  print header
  for (i = 0; i < 1000; i++) {
    c = 0.5 + i / 10; b = 1.2 + i / 600
    print "s" i ",-0.05,1," c ",0," b
    print "s" i ",1,2," c * 0.992 ",0," b * 0.9
  }
}' > many.csv
for method in direct incremental; do
  "$PROGRAM" compile many.csv --method $method | awk -f "$check_rules" many.csv -
done
