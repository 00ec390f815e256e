#!/bin/sh
# Compiles a national network, of 140 million entries, by both methods. The checksums are of the
# tables that the plain program wrote before it was tuned.
set -eu
direct="1240390283 3644604329"
incremental="883052020 3644604356"

awk -f "$(dirname "$0")/national.awk" > national.csv
[ "$(cksum < national.csv)" = "5933065 3017744" ]
[ "$("$PROGRAM" compile national.csv --method direct | cksum)" = "$direct" ]
[ "$("$PROGRAM" compile national.csv --method incremental | cksum)" = "$incremental" ]
[ "$(STET_CORES=1 "$PROGRAM" compile national.csv | cksum)" = "$direct" ]
[ "$(STET_CORES=7 "$PROGRAM" compile - < national.csv | cksum)" = "$direct" ]
[ "$("$PROGRAM" compile national.csv -o /dev/stdout | cksum)" = "$direct" ]

# A blank line hands the rest of the file to the plain reader, which has to read the same ratings.
awk 'NR == 3 { print "" } { print }' national.csv > plain.csv
[ "$("$PROGRAM" compile plain.csv | cksum)" = "$direct" ]

# Nor do a spreadsheet's blank rows change them, even one before the header and one after each row.
awk 'NR == 1 { print ",,,,," } { print; print ",,,,," }' national.csv > blanks.csv
[ "$("$PROGRAM" compile blanks.csv | cksum)" = "$direct" ]

# When the core that writes fails, the others have to stop too.
if [ -w /dev/full ]; then
  code=0
  "$PROGRAM" compile national.csv > /dev/full 2> err || code=$?
  [ $code -eq 3 ]
fi
