#!/bin/sh
# Rounds the widest rated range, up to nearly the largest flow, and the national network.
set -eu
here=$(dirname "$0")

cp "$here/widest.csv" .
options="--three-figures --method incremental"
"$PROGRAM" compile widest.csv $options | awk -v three=1 -f "$here/check_rules.awk" widest.csv -
"$PROGRAM" export widest.csv -o widest $options > saved
[ "$("$PROGRAM" show widest/w.dtb | cksum)" = "$("$PROGRAM" compile widest.csv $options | cksum)" ]
"$PROGRAM" verify widest.csv widest > statuses
printf '%s\n' station,status w,ok | cmp - statuses

# The checksum is from a plain version, which raised every power in full before it rounded it.
awk -f "$here/national.awk" > national.csv
[ "$("$PROGRAM" compile national.csv --three-figures | cksum)" = "3735823256 3644632801" ]
