#!/bin/sh
# Exports the widest rated range and a network of 2,000 stations, and reads the files back.
set -eu
here=$(dirname "$0")

cp "$here/widest.csv" .
"$PROGRAM" export widest.csv -o widest --method incremental > saved
[ "$(wc -c < widest/w.dtb)" -eq $((20 + 4 * 20000001 + 4 * 2 + 1 + 4)) ]
[ "$("$PROGRAM" show widest/w.dtb | cksum)" = \
  "$("$PROGRAM" compile widest.csv --method incremental | cksum)" ]
"$PROGRAM" verify widest.csv widest > statuses
printf '%s\n' station,status w,ok | cmp - statuses

awk -f "$here/national.awk" | awk '/-002000,/ { done = 1 } !done' > many.csv
"$PROGRAM" export many.csv -o many > saved
[ "$(ls -A many | wc -l)" -eq 2000 ]
"$PROGRAM" verify many.csv many > statuses
[ "$(grep -c ',ok$' statuses)" -eq 2000 ]
for station in $(awk -F , 'NR % 100 == 2 { print $1 }' saved); do
  grep -e ^station, -e "^$station," many.csv | "$PROGRAM" compile - > alone
  "$PROGRAM" show "many/$station.dtb" | cmp - alone
done

if [ -w /dev/full ]; then
  for command in "export many.csv -o many" "show widest/w.dtb" "verify many.csv many"; do
    code=0
    "$PROGRAM" $command > /dev/full 2> err || code=$?
    [ $code -eq 3 ]
  done
fi
