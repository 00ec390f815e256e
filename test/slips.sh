#!/bin/sh
# Makes each slip all through the national network. Every one has to be reported, and nothing saved.
set -eu
awk -f "$(dirname "$0")/national.awk" > national.csv
rows=$(($(wc -l < national.csv) - 1))

# Takes an awk program that makes the slips, and how many messages there have to be.
expect_stopped() {
  awk -F , -v OFS=, "$1" national.csv > r.csv
  for command in "compile r.csv" "export r.csv -o out" "verify r.csv out"; do
    code=0
    "$PROGRAM" $command > printed 2> err || code=$?
    [ $code -eq 1 ]
    [ "$(wc -l < err)" -eq "$2" ]
    [ ! -s printed ]
    [ ! -e out ]
  done
}

expect_stopped 'NR > 1 { $1 = "\"\"\"\"" } { print }' $rows
expect_stopped '{ print $0, (NR == 1 ? "note" : "\"") }' $(((rows + 1) / 2))
expect_stopped '{ print $0, (NR == 2 || NR == '$rows' ? "\"" : "x") }' 1
expect_stopped 'NR == 1 { header = $0 } { print; print header }' $((rows + 1))
expect_stopped 'NR > 1 { sub(/^[^,]*,/, ""); $0 = $0 "," } { print }' $rows
expect_stopped '{ print $0, (NR % 2 ? " \"riffle\"" : " \"weir") }' $(((rows + 1) / 2))
