#!/bin/sh
# Runs README.md's example through the built program, $PROGRAM.
set -eu
example=$(dirname "$0")/../example

"$PROGRAM" "$example/old" "$example/new" --day 2027-01-11:2027-03-08 \
  --transfers "$example/transfers.csv" > out
diff "$example/report.txt" out
