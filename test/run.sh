#!/bin/sh
# Tests the output and exit codes of the built program, $PROGRAM. It runs in an empty folder.
set -eu

# Runs a command, saves what it prints in the files out and err, and checks its exit code.
expect_exit() {
  expected_code=$1
  shift
  code=0
  "$@" > out 2> err || code=$?
  if [ "$code" != "$expected_code" ]; then
    echo "$*: expected exit code $expected_code, but got $code: $(cat err)"
    exit 1
  fi
}

expect_text() {
  grep -qF -- "$2" "$1" || { echo "expected '$2' in $1, but got: $(cat "$1")"; exit 1; }
}

example=$(dirname "$0")/../example
plan_example() {
  "$PROGRAM" --villages "$example/villages.csv" --sites "$example/sites.csv" \
    --roads "$example/roads.csv" "$@"
}

expect_exit 0 plan_example --budget 10000 --limit 40
diff "$example/report.txt" out

expect_exit 0 plan_example --budget 10000 --limit 40 --stock
diff "$example/report-with-stock.txt" out

expect_exit 0 plan_example --budget 10000 --limit 40 --stock --pallet 500
diff "$example/report-with-pallets.txt" out

expect_exit 2 plan_example --budget 3999.99 --limit 40
expect_text err 'the committed sites cost 4000.00'

plan_onto_full_disk() { plan_example --budget 10000 --limit 40 > /dev/full; }
expect_exit 3 plan_onto_full_disk
expect_text err 'the output is incomplete'

expect_exit 0 "$PROGRAM" --help
expect_text out usage
expect_text out '--pallet KITS'
