#!/bin/sh
# Tests the output and exit codes of the built program, $PROGRAM. It runs in an empty folder.
set -eu

# Runs a command, saves what it prints in the files out and err, and checks its exit code.
expect_exit() {
  expected_code=$1
  shift
  code=0
  "$@" > out 2> err || code=$?
  if [ "$code" != "$expected_code" ]; then
    echo "$*: expected exit code $expected_code, but got $code: $(cat err)"
    exit 1
  fi
}

expect_text() {
  grep -qF -- "$2" "$1" || { echo "expected '$2' in $1, but got: $(cat "$1")"; exit 1; }
}

examples=$(dirname "$0")/../examples
cp "$examples/catalogue.csv" "$examples/order.csv" .

expect_exit 0 "$PROGRAM" catalogue.csv order.csv --padding 10 --lift 30
expect_text out '2 x CONCA-60[VASO-40[CIOTOLA-35[VASO-20]]] 470mm 29700g'
expect_text out 'TOTAL 8 nests 30 pots'

expect_exit 1 "$PROGRAM" catalogue.csv order.csv --padding 10 --lift 15
expect_text err 'one CONCA-60 weighs 19000 g'
test ! -s out

expect_exit 2 "$PROGRAM" catalogue.csv missing --padding 10 --lift 30
expect_text err 'no such file or folder'

plan='catalogue.csv order.csv --padding 10 --lift 30 --pallet 1200x800x1800 --load 600'
expect_exit 0 "$PROGRAM" $plan
expect_text out 'SHIPMENT 1 pallets 8 nests 30 pots'

printf 'model,quantity\nVASO-20,1' > unended.csv
unended='catalogue.csv unended.csv --padding 10 --lift 30'
expect_exit 0 "$PROGRAM" $unended
expect_text err 'unended.csv: the last line has no line ending, so the file may be cut short'
mv out warned

# A warning that can't be written changes nothing either: standard error is closed, or is a pipe
# that nobody reads.
expect_exit 0 sh -c "\"\$PROGRAM\" $unended 2>&-"
cmp out warned
expect_exit 0 python3 -c '
import os, subprocess, sys
reader, writer = os.pipe()
os.close(reader)
sys.exit(subprocess.call(sys.argv[1:], stderr=writer))' "$PROGRAM" $unended
cmp out warned

if [ -w /dev/full ]; then
  expect_exit 0 sh -c "\"\$PROGRAM\" $unended 2> /dev/full"
  cmp out warned
  expect_exit 3 sh -c '"$PROGRAM" catalogue.csv order.csv --padding 10 --lift 30 > /dev/full'
  expect_text err 'the list is incomplete'
  expect_exit 3 sh -c "\"\$PROGRAM\" $plan > /dev/full"
  expect_text err 'the plan is incomplete'
fi

expect_exit 0 "$PROGRAM" --help
expect_text out usage
