#!/bin/sh
# Tests the output and exit codes of the built program, $PROGRAM. It runs in an empty folder.
set -eu

# Runs a command, saves what it prints in the files out and err, and checks its exit code.
expect_exit() {
  expected_code=$1
  shift
  code=0
  "$@" > out 2> err || code=$?
  if [ "$code" != "$expected_code" ]; then
    echo "$*: expected exit code $expected_code, but got $code: $(cat err)"
    exit 1
  fi
}

expect_text() {
  grep -qF -- "$2" "$1" || { echo "expected '$2' in $1, but got: $(cat "$1")"; exit 1; }
}

header=id,address,postcode,status,price
printf '%s\n' "$header" 'A1,12 Oak Street,62704,active,450000' > monday.csv
printf '%s\n' "$header" 'A1,12 Oak Street,62704,withdrawn,' > friday.csv
printf '%s\n' "$header" 'C7,12 OAK ST.,62704,active,425000' > relisted.csv

expect_exit 1 "$PROGRAM" homes
expect_text err 'no such file or folder'

expect_exit 0 "$PROGRAM" import 2027-01-04 monday.csv
expect_exit 0 "$PROGRAM" import 2027-01-08 friday.csv
expect_exit 0 "$PROGRAM" import 2027-01-11 relisted.csv
expect_exit 0 "$PROGRAM" homes
expect_text out '2027-01-04     5  425,000   450,000     1  C7'

mkdir elsewhere
expect_exit 0 "$PROGRAM" import 2027-01-04 monday.csv --data elsewhere/town.data
expect_exit 0 "$PROGRAM" --data "$PWD/elsewhere/town.data" homes
expect_text out '1 home on 2027-01-04'

expect_exit 2 "$PROGRAM" import monday.csv
expect_exit 0 "$PROGRAM" --help
expect_text out usage
