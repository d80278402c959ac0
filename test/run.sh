#!/bin/sh
# Tests the output and exit codes of the built program, $PROGRAM. It runs in an empty folder.
set -eu

# Runs a command, saves what it prints in the files out and err, and checks its exit code.
expect_exit() {
  expected_code=$1
  shift
  code=0
  "$@" > out 2> err || code=$?
  if [ "$code" != "$expected_code" ]; then
    echo "$*: expected exit code $expected_code, but got $code: $(cat err)"
    exit 1
  fi
}

expect_text() {
  grep -qF -- "$2" "$1" || { echo "expected '$2' in $1, but got: $(cat "$1")"; exit 1; }
}

printf 'speed = n\nflow = q\nefficiency = eta\nuncertainty = 0.1\n' > formulas
printf 'n,q,eta\n1,1,90\n2,1,90\n1,2,90\n' > three.csv
expect_exit 0 "$PROGRAM" formulas three.csv three.csv
expect_text out 'indistinguishable  3'

expect_exit 1 "$PROGRAM" three.csv three.csv three.csv
expect_text err 'three.csv:1: '

expect_exit 2 "$PROGRAM" formulas three.csv missing
expect_text err 'no such file or folder'

# An input isn't overwritten under another name either.
cp three.csv original
ln -s three.csv soft
ln three.csv hard
for name in soft hard "$PWD/three.csv"; do
  expect_exit 2 "$PROGRAM" formulas original three.csv --points "$name"
  expect_text err 'would overwrite an input'
  expect_exit 2 "$PROGRAM" formulas "$name" original --points three.csv
  expect_text err 'would overwrite an input'
  cmp three.csv original
done

printf 'speed,flow,weight\n1,1,1\n' > duty.csv
ln -s duty.csv soft_duty
ln duty.csv hard_duty
for name in soft_duty hard_duty; do
  expect_exit 2 "$PROGRAM" formulas three.csv three.csv --duty duty.csv --points "$name"
  expect_text err 'would overwrite an input'
  expect_text "$name" 'speed,flow,weight'
done

expect_exit 0 "$PROGRAM" --help
expect_text out usage
