#!/bin/sh
# Tests the output and exit codes of the built program, $PROGRAM. It runs in an empty folder.
set -eu

# Usage: check CODE TEXT ARGUMENTS...
check() {
  expected_code=$1
  text=$2
  shift 2
  code=0
  "$PROGRAM" "$@" > out 2>&1 || code=$?
  if [ "$code" != "$expected_code" ] || ! grep -qF -- "$text" out; then
    echo "$*: expected exit code $expected_code and '$text', but got $code:"
    head -n 20 out
    exit 1
  fi
}

check 0 usage --help
check 0 'Exact, in 3 folds: 3/8' 3/8
check 0 'Exact, in 5 folds: 1/7' 1/7
check 0 'Error: -1/56 of the height, which is 2.5 below' 1/7 --sheet 100x140 --along height
check 1 'no room to mark 1/2' 1/2 --keep-clean 0,0,1,1
check 2 'between 0 and 1' 8/7
