#!/bin/sh
# Tests the output and exit codes of the built program, $PROGRAM. It runs in an empty folder.
# Jobs that have a time limit go in in_time.py.
set -eu

# Usage: check CODE TEXT ARGUMENTS...
check() {
  expected_code=$1
  text=$2
  shift 2
  code=0
  "$PROGRAM" "$@" > out 2>&1 || code=$?
  if [ "$code" != "$expected_code" ] || ! grep -qF -- "$text" out; then
    echo "$*: expected exit code $expected_code and '$text', but got $code:"
    head -n 20 out
    exit 1
  fi
}

check 0 usage --help
check 0 'Exact, in 3 folds: 3/8' 3/8
check 0 'Exact, in 5 folds: 1/7' 1/7
check 0 'Error: -1/56 of the height, which is 2.5 below' 1/7 --sheet 100x140 --along height
check 1 'no room to mark 1/2' 1/2 --keep-clean 0,0,1,1
check 2 'between 0 and 1' 8/7

# Whatever it has to print, and however that's lost, it says so and exits with 3.
for job in --help -h '1/3 --help' '--divide 7 -h' 1/3 '1/2 -k 0,0,1,1' '-d 7' '-d 2 -k 0,0,1,1'; do
  for loss in '> /dev/full' '>&-'; do
    code=0
    eval "\"\$PROGRAM\" $job $loss" 2> out || code=$?
    if [ "$code" != 3 ] || ! grep -qF 'the output is incomplete' out; then
      echo "$job $loss: expected exit code 3, but got $code:"
      cat out
      exit 1
    fi
  done
done

# Nothing limits the size of a job, so these are far beyond any real one.
zeros=$(printf '%0300d' 0)
check 0 'Exact, in' "1/1${zeros}1"
check 0 'Exact, in' "0.3${zeros}7"
check 0 'Exact, in' 1/7 --sheet 100000000000000000000x1

# A search that finds nothing has to try everything first.
check 1 'No exact sequence was found' 1/3 --min-angle 90
