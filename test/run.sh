#!/bin/sh
# Tests the output and exit codes of the built program, $PROGRAM. It runs in an empty folder.
set -eu

# Usage: check CODE TEXT ARGUMENTS...
check() {
  expected_code=$1
  text=$2
  shift 2
  code=0
  "$PROGRAM" "$@" > out 2>&1 || code=$?
  if [ "$code" != "$expected_code" ] || ! grep -qF -- "$text" out; then
    echo "$*: expected exit code $expected_code and '$text', but got $code:"
    head -n 20 out
    exit 1
  fi
}

check 0 usage --help
check 0 'Exact, in 3 folds: 3/8' 3/8
check 0 'Exact, in 5 folds: 1/7' 1/7
check 0 'Error: -1/56 of the height, which is 2.5 below' 1/7 --sheet 100x140 --along height
check 1 'no room to mark 1/2' 1/2 --keep-clean 0,0,1,1
check 2 'between 0 and 1' 8/7

# Whatever it has to print, and however that's lost, it says so and exits with 3.
for job in --help -h '1/3 --help' '--divide 7 -h' 1/3 '1/2 -k 0,0,1,1' '-d 7' '-d 2 -k 0,0,1,1'; do
  for loss in '> /dev/full' '>&-'; do
    code=0
    eval "\"\$PROGRAM\" $job $loss" 2> out || code=$?
    if [ "$code" != 3 ] || ! grep -qF 'the output is incomplete' out; then
      echo "$job $loss: expected exit code 3, but got $code:"
      cat out
      exit 1
    fi
  done
done

# Nothing limits the size of a job, so these are far beyond any real one.
zeros=$(printf '%0300d' 0)
check 0 'Exact, in' "1/1${zeros}1"
check 0 'Exact, in' "0.3${zeros}7"
check 0 'Exact, in' 1/7 --sheet 100000000000000000000x1

tiles=$(for x in $(seq 10 4 86); do for y in $(seq 10 4 86); do
  echo "--keep-clean $x,$y,$((x + 4)),$((y + 4))"
done; done)
check 0 'Exact, in' 3/7 --sheet 100x100 $tiles

# A search that finds nothing has to try everything first.
check 1 'No exact sequence was found' 1/3 --min-angle 90

# Dividing has 10 seconds, even if all 60 searches find nothing, or have many areas to avoid.
check_in_time() {
  start=$(date +%s)
  check "$@"
  if [ $(($(date +%s) - start)) -gt 10 ]; then
    echo "$3 $4: took over 10 seconds"
    exit 1
  fi
}

check_in_time 0 'Exact, in 63 folds: 63 of 63 marked' --divide 64
check_in_time 1 '60/61: No exact sequence was found' --divide 61 --sheet 210x297 --min-angle 90
check_in_time 0 '60 of 60 marked' --divide 61 --sheet 100x100 --min-angle 90 $tiles

stack=$(for y in $(seq 0 999); do echo "--keep-clean 100,$y,900,$((y + 1))"; done)
check_in_time 1 'no room to mark 1/2' --divide 64 --sheet 1000x1000 $stack
check_in_time 0 '60 of 60 marked' --divide 61 --sheet 100x100 --min-angle 90 $tiles --both-ends
check_in_time 1 'and at the top edge' --divide 64 --sheet 1000x1000 $stack --both-ends

# A spreadsheet's 210 * 11 / 13 is a hair short, so this area just covers that division.
panel='--sheet 210x297 --keep-clean 177.69230769230768,0,193.84615384615384,297'
check_in_time 1 'Exact, in 15 folds: 10 of 12 marked' --divide 13 $panel
check_in_time 1 'no room to mark 11/13' 11/13 $panel

# This height is 1000 times the root of 2, so many crossings miss a right angle by a hair.
check_in_time 1 '15 of 47 marked' --divide 48 --sheet 1000x1414.2135623730951 --pinch 300 -a 90

# Each area on the left shares some of a border with each on the right.
panels() { for y in $(seq "$1" "$2"); do echo "-k 100,100,500,$y -k 500,100,900,$y"; done; }
check_in_time 0 'Exact, in 67 folds: 60 of 60 marked' --divide 61 --sheet 1000x1000 $(panels 400 599)
check_in_time 0 'Exact, in' 1/61 --sheet 1000x1000 $(panels 101 600)
