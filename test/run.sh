#!/bin/sh
# Runs the built program, $PROGRAM, at its usual size and at its largest.
set -e

for dives in 3 5; do
  "$PROGRAM" watch --dives $dives --seed 1 > out
  grep -q "^Dive 1 of $dives " out
  grep -Eq '^The (seal|shark) wins' out
done
