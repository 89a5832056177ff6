#!/bin/sh
# Plays the built program, $PROGRAM, in an empty folder.
set -eu

yes wait | head -n 10 | "$PROGRAM" > out
grep -q 'turn 10 of 10' out
grep -q 'The clock moves on to 12:00' out
grep -q '^Final score: You 0, ' out
