#!/bin/sh
# Runs the built game, $PROGRAM, in an empty folder.
set -e

echo quit | "$PROGRAM" > out
grep -q tower out
