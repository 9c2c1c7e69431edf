#!/bin/sh
# Runs the built program, $PROGRAM, on real files. It starts in an empty folder.
set -eu

printf 'collar,animal,fitted,removed\nC1,Luna,2026-03-02,\n' > fittings.csv
"$PROGRAM" fittings.csv
