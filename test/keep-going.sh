#!/bin/sh
# Runs the built program with --keep-going.
set -eu

"$PROGRAM" --help > out
grep -q '^  --keep-going  ' out
