#!/bin/sh
# Gives the built program an output that can't be written.
set -eu

status=0
"$PROGRAM" --help > /dev/full 2> complaint || status=$?
[ "$status" = 2 ] || { echo "--help exited with $status: $(cat complaint)"; exit 1; }
