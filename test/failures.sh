#!/bin/sh
# Gives everything that prints an output that can't be written. Each has to exit with 2 and say why.
set -eu

failed=0

check() {
  [ "$2" = 2 ] && grep -q '^pinsetter: "standard output": ' complaint && return
  echo "$1: exited with $2: $(cat complaint)"
  failed=1
}

try() {
  status=0
  "$PROGRAM" "$@" > /dev/full 2> complaint || status=$?
  check "$* to a full disk" "$status"

  status=0
  "$PROGRAM" "$@" >&- 2> complaint || status=$?
  check "$* with no output" "$status"
}

try --help
try help
for command in score jams chart watch bowl; do try "$command" --help; done
for games in 1 5000; do try bowl --games "$games"; done

"$PROGRAM" bowl --games 5000 --faults 20 > season
: > empty
for input in season empty; do
  for command in score jams chart watch; do try "$command" "$input"; done
  try score -q "$input"
done

for command in chart watch; do try "$command" season --ball 50000; done

exit "$failed"
