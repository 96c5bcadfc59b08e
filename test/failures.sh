#!/bin/sh
# Makes the built program's writes and reads fail. It has to exit with 2, and say which file it was.
set -eu

failed=0

check() {
  [ "$2" = 2 ] && grep -q "^pinsetter: \"$3\": " complaint && return
  echo "$1: exited with $2: $(cat complaint)"
  failed=1
}

try() {
  status=0
  "$PROGRAM" "$@" > /dev/full 2> complaint || status=$?
  check "$* to a full disk" "$status" "standard output"

  status=0
  "$PROGRAM" "$@" >&- 2> complaint || status=$?
  check "$* with no output" "$status" "standard output"
}

try --help
try help
for command in score jams chart watch bowl; do try "$command" --help; done
for games in 1 5000; do try bowl --games "$games"; done

"$PROGRAM" bowl --games 5000 --faults 20 > season
: > empty
for input in season empty; do
  for command in score jams chart watch; do try "$command" "$input"; done
  try score -q "$input"
done

for command in chart watch; do try "$command" season --ball 50000; done

# The input is cut short while the output waits for its reader. That mustn't pass for its end.
# Each core reads a little ahead.
export STET_CORES=4
"$PROGRAM" bowl --games 100000 --faults 20 > year
for command in score jams chart watch; do
  cp year shrinking
  { "$PROGRAM" "$command" shrinking 2> complaint && echo 0 > status || echo $? > status; } |
    { read -r _; : > shrinking; cat > /dev/null; }
  check "$command of a file that shrinks" "$(cat status)" shrinking
done

exit "$failed"
