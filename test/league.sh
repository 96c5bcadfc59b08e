#!/bin/sh
# Runs a million frames through the built program, on one core and on all of them. Change a checksum
# only when the output is meant to change, and after comparing the old output with the new.
set -eu

check() {
  expected=$1
  shift
  for cores in 1 4; do
    got=$(STET_CORES=$cores "$PROGRAM" "$@" | cksum)
    [ "$got" = "$expected" ] || { echo "$* on $cores cores: got '$got'"; exit 1; }
  done
}

"$PROGRAM" bowl --games 100000 > year
"$PROGRAM" bowl --games 10000 > month

check "665881682 20888989" score year
check "1138361388 105" score -q year
check "3602910609 24248898" jams year
check "4157629000 307339307" chart month
check "1031112229 1097630618" watch month

# These checksums are of what src/plain prints.
"$PROGRAM" bowl --games 100000 --faults 20 --fouls 20 > foul_year
"$PROGRAM" bowl --games 2000 --faults 20 --fouls 20 > foul_week

check "3465105790 20882024" score foul_year
check "3319910228 241615359" jams foul_year
check "443246714 64009070" chart foul_week
check "2214666402 230631632" watch foul_week

# Misses and some of the fouls go in the gutter. These checksums are src/plain's too.
for season in year week; do
  sed 's/^-$/gutter/; s/^1 2 .*foul/gutter/; s/^X.*foul/gutter foul/' "foul_$season" \
    > "gutter_$season"
done

check "3061671854 20882024" score gutter_year
check "3315475702 210862949" jams gutter_year
check "3857621016 58412546" chart gutter_week
check "1485436159 208406204" watch gutter_week

# A pipe cuts the input in other places. A bad line comes after all that's before it.
status=0
(cat year; echo "1 1") | "$PROGRAM" score > sheets 2> complaint || status=$?
[ "$status" = 1 ]
[ "$(cat complaint)" = "pinsetter: line 1881637: pin 1 is named twice" ]
"$PROGRAM" score year | sed '$d' | cmp - sheets
