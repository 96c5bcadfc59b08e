#!/bin/sh
# Runs 20,000 frames, a fifth of whose balls have faults, through each command of the built program.
set -eu

check() {
  [ "$2" = "$3" ] || { echo "$1: expected '$3', but got '$2'"; exit 1; }
}

"$PROGRAM" bowl --games 2000 --faults 20 > season
balls=$(grep -vc '^#' season)

start=$(date +%s)
"$PROGRAM" score season > sheets
echo "20,000 frames took $(( $(date +%s) - start )) s"
check "sheets" "$(grep -c '^Game' sheets)" 2000
check "summary" "$(tail -n 1 sheets | cut -d ' ' -f 1-4)" "2,000 games, 20,000 frames,"

# Every call for help that the summary counts is explained.
calls=$(tail -n 1 sheets | sed 's/.* \([0-9,]*\) calls.*/\1/' | tr -d ,)
[ "$calls" -gt 1000 ]
check "explanations" "$("$PROGRAM" jams season | grep -c STOPPED)" "$calls"
check "stops watched" "$("$PROGRAM" watch season | grep -c STOPPED)" "$calls"
check "charts" "$("$PROGRAM" chart season | grep -c '^Ball')" "$balls"

# Without their faults, the same balls get the same scores and need no help.
sed -E 's/ [a-z][^ ]*//g' season | "$PROGRAM" score > clean
check "scores" "$(sed '$d' clean | cksum)" "$(sed '$d' sheets | cksum)"
grep -q ' 0 calls for help' clean

# A foul scores as a miss does, whatever it knocked over, and needs no help.
"$PROGRAM" bowl --games 2000 --faults 0 --fouls 20 > careless
"$PROGRAM" score careless > fouled
sed 's/.*foul/-/' careless | "$PROGRAM" score > missed
check "fouls' scores" "$(sed '$d' fouled | tr F - | cksum)" "$(sed '$d' missed | cksum)"
fouls=$(tail -n 1 fouled | sed 's/.* \([0-9],[0-9]*\) fouls, 0 calls.*/\1/' | tr -d ,)
check "fouls" "$fouls" "$(grep -c foul careless)"
check "fouls charted" "$("$PROGRAM" chart careless | grep -c ', and is a foul$')" "$fouls"
check "fouls watched" "$("$PROGRAM" watch careless | grep -c ', and is a foul$')" "$fouls"
