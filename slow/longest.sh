#!/bin/sh
# Runs two playtests that outlast the 320,255,973 hours that a Duration holds: one on the ladder, and
# one that only gets that far in its final. They take about an hour, side by side.
#
#     stet build && PROGRAM=tmp/main slow/longest.sh
set -eu

reports=$(mktemp -d)
trap 'rm -r "$reports"' EXIT

worst_day() {
  "$PROGRAM" --machines 1 --crashes 75 --lost 75 --late 75 --repeated 75 \
    --stages 1 --first-batch 1000000 "$@"
}

expect_report() {
  sed -n '/^TOTALS$/,$p' "$1"
  grep -q "^Games: $2 counted" "$1" || { echo "expected $2 counted games"; exit 1; }
  hours=$(sed -n 's/^Simulated time: \([0-9]*\):.*/\1/p' "$1")
  [ "$hours" -gt 320255973 ] || { echo "it only lasted $hours hours"; exit 1; }
}

worst_day --variants 100 > "$reports/ladder" &
ladder=$!
worst_day --variants 75 --final 10 --final-games 10000000 > "$reports/final"
wait "$ladder"

expect_report "$reports/ladder" 100,000,000
expect_report "$reports/final" 85,000,000
