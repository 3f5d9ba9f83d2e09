#!/bin/sh
# Runs the built program, $PROGRAM, at its real size.
set -eu

expect_line() {
  grep -qE -- "$2" "$1" || { echo "expected '$2' in $1, but got: $(cat "$1")"; exit 1; }
}

# Checks that GAMES SPENT names each of this many variants exactly once.
expect_variants() {
  sed -n '/^GAMES SPENT/,/^TOTALS/p' "$1" | grep '^  ' | grep -oE '#[0-9]+' | tr -d '#' | sort -n > listed
  seq 0 $(($2 - 1)) | diff - listed
}

"$PROGRAM" > default
expect_variants default 324
expect_line default '^ +5 +8,100 +12,100 +[1-9][0-9]* +0$'
"$PROGRAM" | diff default -

# #10 leads it.
expect_line default '^#10 +1 ahead +2 ahead +5 +35\.1 +33\.0 +31\.9 +3\.2 +12,100 +12,200$'

# The baseline that README.md shows adds its section and nothing else.
"$PROGRAM" --baseline 0 > baseline
expect_line baseline '^Gain: 18\.25 points, give or take 15\.00$'
sed '/^BASELINE$/,/^$/d' baseline | diff default -

# The most variants, stages and machines, and then the worst faults.
"$PROGRAM" --variants 1024 --stages 11 --keep-one-in 2 --machines 1024 --first-batch 10 > largest
expect_variants largest 1024
"$PROGRAM" --variants 100 --stages 3 --crashes 75 --lost 75 --late 75 --repeated 75 > worst
expect_variants worst 100

# The final that README.md shows, and then the most finalists and machines, on the largest budget.
"$PROGRAM" --final 3 --verdict > verdict
expect_line verdict '^#10 +1 ahead +2 ahead +5 +35\.0 +32\.9 +32\.0 +2\.99 +387,200$'
expect_line verdict '^Winner: #10$'
"$PROGRAM" --variants 1024 --machines 1024 --final 1024 --final-games 100000000 --baseline 1023 > final
expect_line final '^ +1 +24,200 +1,024 +1\.93 +[0-9,]+$'
expect_line final '^Winner: #10$'
sed -n '/^Final:/,/^$/p' final | grep -oE '#[0-9]+' | tr -d '#' | sort -n > listed
seq 0 1023 | diff - listed

# #1023 is out after heat 1, so the winner is compared with it on that heat's games.
sed -n '/^BASELINE$/,/^$/p' final > baseline
expect_line baseline '^#10 .* 2\.88 +24,200$'
expect_line baseline '^#1023 .* 24,200$'
expect_line baseline '^Gain: [0-9.]+ points, give or take 1\.93$'

# The margin at 16,000,000 games is exactly 0.075.
"$PROGRAM" --variants 5 --stages 1 --first-batch 1000000 --final 2 --final-games 30000000 > half
expect_line half '^ +4 +16,000,000 +2 +0\.08 +0$'

"$PROGRAM" --help > help
expect_line help usage

# A report that can't be written isn't a success.
if [ -w /dev/full ]; then
  status=0
  "$PROGRAM" > /dev/full 2> lost || status=$?
  [ "$status" -eq 3 ] || { echo "lost output exited with $status"; exit 1; }
  expect_line lost 'the output is incomplete'
fi

# Nor is a trace whose reader has gone, but that ends quietly, as other commands do.
{ "$PROGRAM" --trace 2> closed || echo $? > status; } | head -n 1 > /dev/null
expect_line status '^141$'
[ ! -s closed ] || { echo "a closed pipe printed: $(cat closed)"; exit 1; }
