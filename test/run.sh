#!/bin/sh
# Runs the built program, $PROGRAM, at its real size.
set -eu

expect_line() {
  grep -qE -- "$2" "$1" || { echo "expected '$2' in $1, but got: $(cat "$1")"; exit 1; }
}

# Checks that GAMES SPENT names each of this many variants exactly once.
expect_variants() {
  sed -n '/^GAMES SPENT/,/^TOTALS/p' "$1" | grep '^  ' | grep -oE '#[0-9]+' | tr -d '#' | sort -n > listed
  seq 0 $(($2 - 1)) | diff - listed
}

"$PROGRAM" > default
expect_variants default 324
expect_line default '^ +5 +8,100 +12,100 +[1-9][0-9]* +0$'
"$PROGRAM" | diff default -

# The most variants, stages and machines, and then the worst faults.
"$PROGRAM" --variants 1024 --stages 11 --keep-one-in 2 --machines 1024 --first-batch 10 > largest
expect_variants largest 1024
"$PROGRAM" --variants 100 --stages 3 --crashes 75 --lost 75 --late 75 --repeated 75 > worst
expect_variants worst 100

"$PROGRAM" --help > help
expect_line help usage
