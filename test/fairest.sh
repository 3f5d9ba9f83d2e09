#!/bin/sh
# Checks that the ladder is worth having: for under a fiftieth of the games, its leader is one of the
# five that do best when every variant gets 50,000 games on other dice. A final with the best of
# those in it has that one as its winner.
set -eu

# Prints the numbers of the leading variants in a report.
leaders() { sed -n '/^LEADERS/,/^$/p' "$1" | grep -oE '^#[0-9]+'; }

"$PROGRAM" --stages 1 --first-batch 50000 --leaders 5 --seed 1000 > exhaustive
leaders exhaustive > fairest

for seed in 1 2 3 4 5 6 7 8 9 10; do
  "$PROGRAM" --seed "$seed" --leaders 1 > report
  leader=$(leaders report)
  grep -qxF "$leader" fairest || { echo "seed $seed chose $leader, not one of" $(cat fairest); exit 1; }

  played=$(sed -n 's/^Games: .* counted, \(.*\) played$/\1/p' report | tr -d ,)
  [ "$played" -lt $((324 * 50000 / 50)) ] || { echo "seed $seed played $played games"; exit 1; }

  best=$(head -n 1 fairest)
  verdict=$("$PROGRAM" --seed "$seed" --final 10 --invite "${best#?}" --verdict | tail -n 1)
  [ "$verdict" = "Winner: $best" ] || { echo "seed $seed's final ended with: $verdict"; exit 1; }
done
