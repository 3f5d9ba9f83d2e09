# Notes

## Open questions
None.

## Rules that must always hold
1. A variant is promoted only if it ranks in the top fraction of those then finished at its stage.
2. No variant is promoted twice from one stage, and none gets a longer batch on the ladder without a
   promotion. Entering the final isn't a promotion, and changes nothing that the ladder counted.
3. Variants are only compared on equal numbers of games.
4. No numbered game is counted twice or skipped, wherever a variant is resumed.
5. A variant that has earned a promotion gets it at once, without waiting for slower trials.
6. A crash or a late report never loses a variant or sets its saved tally back, and the playtest ends.
7. The same options give the same report.
8. A finalist is out only when beaten by more than the margin, on equal numbers of games.
9. The final ends, and never counts more games than its budget.
10. Given the seed, the budget and the finalists' ladder tallies, no crash, message or number of
    machines changes the FINAL section.
11. The gain over a baseline is the difference between the two gaps above it, apart from rounding.
12. Apart from its own section, `--baseline` changes nothing in the report or the trace.
13. A gain between two different variants never appears without its margin, nor without the warning if
    it's no larger than that margin.
14. However long a playtest lasts in simulated time, it ends with its report, and with its true time.

## Other rules
- The coordinator, which keeps the saved tallies, stays up. Only the machines crash.
- A stage may promote more than its fraction in all. A promotion is judged against those finished at
  that moment, and isn't taken back when fairer variants finish later.
- The top fraction is rounded down, so a stage promotes nobody until `--keep-one-in` variants have
  finished it. A small playtest may never reach its last stages.
- A tie in the gap goes to the lower-numbered variant. The catalog lists milder bonuses first, by
  the squares that both seats get, where a reroll counts as two. A variant has the same number in
  every run.
- A variant that reached a later stage leads one that stopped sooner, whatever their gaps.
- A game's dice depend only on the seed, the variant and the game's number. Faults can change who is
  promoted, by changing who finishes first, but never a game's result.
- A free machine gets the batch that it already held, or else an unheld one of the latest stage. New
  variants start in a shuffled order.
- A machine takes 40 to 100 ms over a game, and every fourth one takes ten times as long.
- A machine reports every 25 games. Its batch may move after 30 seconds of silence, or to a machine that
  is over twice as quick and has nothing else to do. Its late reports still count, if they add games.
- A machine is only stopped if its batch has moved or been finished. It plays on until that order arrives.
- A batch counts as moved once it's offered to another machine, even if that one never hears of it.
- `--late` and `--repeated` apply to the messages that aren't lost. A repeated message's second copy
  always takes 1 to 90 seconds, even with `--late 0`, and isn't counted as late.
- A crashed machine forgets everything, and restarts 10 to 120 seconds later.
- A round counts as played when it ends. One that's stopped partway isn't among the games spent.
- The ladder ends when every variant has finished its batch and no promotion is due.
- A fault's chance is at most 75 percent, since runs near 100 would seem to hang. The other limits in
  `--help` come from the catalog's size, and from keeping game numbers within range.
- Every share, gap, gain and margin, in the report and the trace, is its exact value rounded, with an
  exact half going away from zero. So 17.45 is 17.5, and -0.575 is -0.58.
- An office with many idle machines may be slow to simulate, on any day.

### The final
- It starts when the ladder ends. A variant enters once, however often it's invited, and even if it's
  also a leader. It judges only its finalists, even if the ladder dropped a fairer variant.
- A heat is judged only when everyone still in has finished it. At n games, a finalist is out if its
  gap, in games, exceeds the smallest by more than 3√n, with no rounding. It gets no more batches.
- The last one in wins, so a lone finalist wins without playing, whatever the budget.
- The budget is for games counted beyond the ladder's, so wasted games don't use it. A heat starts
  only if all of it fits.
- A finalist's heat is one batch, which is leased, moved and stopped as the ladder's are. Of the
  unheld ones, that with the most games goes out first, and then the higher in the ladder's standings.
- A round of a ladder batch is the ladder's waste, even if it ends during the final. So the ladder's
  games played can be more with `--final` than without.
- Finalists are listed by more games, then smaller gap, then lower number. `Undecided:` is one line,
  however many it names.
- `Final:` lists every finalist, as `#7:0` if it played no heat. Both of its numbers have commas.
- `--verdict` replaces only the report, so `--trace` still prints before it.
- Inviting a variant that the playtest doesn't have, or giving `--invite`, `--final-games` or
  `--verdict` without `--final`, exits with 2 before any output, and names that option.

### The baseline
- The best variant is the first in the final's table, decided or not, or with no final the first of
  the leaders. A baseline that's also the best fills both rows.
- Both rows are from the last stage or heat that both variants finished, even if it was the best
  variant that stopped sooner on the ladder. No games are played for them.
- The gain is worked out before the gaps are rounded. One that's only just below zero is `-0.00`.
- The warning goes by the gain and the margin before either is rounded. So two that print the same may
  have no warning.
- The section comes just before TOTALS, or with `--verdict` after FINAL and a blank line.
- A repeated `--baseline` takes its last value, as `--seed` does.
- A baseline that the playtest doesn't have exits with 2 before any output, and names `--baseline`.
