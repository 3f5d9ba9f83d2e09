# Notes

## Open questions
None.

## Rules that must always hold
1. A variant is promoted only if it ranks in the top fraction of those then finished at its stage. One
   that has earned a promotion gets it at once, without waiting for slower trials.
2. No variant is promoted twice from one stage, and none gets a longer batch on the ladder without a
   promotion. Entering the final isn't a promotion, and changes nothing that the ladder counted.
3. Variants are only compared on equal numbers of games, on the ladder, in the final and with a baseline.
4. No numbered game is counted twice or skipped, wherever a variant is resumed. A crash or a late report
   never loses a variant or sets its saved tally back.
5. A playtest ends, and so does its final, with its report and its true simulated time. That holds
   whatever the faults, and however long it lasts.
6. The same options give the same report. Given the seed, the budget and the finalists' ladder tallies,
   no crash, message or number of machines changes the FINAL section.
7. A finalist is out only when beaten by more than the margin.
8. The final never counts more games than its budget.
9. The gain over a baseline is the difference between the two gaps above it, apart from rounding. Between
   two different variants, it never appears without its margin, nor without the warning if it's no
   larger than that margin.
10. Apart from its own section, `--baseline` changes nothing in the report or the trace.

## Other rules

### Who goes on
- A stage may promote more than its fraction in all. A promotion is judged against those finished at
  that moment, and isn't taken back when fairer variants finish later.
- The top fraction is rounded down, so a stage promotes nobody until `--keep-one-in` variants have
  finished it. A small playtest may never reach its last stages.
- A tie in the gap goes to the lower-numbered variant. The catalog lists milder bonuses first, by
  the squares that both seats get, where a reroll counts as two. A variant has the same number in
  every run.
- A game's dice depend only on the seed, the variant and the game's number. Faults can change who is
  promoted, by changing who finishes first, but never a game's result.
- The ladder ends when every variant has finished its batch and no promotion is due.
- A lone finalist wins without playing, whatever the budget.

### The office
- A finalist's heat is one batch, which is leased, moved and stopped as the ladder's are.
- A free machine gets the batch that it already held, or else the unheld one with the most games, which
  on the ladder is one of the latest stage. Among equals, the ladder goes by an order that's shuffled at
  the start, and the final by the ladder's standings.
- A machine takes 40 to 100 ms over a game, and every fourth one takes ten times as long.
- A machine reports after each round of 25 games. Its batch may move after 30 seconds of silence, or to
  a machine that is over twice as quick and has nothing else to do.
- A machine is only stopped if its batch has moved or been finished. It plays on until that order arrives.
- A crashed machine forgets everything, and restarts 10 to 120 seconds later.
- `--late` and `--repeated` apply to the messages that aren't lost. A repeated message's second copy
  always takes 1 to 90 seconds, even with `--late 0`, and isn't counted as late.

### The report
- A batch counts as moved once it's offered to another machine, even if that one never hears of it.
- A round counts as played when it ends. One that's stopped partway isn't among the games spent.
- A round of a ladder batch is the ladder's waste, even if it ends during the final. So the ladder's
  games played can be more with `--final` than without.
- Under GAMES SPENT, `Final:` lists every finalist, as `#7:0` if it played no heat. Both of its numbers
  have commas, and the ladder's waste has none.
- `Undecided:` is one line, however many it names.
- A baseline that's also the best variant fills both rows.
- A gain that's only just below zero is `-0.00`.
- Gaps and gains are compared with the margin before anything is rounded. So a gain that prints the same
  as its margin may have no warning.

### The options
- A fault's chance is at most 75 percent, since runs near 100 would seem to hang. The other limits in
  `--help` come from the catalog's size, and from keeping game numbers within range.
- `--invite`, `--final-games` and `--verdict` need `--final`, and `--invite` and `--baseline` need a
  variant that the playtest has. A refusal comes before any output, and names the option at fault.
- `--verdict` replaces only the report, so `--trace` still prints before it.
- A repeated `--baseline` takes its last value, as `--seed` does.
