# Notes

## Open questions
- **Can the coordinator crash?** SPEC.md has only the office machines crash, so the coordinator, which
  keeps the saved tallies, stays up.
- **May a stage promote more than its fraction in all?** Here it may. A promotion is judged against those
  finished at that moment, and isn't taken back when fairer variants finish later. Over 200 seeds,
  the default run promoted from 108 to 132 of its 324 variants, where a third is 108.
- **Are "the games spent on each" those counted or those played, and on each leader or each variant?**
  The report gives both numbers, for every variant.
- **Must a very large office on a very bad day be quick to simulate?** SPEC.md gives no sizes, so 1,024
  machines with every fault at 75 percent are allowed, and take minutes. Idle machines ask for work
  every 3 seconds, and each request looks through every variant. Lower limits would rule such runs out.

## Rules that must always hold
1. A variant is promoted only if it ranks in the top fraction of those then finished at its stage.
2. No variant is promoted twice from one stage, and none gets a longer batch without a promotion.
3. Variants are only compared on equal numbers of games.
4. No numbered game is counted twice or skipped, wherever a variant is resumed.
5. A variant that has earned a promotion gets it at once, without waiting for slower trials.
6. A crash or a late report never loses a variant or sets its saved tally back, and the playtest ends.
7. The same options give the same report.

## Other rules
- The top fraction is rounded down, so a stage promotes nobody until `--keep-one-in` variants have
  finished it. A small playtest may never reach its last stages.
- A tie in the gap goes to the lower-numbered variant. The catalog lists milder bonuses first, by
  the squares that both seats get, where a reroll counts as two. A variant has the same number in
  every run.
- A variant that reached a later stage leads one that stopped sooner, whatever their gaps.
- A game's dice depend only on the seed, the variant and the game's number. Faults can change who is
  promoted, by changing who finishes first, but never a game's result.
- A free machine gets the batch that it already held, or else an unheld one of the latest stage. New
  variants start in a shuffled order.
- A machine takes 40 to 100 ms over a game, and every fourth one takes ten times as long.
- A machine reports every 25 games. Its batch may move after 30 seconds of silence, or to a machine that
  is over twice as quick and has nothing else to do. Its late reports still count, if they add games.
- A machine is only stopped if its batch has moved or been finished. It plays on until that order arrives.
- A batch counts as moved once it's offered to another machine, even if that one never hears of it.
- `--late` and `--repeated` apply to the messages that aren't lost. A repeated message's second copy
  always takes 1 to 90 seconds, even with `--late 0`, and isn't counted as late.
- A crashed machine forgets everything, and restarts 10 to 120 seconds later.
- A round counts as played when it ends. One that's stopped partway isn't among the games spent.
- The playtest ends when every variant has finished its batch and no promotion is due.
- A fault's chance is at most 75 percent, since runs near 100 would seem to hang. The other limits in
  `--help` come from the catalog's size, and from keeping game numbers within range.
