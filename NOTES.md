# Notes

## Open questions
- **Can the coordinator crash?** SPEC.md has only the office machines crash, so the coordinator, which
  keeps the saved tallies, stays up.
- **May a stage promote more than its fraction in all?** Here it may. A promotion is judged against those
  finished at that moment, and isn't taken back when fairer variants finish later.
- **Are "the games spent on each" those counted or those played, and on each leader or each variant?**
  The report gives both numbers, for every variant.

## Rules that must always hold
1. A variant is promoted only if it ranks in the top fraction of those then finished at its stage.
2. No variant is promoted twice from one stage, and none gets a longer batch without a promotion.
3. Variants are only compared on equal numbers of games.
4. No numbered game is counted twice or skipped, wherever a variant is resumed.
5. A variant that has earned a promotion gets it at once, without waiting for slower trials.
6. A crash or a late report never loses a variant or sets its saved tally back, and the playtest ends.
7. The same options give the same report.
