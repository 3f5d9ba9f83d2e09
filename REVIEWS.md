# Reviews

## 2027-01-09, at 18e0f18: no bug found

### What was tried
- All 16 given cases, and some 30 odd command lines: each refusal exits with 2 before any output and
  names its option. A full disk exits with 3.
- 3,931 random runs of 1 to 100 variants on 1 to 33 machines, with faults from 0 to 75 percent, batches
  down to one game, invitations, tight budgets and a baseline. A separate script read each trace and
  worked out the promotions, leaders, heats, verdict, baseline and games spent again. It compared the
  tallies with faultless runs, and each run with itself less `--baseline` or `--final`. All agreed.
- The game, written again with other dice. All 1,024 variants' shares agree within chance. It gives the
  "true" gaps below: #10 is the fairest at 3.0, and #19 has 3.5, #11 3.7, #3 7.2, #1 9.4 and #0 15.3.
- The times in README.md. Each run took about that long, or less.

### For the owner to decide
README.md or NOTES.md names each of these, so none is counted as a bug. The worst is first.

1. **The gain can be far out, and the report gives no warning.** Unless V is in a final, it rests on the
   games that V got on the ladder, which for #0 is 100 to 1,300. On seeds 1 to 200, `--baseline 0` gave
   2.50 to 33.00 points where the truth is about 12, and was over 5 points out 54 times. `--final 10`
   doesn't help. `--seed 160 --baseline 0` prints `Gain: 33.00 points`, and `--seed 27` prints 2.50.
   With `--final 3 --invite 0`, all 200 were between 10.43 and 14.90. This is the figure that the
   publisher will quote. Should the section say when it's too rough to use?
2. **The gain can say that the winner is less fair than a baseline that it really beats.**
   `--seed 102 --final 3 --invite 10 --baseline 3 --verdict` prints `Winner: #10`, with a gap of 2.76
   on 387,200 games. Below that it shows #10 with a gap of 30.00 on its first 100, and
   `Gain: -18.00 points`. The truth is about +4. With those options, 14 of 200 seeds gave a loss. It can
   happen with nobody invited, too: `--seed 174 --final 3 --baseline 1` gives -1.25, for about +6.
   This follows from the open question in NOTES.md. Is going back to equal games what you want here?
3. **`Winner:` may not be the fairest variant, if the ladder dropped that one early.** With `--final 10`,
   #10 missed the final on 19 of 200 seeds, and 16 of those named another winner. One is `--seed 27`,
   which names #11. The cost was under one point, and #10 never lost one of those finals that it was in.

Smaller things:
- `--baseline 0 --baseline 5` compares with #5 alone, and doesn't say so. `--invite` takes both.
- An exact half can round either way. `--baseline 3` prints a gap of 5.925 as 5.92, and a gain of 4.125
  as 4.13.
- `--final 3 --machines 1024` with every fault at 75 was stopped after 280 seconds. The owner has already
  accepted that the largest office on the worst day may be slow.

## 2027-01-09, at 14728a3: one bug, at the far end of the options

### The bug
**A very long playtest on the worst day panics, and prints no report.**

    tmp/main --machines 1 --crashes 75 --lost 75 --late 75 --repeated 75 \
      --variants 100 --stages 1 --first-batch 1000000

- **The right answer** is a report of 100,000,000 counted games, and exit code 0. Every option is within
  the limits in `--help`, and rule 6 in NOTES.md says that the playtest ends, whatever crashes or is
  late. The owner accepted that the worst day may be slow, but not that it may fail. With the default
  faults, the same playtest takes 11 seconds.
- **What it did:** after 30 minutes it exited with 101, with nothing on standard output, and
  `Panic at src/office.stet:139 "each machine always has a wake or a restart due"`.
- The default ladder does the same after an hour, with that machine, those faults and
  `--first-batch 50000`.
- With `--variants 75`, the command above ends properly in 26 minutes, and reports a simulated time of
  297,483,504 hours. Few users will go this far, and no smaller run failed.

### What else was tried
- 1,070 random runs of 101 to 1,024 variants, on up to 1,024 machines and 11 stages, with the lowest and
  highest seeds among them. A separate script followed each trace's offers, moves, rounds, crashes and
  promotions, and checked the report's promotions, games spent and totals against them. It also compared
  each report with and without `--trace`. All agreed.
- Some 40 timed runs at the options' limits, such as the longest batches on 11 stages, and 1,024
  finalists on the largest budget.
- The dice, on 1,000 seeds of all 1,024 variants. The first seat's wins vary as much as chance says, and
  aren't correlated between neighboring seeds, variants or batches.
- Finals of 20 and 1,024 finalists that start from 1 or 25 games each. Of 600, 580 named #10, 13 were
  undecided, and 7 named #19 or #11, which are within a point of it.
- A slow reader, a non-blocking pipe, a closed output, a limit on file size, an interrupt, another
  locale, one core and 19 more odd command lines. A trace of 60 million games took 14 MB of memory.

### For the owner to decide
The last review's three questions are still open. README.md names these two, so they aren't counted as bugs.

1. **A large office makes a close final slow, even on an ordinary day.**
   `--variants 10 --final 2 --invite 3 --invite 4 --final-games 100000000` takes 3 seconds on 8 machines,
   and 62 with `--machines 1024`, for the same winner. Is that covered by what you accepted for the worst day?
2. **Between near-equals, `Winner:` is close to a coin toss.** #3 and #4 are about 0.1 point apart.
   On seeds 0 to 199, `--variants 10 --stages 1 --first-batch 1 --final 10` with no faults was undecided 182
   times, but named #3 8 times and #4 10 times. The wrong one costs almost nothing, though README.md
   calls a winner "very likely" the fairest.
