# Reviews

## 2027-01-09, at 18e0f18: no bug found

### What was tried
- All 16 given cases, and some 30 odd command lines: each refusal exits with 2 before any output and
  names its option. A full disk exits with 3.
- 3,931 random runs of 1 to 100 variants on 1 to 33 machines, with faults from 0 to 75 percent, batches
  down to one game, invitations, tight budgets and a baseline. A separate script read each trace and
  worked out the promotions, leaders, heats, verdict, baseline and games spent again. It compared the
  tallies with faultless runs, and each run with itself less `--baseline` or `--final`. All agreed.
- The game, written again with other dice. All 1,024 variants' shares agree within chance. It gives the
  "true" gaps below: #10 is the fairest at 3.0, and #19 has 3.5, #11 3.7, #3 7.2, #1 9.4 and #0 15.3.
- The times in README.md. Each run took about that long, or less.

### For the owner to decide
README.md or NOTES.md names each of these, so none is counted as a bug. The worst is first.

1. **The gain can be far out, and the report gives no warning.** Unless V is in a final, it rests on the
   games that V got on the ladder, which for #0 is 100 to 1,300. On seeds 1 to 200, `--baseline 0` gave
   2.50 to 33.00 points where the truth is about 12, and was over 5 points out 54 times. `--final 10`
   doesn't help. `--seed 160 --baseline 0` prints `Gain: 33.00 points`, and `--seed 27` prints 2.50.
   With `--final 3 --invite 0`, all 200 were between 10.43 and 14.90. This is the figure that the
   publisher will quote. Should the section say when it's too rough to use?
2. **The gain can say that the winner is less fair than a baseline that it really beats.**
   `--seed 102 --final 3 --invite 10 --baseline 3 --verdict` prints `Winner: #10`, with a gap of 2.76
   on 387,200 games. Below that it shows #10 with a gap of 30.00 on its first 100, and
   `Gain: -18.00 points`. The truth is about +4. With those options, 14 of 200 seeds gave a loss. It can
   happen with nobody invited, too: `--seed 174 --final 3 --baseline 1` gives -1.25, for about +6.
   This follows from the open question in NOTES.md. Is going back to equal games what you want here?
3. **`Winner:` may not be the fairest variant, if the ladder dropped that one early.** With `--final 10`,
   #10 missed the final on 19 of 200 seeds, and 16 of those named another winner. One is `--seed 27`,
   which names #11. The cost was under one point, and #10 never lost one of those finals that it was in.

Smaller things:
- `--baseline 0 --baseline 5` compares with #5 alone, and doesn't say so. `--invite` takes both.
- An exact half can round either way. `--baseline 3` prints a gap of 5.925 as 5.92, and a gain of 4.125
  as 4.13.
- `--final 3 --machines 1024` with every fault at 75 was stopped after 280 seconds. The owner has already
  accepted that the largest office on the worst day may be slow.
