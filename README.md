# Promoting Promising Playtests

Finds which of hundreds of starting bonuses makes a small race game fairest. Every variant gets a
short batch of games, and the best third earn a batch three times as long, stage after stage, without
waiting for the slow ones. A coordinator hands the batches to simulated office machines, which crash,
over a simulated network that loses, repeats and delays messages.

    stet build                                          # writes tmp/main
    tmp/main                                            # 324 variants, 5 stages, 8 machines
    tmp/main --variants 1024 --crashes 10 --late 30     # a bigger search, on a worse day
    tmp/main --variants 9 --stages 2 --trace            # every round, crash, move and promotion
    tmp/main --help

It prints the ladder, each promotion with the rank that earned it, the leaders, and the games spent on
every variant. The default run's leaders begin:

    variant  2nd seat  3rd seat           stage    wins by seat, %  gap  counted  played
    #10      1 ahead   2 ahead                5   35.1  33.0  31.9  3.2   12,100  12,250

`gap` is the best seat's share of the wins less the worst's. `played` includes games that were lost in
a crash or played twice, and `counted` doesn't. A bad option exits with 2, and lost output with 3.

The default run takes well under a second, and 100 million games take about 13 seconds. With 1,024
variants and machines, and every fault at its highest, it takes about three minutes.

## The game
Three players race over 30 squares with one die. Mud on squares 9, 16 and 23 halves the next roll,
rounding up, and landing on a rival hops one square further. A variant gives each of the second and
third seats a head start of up to 7 squares, and up to 3 rerolls, which are spent on 1s.

## The code
In src/, `coordinator` and `machine` are the rules of the two kinds of node, and `messages` is what they
say. `tally`, `stage` and `ladder` keep the counts and decide the promotions. `office`, `network` and
`timeline` are the simulation. NOTES.md has the decisions that the brief left open.

## What's proved
These hold whatever tallies reach the ladder, however late and however often.
- A promoted variant was in the top fraction of those then finished at its stage, and one that's in
  the top fraction of any stage but the last is promoted at once.
- No variant is promoted twice from a stage, or has games counted beyond the stage that it was
  promoted to.
- All the variants ranked at a stage have the same number of games.
- A tally of N games counts each of its variant's first N games exactly once, for the seat that won it.
- A saved tally never shrinks, and no variant is dropped or demoted. If a playtest ends, every variant
  has been ranked at each stage that it reached.

## What's only tested
- That the playtest ends, and how batches are leased, moved and resumed. Whole runs with generated
  faults are audited from their events, and their tallies are compared with games played afresh.
- The game's rules, the batches' lengths, the count of games played, the order of the leaders across
  stages, the printed report, and that the same options give the same report.
- That the leader is a good one. It's a statistical search, and can miss the very fairest. On ten
  seeds, it's among the best five of an exhaustive playtest that takes over fifty times the games.
