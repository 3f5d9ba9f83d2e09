# Promoting Promising Playtests

This program helps a board game's publisher find which of hundreds of starting bonuses makes a small
race game fairest. It gives each one a short batch of automated games, and the most promising ones earn
longer and longer batches. The games are played by simulated office machines, which crash, and whose
network loses, repeats and delays messages. A coordinator hands out the work and keeps the results,
and never waits for a slow machine before it promotes.

## The game
Three players race over 30 squares with one die. Mud on squares 9, 16 and 23 halves the next roll,
rounding up, and a player who lands on a rival hops one square further.

The players take turns by *seat*, and the first seat has an advantage. To make up for it, a *variant*
gives each of the second and third seats a head start of up to 7 squares, and up to 3 rerolls, which are
spent on 1s. There are 1,024 variants, and they're numbered from #0, which gives nothing.

A variant's *gap* is the best seat's share of the wins less the worst's, in percentage points. The
smaller its gap is, the fairer a variant is.

## Running a playtest
A playtest is a *ladder* of stages. Every variant plays the first stage's batch. One that's in the best
third of those that have finished a stage is promoted to the next, whose batch is three times as long.

Build the program with `stet build`, which writes tmp/main. This run tries 20 variants on three stages:

    $ tmp/main --variants 20 --stages 3 --first-batch 500 --leaders 3
    LADDER
    stage  batch  games so far  finished  promoted
        1    500           500        20         8
        2  1,500         2,000         8         2
        3  4,500         6,500         2         0

    PROMOTIONS, in order. #7(2/9) ranked 2nd of the 9 then finished.
    Stage 1 to 2:
      #11(1/3) #10(2/6) #3(2/9) #5(4/12) #9(5/15) #19(4/17) #12(5/18) #1(4/19)
    Stage 2 to 3:
      #10(1/3) #11(2/6)

    LEADERS, by stage and then by the gap between the best seat and the worst.
    variant  2nd seat  3rd seat  stage    wins by seat, %  gap  counted  played
    #10      1 ahead   2 ahead       3   34.6  33.1  32.4  2.2    6,500   6,750
    #11      1 ahead   1 reroll      3   34.8  33.3  31.9  2.9    6,500   6,500
    #19      1 ahead   3 ahead       2   33.2  31.8  35.1  3.3    2,000   2,050

    GAMES SPENT, fairest first. #7+25 took 25 more, which were lost or played twice.
    Stage 3, 6,500 games each:
      #10+250 #11
    Stage 2, 2,000 games each:
      #19+50 #3 #1+25 #9+25 #5+50 #12+25
    Stage 1, 500 games each:
      #18+25 #8+25 #4 #7+25 #2 #14 #0 #6 #17+50 #13 #15 #16

    TOTALS
    Games: 31,000 counted, 31,550 played
    Simulated time: 0:14:51
    Crashes: 21
    Batches moved to another machine: 11
    Messages: 2,272 sent, 128 lost, 102 late, 107 repeated

The first of the LEADERS is the ladder's choice. Here it's #10, which starts the second seat one square
ahead and the third seat two. `played` includes games that were lost in a crash or played twice, and
`counted` doesn't. The same options always give the same report, and another `--seed` gives other dice
and faults.

Here are some other runs to try:

    tmp/main                                            # 324 variants, 5 stages, 8 machines
    tmp/main --variants 1024 --crashes 10 --late 30     # a bigger search, on a worse day
    tmp/main --variants 9 --stages 2 --trace            # every round, crash, move and promotion
    tmp/main --final 10 --invite 0                      # then settle the leaders, and #0, in a final
    tmp/main --baseline 0                               # what the best variant gains over #0
    tmp/main --help                                     # every option, with its limits

A bad option exits with 2, and a report that can't be written exits with 3. A closed pipe, as after
`| head`, ends the program quietly with 141.

The default run takes well under a second, and 100 million games take 13 to 20 seconds on the default 8
machines. Idle machines cost time too, since they keep asking for work. With 1,024 variants and
machines, and every fault at its highest, the default batches take three or four minutes.

## The final
The ladder's leader may only have been lucky. `--final N` plays on among the first N of the *standings*,
which is the order of the LEADERS table, and `--invite V` adds any other variant. A final is played in
*heats*. Heat 1 takes every finalist to twice the leader's games, and each later heat doubles that. A
finalist is out when its gap exceeds the smallest by more than the *margin*, which is 300/√n percentage
points at n games. The last one in wins.

The report gains a FINAL section. `--verdict` prints that section in place of the report, followed by
the BASELINE section if you asked for one.

    $ tmp/main --final 3 --verdict
    FINAL
    heat  games so far  finalists  margin  out
       1        24,200          3    1.93    0
       2        48,400          3    1.36    0
       3        96,800          3    0.96    1
       4       193,600          2    0.68    0
       5       387,200          2    0.48    1
    variant  2nd seat  3rd seat  heat    wins by seat, %   gap  counted
    #10      1 ahead   2 ahead      5   35.0  32.9  32.0  2.99  387,200
    #19      1 ahead   3 ahead      5   33.3  31.5  35.2  3.74  387,200
    #11      1 ahead   1 reroll     3   35.5  33.2  31.3  4.18   96,800
    Winner: #10

A winner needn't be the fairest finalist. Between near-equals either may win, at little cost, since the
other is about as fair. #3 is fairer than #4 by under 0.1 point, and of 200 finals that had both at the
top, #3 won 8, #4 won 10 and the rest were undecided. A final also judges only its finalists, so it says
nothing about a variant that the ladder dropped and nobody invited.

`--final-games` limits the games that the final counts beyond the ladder's, and is 5,000,000 by default.
If the next heat doesn't fit, the section ends with `Undecided:`, those still in and what that heat
needs, and the exit code is still 0. Under GAMES SPENT, `#10:375,100+5,450` means that the final
counted 375,100 games of #10, and wasted 5,450. The leaders' table leaves the final's games out, and
TOTALS includes them.

That final takes under a second, or about a minute with every fault at its highest.

## The baseline
`--baseline V` shows how much fairer the best variant is than V, in a section just before TOTALS, or
after the FINAL section with `--verdict`. The best is the first in the final's table, decided or not,
or with no final the first of the leaders. `tmp/main --baseline 0` adds:

    BASELINE
    variant  2nd seat  3rd seat    wins by seat, %    gap  counted
    #10      1 ahead   2 ahead    34.8  33.8  31.5   3.25      400
    #0       nothing   nothing    47.3  27.0  25.8  21.50      400
    Gain: 18.25 points, give or take 15.00

The gain is V's gap less the best variant's, in percentage points, worked out before they're rounded.
It has a minus sign if V did better. `give or take` is the final's margin, 300/√n points for the n
games in the two rows. If the gain, ignoring its sign, is no larger than that, another line says
`Too few games to tell which is fairer.` A baseline that's itself the best has `Gain: 0.00 points` alone.

The margin is a guide, not a bound: the true gain can fall outside it, with or without that warning.

Variants are only compared on equal numbers of games, and the section plays none, so both rows are
from the last stage or heat that both finished. #0 stopped at 400 games, and #10 is shown on its first
400, though it went on to 12,100. To narrow the margin, give both more games: four times as many halve
it. Invite V to a final, or raise `--first-batch`. `--final 3 --invite 0 --baseline 0` compares the same
two on 24,200 games, and the gain is 13.14, give or take 1.93.

## The code
The program is written in Stet, and its modules are in src/.
- `race` is the game, and `variants` is the catalog of bonuses.
- `tally`, `stage` and `ladder` keep the counts and decide the promotions. `heat` and `final` decide who
  is out, and `baseline` picks the two results that the gain is from.
- `coordinator` and `machine` are the rules of the two kinds of node, and `messages` is what they say.
- `office`, `network`, `timeline` and `clock` are the simulation.
- `main` reads the options, and `report` writes the report and the trace. `figures` rounds their numbers,
  and `layout` lines up the tables.

A module's tests are in the .tests file of the same name, or at the end of the module. The main_*.tests
files run the whole command, with a file for each subject. helpers.tests has what several tests share,
and plain_final.tests is a plain version of the final. The scripts in test/ run the built program.

Check a change with `stet prove --thorough`, and then `stet test --thorough --scripts`. NOTES.md has
the rules that must always hold, and the decisions that the brief in SPEC.md left open.

## What's proved
A *tally* is a variant's count of wins for each seat. Machines report their tallies, and the coordinator
saves them. The compiler proves the rules below, so they hold however late, however often and in
whatever order the messages arrive.

### The ladder
- A promoted variant was in the top fraction of those then finished at its stage. One that's in the top
  fraction is promoted at once, unless that stage is the last.
- No variant is promoted twice from a stage. The ladder counts no games of a stage that a variant
  wasn't promoted to.
- The variants, stages, batch lengths and fraction are the ones that were asked for, from start to end.
- All the variants ranked at a stage have the same number of games.
- A tally of N games counts each of its variant's first N games exactly once, for the seat that won it.
  A variant is ranked on the same games that are saved for it.
- A tally with another seed, or for a variant that the playtest doesn't have, is ignored.
- A saved tally never shrinks, and no variant is lost or demoted.
- When the ladder ends, every variant has been ranked at each stage that it reached. The standings
  then list each one once, with all of its saved games: by later stage, then smaller gap, then lower
  number. So gaps from different stages are never compared.

### The final
- If it was asked for, it starts as soon as the ladder ends, and changes nothing on the ladder. Only
  the leaders and the invited enter. Each enters once, with its ladder tally.
- Heat 1 takes every finalist to twice the leader's games, and each later heat doubles that. A heat is
  judged as soon as all of its finalists have finished it, and no sooner. No game is counted twice.
- A finalist is out if, and only if, a rival's gap is smaller by more than the margin, on the same
  number of games. So one with the smallest gap is never out. There's a winner only when one is left.
- It never counts more games than its budget. Wasted games aren't counted, so it may play many more.
- It's over when one is left or the next heat doesn't fit the budget. Until then it always has a batch
  to play, and each tally that it saves uses up some budget.
- The same finalists, with the same ladder tallies and budget, end with the same heats, tallies and
  winner. Faults can still change the winner, by changing who gets through the ladder.
- Its standings list every finalist and nobody else: by more games, then smaller gap, then lower number.

### The baseline
- V is compared with the first in the final's standings, or with no final the first in the ladder's.
- Both are shown as they stood after the last stage or heat that both finished, so on equal games.
- The gain is V's gap less the best variant's, on those games. It may be far from the true gain.
- The gain is judged too small to tell just when, ignoring its sign, it's no larger than the margin.
  That's just when neither variant would put the other out of a final. Printing the margin and the
  warning is only tested.

### The coordinator and the machines
- The coordinator saves a tally that takes its variant's batch further, whichever machine sent it.
- A batch that it hands out resumes the saved tally, and ends where the variant's present stage does.
  In the final, it's for a finalist that's still in, and ends where a heat that fits the budget does.
- A machine that asks is given work, unless every unfinished batch is leased to another machine. A
  *lease* reserves a batch for one machine, until it expires.
- A machine that reports progress is told to stop, unless its batch is unfinished and leased to it.
- Each order repeats the `free_since` of the report that it answers, which is when that machine came
  free. A machine ignores an order unless that's when it last came free. A free machine takes up the
  batch that answers its request.
- Each round that a machine plays adds to its batch's tally, and never goes past the batch's end.
- However late the simulated time is, a batch goes out with a lease that's still to expire, and a
  machine whose games take any time plans each wake for later than the last. That the office then
  wakes it is only tested.

### Where the proofs stop
- They don't cover reading the options, or printing the report. That includes its percentages.
- They take the winner of each game from the game's code, which is only proved to end without a panic.
- They don't show that a run ends, or that it can't panic. An overflow or a bad index would stop it.
- They assume that the coordinator never crashes. In the simulation, only the machines do.

The compiler also checks that the simulation and the report can't read the real clock or real random
numbers.

## What's only tested
- The ladder and the final end, machines get batches in the order that NOTES.md gives, and leases expire
  and batches move when it says. Whole runs with generated faults are audited from their events, and
  their tallies are compared with games played afresh. Their finals are compared with a plain version,
  and their ladders with the same run without a final.
- A playtest can last any simulated time. Runs whose clocks start as late as 2^120 microseconds do the
  same things at the same intervals as from zero. slow/longest.sh, which takes about an hour and is run
  by hand, plays a ladder and a final that each end after more than 36,000 simulated years.
- A machine stops when it's told to, and in whole runs no late message stops one whose batch has been
  its own all along.
- New variants start in a shuffled order, every fourth machine is slow and nobody waits for it, and
  crashes and the network's faults happen as described.
- The game agrees with a plain version of its rules, and each of the 1,024 variants keeps its number.
- The printed report agrees with the playtest when it's read back. That includes the bonuses that the
  leaders' table gives for each of the 1,024 variants.
- Every share, gap, gain and margin, in the report and the trace, is its exact value rounded, with a
  half going away from zero.
- The options, the exit codes and the trace are as described, and the same options give the same report.
  The games played are counted rightly, and split rightly between the ladder and the final.
- Every baseline has a comparison, which agrees with a plain version. The printed gain is the difference
  of the printed gaps, apart from rounding, and comes with its margin and any warning. `--baseline`
  changes nothing else in the report or the trace.
- The leader is a good one, though this is a statistical search and can miss the very fairest. On ten
  seeds, it's among the best five of an exhaustive playtest that takes over fifty times the games.
- A final finds a clearly fairest finalist. On those ten seeds, with that playtest's leader invited,
  it's the winner. Between near-equals, either may win.
