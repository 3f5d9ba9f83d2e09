// What the command prints for a final.
import server/scenarios
import ./main { output_of }

test "the default playtest's final has a winner" with scenarios {
  expect output_of("--final 10 --verdict") == """
    FINAL
    heat  games so far  finalists  margin  out
       1        24,200         10    1.93    5
       2        48,400          5    1.36    2
       3        96,800          3    0.96    1
       4       193,600          2    0.68    0
       5       387,200          2    0.48    1
    variant  2nd seat  3rd seat           heat    wins by seat, %   gap  counted
    #10      1 ahead   2 ahead               5   35.0  32.9  32.0  2.99  387,200
    #19      1 ahead   3 ahead               5   33.3  31.5  35.2  3.74  387,200
    #11      1 ahead   1 reroll              3   35.5  33.2  31.3  4.18   96,800
    #37      2 ahead   1 ahead, 1 reroll     2   31.1  35.3  33.6  4.16   48,400
    #35      1 ahead   2 rerolls             2   32.8  31.5  35.7  4.27   48,400
    #68      1 reroll  2 rerolls             1   30.6  35.5  33.9  4.95   24,200
    #20      1 ahead   1 ahead, 1 reroll     1   32.5  31.2  36.3  5.05   24,200
    #130     2 ahead   3 rerolls             1   29.9  36.0  34.2  6.11   24,200
    #145     1 reroll  3 rerolls             1   29.3  35.5  35.2  6.24   24,200
    #3       nothing   2 ahead               1   36.5  29.2  34.3  7.38   24,200
    Winner: #10

    """
}

test "a final on a bad day, with a leader invited and a guest invited twice" with scenarios {
  options =
    "--variants 12 --stages 1 --first-batch 1000 --crashes 30 --lost 30 --late 30 --repeated 30"
      + " --seed 18 --final 3 --invite 0 --invite 10 --invite 0 --verdict"
  expect output_of(options) == """
    FINAL
    heat  games so far  finalists  margin  out
       1         2,000          4    6.71    1
       2         4,000          3    4.74    0
       3         8,000          3    3.35    1
       4        16,000          2    2.37    0
       5        32,000          2    1.68    0
       6        64,000          2    1.19    0
       7       128,000          2    0.84    0
       8       256,000          2    0.59    0
       9       512,000          2    0.42    1
    variant  2nd seat  3rd seat  heat    wins by seat, %    gap  counted
    #10      1 ahead   2 ahead      9   35.1  32.9  31.9   3.20  512,000
    #11      1 ahead   1 reroll     9   35.3  33.2  31.5   3.82  512,000
    #4       nothing   1 reroll     3   36.0  29.8  34.2   6.29    8,000
    #0       nothing   nothing      1   41.9  32.6  25.5  16.40    2,000
    Winner: #10

    """
}

test "a lone finalist wins without playing" with scenarios {
  expect output_of("--variants 1 --final 5 --verdict") == """
    FINAL
    heat  games so far  finalists  margin  out
    variant  2nd seat  3rd seat  heat    wins by seat, %    gap  counted
    #0       nothing   nothing      0   44.0  25.0  31.0  19.00      100
    Winner: #0

    """
}

test "a finalist that's behind by just the margin stays in" with scenarios {
  options = "--variants 20 --stages 1 --first-batch 50"
    + " --seed 18 --final 1 --invite 19 --invite 7 --invite 14 --final-games 250 --verdict"
  expect output_of(options) == """
    FINAL
    heat  games so far  finalists  margin  out
       1           100          4   30.00    1
    variant  2nd seat  3rd seat  heat    wins by seat, %    gap  counted
    #19      1 ahead   3 ahead      1   34.0  32.0  34.0   2.00      100
    #11      1 ahead   1 reroll     1   30.0  35.0  35.0   5.00      100
    #7       1 reroll  nothing      1   40.0  46.0  14.0  32.00      100
    #14      1 reroll  1 ahead      1   23.0  55.0  22.0  33.00      100
    Undecided: #19 #11 #7
    The next heat needs 300 games, and the budget has 50 left.

    """
}

test "a heat that just fits the budget is played" with scenarios {
  expect output_of("--final 3 --invite 0 --invite 2 --final-games 156800 --verdict") == """
    FINAL
    heat  games so far  finalists  margin  out
       1        24,200          5    1.93    2
       2        48,400          3    1.36    0
    variant  2nd seat  3rd seat  heat    wins by seat, %    gap  counted
    #10      1 ahead   2 ahead      2   34.9  32.9  32.2   2.71   48,400
    #19      1 ahead   3 ahead      2   33.3  31.6  35.1   3.48   48,400
    #11      1 ahead   1 reroll     2   35.3  33.3  31.4   3.84   48,400
    #0       nothing   nothing      1   42.2  31.5  26.2  16.01   24,200
    #2       1 ahead   nothing      1   40.3  36.4  23.4  16.91   24,200
    Undecided: #10 #19 #11
    The next heat needs 145,200 games, and the budget has 0 left.

    """
}

test "a heat that's one game over the budget isn't played" with scenarios {
  expect output_of("--final 3 --invite 0 --invite 2 --final-games 84199 --verdict") == """
    FINAL
    heat  games so far  finalists  margin  out
    variant  2nd seat  3rd seat  heat    wins by seat, %    gap  counted
    #10      1 ahead   2 ahead      0   35.1  33.0  31.9   3.22   12,100
    #11      1 ahead   1 reroll     0   35.1  33.1  31.8   3.36   12,100
    #19      1 ahead   3 ahead      0   32.8  31.8  35.4   3.64   12,100
    #0       nothing   nothing      0   47.3  27.0  25.8  21.50      400
    #2       1 ahead   nothing      0   34.0  45.0  21.0  24.00      100
    Undecided: #10 #11 #19 #0 #2
    The next heat needs 84,200 games, and the budget has 84,199 left.

    """
}

test "the final's waste is printed with commas, and the ladder's without" with scenarios {
  options = "--variants 3 --stages 1 --first-batch 2000 --crashes 45 --lost 45 --leaders 2"
    + " --final 2 --final-games 4000"
  expect output_of(options) == """
    LADDER
    stage  batch  games so far  finished  promoted
        1  2,000         2,000         3         0

    PROMOTIONS, in order. #7(2/9) ranked 2nd of the 9 then finished.
    None.

    LEADERS, by stage and then by the gap between the best seat and the worst.
    variant  2nd seat  3rd seat  stage    wins by seat, %   gap  counted  played
    #1       nothing   1 ahead       1   38.4  31.5  30.2   8.3    2,000   4,050
    #0       nothing   nothing       1   42.2  31.1  26.7  15.5    2,000   5,950

    GAMES SPENT, fairest first. #7+25 took 25 more, which were lost or played twice.
    Stage 1, 2,000 games each:
      #1+2050 #0+3950 #2+2275
    Final:
      #1:2,000+2,775 #0:2,000+2,675

    FINAL
    heat  games so far  finalists  margin  out
       1         4,000          2    4.74    1
    variant  2nd seat  3rd seat  heat    wins by seat, %    gap  counted
    #1       nothing   1 ahead      1   39.6  30.7  29.7   9.85    4,000
    #0       nothing   nothing      1   41.7  32.5  25.8  15.90    4,000
    Winner: #1

    TOTALS
    Games: 10,000 counted, 23,725 played
    Simulated time: 5:05:04
    Crashes: 2,106
    Batches moved to another machine: 539
    Messages: 3,677 sent, 1,629 lost, 109 late, 110 repeated

    """
}
