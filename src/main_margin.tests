// When the command warns that a gain is no larger than its margin.
import server/scenarios
import ./main { output_of }

test "a gain that's larger than its margin has no warning" with scenarios {
  expect output_of("--seed 160 --final 1 --baseline 0 --verdict") == """
    FINAL
    heat  games so far  finalists  margin  out
    variant  2nd seat  3rd seat  heat    wins by seat, %   gap  counted
    #10      1 ahead   2 ahead      0   35.8  31.8  32.4  3.94   12,100
    Winner: #10

    BASELINE
    variant  2nd seat  3rd seat    wins by seat, %    gap  counted
    #10      1 ahead   2 ahead    38.0  27.0  35.0  11.00      100
    #0       nothing   nothing    60.0  24.0  16.0  44.00      100
    Gain: 33.00 points, give or take 30.00

    """
}

test "a gain that's just its margin has the warning" with scenarios {
  expect output_of("--variants 20 --stages 1 --seed 18 --leaders 1 --baseline 7") == """
    LADDER
    stage  batch  games so far  finished  promoted
        1    100           100        20         0

    PROMOTIONS, in order. #7(2/9) ranked 2nd of the 9 then finished.
    None.

    LEADERS, by stage and then by the gap between the best seat and the worst.
    variant  2nd seat  3rd seat  stage    wins by seat, %  gap  counted  played
    #19      1 ahead   3 ahead       1   34.0  32.0  34.0  2.0      100     100

    GAMES SPENT, fairest first. #7+25 took 25 more, which were lost or played twice.
    Stage 1, 100 games each:
      #19 #11+25 #17 #3 #4 #10+75 #1 #9 #12 #18+25 #2 #5 #8 #0 #16+50 #15 #6 #7 #14 #13

    BASELINE
    variant  2nd seat  3rd seat    wins by seat, %    gap  counted
    #19      1 ahead   3 ahead    34.0  32.0  34.0   2.00      100
    #7       1 reroll  nothing    40.0  46.0  14.0  32.00      100
    Gain: 30.00 points, give or take 30.00
    Too few games to tell which is fairer.

    TOTALS
    Games: 2,000 counted, 2,175 played
    Simulated time: 0:00:31
    Crashes: 0
    Batches moved to another machine: 6
    Messages: 156 sent, 7 lost, 11 late, 14 repeated

    """
}

test "a gain that's one game more than its margin has no warning" with scenarios {
  expect output_of("--variants 20 --stages 1 --seed 18 --final 1 --baseline 14 --verdict") == """
    FINAL
    heat  games so far  finalists  margin  out
    variant  2nd seat  3rd seat  heat    wins by seat, %   gap  counted
    #19      1 ahead   3 ahead      0   34.0  32.0  34.0  2.00      100
    Winner: #19

    BASELINE
    variant  2nd seat  3rd seat    wins by seat, %    gap  counted
    #19      1 ahead   3 ahead    34.0  32.0  34.0   2.00      100
    #14      1 reroll  1 ahead    23.0  55.0  22.0  33.00      100
    Gain: 31.00 points, give or take 30.00

    """
}

// #10 is really about 4 points fairer than #3.
test "a loss on few games has its margin, and a warning" with scenarios {
  expect output_of("--seed 102 --final 3 --invite 10 --baseline 3 --verdict") == """
    FINAL
    heat  games so far  finalists  margin  out
       1        24,200          4    1.93    1
       2        48,400          3    1.36    0
       3        96,800          3    0.96    1
       4       193,600          2    0.68    0
       5       387,200          2    0.48    1
    variant  2nd seat  3rd seat           heat    wins by seat, %   gap  counted
    #10      1 ahead   2 ahead               5   34.9  32.9  32.2  2.76  387,200
    #19      1 ahead   3 ahead               5   33.2  31.7  35.1  3.45  387,200
    #11      1 ahead   1 reroll              3   35.3  33.4  31.3  3.92   96,800
    #43      1 reroll  1 ahead, 1 reroll     1   30.7  35.4  33.9  4.70   24,200
    Winner: #10

    BASELINE
    variant  2nd seat  3rd seat    wins by seat, %    gap  counted
    #10      1 ahead   2 ahead    49.0  32.0  19.0  30.00      100
    #3       nothing   2 ahead    40.0  32.0  28.0  12.00      100
    Gain: -18.00 points, give or take 30.00
    Too few games to tell which is fairer.

    """
}

test "a loss that's larger than its margin has no warning" with scenarios {
  options = "--variants 40 --stages 1 --seed 1381 --final 1 --invite 1 --final-games 30000"
    + " --baseline 20 --verdict"
  expect output_of(options) == """
    FINAL
    heat  games so far  finalists  margin  out
       1           200          2   21.21    0
       2           400          2   15.00    0
       3           800          2   10.61    0
       4         1,600          2    7.50    0
       5         3,200          2    5.30    1
    variant  2nd seat  3rd seat            heat    wins by seat, %    gap  counted
    #1       nothing   1 ahead                5   40.0  29.9  30.1  10.13    3,200
    #32      nothing   1 ahead, 2 rerolls     5   29.7  26.1  44.2  18.09    3,200
    Winner: #1

    BASELINE
    variant  2nd seat  3rd seat             wins by seat, %    gap  counted
    #1       nothing   1 ahead             50.0  17.0  33.0  33.00      100
    #20      1 ahead   1 ahead, 1 reroll   34.0  32.0  34.0   2.00      100
    Gain: -31.00 points, give or take 30.00

    """
}

// The gain is 9.481 points, and the margin is 9.477.
test "a gain that's larger than its margin has no warning, even if they print the same"
    with scenarios {
  options = "--variants 6 --stages 1 --first-batch 1002 --seed 31 --final 1 --baseline 2 --verdict"
  expect output_of(options) == """
    FINAL
    heat  games so far  finalists  margin  out
    variant  2nd seat  3rd seat  heat    wins by seat, %   gap  counted
    #4       nothing   1 reroll     0   35.3  29.2  35.4  6.19    1,002
    Winner: #4

    BASELINE
    variant  2nd seat  3rd seat    wins by seat, %    gap  counted
    #4       nothing   1 reroll   35.3  29.2  35.4   6.19    1,002
    #2       1 ahead   nothing    40.1  35.4  24.5  15.67    1,002
    Gain: 9.48 points, give or take 9.48

    """
}
