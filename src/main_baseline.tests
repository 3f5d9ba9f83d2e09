// Where the command prints a baseline, and which two results it compares.
import server/scenarios
import ./main { output_of }

test "a baseline comes just before TOTALS" with scenarios {
  expect output_of("--variants 6 --stages 1 --first-batch 1000 --leaders 3 --baseline 0") == """
    LADDER
    stage  batch  games so far  finished  promoted
        1  1,000         1,000         6         0

    PROMOTIONS, in order. #7(2/9) ranked 2nd of the 9 then finished.
    None.

    LEADERS, by stage and then by the gap between the best seat and the worst.
    variant  2nd seat  3rd seat  stage    wins by seat, %   gap  counted  played
    #3       nothing   2 ahead       1   35.7  30.2  34.1   5.5    1,000   1,000
    #1       nothing   1 ahead       1   36.0  33.6  30.4   5.6    1,000   1,000
    #5       1 ahead   1 ahead       1   38.5  33.5  28.0  10.5    1,000   1,025

    GAMES SPENT, fairest first. #7+25 took 25 more, which were lost or played twice.
    Stage 1, 1,000 games each:
      #3 #1 #5+25 #4+75 #0+50 #2+100

    BASELINE
    variant  2nd seat  3rd seat    wins by seat, %    gap  counted
    #3       nothing   2 ahead    35.7  30.2  34.1   5.50    1,000
    #0       nothing   nothing    42.3  31.4  26.3  16.00    1,000
    Gain: 10.50 points, give or take 9.49

    TOTALS
    Games: 6,000 counted, 6,250 played
    Simulated time: 0:02:45
    Crashes: 6
    Batches moved to another machine: 7
    Messages: 492 sent, 30 lost, 22 late, 21 repeated

    """
}

test "a baseline follows the final in the whole report" with scenarios {
  options =
    "--variants 6 --stages 1 --first-batch 1000 --leaders 2 --final 1 --invite 0 --baseline 0"
  expect output_of(options) == """
    LADDER
    stage  batch  games so far  finished  promoted
        1  1,000         1,000         6         0

    PROMOTIONS, in order. #7(2/9) ranked 2nd of the 9 then finished.
    None.

    LEADERS, by stage and then by the gap between the best seat and the worst.
    variant  2nd seat  3rd seat  stage    wins by seat, %  gap  counted  played
    #3       nothing   2 ahead       1   35.7  30.2  34.1  5.5    1,000   1,000
    #1       nothing   1 ahead       1   36.0  33.6  30.4  5.6    1,000   1,000

    GAMES SPENT, fairest first. #7+25 took 25 more, which were lost or played twice.
    Stage 1, 1,000 games each:
      #3 #1 #5+25 #4+75 #0+50 #2+100
    Final:
      #3:1,000+125 #0:1,000+75

    FINAL
    heat  games so far  finalists  margin  out
       1         2,000          2    6.71    1
    variant  2nd seat  3rd seat  heat    wins by seat, %    gap  counted
    #3       nothing   2 ahead      1   35.9  29.7  34.5   6.15    2,000
    #0       nothing   nothing      1   42.2  31.1  26.7  15.50    2,000
    Winner: #3

    BASELINE
    variant  2nd seat  3rd seat    wins by seat, %    gap  counted
    #3       nothing   2 ahead    35.9  29.7  34.5   6.15    2,000
    #0       nothing   nothing    42.2  31.1  26.7  15.50    2,000
    Gain: 9.35 points, give or take 6.71

    TOTALS
    Games: 8,000 counted, 8,450 played
    Simulated time: 0:06:13
    Crashes: 12
    Batches moved to another machine: 15
    Messages: 964 sent, 47 lost, 44 late, 37 repeated

    """
}

test "a baseline follows a winner's verdict" with scenarios {
  expect output_of("--seed 4 --final 2 --verdict --baseline 43") == """
    FINAL
    heat  games so far  finalists  margin  out
       1        24,200          2    1.93    0
       2        48,400          2    1.36    0
       3        96,800          2    0.96    1
    variant  2nd seat  3rd seat           heat    wins by seat, %   gap  counted
    #10      1 ahead   2 ahead               3   34.9  33.3  31.8  3.13   96,800
    #43      1 reroll  1 ahead, 1 reroll     3   30.9  35.5  33.6  4.53   96,800
    Winner: #10

    BASELINE
    variant  2nd seat  3rd seat             wins by seat, %   gap  counted
    #10      1 ahead   2 ahead             34.9  33.3  31.8  3.13   96,800
    #43      1 reroll  1 ahead, 1 reroll   30.9  35.5  33.6  4.53   96,800
    Gain: 1.40 points, give or take 0.96

    """
}

test "a baseline follows an undecided verdict" with scenarios {
  expect output_of("--final 3 --invite 0 --final-games 60100 --verdict --baseline 0") == """
    FINAL
    heat  games so far  finalists  margin  out
       1        24,200          4    1.93    1
    variant  2nd seat  3rd seat  heat    wins by seat, %    gap  counted
    #10      1 ahead   2 ahead      1   35.1  32.7  32.2   2.88   24,200
    #19      1 ahead   3 ahead      1   32.9  32.0  35.1   3.15   24,200
    #11      1 ahead   1 reroll     1   35.5  33.3  31.1   4.38   24,200
    #0       nothing   nothing      1   42.2  31.5  26.2  16.01   24,200
    Undecided: #10 #19 #11
    The next heat needs 72,600 games, and the budget has 0 left.

    BASELINE
    variant  2nd seat  3rd seat    wins by seat, %    gap  counted
    #10      1 ahead   2 ahead    35.1  32.7  32.2   2.88   24,200
    #0       nothing   nothing    42.2  31.5  26.2  16.01   24,200
    Gain: 13.14 points, give or take 1.93

    """
}

test "a baseline changes nothing else in the report or the trace" with scenarios {
  options = "--variants 12 --stages 3 --first-batch 20 --keep-one-in 2 --crashes 10 --trace"
    + each("", " --final 2 --final-games 2000", " --final 2 --final-games 2000 --verdict")
  variant = each(0, 3, 11)
  plain = output_of(options)
  output = output_of("{options} --baseline {variant}")
  (before, some(rest)) = output.cut_text("\nBASELINE\n") else panic("it has the section")
  (_, some(from_gain)) = rest.cut_text("\nGain: ") else panic("the section has a gain")
  (_, some(after)) = from_gain.cut('\n') else panic("the gain's line ends")
  expect before + after.trim_prefix("Too few games to tell which is fairer.\n") == plain
}

test "a baseline needn't be among the leaders that are shown" with scenarios {
  expect output_of("--variants 12 --stages 2 --first-batch 200 --leaders 1 --baseline 5") == """
    LADDER
    stage  batch  games so far  finished  promoted
        1    200           200        12         5
        2    600           800         5         0

    PROMOTIONS, in order. #7(2/9) ranked 2nd of the 9 then finished.
    Stage 1 to 2:
      #5(1/3) #3(1/4) #1(1/5) #11(2/6) #4(4/12)

    LEADERS, by stage and then by the gap between the best seat and the worst.
    variant  2nd seat  3rd seat  stage    wins by seat, %  gap  counted  played
    #11      1 ahead   1 reroll      2   32.9  34.3  32.9  1.4      800     875

    GAMES SPENT, fairest first. #7+25 took 25 more, which were lost or played twice.
    Stage 2, 800 games each:
      #11+75 #3 #1 #5 #4+25
    Stage 1, 200 games each:
      #10 #2+25 #8 #9 #0 #6+25 #7+25

    BASELINE
    variant  2nd seat  3rd seat    wins by seat, %   gap  counted
    #11      1 ahead   1 reroll   32.9  34.3  32.9  1.38      800
    #5       1 ahead   1 ahead    38.8  32.4  28.9  9.88      800
    Gain: 8.50 points, give or take 10.61
    Too few games to tell which is fairer.

    TOTALS
    Games: 5,400 counted, 5,575 played
    Simulated time: 0:02:23
    Crashes: 5
    Batches moved to another machine: 7
    Messages: 401 sent, 12 lost, 18 late, 16 repeated

    """
}

// #10 has 12,100 games by the end of the ladder, and #0 has 400.
test "the default playtest's leader is shown on the games that #0 got" with scenarios {
  section = """
    BASELINE
    variant  2nd seat  3rd seat    wins by seat, %    gap  counted
    #10      1 ahead   2 ahead    34.8  33.8  31.5   3.25      400
    #0       nothing   nothing    47.3  27.0  25.8  21.50      400
    Gain: 18.25 points, give or take 15.00
    """

  expect output_of("--baseline 0").contains("\n\n{section}\n\nTOTALS\n")
}

// #10 did badly in its 20 games on the ladder, and wins as a guest. #0 isn't in the final.
test "a baseline that did better on the shared games gives a gain below zero" with scenarios {
  options = "--variants 12 --stages 3 --first-batch 20 --keep-one-in 2"
    + " --final 1 --invite 10 --final-games 20000 --verdict --baseline 0"
  ending = """
    Winner: #10

    BASELINE
    variant  2nd seat  3rd seat    wins by seat, %    gap  counted
    #10      1 ahead   2 ahead    15.0  35.0  50.0  35.00       20
    #0       nothing   nothing    40.0  25.0  35.0  15.00       20
    Gain: -20.00 points, give or take 67.08
    Too few games to tell which is fairer.

    """

  expect output_of(options).ends_with(ending)
}

test "a baseline that ties with the best gains nothing" with scenarios {
  options = "--variants 12 --stages 1 --first-batch 50 --seed 8"
    + " --final 2 --final-games 1 --verdict --baseline 8"
  expect output_of(options) == """
    FINAL
    heat  games so far  finalists  margin  out
    variant  2nd seat  3rd seat  heat    wins by seat, %   gap  counted
    #5       1 ahead   1 ahead      0   34.0  32.0  34.0  2.00       50
    #8       nothing   3 ahead      0   34.0  32.0  34.0  2.00       50
    Undecided: #5 #8
    The next heat needs 100 games, and the budget has 1 left.

    BASELINE
    variant  2nd seat  3rd seat    wins by seat, %   gap  counted
    #5       1 ahead   1 ahead    34.0  32.0  34.0  2.00       50
    #8       nothing   3 ahead    34.0  32.0  34.0  2.00       50
    Gain: 0.00 points, give or take 42.43
    Too few games to tell which is fairer.

    """
}

test "a baseline that's the best fills both rows" with scenarios {
  expect output_of("--variants 1 --final 1 --verdict --baseline 0") == """
    FINAL
    heat  games so far  finalists  margin  out
    variant  2nd seat  3rd seat  heat    wins by seat, %    gap  counted
    #0       nothing   nothing      0   44.0  25.0  31.0  19.00      100
    Winner: #0

    BASELINE
    variant  2nd seat  3rd seat    wins by seat, %    gap  counted
    #0       nothing   nothing    44.0  25.0  31.0  19.00      100
    #0       nothing   nothing    44.0  25.0  31.0  19.00      100
    Gain: 0.00 points

    """
}

test "a repeated baseline takes its last value" with scenarios {
  options =
    "--variants 4 --stages 1 --first-batch 500 --final 1 --baseline 0 --baseline 2" + " --verdict"
  expect output_of(options) == """
    FINAL
    heat  games so far  finalists  margin  out
    variant  2nd seat  3rd seat  heat    wins by seat, %   gap  counted
    #3       nothing   2 ahead      0   34.2  31.2  34.6  3.40      500
    Winner: #3

    BASELINE
    variant  2nd seat  3rd seat    wins by seat, %    gap  counted
    #3       nothing   2 ahead    34.2  31.2  34.6   3.40      500
    #2       1 ahead   nothing    39.4  37.4  23.2  16.20      500
    Gain: 12.80 points, give or take 13.42
    Too few games to tell which is fairer.

    """
}
