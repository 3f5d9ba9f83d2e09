// How the command rounds the figures that it prints.
import server/scenarios
import ./main { output_of }

// #3's gap is 237 games in 4,000, which is 5.925 points.
test "a gap that's an exact half is rounded up" with scenarios {
  row = "#3       nothing   2 ahead    35.5  29.6  35.0  5.93    4,000"
  expect output_of("--baseline 3").contains("\n{row}\nGain: 4.13 points")
}

// The gap is 17.45 points, and the shares are 41.95, 33.55 and 24.5.
test "an exact half is rounded up in the trace and in the leaders' table" with scenarios {
  options = "--variants 1 --stages 1 --first-batch 2000 --machines 1 --seed 4 --trace"
  output = output_of(options)
  expect output.contains(" #0 finishes stage 1 with a gap of 17.5%\n")
  expect output.contains("\n#0       nothing   nothing       1   42.0  33.6  24.5  17.5 ")
}

// #3's gap is 5.925 points, and the gain is 4.125.
test "a gap and a gain that are exact halves are rounded the same way" with scenarios {
  expect output_of("--final 1 --baseline 3 --verdict") == """
    FINAL
    heat  games so far  finalists  margin  out
    variant  2nd seat  3rd seat  heat    wins by seat, %   gap  counted
    #10      1 ahead   2 ahead      0   35.1  33.0  31.9  3.22   12,100
    Winner: #10

    BASELINE
    variant  2nd seat  3rd seat    wins by seat, %   gap  counted
    #10      1 ahead   2 ahead    34.4  33.0  32.6  1.80    4,000
    #3       nothing   2 ahead    35.5  29.6  35.0  5.93    4,000
    Gain: 4.13 points, give or take 4.74
    Too few games to tell which is fairer.

    """
}

// The gain is -0.575 points.
test "a loss that's an exact half is rounded away from zero" with scenarios {
  options = "--variants 20 --stages 1 --first-batch 4000 --seed 23 --final 1 --invite 10"
    + " --final-games 600000 --baseline 11 --verdict"
  expect output_of(options) == """
    FINAL
    heat  games so far  finalists  margin  out
       1         8,000          2    3.35    0
       2        16,000          2    2.37    0
       3        32,000          2    1.68    0
       4        64,000          2    1.19    0
       5       128,000          2    0.84    0
       6       256,000          2    0.59    0
    variant  2nd seat  3rd seat  heat    wins by seat, %   gap  counted
    #10      1 ahead   2 ahead      6   35.2  32.8  32.1  3.10  256,000
    #19      1 ahead   3 ahead      6   33.3  31.7  35.0  3.21  256,000
    Undecided: #10 #19
    The next heat needs 512,000 games, and the budget has 96,000 left.

    BASELINE
    variant  2nd seat  3rd seat    wins by seat, %   gap  counted
    #10      1 ahead   2 ahead    36.4  31.8  31.8  4.68    4,000
    #11      1 ahead   1 reroll   35.1  33.9  31.0  4.10    4,000
    Gain: -0.58 points, give or take 4.74
    Too few games to tell which is fairer.

    """
}

// The loss is one game in 20,025.
test "a loss that rounds to nothing is printed with its minus sign" with scenarios {
  options = "--variants 20 --stages 1 --first-batch 20025 --seed 1292 --final 1 --invite 19"
    + " --final-games 2000000 --baseline 10 --verdict"
  expect output_of(options) == """
    FINAL
    heat  games so far  finalists  margin  out
       1        40,050          2    1.50    0
       2        80,100          2    1.06    0
       3       160,200          2    0.75    0
       4       320,400          2    0.53    0
       5       640,800          2    0.37    0
    variant  2nd seat  3rd seat  heat    wins by seat, %   gap  counted
    #19      1 ahead   3 ahead      5   33.2  31.7  35.1  3.45  640,800
    #11      1 ahead   1 reroll     5   35.3  33.1  31.5  3.79  640,800
    Undecided: #19 #11
    The next heat needs 1,281,600 games, and the budget has 758,450 left.

    BASELINE
    variant  2nd seat  3rd seat    wins by seat, %   gap  counted
    #19      1 ahead   3 ahead    33.3  31.6  35.1  3.50   20,025
    #10      1 ahead   2 ahead    35.3  32.8  31.9  3.50   20,025
    Gain: -0.00 points, give or take 2.12
    Too few games to tell which is fairer.

    """
}
