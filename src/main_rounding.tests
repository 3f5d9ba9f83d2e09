// How the command rounds the figures that it prints.
import server/scenarios
import ./main { output_of }

// #3's gap is 237 games in 4,000, which is 5.925 points.
test "a gap that's an exact half is rounded up" with scenarios {
  row = "#3       nothing   2 ahead    35.5  29.6  35.0  5.93    4,000"
  expect output_of("--baseline 3").contains("\n{row}\nGain: 4.13 points")
}

// The gap is 17.45 points, and the shares are 41.95, 33.55 and 24.5.
test "an exact half is rounded up in the trace and in the leaders' table" with scenarios {
  options = "--variants 1 --stages 1 --first-batch 2000 --machines 1 --seed 4 --trace"
  expect output_of(options) == """
    0:00:00 machine 1 is offered games 1-2000 of #0
    0:00:01 machine 1 plays games 1-25 of #0
    0:00:02 machine 1 plays games 26-50 of #0
    0:00:04 machine 1 plays games 51-75 of #0
    0:00:05 machine 1 plays games 76-100 of #0
    0:00:07 machine 1 plays games 101-125 of #0
    0:00:08 machine 1 plays games 126-150 of #0
    0:00:09 machine 1 plays games 151-175 of #0
    0:00:11 machine 1 plays games 176-200 of #0
    0:00:12 machine 1 plays games 201-225 of #0
    0:00:14 machine 1 plays games 226-250 of #0
    0:00:15 machine 1 plays games 251-275 of #0
    0:00:17 machine 1 plays games 276-300 of #0
    0:00:18 machine 1 plays games 301-325 of #0
    0:00:19 machine 1 plays games 326-350 of #0
    0:00:21 machine 1 plays games 351-375 of #0
    0:00:22 machine 1 plays games 376-400 of #0
    0:00:24 machine 1 plays games 401-425 of #0
    0:00:25 machine 1 plays games 426-450 of #0
    0:00:27 machine 1 plays games 451-475 of #0
    0:00:28 machine 1 plays games 476-500 of #0
    0:00:29 machine 1 plays games 501-525 of #0
    0:00:31 machine 1 plays games 526-550 of #0
    0:00:32 machine 1 plays games 551-575 of #0
    0:00:34 machine 1 plays games 576-600 of #0
    0:00:35 machine 1 plays games 601-625 of #0
    0:00:37 machine 1 plays games 626-650 of #0
    0:00:38 machine 1 plays games 651-675 of #0
    0:00:39 machine 1 plays games 676-700 of #0
    0:00:41 machine 1 plays games 701-725 of #0
    0:00:42 machine 1 plays games 726-750 of #0
    0:00:44 machine 1 plays games 751-775 of #0
    0:00:45 machine 1 plays games 776-800 of #0
    0:00:47 machine 1 plays games 801-825 of #0
    0:00:48 machine 1 plays games 826-850 of #0
    0:00:49 machine 1 plays games 851-875 of #0
    0:00:51 machine 1 plays games 876-900 of #0
    0:00:52 machine 1 plays games 901-925 of #0
    0:00:54 machine 1 plays games 926-950 of #0
    0:00:55 machine 1 plays games 951-975 of #0
    0:00:57 machine 1 plays games 976-1000 of #0
    0:00:58 machine 1 plays games 1001-1025 of #0
    0:00:59 machine 1 plays games 1026-1050 of #0
    0:01:01 machine 1 plays games 1051-1075 of #0
    0:01:02 machine 1 plays games 1076-1100 of #0
    0:01:04 machine 1 plays games 1101-1125 of #0
    0:01:05 machine 1 plays games 1126-1150 of #0
    0:01:06 machine 1 plays games 1151-1175 of #0
    0:01:08 machine 1 plays games 1176-1200 of #0
    0:01:09 machine 1 plays games 1201-1225 of #0
    0:01:11 machine 1 plays games 1226-1250 of #0
    0:01:12 machine 1 plays games 1251-1275 of #0
    0:01:14 machine 1 plays games 1276-1300 of #0
    0:01:15 machine 1 plays games 1301-1325 of #0
    0:01:16 machine 1 plays games 1326-1350 of #0
    0:01:18 machine 1 plays games 1351-1375 of #0
    0:01:19 machine 1 plays games 1376-1400 of #0
    0:01:21 machine 1 plays games 1401-1425 of #0
    0:01:22 machine 1 plays games 1426-1450 of #0
    0:01:24 machine 1 plays games 1451-1475 of #0
    0:01:25 machine 1 plays games 1476-1500 of #0
    0:01:26 machine 1 plays games 1501-1525 of #0
    0:01:28 machine 1 plays games 1526-1550 of #0
    0:01:29 machine 1 plays games 1551-1575 of #0
    0:01:31 machine 1 plays games 1576-1600 of #0
    0:01:32 machine 1 plays games 1601-1625 of #0
    0:01:34 machine 1 plays games 1626-1650 of #0
    0:01:35 machine 1 plays games 1651-1675 of #0
    0:01:36 machine 1 plays games 1676-1700 of #0
    0:01:38 machine 1 plays games 1701-1725 of #0
    0:01:39 machine 1 plays games 1726-1750 of #0
    0:01:41 machine 1 plays games 1751-1775 of #0
    0:01:42 machine 1 plays games 1776-1800 of #0
    0:01:44 machine 1 plays games 1801-1825 of #0
    0:01:45 machine 1 plays games 1826-1850 of #0
    0:01:46 machine 1 plays games 1851-1875 of #0
    0:01:48 machine 1 plays games 1876-1900 of #0
    0:01:49 machine 1 plays games 1901-1925 of #0
    0:01:51 machine 1 plays games 1926-1950 of #0
    0:01:52 machine 1 plays games 1951-1975 of #0
    0:01:54 machine 1 plays games 1976-2000 of #0
    0:01:57 #0 finishes stage 1 with a gap of 17.5%

    LADDER
    stage  batch  games so far  finished  promoted
        1  2,000         2,000         1         0

    PROMOTIONS, in order. #7(2/9) ranked 2nd of the 9 then finished.
    None.

    LEADERS, by stage and then by the gap between the best seat and the worst.
    variant  2nd seat  3rd seat  stage    wins by seat, %   gap  counted  played
    #0       nothing   nothing       1   42.0  33.6  24.5  17.5    2,000   2,000

    GAMES SPENT, fairest first. #7+25 took 25 more, which were lost or played twice.
    Stage 1, 2,000 games each:
      #0

    TOTALS
    Games: 2,000 counted, 2,000 played
    Simulated time: 0:01:57
    Crashes: 0
    Batches moved to another machine: 0
    Messages: 83 sent, 6 lost, 0 late, 3 repeated

    """
}

// #3's gap is 5.925 points, and the gain is 4.125.
test "a gap and a gain that are exact halves are rounded the same way" with scenarios {
  expect output_of("--final 1 --baseline 3 --verdict") == """
    FINAL
    heat  games so far  finalists  margin  out
    variant  2nd seat  3rd seat  heat    wins by seat, %   gap  counted
    #10      1 ahead   2 ahead      0   35.1  33.0  31.9  3.22   12,100
    Winner: #10

    BASELINE
    variant  2nd seat  3rd seat    wins by seat, %   gap  counted
    #10      1 ahead   2 ahead    34.4  33.0  32.6  1.80    4,000
    #3       nothing   2 ahead    35.5  29.6  35.0  5.93    4,000
    Gain: 4.13 points, give or take 4.74
    Too few games to tell which is fairer.

    """
}

// The gain is -0.575 points.
test "a loss that's an exact half is rounded away from zero" with scenarios {
  options = "--variants 20 --stages 1 --first-batch 4000 --seed 23 --final 1 --invite 10"
    + " --final-games 600000 --baseline 11 --verdict"
  expect output_of(options) == """
    FINAL
    heat  games so far  finalists  margin  out
       1         8,000          2    3.35    0
       2        16,000          2    2.37    0
       3        32,000          2    1.68    0
       4        64,000          2    1.19    0
       5       128,000          2    0.84    0
       6       256,000          2    0.59    0
    variant  2nd seat  3rd seat  heat    wins by seat, %   gap  counted
    #10      1 ahead   2 ahead      6   35.2  32.8  32.1  3.10  256,000
    #19      1 ahead   3 ahead      6   33.3  31.7  35.0  3.21  256,000
    Undecided: #10 #19
    The next heat needs 512,000 games, and the budget has 96,000 left.

    BASELINE
    variant  2nd seat  3rd seat    wins by seat, %   gap  counted
    #10      1 ahead   2 ahead    36.4  31.8  31.8  4.68    4,000
    #11      1 ahead   1 reroll   35.1  33.9  31.0  4.10    4,000
    Gain: -0.58 points, give or take 4.74
    Too few games to tell which is fairer.

    """
}
