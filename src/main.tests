// These tests run the real main on a simulated machine.
import server/scenarios { CommandResult, run_command }

fn run_with(options: Str) -> CommandResult {
  var result = CommandResult {}
  scenarios.run(main, autostart: false, () => { result = run_command(options) })
  result
}

// What the command prints. It has to succeed, with nothing on standard error.
fn output_of(options: Str) -> Text {
  result = run_with(options)
  expect result.exit_code == 0 and result.stderr == ""
  result.stdout
}

fn expect_refusal(options: Str, at_fault: Str) {
  result = run_with(options)
  expect result.exit_code == 2 and result.stdout == "" and result.stderr.contains(at_fault)
}

test "each option reaches the playtest" with scenarios {
  playtest = office.run(
    Plan { seed: 9, variants: 12, stages: 3, first_batch: 30, keep_one_in: 2 },
    Conditions {
      machines: 5,
      crashes: 7,
      network: NetworkFaults { lost: 11, late: 13, repeated: 17 },
    },
    _ => {},
  )

  plan = "--seed 9 --variants 12 --stages 3 --first-batch 30 --keep-one-in 2"
  conditions = "--machines 5 --crashes 7 --lost 11 --late 13 --repeated 17"
  expect output_of("{plan} {conditions} --leaders 4") == report.write(playtest, 4)
}

test "an option that's out of range is refused by name" with scenarios {
  (option, value) = each(
    ("--variants", 0),
    ("--variants", 1025),
    ("--stages", 0),
    ("--stages", 12),
    ("--first-batch", 0),
    ("--keep-one-in", 1),
    ("--machines", 0),
    ("--crashes", 76),
    ("--lost", 100),
    ("--seed", -1),
    ("--final", 0),
    ("--final", 1025),
  )

  expect_refusal("{option} {value}", option)
}

test "the trace shows a crashed batch resuming elsewhere, and then the same report" with scenarios {
  options = "--variants 2 --stages 2 --keep-one-in 2 --first-batch 25 --machines 2 --seed 18"
    + " --crashes 20 --lost 0 --late 0 --repeated 0"
  events = """
    0:00:00 machine 2 is offered games 1-25 of #0
    0:00:00 machine 1 is offered games 1-25 of #1
    0:00:01 machine 1 plays games 1-25 of #1
    0:00:02 #1 finishes stage 1 with a gap of 16.0%
    0:00:02 machine 2 plays games 1-25 of #0
    0:00:02 #0 finishes stage 1 with a gap of 12.0%
    0:00:02 #0 is promoted to stage 2, ranking 1 of 2
    0:00:02 machine 2 is offered games 26-75 of #0
    0:00:04 machine 2 plays games 26-50 of #0
    0:00:04 machine 2 crashes
    0:00:16 machine 1 crashes
    0:00:40 machine 1 restarts
    0:00:41 #0 moves from machine 2 to machine 1
    0:00:41 machine 1 is offered games 26-75 of #0
    0:00:42 machine 1 plays games 26-50 of #0
    0:00:44 machine 1 plays games 51-75 of #0
    0:00:44 #0 finishes stage 2 with a gap of 17.3%
    """

  plain = output_of(options)
  expect plain.contains("Games: 100 counted, 125 played\n")
  expect output_of("{options} --trace") == "{events}\n\n{plain}"
}

test "the default playtest's final has a winner" with scenarios {
  expect output_of("--final 10 --verdict") == """
    FINAL
    heat  games so far  finalists  margin  out
       1        24,200         10    1.93    5
       2        48,400          5    1.36    2
       3        96,800          3    0.96    1
       4       193,600          2    0.68    0
       5       387,200          2    0.48    1
    variant  2nd seat  3rd seat           heat    wins by seat, %   gap  counted
    #10      1 ahead   2 ahead               5   35.0  32.9  32.0  2.99  387,200
    #19      1 ahead   3 ahead               5   33.3  31.5  35.2  3.74  387,200
    #11      1 ahead   1 reroll              3   35.5  33.2  31.3  4.18   96,800
    #37      2 ahead   1 ahead, 1 reroll     2   31.1  35.3  33.6  4.16   48,400
    #35      1 ahead   2 rerolls             2   32.8  31.5  35.7  4.27   48,400
    #68      1 reroll  2 rerolls             1   30.6  35.5  33.9  4.95   24,200
    #20      1 ahead   1 ahead, 1 reroll     1   32.5  31.2  36.3  5.05   24,200
    #130     2 ahead   3 rerolls             1   29.9  36.0  34.2  6.11   24,200
    #145     1 reroll  3 rerolls             1   29.3  35.5  35.2  6.24   24,200
    #3       nothing   2 ahead               1   36.5  29.2  34.3  7.38   24,200
    Winner: #10

    """
}

test "a final on a bad day, with a leader invited and a guest invited twice" with scenarios {
  options =
    "--variants 12 --stages 1 --first-batch 1000 --crashes 30 --lost 30 --late 30 --repeated 30"
      + " --seed 18 --final 3 --invite 0 --invite 10 --invite 0 --verdict"
  expect output_of(options) == """
    FINAL
    heat  games so far  finalists  margin  out
       1         2,000          4    6.71    1
       2         4,000          3    4.74    0
       3         8,000          3    3.35    1
       4        16,000          2    2.37    0
       5        32,000          2    1.68    0
       6        64,000          2    1.19    0
       7       128,000          2    0.84    0
       8       256,000          2    0.59    0
       9       512,000          2    0.42    1
    variant  2nd seat  3rd seat  heat    wins by seat, %    gap  counted
    #10      1 ahead   2 ahead      9   35.1  32.9  31.9   3.20  512,000
    #11      1 ahead   1 reroll     9   35.3  33.2  31.5   3.82  512,000
    #4       nothing   1 reroll     3   36.0  29.8  34.2   6.29    8,000
    #0       nothing   nothing      1   41.9  32.6  25.5  16.40    2,000
    Winner: #10

    """
}

test "a heat that just fits the budget is played" with scenarios {
  expect output_of("--final 3 --invite 0 --invite 2 --final-games 156800 --verdict") == """
    FINAL
    heat  games so far  finalists  margin  out
       1        24,200          5    1.93    2
       2        48,400          3    1.36    0
    variant  2nd seat  3rd seat  heat    wins by seat, %    gap  counted
    #10      1 ahead   2 ahead      2   34.9  32.9  32.2   2.71   48,400
    #19      1 ahead   3 ahead      2   33.3  31.6  35.1   3.48   48,400
    #11      1 ahead   1 reroll     2   35.3  33.3  31.4   3.84   48,400
    #0       nothing   nothing      1   42.2  31.5  26.2  16.01   24,200
    #2       1 ahead   nothing      1   40.3  36.4  23.4  16.91   24,200
    Undecided: #10 #19 #11
    The next heat needs 145,200 games, and the budget has 0 left.

    """
}

test "a heat that's one game over the budget isn't" with scenarios {
  expect output_of("--final 3 --invite 0 --invite 2 --final-games 84199 --verdict") == """
    FINAL
    heat  games so far  finalists  margin  out
    variant  2nd seat  3rd seat  heat    wins by seat, %    gap  counted
    #10      1 ahead   2 ahead      0   35.1  33.0  31.9   3.22   12,100
    #11      1 ahead   1 reroll     0   35.1  33.1  31.8   3.36   12,100
    #19      1 ahead   3 ahead      0   32.8  31.8  35.4   3.64   12,100
    #0       nothing   nothing      0   47.3  27.0  25.8  21.50      400
    #2       1 ahead   nothing      0   34.0  45.0  21.0  24.00      100
    Undecided: #10 #11 #19 #0 #2
    The next heat needs 84,200 games, and the budget has 84,199 left.

    """
}

test "a finalist that's behind by just the margin stays in" with scenarios {
  options = "--variants 20 --stages 1 --first-batch 50"
    + " --seed 18 --final 1 --invite 19 --invite 7 --invite 14 --final-games 250 --verdict"
  expect output_of(options) == """
    FINAL
    heat  games so far  finalists  margin  out
       1           100          4   30.00    1
    variant  2nd seat  3rd seat  heat    wins by seat, %    gap  counted
    #19      1 ahead   3 ahead      1   34.0  32.0  34.0   2.00      100
    #11      1 ahead   1 reroll     1   30.0  35.0  35.0   5.00      100
    #7       1 reroll  nothing      1   40.0  46.0  14.0  32.00      100
    #14      1 reroll  1 ahead      1   23.0  55.0  22.0  33.00      100
    Undecided: #19 #11 #7
    The next heat needs 300 games, and the budget has 50 left.

    """
}

test "a lone finalist wins without playing" with scenarios {
  expect output_of("--variants 1 --final 5 --verdict") == """
    FINAL
    heat  games so far  finalists  margin  out
    variant  2nd seat  3rd seat  heat    wins by seat, %    gap  counted
    #0       nothing   nothing      0   44.0  25.0  31.0  19.00      100
    Winner: #0

    """
}

test "an option that needs a final, or a guest that isn't there, is refused by name"
    with scenarios {
  (options, at_fault) = each(
    ("--variants 100 --final 3 --invite 100", "--invite"),
    ("--variants 100 --final 3 --invite 99 --invite 100 --invite 0 --trace", "--invite"),
    ("--final 3 --invite 1024", "--invite"),
    ("--final 3 --invite -1", "--invite"),
    ("--final 3 --final-games 0", "--final-games"),
    ("--final 3 --final-games 100000001", "--final-games"),
    ("--invite 0", "--invite"),
    ("--final-games 5000000", "--final-games"),
    ("--verdict", "--verdict"),
  )

  expect_refusal(options, at_fault)
}

expect cli.parse<Options>("playtest", ["--final", "2"]).terms()?.budget == 5_000_000

test "the trace goes on through the final, before the report or the verdict" with scenarios {
  options = "--variants 20 --stages 1 --first-batch 50 --seed 18 --final 1 --invite 14 --invite 19"
    + " --final-games 150"
  verdict = output_of("{options} --verdict")
  whole = output_of(options)
  expect whole.contains("\n\n{verdict}\nTOTALS\n")

  traced = output_of("{options} --trace")
  events = traced.strip_suffix("\n{whole}") else panic("the report comes last")
  expect events.contains(" #14 finishes heat 1 with a gap of 33.00%\n")
  expect events.ends_with(" #14 is out after heat 1\n")
  expect output_of("{options} --trace --verdict") == "{events}\n{verdict}"
}

test "a baseline comes just before TOTALS" with scenarios {
  expect output_of("--variants 6 --stages 1 --first-batch 1000 --leaders 3 --baseline 0") == """
    LADDER
    stage  batch  games so far  finished  promoted
        1  1,000         1,000         6         0

    PROMOTIONS, in order. #7(2/9) ranked 2nd of the 9 then finished.
    None.

    LEADERS, by stage and then by the gap between the best seat and the worst.
    variant  2nd seat  3rd seat  stage    wins by seat, %   gap  counted  played
    #3       nothing   2 ahead       1   35.7  30.2  34.1   5.5    1,000   1,000
    #1       nothing   1 ahead       1   36.0  33.6  30.4   5.6    1,000   1,000
    #5       1 ahead   1 ahead       1   38.5  33.5  28.0  10.5    1,000   1,025

    GAMES SPENT, fairest first. #7+25 took 25 more, which were lost or played twice.
    Stage 1, 1,000 games each:
      #3 #1 #5+25 #4+75 #0+50 #2+100

    BASELINE
    variant  2nd seat  3rd seat    wins by seat, %    gap  counted
    #3       nothing   2 ahead    35.7  30.2  34.1   5.50    1,000
    #0       nothing   nothing    42.3  31.4  26.3  16.00    1,000
    Gain: 10.50 points, give or take 9.49

    TOTALS
    Games: 6,000 counted, 6,250 played
    Simulated time: 0:02:45
    Crashes: 6
    Batches moved to another machine: 7
    Messages: 492 sent, 30 lost, 22 late, 21 repeated

    """
}

test "a baseline needn't be among the leaders that are shown" with scenarios {
  expect output_of("--variants 12 --stages 2 --first-batch 200 --leaders 1 --baseline 5") == """
    LADDER
    stage  batch  games so far  finished  promoted
        1    200           200        12         5
        2    600           800         5         0

    PROMOTIONS, in order. #7(2/9) ranked 2nd of the 9 then finished.
    Stage 1 to 2:
      #5(1/3) #3(1/4) #1(1/5) #11(2/6) #4(4/12)

    LEADERS, by stage and then by the gap between the best seat and the worst.
    variant  2nd seat  3rd seat  stage    wins by seat, %  gap  counted  played
    #11      1 ahead   1 reroll      2   32.9  34.3  32.9  1.4      800     875

    GAMES SPENT, fairest first. #7+25 took 25 more, which were lost or played twice.
    Stage 2, 800 games each:
      #11+75 #3 #1 #5 #4+25
    Stage 1, 200 games each:
      #10 #2+25 #8 #9 #0 #6+25 #7+25

    BASELINE
    variant  2nd seat  3rd seat    wins by seat, %   gap  counted
    #11      1 ahead   1 reroll   32.9  34.3  32.9  1.38      800
    #5       1 ahead   1 ahead    38.8  32.4  28.9  9.88      800
    Gain: 8.50 points, give or take 10.61
    Too few games to tell which is fairer.

    TOTALS
    Games: 5,400 counted, 5,575 played
    Simulated time: 0:02:23
    Crashes: 5
    Batches moved to another machine: 7
    Messages: 401 sent, 12 lost, 18 late, 16 repeated

    """
}

test "a baseline follows an undecided verdict" with scenarios {
  expect output_of("--final 3 --invite 0 --final-games 60100 --verdict --baseline 0") == """
    FINAL
    heat  games so far  finalists  margin  out
       1        24,200          4    1.93    1
    variant  2nd seat  3rd seat  heat    wins by seat, %    gap  counted
    #10      1 ahead   2 ahead      1   35.1  32.7  32.2   2.88   24,200
    #19      1 ahead   3 ahead      1   32.9  32.0  35.1   3.15   24,200
    #11      1 ahead   1 reroll     1   35.5  33.3  31.1   4.38   24,200
    #0       nothing   nothing      1   42.2  31.5  26.2  16.01   24,200
    Undecided: #10 #19 #11
    The next heat needs 72,600 games, and the budget has 0 left.

    BASELINE
    variant  2nd seat  3rd seat    wins by seat, %    gap  counted
    #10      1 ahead   2 ahead    35.1  32.7  32.2   2.88   24,200
    #0       nothing   nothing    42.2  31.5  26.2  16.01   24,200
    Gain: 13.14 points, give or take 1.93

    """
}

test "a baseline follows a winner's verdict" with scenarios {
  expect output_of("--seed 4 --final 2 --verdict --baseline 43") == """
    FINAL
    heat  games so far  finalists  margin  out
       1        24,200          2    1.93    0
       2        48,400          2    1.36    0
       3        96,800          2    0.96    1
    variant  2nd seat  3rd seat           heat    wins by seat, %   gap  counted
    #10      1 ahead   2 ahead               3   34.9  33.3  31.8  3.13   96,800
    #43      1 reroll  1 ahead, 1 reroll     3   30.9  35.5  33.6  4.53   96,800
    Winner: #10

    BASELINE
    variant  2nd seat  3rd seat             wins by seat, %   gap  counted
    #10      1 ahead   2 ahead             34.9  33.3  31.8  3.13   96,800
    #43      1 reroll  1 ahead, 1 reroll   30.9  35.5  33.6  4.53   96,800
    Gain: 1.40 points, give or take 0.96

    """
}

test "a baseline follows the final in the whole report" with scenarios {
  options =
    "--variants 6 --stages 1 --first-batch 1000 --leaders 2" + " --final 1 --invite 0 --baseline 0"
  expect output_of(options) == """
    LADDER
    stage  batch  games so far  finished  promoted
        1  1,000         1,000         6         0

    PROMOTIONS, in order. #7(2/9) ranked 2nd of the 9 then finished.
    None.

    LEADERS, by stage and then by the gap between the best seat and the worst.
    variant  2nd seat  3rd seat  stage    wins by seat, %  gap  counted  played
    #3       nothing   2 ahead       1   35.7  30.2  34.1  5.5    1,000   1,000
    #1       nothing   1 ahead       1   36.0  33.6  30.4  5.6    1,000   1,000

    GAMES SPENT, fairest first. #7+25 took 25 more, which were lost or played twice.
    Stage 1, 1,000 games each:
      #3 #1 #5+25 #4+75 #0+50 #2+100
    Final:
      #3:1,000+125 #0:1,000+75

    FINAL
    heat  games so far  finalists  margin  out
       1         2,000          2    6.71    1
    variant  2nd seat  3rd seat  heat    wins by seat, %    gap  counted
    #3       nothing   2 ahead      1   35.9  29.7  34.5   6.15    2,000
    #0       nothing   nothing      1   42.2  31.1  26.7  15.50    2,000
    Winner: #3

    BASELINE
    variant  2nd seat  3rd seat    wins by seat, %    gap  counted
    #3       nothing   2 ahead    35.9  29.7  34.5   6.15    2,000
    #0       nothing   nothing    42.2  31.1  26.7  15.50    2,000
    Gain: 9.35 points, give or take 6.71

    TOTALS
    Games: 8,000 counted, 8,450 played
    Simulated time: 0:06:13
    Crashes: 12
    Batches moved to another machine: 15
    Messages: 964 sent, 47 lost, 44 late, 37 repeated

    """
}

test "a baseline that ties with the best gains nothing" with scenarios {
  options = "--variants 12 --stages 1 --first-batch 50 --seed 8"
    + " --final 2 --final-games 1 --verdict --baseline 8"
  expect output_of(options) == """
    FINAL
    heat  games so far  finalists  margin  out
    variant  2nd seat  3rd seat  heat    wins by seat, %   gap  counted
    #5       1 ahead   1 ahead      0   34.0  32.0  34.0  2.00       50
    #8       nothing   3 ahead      0   34.0  32.0  34.0  2.00       50
    Undecided: #5 #8
    The next heat needs 100 games, and the budget has 1 left.

    BASELINE
    variant  2nd seat  3rd seat    wins by seat, %   gap  counted
    #5       1 ahead   1 ahead    34.0  32.0  34.0  2.00       50
    #8       nothing   3 ahead    34.0  32.0  34.0  2.00       50
    Gain: 0.00 points, give or take 42.43
    Too few games to tell which is fairer.

    """
}

test "a baseline that's the best fills both rows" with scenarios {
  expect output_of("--variants 1 --final 1 --verdict --baseline 0") == """
    FINAL
    heat  games so far  finalists  margin  out
    variant  2nd seat  3rd seat  heat    wins by seat, %    gap  counted
    #0       nothing   nothing      0   44.0  25.0  31.0  19.00      100
    Winner: #0

    BASELINE
    variant  2nd seat  3rd seat    wins by seat, %    gap  counted
    #0       nothing   nothing    44.0  25.0  31.0  19.00      100
    #0       nothing   nothing    44.0  25.0  31.0  19.00      100
    Gain: 0.00 points

    """
}

test "a baseline that the playtest doesn't have is refused by name" with scenarios {
  options = each(
    "--variants 100 --baseline 100 --trace",
    "--baseline 324 --final 3 --verdict",
    "--variants 1024 --baseline 1024",
    "--baseline -1",
  )

  expect_refusal(options, "--baseline")
}

test "--help lists the baseline" with scenarios {
  expect output_of("--help").contains("\n  --baseline V ")
}

test "a baseline changes nothing else in the report or the trace" with scenarios {
  options = "--variants 12 --stages 3 --first-batch 20 --keep-one-in 2 --crashes 10 --trace"
    + each("", " --final 2 --final-games 2000", " --final 2 --final-games 2000 --verdict")
  variant = each(0, 3, 11)
  plain = output_of(options)
  output = output_of("{options} --baseline {variant}")
  (before, some(rest)) = output.cut_text("\nBASELINE\n") else panic("it has the section")
  (_, some(from_gain)) = rest.cut_text("\nGain: ") else panic("the section has a gain")
  (_, some(after)) = from_gain.cut('\n') else panic("the gain's line ends")
  expect before + after.trim_prefix("Too few games to tell which is fairer.\n") == plain
}

// #10 has 12,100 games by the end of the ladder, and #0 has 400.
test "the default playtest's leader is shown on the games that #0 got" with scenarios {
  section = """
    BASELINE
    variant  2nd seat  3rd seat    wins by seat, %    gap  counted
    #10      1 ahead   2 ahead    34.8  33.8  31.5   3.25      400
    #0       nothing   nothing    47.3  27.0  25.8  21.50      400
    Gain: 18.25 points, give or take 15.00
    """

  expect output_of("--baseline 0").contains("\n\n{section}\n\nTOTALS\n")
}

// #10 did badly in its 20 games on the ladder, and wins as a guest. #0 isn't in the final.
test "a baseline that did better on the shared games gives a gain below zero" with scenarios {
  options = "--variants 12 --stages 3 --first-batch 20 --keep-one-in 2"
    + " --final 1 --invite 10 --final-games 20000 --verdict --baseline 0"
  ending = """
    Winner: #10

    BASELINE
    variant  2nd seat  3rd seat    wins by seat, %    gap  counted
    #10      1 ahead   2 ahead    15.0  35.0  50.0  35.00       20
    #0       nothing   nothing    40.0  25.0  35.0  15.00       20
    Gain: -20.00 points, give or take 67.08
    Too few games to tell which is fairer.

    """

  expect output_of(options).ends_with(ending)
}

// #3's gap is 237 games in 4,000, which is 5.925 points.
test "a gap that's an exact half is rounded up" with scenarios {
  row = "#3       nothing   2 ahead    35.5  29.6  35.0  5.93    4,000"
  expect output_of("--baseline 3").contains("\n{row}\nGain: 4.13 points")
}

// The gap is 17.45 points, and the shares are 41.95, 33.55 and 24.5.
test "an exact half is rounded up in the trace and in the leaders' table" with scenarios {
  options = "--variants 1 --stages 1 --first-batch 2000 --machines 1 --seed 4 --trace"
  expect output_of(options) == """
    0:00:00 machine 1 is offered games 1-2000 of #0
    0:00:01 machine 1 plays games 1-25 of #0
    0:00:02 machine 1 plays games 26-50 of #0
    0:00:04 machine 1 plays games 51-75 of #0
    0:00:05 machine 1 plays games 76-100 of #0
    0:00:07 machine 1 plays games 101-125 of #0
    0:00:08 machine 1 plays games 126-150 of #0
    0:00:09 machine 1 plays games 151-175 of #0
    0:00:11 machine 1 plays games 176-200 of #0
    0:00:12 machine 1 plays games 201-225 of #0
    0:00:14 machine 1 plays games 226-250 of #0
    0:00:15 machine 1 plays games 251-275 of #0
    0:00:17 machine 1 plays games 276-300 of #0
    0:00:18 machine 1 plays games 301-325 of #0
    0:00:19 machine 1 plays games 326-350 of #0
    0:00:21 machine 1 plays games 351-375 of #0
    0:00:22 machine 1 plays games 376-400 of #0
    0:00:24 machine 1 plays games 401-425 of #0
    0:00:25 machine 1 plays games 426-450 of #0
    0:00:27 machine 1 plays games 451-475 of #0
    0:00:28 machine 1 plays games 476-500 of #0
    0:00:29 machine 1 plays games 501-525 of #0
    0:00:31 machine 1 plays games 526-550 of #0
    0:00:32 machine 1 plays games 551-575 of #0
    0:00:34 machine 1 plays games 576-600 of #0
    0:00:35 machine 1 plays games 601-625 of #0
    0:00:37 machine 1 plays games 626-650 of #0
    0:00:38 machine 1 plays games 651-675 of #0
    0:00:39 machine 1 plays games 676-700 of #0
    0:00:41 machine 1 plays games 701-725 of #0
    0:00:42 machine 1 plays games 726-750 of #0
    0:00:44 machine 1 plays games 751-775 of #0
    0:00:45 machine 1 plays games 776-800 of #0
    0:00:47 machine 1 plays games 801-825 of #0
    0:00:48 machine 1 plays games 826-850 of #0
    0:00:49 machine 1 plays games 851-875 of #0
    0:00:51 machine 1 plays games 876-900 of #0
    0:00:52 machine 1 plays games 901-925 of #0
    0:00:54 machine 1 plays games 926-950 of #0
    0:00:55 machine 1 plays games 951-975 of #0
    0:00:57 machine 1 plays games 976-1000 of #0
    0:00:58 machine 1 plays games 1001-1025 of #0
    0:00:59 machine 1 plays games 1026-1050 of #0
    0:01:01 machine 1 plays games 1051-1075 of #0
    0:01:02 machine 1 plays games 1076-1100 of #0
    0:01:04 machine 1 plays games 1101-1125 of #0
    0:01:05 machine 1 plays games 1126-1150 of #0
    0:01:06 machine 1 plays games 1151-1175 of #0
    0:01:08 machine 1 plays games 1176-1200 of #0
    0:01:09 machine 1 plays games 1201-1225 of #0
    0:01:11 machine 1 plays games 1226-1250 of #0
    0:01:12 machine 1 plays games 1251-1275 of #0
    0:01:14 machine 1 plays games 1276-1300 of #0
    0:01:15 machine 1 plays games 1301-1325 of #0
    0:01:16 machine 1 plays games 1326-1350 of #0
    0:01:18 machine 1 plays games 1351-1375 of #0
    0:01:19 machine 1 plays games 1376-1400 of #0
    0:01:21 machine 1 plays games 1401-1425 of #0
    0:01:22 machine 1 plays games 1426-1450 of #0
    0:01:24 machine 1 plays games 1451-1475 of #0
    0:01:25 machine 1 plays games 1476-1500 of #0
    0:01:26 machine 1 plays games 1501-1525 of #0
    0:01:28 machine 1 plays games 1526-1550 of #0
    0:01:29 machine 1 plays games 1551-1575 of #0
    0:01:31 machine 1 plays games 1576-1600 of #0
    0:01:32 machine 1 plays games 1601-1625 of #0
    0:01:34 machine 1 plays games 1626-1650 of #0
    0:01:35 machine 1 plays games 1651-1675 of #0
    0:01:36 machine 1 plays games 1676-1700 of #0
    0:01:38 machine 1 plays games 1701-1725 of #0
    0:01:39 machine 1 plays games 1726-1750 of #0
    0:01:41 machine 1 plays games 1751-1775 of #0
    0:01:42 machine 1 plays games 1776-1800 of #0
    0:01:44 machine 1 plays games 1801-1825 of #0
    0:01:45 machine 1 plays games 1826-1850 of #0
    0:01:46 machine 1 plays games 1851-1875 of #0
    0:01:48 machine 1 plays games 1876-1900 of #0
    0:01:49 machine 1 plays games 1901-1925 of #0
    0:01:51 machine 1 plays games 1926-1950 of #0
    0:01:52 machine 1 plays games 1951-1975 of #0
    0:01:54 machine 1 plays games 1976-2000 of #0
    0:01:57 #0 finishes stage 1 with a gap of 17.5%

    LADDER
    stage  batch  games so far  finished  promoted
        1  2,000         2,000         1         0

    PROMOTIONS, in order. #7(2/9) ranked 2nd of the 9 then finished.
    None.

    LEADERS, by stage and then by the gap between the best seat and the worst.
    variant  2nd seat  3rd seat  stage    wins by seat, %   gap  counted  played
    #0       nothing   nothing       1   42.0  33.6  24.5  17.5    2,000   2,000

    GAMES SPENT, fairest first. #7+25 took 25 more, which were lost or played twice.
    Stage 1, 2,000 games each:
      #0

    TOTALS
    Games: 2,000 counted, 2,000 played
    Simulated time: 0:01:57
    Crashes: 0
    Batches moved to another machine: 0
    Messages: 83 sent, 6 lost, 0 late, 3 repeated

    """
}

// #10 is really about 4 points fairer than #3.
test "a loss on few games has its margin, and a warning" with scenarios {
  expect output_of("--seed 102 --final 3 --invite 10 --baseline 3 --verdict") == """
    FINAL
    heat  games so far  finalists  margin  out
       1        24,200          4    1.93    1
       2        48,400          3    1.36    0
       3        96,800          3    0.96    1
       4       193,600          2    0.68    0
       5       387,200          2    0.48    1
    variant  2nd seat  3rd seat           heat    wins by seat, %   gap  counted
    #10      1 ahead   2 ahead               5   34.9  32.9  32.2  2.76  387,200
    #19      1 ahead   3 ahead               5   33.2  31.7  35.1  3.45  387,200
    #11      1 ahead   1 reroll              3   35.3  33.4  31.3  3.92   96,800
    #43      1 reroll  1 ahead, 1 reroll     1   30.7  35.4  33.9  4.70   24,200
    Winner: #10

    BASELINE
    variant  2nd seat  3rd seat    wins by seat, %    gap  counted
    #10      1 ahead   2 ahead    49.0  32.0  19.0  30.00      100
    #3       nothing   2 ahead    40.0  32.0  28.0  12.00      100
    Gain: -18.00 points, give or take 30.00
    Too few games to tell which is fairer.

    """
}

test "a gain that's larger than its margin has no warning" with scenarios {
  expect output_of("--seed 160 --final 1 --baseline 0 --verdict") == """
    FINAL
    heat  games so far  finalists  margin  out
    variant  2nd seat  3rd seat  heat    wins by seat, %   gap  counted
    #10      1 ahead   2 ahead      0   35.8  31.8  32.4  3.94   12,100
    Winner: #10

    BASELINE
    variant  2nd seat  3rd seat    wins by seat, %    gap  counted
    #10      1 ahead   2 ahead    38.0  27.0  35.0  11.00      100
    #0       nothing   nothing    60.0  24.0  16.0  44.00      100
    Gain: 33.00 points, give or take 30.00

    """
}

test "a gain that's just its margin has the warning" with scenarios {
  expect output_of("--variants 20 --stages 1 --seed 18 --leaders 1 --baseline 7") == """
    LADDER
    stage  batch  games so far  finished  promoted
        1    100           100        20         0

    PROMOTIONS, in order. #7(2/9) ranked 2nd of the 9 then finished.
    None.

    LEADERS, by stage and then by the gap between the best seat and the worst.
    variant  2nd seat  3rd seat  stage    wins by seat, %  gap  counted  played
    #19      1 ahead   3 ahead       1   34.0  32.0  34.0  2.0      100     100

    GAMES SPENT, fairest first. #7+25 took 25 more, which were lost or played twice.
    Stage 1, 100 games each:
      #19 #11+25 #17 #3 #4 #10+75 #1 #9 #12 #18+25 #2 #5 #8 #0 #16+50 #15 #6 #7 #14 #13

    BASELINE
    variant  2nd seat  3rd seat    wins by seat, %    gap  counted
    #19      1 ahead   3 ahead    34.0  32.0  34.0   2.00      100
    #7       1 reroll  nothing    40.0  46.0  14.0  32.00      100
    Gain: 30.00 points, give or take 30.00
    Too few games to tell which is fairer.

    TOTALS
    Games: 2,000 counted, 2,175 played
    Simulated time: 0:00:31
    Crashes: 0
    Batches moved to another machine: 6
    Messages: 156 sent, 7 lost, 11 late, 14 repeated

    """
}

test "a gain that's one game more than its margin doesn't" with scenarios {
  expect output_of("--variants 20 --stages 1 --seed 18 --final 1 --baseline 14 --verdict") == """
    FINAL
    heat  games so far  finalists  margin  out
    variant  2nd seat  3rd seat  heat    wins by seat, %   gap  counted
    #19      1 ahead   3 ahead      0   34.0  32.0  34.0  2.00      100
    Winner: #19

    BASELINE
    variant  2nd seat  3rd seat    wins by seat, %    gap  counted
    #19      1 ahead   3 ahead    34.0  32.0  34.0   2.00      100
    #14      1 reroll  1 ahead    23.0  55.0  22.0  33.00      100
    Gain: 31.00 points, give or take 30.00

    """
}

// They're 5.925 and 4.125.
test "a gap and a gain that are exact halves are rounded the same way" with scenarios {
  expect output_of("--final 1 --baseline 3 --verdict") == """
    FINAL
    heat  games so far  finalists  margin  out
    variant  2nd seat  3rd seat  heat    wins by seat, %   gap  counted
    #10      1 ahead   2 ahead      0   35.1  33.0  31.9  3.22   12,100
    Winner: #10

    BASELINE
    variant  2nd seat  3rd seat    wins by seat, %   gap  counted
    #10      1 ahead   2 ahead    34.4  33.0  32.6  1.80    4,000
    #3       nothing   2 ahead    35.5  29.6  35.0  5.93    4,000
    Gain: 4.13 points, give or take 4.74
    Too few games to tell which is fairer.

    """
}

// It's -0.575.
test "a loss that's an exact half is rounded away from zero" with scenarios {
  options = "--variants 20 --stages 1 --first-batch 4000 --seed 23 --final 1 --invite 10"
    + " --final-games 600000 --baseline 11 --verdict"
  expect output_of(options) == """
    FINAL
    heat  games so far  finalists  margin  out
       1         8,000          2    3.35    0
       2        16,000          2    2.37    0
       3        32,000          2    1.68    0
       4        64,000          2    1.19    0
       5       128,000          2    0.84    0
       6       256,000          2    0.59    0
    variant  2nd seat  3rd seat  heat    wins by seat, %   gap  counted
    #10      1 ahead   2 ahead      6   35.2  32.8  32.1  3.10  256,000
    #19      1 ahead   3 ahead      6   33.3  31.7  35.0  3.21  256,000
    Undecided: #10 #19
    The next heat needs 512,000 games, and the budget has 96,000 left.

    BASELINE
    variant  2nd seat  3rd seat    wins by seat, %   gap  counted
    #10      1 ahead   2 ahead    36.4  31.8  31.8  4.68    4,000
    #11      1 ahead   1 reroll   35.1  33.9  31.0  4.10    4,000
    Gain: -0.58 points, give or take 4.74
    Too few games to tell which is fairer.

    """
}

test "a playtest on the worst day reports its simulated time" with scenarios {
  options = "--machines 1 --crashes 75 --lost 75 --late 75 --repeated 75 --variants 2"
    + " --stages 1 --first-batch 5000"
  expect output_of(options) == """
    LADDER
    stage  batch  games so far  finished  promoted
        1  5,000         5,000         2         0

    PROMOTIONS, in order. #7(2/9) ranked 2nd of the 9 then finished.
    None.

    LEADERS, by stage and then by the gap between the best seat and the worst.
    variant  2nd seat  3rd seat  stage    wins by seat, %   gap  counted  played
    #1       nothing   1 ahead       1   39.5  30.8  29.8   9.7    5,000  54,350
    #0       nothing   nothing       1   42.4  31.8  25.7  16.7    5,000  63,875

    GAMES SPENT, fairest first. #7+25 took 25 more, which were lost or played twice.
    Stage 1, 5,000 games each:
      #1+49350 #0+58875

    TOTALS
    Games: 10,000 counted, 118,225 played
    Simulated time: 35881:37:19
    Crashes: 1,956,776
    Batches moved to another machine: 0
    Messages: 936,924 sent, 702,575 lost, 175,680 late, 175,975 repeated

    """
}
