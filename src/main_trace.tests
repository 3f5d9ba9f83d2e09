// What the command prints with --trace.
import server/scenarios
import ./main { output_of }

test "the trace shows a crashed batch resuming elsewhere, and then the same report" with scenarios {
  options = "--variants 2 --stages 2 --keep-one-in 2 --first-batch 25 --machines 2 --seed 18"
    + " --crashes 20 --lost 0 --late 0 --repeated 0"
  events = """
    0:00:00 machine 2 is offered games 1-25 of #0
    0:00:00 machine 1 is offered games 1-25 of #1
    0:00:01 machine 1 plays games 1-25 of #1
    0:00:02 #1 finishes stage 1 with a gap of 16.0%
    0:00:02 machine 2 plays games 1-25 of #0
    0:00:02 #0 finishes stage 1 with a gap of 12.0%
    0:00:02 #0 is promoted to stage 2, ranking 1 of 2
    0:00:02 machine 2 is offered games 26-75 of #0
    0:00:04 machine 2 plays games 26-50 of #0
    0:00:04 machine 2 crashes
    0:00:16 machine 1 crashes
    0:00:40 machine 1 restarts
    0:00:41 #0 moves from machine 2 to machine 1
    0:00:41 machine 1 is offered games 26-75 of #0
    0:00:42 machine 1 plays games 26-50 of #0
    0:00:44 machine 1 plays games 51-75 of #0
    0:00:44 #0 finishes stage 2 with a gap of 17.3%
    """

  plain = output_of(options)
  expect plain.contains("Games: 100 counted, 125 played\n")
  expect output_of("{options} --trace") == "{events}\n\n{plain}"
}

test "the trace goes on through the final, before the report or the verdict" with scenarios {
  options = "--variants 20 --stages 1 --first-batch 50 --seed 18 --final 1 --invite 14 --invite 19"
    + " --final-games 150"
  verdict = output_of("{options} --verdict")
  whole = output_of(options)
  expect whole.contains("\n\n{verdict}\nTOTALS\n")

  traced = output_of("{options} --trace")
  events = traced.strip_suffix("\n{whole}") else panic("the report comes last")
  expect events.contains(" #14 finishes heat 1 with a gap of 33.00%\n")
  expect events.ends_with(" #14 is out after heat 1\n")
  expect output_of("{options} --trace --verdict") == "{events}\n{verdict}"
}

// This machine takes 57 ms over a game, so 1.425 seconds over a round.
test "the trace shows every round of a long batch, at the machine's own pace" with scenarios {
  var events = "0:00:00 machine 1 is offered games 1-2000 of #0\n"
  for round in 1..=80 {
    seconds = round * 1425 / 1000
    time = "0:0{seconds / 60}:{(seconds % 60).zero_pad(2)}"
    events += "{time} machine 1 plays games {25 * round - 24}-{25 * round} of #0\n"
  }

  options = "--variants 1 --stages 1 --first-batch 2000 --machines 1 --seed 4 --trace"
  expect output_of(options) == events + """
    0:01:57 #0 finishes stage 1 with a gap of 17.5%

    LADDER
    stage  batch  games so far  finished  promoted
        1  2,000         2,000         1         0

    PROMOTIONS, in order. #7(2/9) ranked 2nd of the 9 then finished.
    None.

    LEADERS, by stage and then by the gap between the best seat and the worst.
    variant  2nd seat  3rd seat  stage    wins by seat, %   gap  counted  played
    #0       nothing   nothing       1   42.0  33.6  24.5  17.5    2,000   2,000

    GAMES SPENT, fairest first. #7+25 took 25 more, which were lost or played twice.
    Stage 1, 2,000 games each:
      #0

    TOTALS
    Games: 2,000 counted, 2,000 played
    Simulated time: 0:01:57
    Crashes: 0
    Batches moved to another machine: 0
    Messages: 83 sent, 6 lost, 0 late, 3 repeated

    """
}

test "batches go out and move in order, on the ladder and in a final" with scenarios {
  options = "--variants 6 --stages 2 --keep-one-in 2 --first-batch 10 --machines 4 --crashes 10"
    + " --seed 212 --final 3 --invite 0 --final-games 200 --baseline 0 --verdict --trace"
  expect output_of(options) == """
    0:00:00 machine 3 crashes
    0:00:00 machine 1 is offered games 1-10 of #4
    0:00:00 machine 2 is offered games 1-10 of #5
    0:00:00 machine 4 is offered games 1-10 of #2
    0:00:00 machine 2 plays games 1-10 of #5
    0:00:00 machine 1 plays games 1-10 of #4
    0:00:00 #4 finishes stage 1 with a gap of 60.0%
    0:00:00 machine 1 is offered games 1-10 of #3
    0:00:01 machine 1 plays games 1-10 of #3
    0:00:01 #3 finishes stage 1 with a gap of 30.0%
    0:00:01 #3 is promoted to stage 2, ranking 1 of 2
    0:00:01 machine 1 is offered games 11-30 of #3
    0:00:03 machine 1 plays games 11-30 of #3
    0:00:03 #3 finishes stage 2 with a gap of 6.7%
    0:00:03 machine 1 is offered games 1-10 of #1
    0:00:03 #5 finishes stage 1 with a gap of 70.0%
    0:00:03 machine 2 is offered games 1-10 of #0
    0:00:04 machine 1 plays games 1-10 of #1
    0:00:04 #1 finishes stage 1 with a gap of 20.0%
    0:00:04 #1 is promoted to stage 2, ranking 1 of 4
    0:00:04 machine 1 is offered games 11-30 of #1
    0:00:04 machine 4 plays games 1-10 of #2
    0:00:04 #2 finishes stage 1 with a gap of 30.0%
    0:00:04 #2 is promoted to stage 2, ranking 2 of 5
    0:00:04 machine 4 is offered games 11-30 of #2
    0:00:04 machine 2 plays games 1-10 of #0
    0:00:04 #0 finishes stage 1 with a gap of 70.0%
    0:00:04 #2 moves from machine 4 to machine 2
    0:00:04 machine 2 is offered games 11-30 of #2
    0:00:05 machine 1 plays games 11-30 of #1
    0:00:05 #1 finishes stage 2 with a gap of 23.3%
    0:00:06 machine 2 plays games 11-30 of #2
    0:00:06 #2 finishes stage 2 with a gap of 6.7%
    0:00:06 machine 2 is offered games 31-60 of #2
    0:00:07 machine 4 is offered games 31-60 of #3
    0:00:08 machine 2 plays games 31-55 of #2
    0:00:08 machine 2 plays games 56-60 of #2
    0:00:08 #2 finishes heat 1 with a gap of 10.00%
    0:00:08 machine 2 is offered games 31-60 of #1
    0:00:08 machine 1 is offered games 11-60 of #0
    0:00:10 machine 1 plays games 11-35 of #0
    0:00:11 machine 2 is offered games 31-60 of #1
    0:00:12 machine 1 plays games 36-60 of #0
    0:00:13 machine 4 is offered games 31-60 of #3
    0:00:13 machine 2 plays games 31-55 of #1
    0:00:14 machine 2 plays games 56-60 of #1
    0:00:14 machine 2 crashes
    0:00:15 #0 finishes heat 1 with a gap of 43.33%
    0:00:15 #3 moves from machine 4 to machine 1
    0:00:15 machine 1 is offered games 31-60 of #3
    0:00:18 machine 1 plays games 31-55 of #3
    0:00:18 machine 1 plays games 56-60 of #3
    0:00:18 machine 1 crashes
    0:00:23 machine 4 plays games 31-55 of #3
    0:00:25 machine 4 plays games 56-60 of #3
    0:00:25 #3 finishes heat 1 with a gap of 3.33%
    0:00:31 machine 4 crashes
    0:00:40 machine 2 is offered games 56-60 of #1
    0:00:41 machine 2 is offered games 56-60 of #1
    0:00:49 machine 1 restarts
    0:00:49 machine 1 crashes
    0:00:58 machine 4 restarts
    0:01:13 machine 4 crashes
    0:01:20 #1 moves from machine 2 to machine 1
    0:01:20 machine 1 is offered games 56-60 of #1
    0:01:31 machine 4 restarts
    0:01:33 machine 2 restarts
    0:01:33 machine 2 crashes
    0:01:51 machine 3 restarts
    0:01:51 #1 moves from machine 1 to machine 3
    0:01:51 machine 3 is offered games 56-60 of #1
    0:01:51 machine 3 plays games 56-60 of #1
    0:01:51 #1 finishes heat 1 with a gap of 23.33%
    0:01:51 #0 is out after heat 1

    FINAL
    heat  games so far  finalists  margin  out
       1            60          4   38.73    1
    variant  2nd seat  3rd seat  heat    wins by seat, %    gap  counted
    #3       nothing   2 ahead      1   33.3  35.0  31.7   3.33       60
    #2       1 ahead   nothing      1   36.7  36.7  26.7  10.00       60
    #1       nothing   1 ahead      1   45.0  33.3  21.7  23.33       60
    #0       nothing   nothing      1   58.3  26.7  15.0  43.33       60
    Undecided: #3 #2 #1
    The next heat needs 180 games, and the budget has 60 left.

    BASELINE
    variant  2nd seat  3rd seat    wins by seat, %    gap  counted
    #3       nothing   2 ahead    33.3  35.0  31.7   3.33       60
    #0       nothing   nothing    58.3  26.7  15.0  43.33       60
    Gain: 40.00 points, give or take 38.73

    """
}
