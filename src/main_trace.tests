// What the command prints with --trace.
import server/scenarios
import ./main { output_of }

test "the trace shows a crashed batch resuming elsewhere, and then the same report" with scenarios {
  options = "--variants 2 --stages 2 --keep-one-in 2 --first-batch 25 --machines 2 --seed 18"
    + " --crashes 20 --lost 0 --late 0 --repeated 0"
  events = """
    0:00:00 machine 2 is offered games 1-25 of #0
    0:00:00 machine 1 is offered games 1-25 of #1
    0:00:01 machine 1 plays games 1-25 of #1
    0:00:02 #1 finishes stage 1 with a gap of 16.0%
    0:00:02 machine 2 plays games 1-25 of #0
    0:00:02 #0 finishes stage 1 with a gap of 12.0%
    0:00:02 #0 is promoted to stage 2, ranking 1 of 2
    0:00:02 machine 2 is offered games 26-75 of #0
    0:00:04 machine 2 plays games 26-50 of #0
    0:00:04 machine 2 crashes
    0:00:16 machine 1 crashes
    0:00:40 machine 1 restarts
    0:00:41 #0 moves from machine 2 to machine 1
    0:00:41 machine 1 is offered games 26-75 of #0
    0:00:42 machine 1 plays games 26-50 of #0
    0:00:44 machine 1 plays games 51-75 of #0
    0:00:44 #0 finishes stage 2 with a gap of 17.3%
    """

  plain = output_of(options)
  expect plain.contains("Games: 100 counted, 125 played\n")
  expect output_of("{options} --trace") == "{events}\n\n{plain}"
}

test "the trace goes on through the final, before the report or the verdict" with scenarios {
  options = "--variants 20 --stages 1 --first-batch 50 --seed 18 --final 1 --invite 14 --invite 19"
    + " --final-games 150"
  verdict = output_of("{options} --verdict")
  whole = output_of(options)
  expect whole.contains("\n\n{verdict}\nTOTALS\n")

  traced = output_of("{options} --trace")
  events = traced.strip_suffix("\n{whole}") else panic("the report comes last")
  expect events.contains(" #14 finishes heat 1 with a gap of 33.00%\n")
  expect events.ends_with(" #14 is out after heat 1\n")
  expect output_of("{options} --trace --verdict") == "{events}\n{verdict}"
}

// This machine takes 57 ms over a game, so 1.425 seconds over a round.
test "the trace shows every round of a long batch, at the machine's own pace" with scenarios {
  var events = "0:00:00 machine 1 is offered games 1-2000 of #0\n"
  for round in 1..=80 {
    seconds = round * 1425 / 1000
    time = "0:0{seconds / 60}:{(seconds % 60).zero_pad(2)}"
    events += "{time} machine 1 plays games {25 * round - 24}-{25 * round} of #0\n"
  }

  options = "--variants 1 --stages 1 --first-batch 2000 --machines 1 --seed 4 --trace"
  expect output_of(options) == events + """
    0:01:57 #0 finishes stage 1 with a gap of 17.5%

    LADDER
    stage  batch  games so far  finished  promoted
        1  2,000         2,000         1         0

    PROMOTIONS, in order. #7(2/9) ranked 2nd of the 9 then finished.
    None.

    LEADERS, by stage and then by the gap between the best seat and the worst.
    variant  2nd seat  3rd seat  stage    wins by seat, %   gap  counted  played
    #0       nothing   nothing       1   42.0  33.6  24.5  17.5    2,000   2,000

    GAMES SPENT, fairest first. #7+25 took 25 more, which were lost or played twice.
    Stage 1, 2,000 games each:
      #0

    TOTALS
    Games: 2,000 counted, 2,000 played
    Simulated time: 0:01:57
    Crashes: 0
    Batches moved to another machine: 0
    Messages: 83 sent, 6 lost, 0 late, 3 repeated

    """
}
