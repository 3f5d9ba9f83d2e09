// What the command prints for a ladder alone.
import server/scenarios
import ./main { output_of }

test "a playtest on the worst day reports its simulated time" with scenarios {
  options = "--machines 1 --crashes 75 --lost 75 --late 75 --repeated 75 --variants 2"
    + " --stages 1 --first-batch 5000"
  expect output_of(options) == """
    LADDER
    stage  batch  games so far  finished  promoted
        1  5,000         5,000         2         0

    PROMOTIONS, in order. #7(2/9) ranked 2nd of the 9 then finished.
    None.

    LEADERS, by stage and then by the gap between the best seat and the worst.
    variant  2nd seat  3rd seat  stage    wins by seat, %   gap  counted  played
    #1       nothing   1 ahead       1   39.5  30.8  29.8   9.7    5,000  54,350
    #0       nothing   nothing       1   42.4  31.8  25.7  16.7    5,000  63,875

    GAMES SPENT, fairest first. #7+25 took 25 more, which were lost or played twice.
    Stage 1, 5,000 games each:
      #1+49350 #0+58875

    TOTALS
    Games: 10,000 counted, 118,225 played
    Simulated time: 35881:37:19
    Crashes: 1,956,776
    Batches moved to another machine: 0
    Messages: 936,924 sent, 702,575 lost, 175,680 late, 175,975 repeated

    """
}
