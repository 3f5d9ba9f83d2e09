// What the command prints for a ladder alone.
import server/scenarios
import ./main { output_of }

test "the playtest that README.md shows prints just that report" with scenarios {
  expect output_of("--variants 20 --stages 3 --first-batch 500 --leaders 3") == """
    LADDER
    stage  batch  games so far  finished  promoted
        1    500           500        20         8
        2  1,500         2,000         8         2
        3  4,500         6,500         2         0

    PROMOTIONS, in order. #7(2/9) ranked 2nd of the 9 then finished.
    Stage 1 to 2:
      #11(1/3) #10(2/6) #3(2/9) #5(4/12) #9(5/15) #19(4/17) #12(5/18) #1(4/19)
    Stage 2 to 3:
      #10(1/3) #11(2/6)

    LEADERS, by stage and then by the gap between the best seat and the worst.
    variant  2nd seat  3rd seat  stage    wins by seat, %  gap  counted  played
    #10      1 ahead   2 ahead       3   34.6  33.1  32.4  2.2    6,500   6,750
    #11      1 ahead   1 reroll      3   34.8  33.3  31.9  2.9    6,500   6,500
    #19      1 ahead   3 ahead       2   33.2  31.8  35.1  3.3    2,000   2,050

    GAMES SPENT, fairest first. #7+25 took 25 more, which were lost or played twice.
    Stage 3, 6,500 games each:
      #10+250 #11
    Stage 2, 2,000 games each:
      #19+50 #3 #1+25 #9+25 #5+50 #12+25
    Stage 1, 500 games each:
      #18+25 #8+25 #4 #7+25 #2 #14 #0 #6 #17+50 #13 #15 #16

    TOTALS
    Games: 31,000 counted, 31,550 played
    Simulated time: 0:14:51
    Crashes: 21
    Batches moved to another machine: 11
    Messages: 2,272 sent, 128 lost, 102 late, 107 repeated

    """
}

test "a playtest on the worst day reports its simulated time" with scenarios {
  options = "--machines 1 --crashes 75 --lost 75 --late 75 --repeated 75 --variants 2"
    + " --stages 1 --first-batch 5000"
  expect output_of(options) == """
    LADDER
    stage  batch  games so far  finished  promoted
        1  5,000         5,000         2         0

    PROMOTIONS, in order. #7(2/9) ranked 2nd of the 9 then finished.
    None.

    LEADERS, by stage and then by the gap between the best seat and the worst.
    variant  2nd seat  3rd seat  stage    wins by seat, %   gap  counted  played
    #1       nothing   1 ahead       1   39.5  30.8  29.8   9.7    5,000  54,350
    #0       nothing   nothing       1   42.4  31.8  25.7  16.7    5,000  63,875

    GAMES SPENT, fairest first. #7+25 took 25 more, which were lost or played twice.
    Stage 1, 5,000 games each:
      #1+49350 #0+58875

    TOTALS
    Games: 10,000 counted, 118,225 played
    Simulated time: 35881:37:19
    Crashes: 1,956,776
    Batches moved to another machine: 0
    Messages: 936,924 sent, 702,575 lost, 175,680 late, 175,975 repeated

    """
}

test "a small playtest shows the stages that nobody reached, and every variant as a leader"
    with scenarios {
  expect output_of("--variants 14 --stages 5 --first-batch 30 --leaders 20") == """
    LADDER
    stage  batch  games so far  finished  promoted
        1     30            30        14         4
        2     90           120         4         2
        3    270           390         2         0
        4    810         1,200         0         0
        5  2,430         3,630         0         0

    PROMOTIONS, in order. #7(2/9) ranked 2nd of the 9 then finished.
    Stage 1 to 2:
      #5(1/3) #4(1/5) #7(3/9) #3(1/12)
    Stage 2 to 3:
      #4(1/3) #3(1/4)

    LEADERS, by stage and then by the gap between the best seat and the worst.
    variant  2nd seat  3rd seat           stage    wins by seat, %   gap  counted  played
    #3       nothing   2 ahead                3   33.1  31.5  35.4   3.8      390     415
    #4       nothing   1 reroll               3   42.6  27.7  29.7  14.9      390     390
    #5       1 ahead   1 ahead                2   42.5  25.8  31.7  16.7      120     120
    #7       1 reroll  nothing                2   34.2  45.0  20.8  24.2      120     120
    #0       nothing   nothing                1   40.0  26.7  33.3  13.3       30      35
    #9       nothing   1 ahead, 1 reroll      1   23.3  40.0  36.7  16.7       30      30
    #10      1 ahead   2 ahead                1   23.3  40.0  36.7  16.7       30      30
    #12      2 ahead   1 ahead                1   23.3  46.7  30.0  23.3       30      30
    #6       2 ahead   nothing                1   40.0  43.3  16.7  26.7       30      30
    #11      1 ahead   1 reroll               1   20.0  33.3  46.7  26.7       30      30
    #8       nothing   3 ahead                1   26.7  20.0  53.3  33.3       30      30
    #2       1 ahead   nothing                1   23.3  56.7  20.0  36.7       30      35
    #1       nothing   1 ahead                1   50.0  10.0  40.0  40.0       30      30
    #13      3 ahead   nothing                1   30.0  56.7  13.3  43.3       30      30

    GAMES SPENT, fairest first. #7+25 took 25 more, which were lost or played twice.
    Stage 3, 390 games each:
      #3+25 #4
    Stage 2, 120 games each:
      #5 #7
    Stage 1, 30 games each:
      #0+5 #9 #10 #12 #6 #11 #8 #2+5 #1 #13

    TOTALS
    Games: 1,320 counted, 1,355 played
    Simulated time: 0:00:44
    Crashes: 3
    Batches moved to another machine: 2
    Messages: 160 sent, 8 lost, 10 late, 3 repeated

    """
}
