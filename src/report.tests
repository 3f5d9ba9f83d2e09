import ./ladder { Plan }
import ./office { Costs }

// The stages end at 10 and 30 games. Each pair is a variant and how many games it reports.
fn playtest_of(count: ladder.VariantCount, reports: [(Int, Int)], played: List<Int>) -> Playtest {
  var ladder = Ladder(Plan { seed: 1, variants: count, stages: 2, first_batch: 10, keep_one_in: 2 })
  for (variant, games) in reports {
    var entry = Tally(1, variant)
    entry.play_until(games)
    _ = ladder.record(entry)
  }

  Playtest {
    ladder,
    costs: Costs { games_played: played, crashes: 2, moves: 1 },
    traffic: Traffic { sent: 1200, lost: 3, late: 4, repeated: 5 },
    elapsed: 1h + 2m + 3.9s,
  }
}

test "the whole report" {
  playtest = playtest_of(3, [(0, 10), (1, 10), (2, 10), (0, 30)], [30, 45, 55])
  expect write(playtest, 2) == """
    LADDER
    stage  batch  games so far  finished  promoted
        1     10            10         3         1
        2     20            30         1         0

    PROMOTIONS, in order. #7(2/9) ranked 2nd of the 9 then finished.
    Stage 1 to 2:
      #0(1/2)

    LEADERS, by stage and then by the gap between the best seat and the worst.
    variant  2nd seat  3rd seat  stage    wins by seat, %   gap  counted  played
    #0       nothing   nothing       2   40.0  26.7  33.3  13.3       30      30
    #1       nothing   1 ahead       1   30.0  20.0  50.0  30.0       10      45

    GAMES SPENT, fairest first. #7+25 took 25 more, which were lost or played twice.
    Stage 2, 30 games each:
      #0
    Stage 1, 10 games each:
      #1+35 #2+45

    TOTALS
    Games: 50 counted, 130 played
    Simulated time: 1:02:03
    Crashes: 2
    Batches moved to another machine: 1
    Messages: 1,200 sent, 3 lost, 4 late, 5 repeated

    """
}

test "a lone variant leads without a promotion" {
  text = write(playtest_of(1, [(0, 10)], [10]), 10)
  expect text.contains("then finished.\nNone.\n") and text.contains("10 games each:\n  #0\n")
}

expect bonus_text(Bonus { head_start: 2, rerolls: 1 }) == "2 ahead, 1 reroll"
expect bonus_text(Bonus { rerolls: 3 }) == "3 rerolls"

test "wrapping keeps every word, within the width" (count: u8) {
  words = List.filled_by(Int(count), at => "#{at * at}")
  text = wrapped(words)
  expect text.words().map(word => "{word}") == words
  expect text.lines().all(line => line.size <= line_width)
}
