import ./figures { is_margin, is_percent, read_number }
import ./final { Terms }
import ./helpers { UpTo, played }
import ./ladder { Plan, Trial }
import ./network { NetworkFaults }
import ./office { Conditions, Costs }
import ./plain_final { plain_ending }
import ./race { Setup }

// The stages end at 10 and 30 games. Each pair is a variant and how many games it reports.
fn scripted_playtest(
  count: ladder.VariantCount,
  reports: [(Int, Int)],
  spent: List<Int>,
) -> Playtest {
  var ladder = Ladder(Plan { seed: 1, variants: count, stages: 2, first_batch: 10, keep_one_in: 2 })
  for (variant, games) in reports { _ = ladder.record(played(1, variant, games)) }

  Playtest {
    ladder,
    costs: Costs { games_played_on_ladder: spent, crashes: 2, moves: 1 },
    traffic: Traffic { sent: 1200, lost: 3, late: 4, repeated: 5 },
    elapsed: Time(1h + 2m + 3.9s),
  }
}

test "the whole report" {
  playtest = scripted_playtest(3, [(0, 10), (1, 10), (2, 10), (0, 30)], [30, 45, 55])
  expect write(playtest, 2) == """
    LADDER
    stage  batch  games so far  finished  promoted
        1     10            10         3         1
        2     20            30         1         0

    PROMOTIONS, in order. #7(2/9) ranked 2nd of the 9 then finished.
    Stage 1 to 2:
      #0(1/2)

    LEADERS, by stage and then by the gap between the best seat and the worst.
    variant  2nd seat  3rd seat  stage    wins by seat, %   gap  counted  played
    #0       nothing   nothing       2   40.0  26.7  33.3  13.3       30      30
    #1       nothing   1 ahead       1   30.0  20.0  50.0  30.0       10      45

    GAMES SPENT, fairest first. #7+25 took 25 more, which were lost or played twice.
    Stage 2, 30 games each:
      #0
    Stage 1, 10 games each:
      #1+35 #2+45

    TOTALS
    Games: 50 counted, 130 played
    Simulated time: 1:02:03
    Crashes: 2
    Batches moved to another machine: 1
    Messages: 1,200 sent, 3 lost, 4 late, 5 repeated

    """
}

test "the end of a report with a final" {
  var playtest = scripted_playtest(3, [(0, 10), (1, 10), (2, 10), (0, 30)], [30, 45, 55])
  var final = Final(playtest.ladder, Terms { leaders: 1, invited: [2], budget: 100 })
  for batch in final.batches() { _ = final.record(played(1, batch.tally.variant, batch.goal)) }

  playtest.final = final
  playtest.costs.games_played_in_final = [30, 0, 1300]
  expect write(playtest, 2).cut_text("Stage 1, 10 games each:\n").1 == """
      #1+35 #2+45
    Final:
      #2:50+1,250 #0:30

    FINAL
    heat  games so far  finalists  margin  out
       1            60          2   38.73    0
    variant  2nd seat  3rd seat  heat    wins by seat, %    gap  counted
    #2       1 ahead   nothing      1   35.0  45.0  20.0  25.00       60
    #0       nothing   nothing      1   48.3  18.3  33.3  30.00       60
    Undecided: #2 #0
    The next heat needs 120 games, and the budget has 20 left.

    TOTALS
    Games: 130 counted, 1,460 played
    Simulated time: 1:02:03
    Crashes: 2
    Batches moved to another machine: 1
    Messages: 1,200 sent, 3 lost, 4 late, 5 repeated

    """
}

test "a lone variant leads without a promotion" {
  text = write(scripted_playtest(1, [(0, 10)], [10]), 10)
  expect text.contains("then finished.\nNone.\n") and text.contains("10 games each:\n  #0\n")
}

expect bonus_text(Bonus { head_start: 2, rerolls: 1 }) == "2 ahead, 1 reroll"
expect bonus_text(Bonus { rerolls: 3 }) == "3 rerolls"

// The lines below a heading, as far as the next blank one.
fn section(text: Str, heading: Str) -> List<Text> {
  lines = text.lines()
  start = lines.find_where(line => line.starts_with(heading)) else panic("the heading is there")
  size = lines[start..].find_where(line => line.is_empty()) else lines.size - start
  lines[start + 1..start + size].map(line => "{line}")
}

// A table's cells are at least two spaces apart.
fn cells(row: Str) -> List<Text> {
  row.split_text("  ").map(cell => "{cell.trim()}").filter(cell => not cell.is_empty())
}

fn read_bonus(text: Str) -> Bonus {
  match text.words().list() {
    ["nothing"] => Bonus {}
    [squares, "ahead"] => Bonus { head_start: read_number(squares) }
    [rerolls, "reroll" | "rerolls"] => Bonus { rerolls: read_number(rerolls) }
    [squares, "ahead,", rerolls, "reroll" | "rerolls"] => Bonus {
      head_start: read_number(squares),
      rerolls: read_number(rerolls),
    }
    else => panic("it's a bonus")
  }
}

// A share is printed to one decimal place.
fn is_share(text: Str, games: Int, of: Tally) -> Bool { is_percent(text, games, of.games, 1) }

fn stormy_playtest(plan: Plan, terms: Terms? = none) -> Playtest {
  network = NetworkFaults { lost: 10, repeated: 10, late: 10 }
  office.run(plan, Conditions { machines: 8, crashes: 10, network }, _ => {}, terms)
}

// The trials as the report should order them, worked out without the ladder's standings.
fn best_first(playtest: Playtest) -> List<Trial> {
  playtest.ladder.trials.sorted_by(trial => (-trial.stage, trial.saved.gap(), trial.saved.variant))
}

fn check_leaders(playtest: Playtest, count: Size) {
  rows = section(write(playtest, count), "LEADERS")[1..].map(row => cells(row))
  expect rows.size == min(count, playtest.ladder.plan.variants)
  for place, trial in best_first(playtest).first_items(count) {
    entry = trial.saved
    [variant, second, third, ..] = rows[place] else panic("a row has its bonuses")

    // A share of 100.0 is only one space from its neighbor.
    numbers = rows[place][3..].join(" ")
    [stage, a, b, c, gap, counted, spent] = numbers.words().list() else panic("a row is whole")

    expect read_number(variant) == entry.variant and read_number(stage) == trial.stage + 1
    expect Setup { second: read_bonus(second), third: read_bonus(third) }
      == variants.setup(entry.variant)
    expect is_share(a, entry.wins(:first), entry) and is_share(b, entry.wins(:second), entry)
    expect is_share(c, entry.wins(:third), entry) and is_share(gap, entry.gap(), entry)
    expect read_number(counted) == entry.games
    expect read_number(spent) == playtest.costs.games_played_on_ladder[entry.variant]
  }
}

test "the leaders' table names the right bonuses for every variant in the catalog" {
  plan = Plan { seed: 1, variants: 1024, stages: 2, first_batch: 20, keep_one_in: 10 }
  check_leaders(stormy_playtest(plan), 1024)
}

test "a seat that won every game has a share of 100" {
  plan = Plan { seed: 1, variants: 20, stages: 1, first_batch: 1, keep_one_in: 2 }
  check_leaders(stormy_playtest(plan), 20)
}

fn plan_of(seed: u32, count: UpTo<40>, stages: UpTo<4>) -> Plan {
  Plan { seed, variants: count, stages, first_batch: 30, keep_one_in: 2 }
}

test "the leaders read back as the best trials" (
  seed: u32,
  count: UpTo<40>,
  stages: UpTo<4>,
  shown: UpTo<40>,
) {
  check_leaders(stormy_playtest(plan_of(seed, count, stages)), shown)
}

// Each of a section's subheadings, with the words that are listed below it.
fn groups(lines: [Text]) -> List<(Text, List<Text>)> {
  var found = List<(Text, List<Text>)>()
  for line in lines {
    if not line.starts_with("  ") {
      found.push((line, []))
      continue
    }

    for word in line.words() { found[found.size - 1].1.push(word) }
  }

  found
}

test "every stage and promotion is printed" (seed: u32, count: UpTo<40>, stages: UpTo<4>) {
  playtest = stormy_playtest(plan_of(seed, count, stages))
  text = write(playtest, 1)
  rows = section(text, "LADDER")[1..].map(row => cells(row).map(cell => read_number(cell)))
  expect rows.size == stages

  var promoted = List<(Text, List<Text>)>()
  for at, rung in playtest.ladder.stages {
    reached = playtest.ladder.trials.count(trial => trial.stage >= at)
    went_on = playtest.ladder.trials.count(trial => trial.stage > at)
    expect rows[at] == [at + 1, [30, 60, 120, 240][at], [30, 90, 210, 450][at], reached, went_on]
    if went_on > 0 {
      words = rung.promotions.map(each => "#{each.variant}({each.rank}/{each.among})")
      promoted.push(("Stage {at + 1} to {at + 2}:", words))
    }
  }

  if promoted.is_empty() { promoted.push(("None.", [])) }
  expect groups(section(text, "PROMOTIONS")) == promoted
}

test "the games spent are printed for every variant, best first" (
  seed: u32,
  count: UpTo<40>,
  stages: UpTo<4>,
) {
  playtest = stormy_playtest(plan_of(seed, count, stages))
  var printed = List<(Int, Int, Int, Int)>()
  for (heading, words) in groups(section(write(playtest, 1), "GAMES SPENT")) {
    ["Stage", stage, games, "games", "each:"] = heading.words().list() else panic("it's a stage")
    counted = read_number(games)
    for word in words {
      (variant, extra) = word.cut('+')
      spent = counted + read_number(extra else "0")
      printed.push((read_number(variant), read_number(stage), counted, spent))
    }
  }

  expect printed == best_first(playtest).map(trial => {
    variant = Int(trial.saved.variant)
    (
      variant,
      trial.stage + 1,
      Int(trial.saved.games),
      playtest.costs.games_played_on_ladder[variant],
    )
  })
}

test "a final reads back as the plain version's" (
  seed: u32,
  count: UpTo<40>,
  stages: UpTo<4>,
  finalists: UpTo<40>,
  budget: UpTo<20_000>,
) {
  terms = Terms { leaders: finalists, invited: [count - 1], budget }
  playtest = stormy_playtest(plan_of(seed, count, stages), terms)
  expected = plain_ending(playtest.ladder, terms)
  text = write(playtest, 1)
  lines = section(text, "FINAL").map(line => line.words().map(word => "{word}"))

  heats = expected.rows[0].1
  for heat in 1..=heats {
    games = best_first(playtest)[0].saved.games * Int(2).pow(heat)
    took_part = expected.rows.count(row => row.1 >= heat)
    out = expected.rows.count(row => row.1 == heat and not expected.still_in.has(row.0))
    printed = lines[heat].map(cell => read_number(cell.replace(".", "")))
    expect printed == [heat, games, took_part, printed[3], out]
    expect is_margin(lines[heat][3], games)
  }

  var spent = List<Text>(), still_in: List<Text> = ["Undecided:"], counted = 0, needed = 0
  for place, (variant, heat, games, gap) in expected.rows {
    row = lines[heats + 2 + place]
    numbers = row.last_items(6).map(cell => read_number(cell.replace(".", "")))
    expect row[0] == "#{variant}" and numbers[0] == heat and numbers[5] == games
    expect is_percent(row[row.size - 2], gap, games, 2)

    in_final = games - playtest.ladder.trials[variant].saved.games
    extra = playtest.costs.games_played_in_final[variant] - in_final
    expect extra >= 0
    spent.push("#{variant}:{in_final.with_commas()}+{extra.with_commas()}".trim_suffix("+0"))
    counted += in_final
    if expected.still_in.has(variant) {
      still_in.push("#{variant}")
      needed += 2 * expected.rows[0].2 - games
    }
  }

  left = (budget - counted).with_commas()
  expect lines[heats + 2 + expected.rows.size..].map(words => words.join(" "))
    == match expected.still_in {
      [winner] => ["Winner: #{winner}"]
      else => [
        still_in.join(" "),
        "The next heat needs {needed.with_commas()} games, and the budget has {left} left.",
      ]
    }

  expect groups(section(text, "GAMES SPENT")).last() == ("Final:", spent)
  counted += playtest.ladder.trials.sum(trial => Int(trial.saved.games))
  expect section(text, "TOTALS")[0].starts_with("Games: {counted.with_commas()} counted")
}

// Reads a number that has two decimals.
fn hundredths(text: Str) -> Int { read_number(text.replace(".", "")) }

// Checks all that follows the two rows of a BASELINE section.
fn check_gain(lines: [Text], comparison: Comparison) {
  if comparison.best.variant == comparison.baseline.variant {
    expect lines == ["Gain: 0.00 points"]
    return
  }

  games = Int(comparison.best.games)
  exact = comparison.baseline.gap() - comparison.best.gap()
  expect lines[0].split(' ').list() is ["Gain:", gain, "points,", "give", "or", "take", margin]
    and is_percent(gain, exact, games, 2)
    and is_margin(margin, games)

  // In games, the margin is 3√n.
  if exact * exact <= 9 * games {
    expect lines[1..] == ["Too few games to tell which is fairer."]
  } else {
    expect lines.size == 1
  }
}

test "a baseline reads back on equal games, with a gain that's the difference of its gaps" (
  seed: u32,
  count: UpTo<40>,
  stages: UpTo<4>,
  asked: (UpTo<40>, UpTo<20_000>)?,
) {
  terms = asked.map(((leaders, budget)) => Terms { leaders, invited: [count - 1], budget })
  playtest = stormy_playtest(plan_of(seed, count, stages), terms)
  plain = write(playtest, 1)
  top_row = if playtest.final is some(final) {
    section(plain, "FINAL")[final.judged.size + 2]
  } else {
    section(plain, "LEADERS")[1]
  }

  for variant in 0..count {
    comparison = baseline.compare(playtest.ladder, playtest.final, variant)
    text = write(playtest, 1, comparison)
    expect text == plain.replace("\nTOTALS\n", "\n{baseline_section(comparison)}\nTOTALS\n")

    lines = section(text, "BASELINE")
    [_, best, other, last, ..] = lines else panic("it has two rows and a gain")
    expect cells(best)[..3] == cells(top_row)[..3] and cells(other)[0] == "#{variant}"
    [best_gap, games] = best.words().list().last_items(2) else panic("a row is whole")
    [other_gap, other_games] = other.words().list().last_items(2) else panic("a row is whole")
    ["Gain:", gain, ..] = last.words().list() else panic("it's the gain")
    expect games == other_games
    expect (hundredths(gain) - (hundredths(other_gap) - hundredths(best_gap))).abs() <= 1
    check_gain(lines[3..], comparison)
  }
}

// On so few games the gains fall on both sides of the margin, and a guest that wins can show a
// loss.
test "any gain between two variants has its margin, and the warning just if it's within that" (
  seed: u32,
  first_batch: UpTo<150>,
) {
  plan = Plan { seed, variants: 40, stages: 2, first_batch, keep_one_in: 4 }
  playtest = stormy_playtest(plan, Terms { leaders: 1, invited: [10, 11, 19], budget: 20_000 })
  for variant in 0..40 {
    comparison = baseline.compare(playtest.ladder, playtest.final, variant)
    check_gain(section(baseline_section(comparison), "BASELINE")[3..], comparison)
  }
}

// Checks the shares and the gap in a finalist's row, or a baseline's.
fn check_result_row(row: Str, entry: Tally) {
  [a, b, c, gap, _] = row.words().list().last_items(5) else panic("a row is whole")
  expect is_share(a, entry.wins(:first), entry) and is_share(b, entry.wins(:second), entry)
  expect is_share(c, entry.wins(:third), entry)
  expect is_percent(gap, entry.gap(), entry.games, 2)
}

// Every odd count is a half: to one decimal on the ladder's 2,000 games, and to two on the heat's
// 4,000.
test "a playtest that's full of exact halves rounds each of them away from zero" (seed: u32) {
  var log = List<Entry>()
  plan = Plan { seed, variants: 4, stages: 1, first_batch: 2000, keep_one_in: 2 }
  terms = Terms { leaders: 4, budget: 8000 }
  playtest = office.run(plan, Conditions { machines: 2 }, entry => log.push(entry), terms)
  for entry in log {
    line = trace_line(entry)
    gap = line.cut_last(' ').1?.trim_suffix("%\n") else panic("a line has several words")
    match entry.event {
      :decided(:ranked(_, counted)) => expect is_percent(gap, counted.gap(), 2000, 1)
      :decided(:finished_heat(_, counted)) => expect is_percent(gap, counted.gap(), 4000, 2)
      else => {}
    }
  }

  check_leaders(playtest, 4)
  final = playtest.final else panic("a final was asked for")
  for place, placing in final.standings() {
    check_result_row(section(final_section(final), "FINAL")[3 + place], placing.tally)
    comparison = baseline.compare(playtest.ladder, final, placing.tally.variant)
    lines = section(baseline_section(comparison), "BASELINE")
    check_result_row(lines[1], comparison.best)
    check_result_row(lines[2], comparison.baseline)
    check_gain(lines[3..], comparison)
  }
}

test "a promotion's trace line gives its stage and rank" {
  event = Event.decided(:promoted(2, Promotion { variant: 7, rank: 5, among: 19 }))
  expect trace_line(Entry { time: Time(61m), machine: 0, event })
    == "1:01:00 #7 is promoted to stage 4, ranking 5 of 19\n"
}

type Sixtieth = Int where 0 <= it < 60

test "a time is printed in full, however late it is" (
  bits: u8,
  minute: Sixtieth,
  second: Sixtieth,
) {
  hours = (i128(1) << (bits % 90)) - 1
  time = Time { micros: hours * 3_600_000_000 }.plus(1m * minute + 1s * second + 999ms)
  expect trace_line(Entry { time, machine: 0, event: :crashed })
    == "{hours}:{minute.zero_pad(2)}:{second.zero_pad(2)} machine 1 crashes\n"
}

test "a heat's trace lines give its number, and a gap with two decimals" {
  entry = played(1, 10, 24_200)
  expect trace_line(Entry { time: Time(2h), machine: 0, event: :decided(:finished_heat(1, entry)) })
    == "2:00:00 #10 finishes heat 1 with a gap of 2.88%\n"
  expect trace_line(Entry { time: Time(2h), machine: 0, event: :decided(:put_out(1, 20)) })
    == "2:00:00 #20 is out after heat 1\n"
}
