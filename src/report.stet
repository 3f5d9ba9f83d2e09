// Writes up a playtest. Stages are numbered from 1 here, and from 0 everywhere else.
import unicode
import ./baseline { Comparison }
import ./clock { Time }
import ./figures { margin_text, percent }
import ./final { Final }
import ./ladder { Ladder }
import ./network { Traffic }
import ./office { Entry, Event, Playtest }
import ./race { Bonus, Seat }
import ./stage { Promotion }
import ./tally { Tally }
import ./variants

const line_width = 96

pub fn write(playtest: Playtest, leader_count: Size, comparison: Comparison? = none) -> Text
    uses nothing {
  var sections: List<Text> = [
    ladder_table(playtest.ladder),
    promotions(playtest.ladder),
    leaders(playtest, leader_count),
    games_spent(playtest),
  ]

  if playtest.final is some(final) { sections.push(verdict(final)) }
  if comparison is some(pair) { sections.push(baseline_section(pair)) }
  sections.push(totals(playtest))
  sections.join("\n")
}

fn ladder_table(ladder: Ladder) -> Text {
  var rows: List<List<Text>> = [["stage", "batch", "games so far", "finished", "promoted"]]
  for at, rung in ladder.stages {
    batch = if at == 0 { rung.games } else { rung.games - ladder.stages[at - 1].games }
    counts: List<Int> = [at + 1, batch, rung.games, rung.finished.size, rung.promotions.size]
    rows.push(counts.map(count => count.with_commas()))
  }

  "LADDER\n" + unicode.format_table(rows, [:right; 5])
}

fn promotions(ladder: Ladder) -> Text {
  var text = "PROMOTIONS, in order. #7(2/9) ranked 2nd of the 9 then finished.\n"
  if ladder.stages[0].promotions.is_empty() { return text + "None.\n" }
  for at, rung in ladder.stages {
    if rung.promotions.is_empty() { continue }
    text += "Stage {at + 1} to {at + 2}:\n" + wrapped(rung.promotions.map(promotion_text))
  }

  text
}

fn promotion_text(promotion: Promotion) -> Text {
  "#{promotion.variant}({promotion.rank}/{promotion.among})"
}

fn leaders(playtest: Playtest, count: Size) -> Text {
  var rows: List<List<Text>> = [
    ["variant", "2nd seat", "3rd seat", "stage", "wins by seat, %", "gap", "counted", "played"],
  ]

  for entry in playtest.ladder.standings().first_items(count) {
    setup = variants.setup(entry.variant)
    rows.push([
      "#{entry.variant}",
      bonus_text(setup.second),
      bonus_text(setup.third),
      "{playtest.ladder.trials[entry.variant].stage + 1}",
      shares(entry),
      percent(entry.gap(), entry.games, 1),
      entry.games.with_commas(),
      playtest.costs.games_played_on_ladder[entry.variant].with_commas(),
    ])
  }

  "LEADERS, by stage and then by the gap between the best seat and the worst.\n"
    + unicode.format_table(rows, [:left, :left, :left, :right, :right, :right, :right, :right])
}

fn bonus_text(bonus: Bonus) -> Text {
  var parts = List<Text>()
  if bonus.head_start > 0 { parts.push("{bonus.head_start} ahead") }
  if bonus.rerolls > 0 { parts.push(bonus.rerolls.with_noun("reroll", "rerolls")) }
  if parts.is_empty() { "nothing" } else { parts.join(", ") }
}

fn shares(entry: Tally) -> Text {
  Seat.all.map(seat => percent(entry.wins(seat), entry.games, 1).pad_start(5)).join(" ")
}

fn games_spent(playtest: Playtest) -> Text {
  var text = "GAMES SPENT, fairest first. #7+25 took 25 more, which were lost or played twice.\n"
  for at, rung in reverse playtest.ladder.stages {
    stopped_here = rung.ranking().filter(entry => not rung.has_promoted(entry.variant))
    if stopped_here.is_empty() { continue }
    text += "Stage {at + 1}, {rung.games.with_noun("game", "games")} each:\n"
    text += wrapped(stopped_here.map(entry => {
      extra = playtest.costs.games_played_on_ladder[entry.variant] - entry.games
      if extra == 0 { "#{entry.variant}" } else { "#{entry.variant}+{extra}" }
    }))
  }

  if playtest.final is some(final) { text += "Final:\n" + spent_in_final(playtest, final) }
  text
}

fn spent_in_final(playtest: Playtest, final: Final) -> Text {
  wrapped(final.standings().map(placing => {
    variant = placing.tally.variant
    counted = placing.tally.games - playtest.ladder.trials[variant].saved.games
    extra = playtest.costs.games_played_in_final[variant] - counted
    text = "#{variant}:{counted.with_commas()}"
    if extra == 0 { text } else { "{text}+{extra.with_commas()}" }
  }))
}

// The FINAL section. It's given only the final, so it can't depend on how the office fared.
pub fn verdict(final: Final) -> Text uses nothing {
  "FINAL\n" + heats_table(final) + finalists_table(final) + outcome(final)
}

fn heats_table(final: Final) -> Text {
  var rows: List<List<Text>> = [["heat", "games so far", "finalists", "margin", "out"]]
  for at, heat in final.judged {
    rows.push([
      "{at + 1}",
      heat.games.with_commas(),
      heat.starts.size.with_commas(),
      margin_text(heat.games),
      heat.losers().size.with_commas(),
    ])
  }

  unicode.format_table(rows, [:right; 5])
}

fn finalists_table(final: Final) -> Text {
  var rows: List<List<Text>> = [
    ["variant", "2nd seat", "3rd seat", "heat", "wins by seat, %", "gap", "counted"],
  ]

  for placing in final.standings() {
    var row = result_row(placing.tally)
    row.insert(3, "{placing.heat}")
    rows.push(row)
  }

  unicode.format_table(rows, [:left, :left, :left, :right, :right, :right, :right])
}

// The cells that the finalists' table and the baseline's have in common.
fn result_row(entry: Tally) -> List<Text> {
  setup = variants.setup(entry.variant)
  [
    "#{entry.variant}",
    bonus_text(setup.second),
    bonus_text(setup.third),
    shares(entry),
    percent(entry.gap(), entry.games, 2),
    entry.games.with_commas(),
  ]
}

fn outcome(final: Final) -> Text {
  if final.winner() is some(variant) { return "Winner: #{variant}\n" }
  still_in = final.standings().filter(placing => final.next.starts.has(placing.tally))
  "Undecided: {still_in.map(placing => "#{placing.tally.variant}").join(" ")}\n"
    + "The next heat needs {final.next.cost.with_commas()} games, "
    + "and the budget has {final.games_left.with_commas()} left.\n"
}

pub fn baseline_section(comparison: Comparison) -> Text uses nothing {
  rows: List<List<Text>> = [
    ["variant", "2nd seat", "3rd seat", "wins by seat, %", "gap", "counted"],
    result_row(comparison.best),
    result_row(comparison.baseline),
  ]

  "BASELINE\n"
    + unicode.format_table(rows, [:left, :left, :left, :right, :right, :right])
    + gain_lines(comparison)
}

fn gain_lines(comparison: Comparison) -> Text {
  var text = "Gain: {percent(comparison.gain(), comparison.best.games, 2)} points"
  if comparison.best.variant == comparison.baseline.variant { return text + "\n" }
  text += ", give or take {margin_text(comparison.best.games)}\n"
  if comparison.is_within_margin() { text += "Too few games to tell which is fairer.\n" }
  text
}

fn totals(playtest: Playtest) -> Text {
  var counted = playtest.ladder.trials.sum(trial => Int(trial.saved.games))
  if playtest.final is some(final) { counted += final.budget - final.games_left }
  played = playtest.costs.games_played_on_ladder.sum() + playtest.costs.games_played_in_final.sum()
  Traffic { sent, lost, late, repeated } = playtest.traffic
  "TOTALS\n"
    + "Games: {counted.with_commas()} counted, {played.with_commas()} played\n"
    + "Simulated time: {clock_text(playtest.elapsed)}\n"
    + "Crashes: {playtest.costs.crashes.with_commas()}\n"
    + "Batches moved to another machine: {playtest.costs.moves.with_commas()}\n"
    + "Messages: {sent.with_commas()} sent, {lost.with_commas()} lost, "
    + "{late.with_commas()} late, {repeated.with_commas()} repeated\n"
}

pub fn trace_line(entry: Entry) -> Text uses nothing {
  "{clock_text(entry.time)} {event_text(entry.event, "machine {entry.machine + 1}")}\n"
}

// Games and machines are numbered from 1 here too.
fn event_text(event: Event, machine: Str) -> Text {
  match event {
    :played(variant, first_game, games) =>
      "{machine} plays games {first_game + 1}-{first_game + games} of #{variant}"
    :crashed => "{machine} crashes"
    :restarted => "{machine} restarts"
    :decided(:assigned(batch)) =>
      "{machine} is offered games {batch.tally.games + 1}-{batch.goal} of #{batch.tally.variant}"
    :decided(:moved(variant, from)) => "#{variant} moves from machine {from + 1} to {machine}"
    :decided(:ranked(at, entry)) => "#{entry.variant} finishes stage {at + 1} with a gap of {percent(entry.gap(), entry.games, 1)}%"
    :decided(:promoted(at, promotion)) => "#{promotion.variant} is promoted to stage {at + 2}, ranking {promotion.rank} of {promotion.among}"
    :decided(:finished_heat(heat, entry)) =>
      "#{entry.variant} finishes heat {heat} with a gap of {percent(entry.gap(), entry.games, 2)}%"
    :decided(:put_out(heat, variant)) => "#{variant} is out after heat {heat}"
  }
}

fn clock_text(time: Time) -> Text {
  seconds = time.micros / 1_000_000
  "{seconds / 3600}:{Int(seconds / 60 % 60).zero_pad(2)}:{Int(seconds % 60).zero_pad(2)}"
}

// Fills indented lines with the words.
fn wrapped(words: [Text]) -> Text {
  var text = "", line = " "
  for word in words {
    if line.size + 1 + word.size > line_width {
      text += line + "\n"
      line = " "
    }

    line += " " + word
  }

  text + line + "\n"
}
