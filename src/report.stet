// Writes up a playtest. Stages are numbered from 1 here, and from 0 everywhere else.
import ./baseline { Comparison }
import ./clock { Time }
import ./figures { margin_text, percent }
import ./final { Final }
import ./ladder { Ladder }
import ./layout { Column, count_column, left_column, right_column, table_text, wrapped }
import ./network { Traffic }
import ./office { Entry, Event, Playtest }
import ./race { Bonus, Seat }
import ./stage { Promotion }
import ./tally { Tally }
import ./variants

pub fn write(playtest: Playtest, leader_count: Size, comparison: Comparison? = none) -> Text
    uses nothing {
  var sections: List<Text> = [
    ladder_table(playtest.ladder),
    promotions(playtest.ladder),
    leaders(playtest, leader_count),
    games_spent(playtest),
  ]

  sections.append(verdict_sections(playtest.final, comparison))
  sections.push(totals(playtest))
  sections.join("\n")
}

// What --verdict prints in place of the whole report.
pub fn verdict(final: Final, comparison: Comparison?) -> Text uses nothing {
  verdict_sections(final, comparison).join("\n")
}

fn verdict_sections(final: Final?, comparison: Comparison?) -> List<Text> {
  var sections = List<Text>()
  if final is some(held) { sections.push(final_section(held)) }
  if comparison is some(pair) { sections.push(baseline_section(pair)) }
  sections
}

fn ladder_table(ladder: Ladder) -> Text {
  stages = ladder.stages
  batches = List.filled_by(stages.size, at => {
    if at == 0 { stages[at].games } else { stages[at].games - stages[at - 1].games }
  })

  "LADDER\n" + table_text([
    count_column("stage", List.filled_by(stages.size, at => at + 1)),
    count_column("batch", batches),
    count_column("games so far", stages.map(rung => rung.games)),
    count_column("finished", stages.map(rung => rung.finished.size)),
    count_column("promoted", stages.map(rung => rung.promotions.size)),
  ])
}

fn promotions(ladder: Ladder) -> Text {
  var text = "PROMOTIONS, in order. #7(2/9) ranked 2nd of the 9 then finished.\n"
  if ladder.stages[0].promotions.is_empty() { return text + "None.\n" }
  for at, rung in ladder.stages {
    if rung.promotions.is_empty() { continue }
    text += "Stage {at + 1} to {at + 2}:\n" + wrapped(rung.promotions.map(promotion_text))
  }

  text
}

fn promotion_text(promotion: Promotion) -> Text {
  "#{promotion.variant}({promotion.rank}/{promotion.among})"
}

fn leaders(playtest: Playtest, count: Size) -> Text {
  shown = copy playtest.ladder.standings().first_items(count)
  stages = shown.map(entry => playtest.ladder.trials[entry.variant].stage + 1)
  played = shown.map(entry => playtest.costs.games_played_on_ladder[entry.variant])
  columns = variant_columns(shown)
    + [count_column("stage", stages)]
    + result_columns(shown, gap_places: 1)
    + [count_column("played", played)]

  "LEADERS, by stage and then by the gap between the best seat and the worst.\n"
    + table_text(columns)
}

// The leaders', the finalists' and the baseline's tables share these and the result columns.
fn variant_columns(tallies: [Tally]) -> List<Column> {
  setups = tallies.map(entry => variants.setup(entry.variant))
  [
    left_column("variant", tallies.map(entry => "#{entry.variant}")),
    left_column("2nd seat", setups.map(setup => bonus_text(setup.second))),
    left_column("3rd seat", setups.map(setup => bonus_text(setup.third))),
  ]
}

fn result_columns(tallies: [Tally], gap_places: Int) -> List<Column> {
  [
    right_column("wins by seat, %", tallies.map(shares)),
    right_column("gap", tallies.map(entry => percent(entry.gap(), entry.games, gap_places))),
    count_column("counted", tallies.map(entry => entry.games)),
  ]
}

fn bonus_text(bonus: Bonus) -> Text {
  var parts = List<Text>()
  if bonus.head_start > 0 { parts.push("{bonus.head_start} ahead") }
  if bonus.rerolls > 0 { parts.push(bonus.rerolls.with_noun("reroll", "rerolls")) }
  if parts.is_empty() { "nothing" } else { parts.join(", ") }
}

fn shares(entry: Tally) -> Text {
  Seat.all.map(seat => percent(entry.wins(seat), entry.games, 1).pad_start(5)).join(" ")
}

fn games_spent(playtest: Playtest) -> Text {
  var text = "GAMES SPENT, fairest first. #7+25 took 25 more, which were lost or played twice.\n"
  for at, rung in reverse playtest.ladder.stages {
    stopped_here = rung.ranking().filter(entry => not rung.has_promoted(entry.variant))
    if stopped_here.is_empty() { continue }
    text += "Stage {at + 1}, {rung.games.with_noun("game", "games")} each:\n"
    text += wrapped(stopped_here.map(entry => {
      extra = playtest.costs.games_played_on_ladder[entry.variant] - entry.games
      if extra == 0 { "#{entry.variant}" } else { "#{entry.variant}+{extra}" }
    }))
  }

  if playtest.final is some(final) { text += "Final:\n" + spent_in_final(playtest, final) }
  text
}

fn spent_in_final(playtest: Playtest, final: Final) -> Text {
  wrapped(final.standings().map(placing => {
    variant = placing.tally.variant
    counted = placing.tally.games - playtest.ladder.trials[variant].saved.games
    extra = playtest.costs.games_played_in_final[variant] - counted
    text = "#{variant}:{counted.with_commas()}"
    if extra == 0 { text } else { "{text}+{extra.with_commas()}" }
  }))
}

// It's given only the final, so it can't depend on how the office fared.
fn final_section(final: Final) -> Text {
  "FINAL\n" + heats_table(final) + finalists_table(final) + outcome(final)
}

fn heats_table(final: Final) -> Text {
  heats = final.judged
  table_text([
    count_column("heat", List.filled_by(heats.size, at => at + 1)),
    count_column("games so far", heats.map(heat => heat.games)),
    count_column("finalists", heats.map(heat => heat.starts.size)),
    right_column("margin", heats.map(heat => margin_text(heat.games))),
    count_column("out", heats.map(heat => heat.losers().size)),
  ])
}

fn finalists_table(final: Final) -> Text {
  placings = final.standings()
  tallies = placings.map(placing => placing.tally)
  heat = count_column("heat", placings.map(placing => placing.heat))
  table_text(variant_columns(tallies) + [heat] + result_columns(tallies, gap_places: 2))
}

fn outcome(final: Final) -> Text {
  if final.winner() is some(variant) { return "Winner: #{variant}\n" }
  still_in = final.standings().filter(placing => final.next.starts.has(placing.tally))
  "Undecided: {still_in.map(placing => "#{placing.tally.variant}").join(" ")}\n"
    + "The next heat needs {final.next.cost.with_commas()} games, "
    + "and the budget has {final.games_left.with_commas()} left.\n"
}

fn baseline_section(comparison: Comparison) -> Text {
  pair = [comparison.best, comparison.baseline]
  "BASELINE\n"
    + table_text(variant_columns(pair) + result_columns(pair, gap_places: 2))
    + gain_lines(comparison)
}

fn gain_lines(comparison: Comparison) -> Text {
  var text = "Gain: {percent(comparison.gain(), comparison.best.games, 2)} points"
  if comparison.best.variant == comparison.baseline.variant { return text + "\n" }
  text += ", give or take {margin_text(comparison.best.games)}\n"
  if comparison.is_within_margin() { text += "Too few games to tell which is fairer.\n" }
  text
}

fn totals(playtest: Playtest) -> Text {
  var counted = playtest.ladder.trials.sum(trial => Int(trial.saved.games))
  if playtest.final is some(final) { counted += final.budget - final.games_left }
  played = playtest.costs.games_played_on_ladder.sum() + playtest.costs.games_played_in_final.sum()
  Traffic { sent, lost, late, repeated } = playtest.traffic
  "TOTALS\n"
    + "Games: {counted.with_commas()} counted, {played.with_commas()} played\n"
    + "Simulated time: {clock_text(playtest.elapsed)}\n"
    + "Crashes: {playtest.costs.crashes.with_commas()}\n"
    + "Batches moved to another machine: {playtest.costs.moves.with_commas()}\n"
    + "Messages: {sent.with_commas()} sent, {lost.with_commas()} lost, "
    + "{late.with_commas()} late, {repeated.with_commas()} repeated\n"
}

pub fn trace_line(entry: Entry) -> Text uses nothing {
  "{clock_text(entry.time)} {event_text(entry.event, "machine {entry.machine + 1}")}\n"
}

// Games and machines are numbered from 1 here too.
fn event_text(event: Event, machine: Str) -> Text {
  match event {
    :played(variant, first_game, games) =>
      "{machine} plays games {first_game + 1}-{first_game + games} of #{variant}"
    :crashed => "{machine} crashes"
    :restarted => "{machine} restarts"
    :decided(:assigned(batch)) =>
      "{machine} is offered games {batch.tally.games + 1}-{batch.goal} of #{batch.tally.variant}"
    :decided(:moved(variant, from)) => "#{variant} moves from machine {from + 1} to {machine}"
    :decided(:ranked(at, entry)) => "#{entry.variant} finishes stage {at + 1} with a gap of {percent(entry.gap(), entry.games, 1)}%"
    :decided(:promoted(at, promotion)) => "#{promotion.variant} is promoted to stage {at + 2}, ranking {promotion.rank} of {promotion.among}"
    :decided(:finished_heat(heat, entry)) =>
      "#{entry.variant} finishes heat {heat} with a gap of {percent(entry.gap(), entry.games, 2)}%"
    :decided(:put_out(heat, variant)) => "#{variant} is out after heat {heat}"
  }
}

fn clock_text(time: Time) -> Text {
  seconds = time.micros / 1_000_000
  "{seconds / 3600}:{Int(seconds / 60 % 60).zero_pad(2)}:{Int(seconds % 60).zero_pad(2)}"
}
