// The stages, and each variant's saved tally and place on them.
import ./messages { Batch }
import ./stage { OneIn, Promotion, Stage }
import ./tally { Seed, Tally }
import ./variants { Variant }

pub type VariantCount = Int where 1 <= it <= variants.catalog_size

// Eleven stages can halve the whole catalog down to one variant.
pub type StageCount = Int where 1 <= it <= 11

// With the other limits, this keeps every game's number within a Size.
pub type BatchSize = Int where 1 <= it <= 1_000_000

pub data Plan {
  seed: Seed,
  variants: VariantCount,  // The playtest tries this many from the start of the catalog.
  stages: StageCount,
  first_batch: BatchSize,
  keep_one_in: OneIn,  // Each batch is also this many times as long as the one before.
}

// A trial's stage is the one that it's playing, or that it has finished and is paused at.
pub data Trial { stage: Size, saved: Tally }

pub type Ladder {
  pub readonly plan: Plan,
  pub readonly stages: List<Stage>,
  pub readonly trials: List<Trial>,
}
  claim is_consistent(@stages, @trials)

  // It has the plan's variants and stages, and every saved game was played with the plan's dice.
  claim @trials.size == @plan.variants and @stages.size == @plan.stages
  claim every at, rung in @stages {
    rung.games == games_by_end_of(@plan, at) and rung.keep_one_in == @plan.keep_one_in
  }
  claim every trial in @trials { trial.saved.seed == @plan.seed }

  // The games that ranked a variant at a stage are the first of those that are saved for it.
  claim were_ranked_on_saved_games(@stages, @trials)

  // Nobody who has earned a promotion is kept waiting for it.
  claim every at in 0..@stages.size - 1 { @stages[at].is_settled() }

spec fn batch_size(plan: Plan, at: Int) -> Int {
  if at <= 0 { plan.first_batch } else { batch_size(plan, at - 1) * plan.keep_one_in }
}

spec fn games_by_end_of(plan: Plan, at: Int) -> Int {
  if at < 0 { 0 } else { games_by_end_of(plan, at - 1) + batch_size(plan, at) }
}

spec fn is_consistent(stages: [Stage], trials: [Trial]) -> Bool {
  trials.size <= variants.catalog_size
    and (every j in 0..stages.size, i in 0..j { stages[i].games < stages[j].games })
    and (every rung in stages, entry in rung.finished { entry.variant < trials.size })
    and every variant, trial in trials { is_in_place(trial, variant, stages) }
}

spec fn were_ranked_on_saved_games(stages: [Stage], trials: [Trial]) -> Bool {
  every rung in stages, entry in rung.finished {
    entry.variant < trials.size and entry.is_start_of(trials[entry.variant].saved)
  }
}

// A trial has been promoted from each stage below its own and from no other, has no games beyond
// its own stage, and is ranked at just those stages whose games it has played.
spec fn is_in_place(trial: Trial, variant: Variant, stages: [Stage]) -> Bool {
  trial.saved.variant == variant
    and trial.stage < stages.size
    and trial.saved.games <= stages[trial.stage].games
    and every at, rung in stages {
      rung.has_promoted(variant) == (at < trial.stage)
        and rung.has_finished(variant) == (trial.saved.games >= rung.games)
    }
}

pub fn Ladder.new(plan: Plan) -> Ladder {
  claim result.plan == plan

  var stages = List<Stage>(), batch: Size = plan.first_batch, games: Size = 0
  for _ in 0..plan.stages {
    if not stages.is_empty() { batch *= plan.keep_one_in }
    games += batch
    stages.push(Stage(games, plan.keep_one_in))
  }

  trials = List.filled_by(plan.variants, at => Trial { stage: 0, saved: Tally(plan.seed, at) })
  Ladder { plan, stages, trials }
}

// How many games the variant's tally will have at the end of its present batch.
pub fn Ladder.goal(self, variant: Variant) -> Size {
  claim result == games_by_end_of(@plan, @trials[variant].stage)

  @stages[@trials[variant].stage].games
}

// A paused variant has finished its batch, and gets no more games unless it's promoted.
pub fn Ladder.is_paused(self, variant: Variant) -> Bool {
  claim result == @stages[@trials[variant].stage].has_finished(variant)

  @trials[variant].saved.games == @goal(variant)
}

// Those of the variants that have games left to play, in the same order.
pub fn Ladder.unpaused(self, order: [Variant]) -> List<Variant> {
  order.filter(variant => not @is_paused(variant))
}

// The work that's left for a variant that isn't paused.
pub fn Ladder.batch(self, variant: Variant) -> Batch {
  Batch { tally: @trials[variant].saved, goal: @goal(variant) }
}

// Whether the saved games reach the end of the batch that this tally is from.
pub fn Ladder.has_finished_batch_of(self, report: Tally) -> Bool {
  @stages.any(rung => report.games <= rung.games <= @trials[report.variant].saved.games)
}

pub fn Ladder.is_complete(self) -> Bool {
  // The playtest isn't over until every variant is ranked at each stage that it has reached.
  claim result == every variant, trial in @trials { @stages[trial.stage].has_finished(variant) }

  @trials.all(trial => trial.saved.games == @stages[trial.stage].games)
}

pub type Outcome =
  | stale  // The tally had no game that was still needed.
  | saved
  | finished(stage: Size, promotions: List<Promotion>)

// The tally belongs to this playtest, and takes its variant's present batch further.
pub spec fn Ladder.needs(self, report: Tally) -> Bool {
  report.seed == @plan.seed
    and report.variant < @trials.size
    and @trials[report.variant].saved.games < report.games <= @goal(report.variant)
}

// The plan is the same, and no variant has been lost, demoted or set back.
pub spec fn Ladder.continues(self, earlier: Ladder) -> Bool {
  @plan == earlier.plan
    and @trials.size == earlier.trials.size
    and every variant, trial in earlier.trials {
      @trials[variant].stage >= trial.stage and trial.saved.is_start_of(@trials[variant].saved)
    }
}

// Takes in a tally from any machine, however late it is and however often it comes. A tally always
// starts at game 0, so a longer one replaces the saved one, and nothing is ever added up.
pub fn Ladder.record(edit self, report: Tally) -> Outcome {
  claim (result is not :stale) == (old self).needs(report)
  claim if result is :stale { self == old self } else { @trials[report.variant].saved == report }

  claim @continues(old self) and has_same_games_and_fractions(old @stages, @stages)

  if report.seed != @plan.seed or report.variant >= @trials.size { return :stale }

  at = @trials[report.variant].stage
  goal = @goal(report.variant)
  if report.games <= @trials[report.variant].saved.games or report.games > goal { return :stale }

  @trials[report.variant].saved = report
  if report.games < goal { return :saved }

  @stages[at].finish(report)
  if at == @stages.size - 1 { return :finished(at, []) }
  :finished(at, promote_all(edit @stages, edit @trials, at))
}

fn promote_all(edit stages: List<Stage>, edit trials: List<Trial>, at: Size) -> List<Promotion> {
  proved require at + 1 < stages.size and is_consistent(stages, trials)
  claim is_consistent(stages, trials)
  claim stages == (old stages).with_item_at(at, stages[at]) and stages[at].is_settled()
  claim has_only_climbed(old trials, trials) and has_same_games_and_fractions(old stages, stages)
  claim stages[at].finished == (old stages)[at].finished

  var promotions = List<Promotion>()
  loop {
    invariant is_consistent(stages, trials) and has_only_climbed(old trials, trials)
    invariant has_same_games_and_fractions(old stages, stages)
      and stages[at].finished == (old stages)[at].finished
    invariant stages == (old stages).with_item_at(at, stages[at])

    promotion = stages[at].promote_next() else return promotions
    trials[promotion.variant].stage += 1
    promotions.push(promotion)
  }
}

// No stage's number of games or top fraction has changed.
spec fn has_same_games_and_fractions(before: [Stage], after: [Stage]) -> Bool {
  after.size == before.size and every at, rung in before {
    after[at].games == rung.games and after[at].keep_one_in == rung.keep_one_in
  }
}

spec fn has_only_climbed(before: [Trial], after: [Trial]) -> Bool {
  after.size == before.size and every at, trial in before {
    after[at].saved == trial.saved and after[at].stage >= trial.stage
  }
}

// The order of the ladder's standings, and of the final's. One that went further leads one that
// stopped sooner, so gaps on different numbers of games are never compared.
pub spec fn leads(a: Tally, b: Tally) -> Bool {
  if a.games == b.games { stage.ranks_above(a, b) } else { a.games > b.games }
}

spec fn is_in_order(standings: [Tally]) -> Bool {
  every j in 0..standings.size, i in 0..j {
    leads(standings[i], standings[j]) and standings[i].variant != standings[j].variant
  }
}

// Every variant that has finished a batch, leaders first, with the last tally that ranked it.
pub fn Ladder.standings(self) -> List<Tally> {
  claim is_in_order(result)

  // Each was ranked at some stage, and none is left out or listed on an earlier stage's games.
  claim every entry in result {
    any rung in @stages { rung.finished.has(entry) }
  }

  claim every rung in @stages, ranked in rung.finished {
    any entry in result { ranked.is_start_of(entry) }
  }

  var standings = List<Tally>(), listed = Set<Variant>()
  for at, rung in reverse @stages {
    invariant is_in_order(standings) and is_index_of(listed, standings)
    invariant every entry in standings {
      any later in at..@stages.size { @stages[later].finished.has(entry) }
    }

    invariant every later in at..@stages.size, ranked in @stages[later].finished {
      listed.has(ranked.variant)
    }

    invariant every later in at..@stages.size, ranked in @stages[later].finished, entry in standings {
      if entry.variant == ranked.variant { ranked.games <= entry.games }
    }

    add_unlisted(edit standings, edit listed, rung)
  }

  standings
}

// What the publisher reads at the end: every variant is listed with all of its saved games, and
// none is below one that stopped sooner, or that was less fair at the same stage.
pub proof fn completed_ladder_has_fair_standings(ladder: Ladder) {
  require ladder.is_complete()

  spec standings = ladder.standings()
  claim every trial in ladder.trials { standings.has(trial.saved) }
  claim every entry in standings { entry == ladder.trials[entry.variant].saved }
  claim every j in 0..standings.size, i in 0..j {
    above = ladder.trials[standings[i].variant]
    below = ladder.trials[standings[j].variant]
    above.stage > below.stage
      or (above.stage == below.stage and above.saved.gap() <= below.saved.gap())
  }
}

spec fn is_index_of(listed: Set<Variant>, standings: [Tally]) -> Bool {
  (every entry in standings { listed.has(entry.variant) }) and every variant in listed {
    any entry in standings { entry.variant == variant }
  }
}

// Lists the stage's variants that no later stage has ranked.
fn add_unlisted(edit standings: List<Tally>, edit listed: Set<Variant>, rung: Stage) {
  proved require is_in_order(standings) and is_index_of(listed, standings)
  proved require every entry in standings { entry.games > rung.games }
  claim is_in_order(standings) and is_index_of(listed, standings)
  claim every variant in old listed { listed.has(variant) }
  claim every entry in rung.finished { listed.has(entry.variant) }
  claim every entry in standings {
    (old standings).has(entry) or (rung.finished.has(entry) and not (old listed).has(entry.variant))
  }

  ranking = rung.ranking()
  for at, entry in ranking {
    invariant is_in_order(standings) and is_index_of(listed, standings)
    invariant every variant in old listed { listed.has(variant) }
    invariant every done in 0..at { listed.has(ranking[done].variant) }
    invariant every each in standings {
      (old standings).has(each) or (ranking[..at].has(each) and not (old listed).has(each.variant))
    }

    if listed.add(entry.variant) { standings.push(entry) }
  }
}
