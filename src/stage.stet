// One rung of the ladder: the variants that have finished it, and those promoted from it.
import ./tally { Tally }
import ./variants { Variant }

// With 3, the top fraction is the best third, rounded down.
pub type OneIn = Int where 2 <= it <= 10

pub data Promotion {
  variant: Variant,
  rank: Size,   // Its rank when it was promoted. The fairest has rank 1.
  among: Size,  // How many had finished by then.
}

pub type Stage {
  pub readonly games: Size,  // A variant finishes the stage when its tally has this many games.
  pub readonly keep_one_in: OneIn,
  pub readonly finished: List<Tally> = [],  // These are in the order that they finished.
  pub readonly promotions: List<Promotion> = [],
}
  claim every entry in @finished { entry.games == @games }

  // No variant finishes twice, or is promoted twice.
  claim every j in 0..@finished.size, i in 0..j { @finished[i].variant != @finished[j].variant }
  claim every j in 0..@promotions.size, i in 0..j {
    @promotions[i].variant != @promotions[j].variant
  }

  // Each promoted variant was in the top fraction of those then finished.
  claim every promotion in @promotions { was_earned(promotion, @finished, @keep_one_in) }

pub spec fn ranks_above(a: Tally, b: Tally) -> Bool {
  if a.gap() == b.gap() { a.variant < b.variant } else { a.gap() < b.gap() }
}

pub spec fn rank_among(entry: Tally, field: [Tally]) -> Int {
  1 + field.count(other => ranks_above(other, entry))
}

spec fn was_earned(promotion: Promotion, finished: [Tally], keep_one_in: Int) -> Bool {
  promotion.among <= finished.size
    and promotion.rank * keep_one_in <= promotion.among
    and any at in 0..promotion.among {
      finished[at].variant == promotion.variant
        and promotion.rank == rank_among(finished[at], finished[..promotion.among])
    }
}

// A tie goes to the lower number, since the catalog lists milder bonuses first. This is private
// because gaps only compare over equal numbers of games, which a stage ensures.
fn is_fairer(a: Tally, b: Tally) -> Bool { (a.gap(), a.variant) < (b.gap(), b.variant) }

pub fn Stage.new(games: Size, keep_one_in: OneIn) -> Stage { Stage { games, keep_one_in } }

pub fn Stage.has_finished(self, variant: Variant) -> Bool {
  @finished.any(entry => entry.variant == variant)
}

pub fn Stage.has_promoted(self, variant: Variant) -> Bool {
  @promotions.any(promotion => promotion.variant == variant)
}

// Nobody in the top fraction is still waiting for a promotion.
pub spec fn Stage.is_settled(self) -> Bool {
  every entry in @finished {
    @has_promoted(entry.variant) or rank_among(entry, @finished) * @keep_one_in > @finished.size
  }
}

pub fn Stage.finish(edit self, entry: Tally) {
  proved require entry.games == @games and not @has_finished(entry.variant)
  claim @finished == old @finished + [entry]
  claim @promotions == old @promotions and @games == old @games and @keep_one_in == old @keep_one_in

  @finished.push(entry)
}

// Promotes the fairest variant that is still waiting, if it's in the top fraction.
pub fn Stage.promote_next(edit self) -> Promotion? {
  claim (result is none) == (old self).is_settled()
  claim if result is none { self == old self }
  claim if result is some(promotion) {
    @promotions == old @promotions + [promotion] and promotion.among == @finished.size
  }

  claim @finished == old @finished and @games == old @games and @keep_one_in == old @keep_one_in

  candidate = try @fairest_waiting()
  rank = 1 + @finished.count(other => is_fairer(other, candidate))
  prove rank == rank_among(candidate, @finished)
  if rank * @keep_one_in > @finished.size { return none }

  promotion = Promotion { variant: candidate.variant, rank, among: @finished.size }
  @promotions.push(promotion)
  promotion
}

fn Stage.fairest_waiting(self) -> Tally? {
  claim if result is some(best) { @finished.has(best) and not @has_promoted(best.variant) }
  claim every entry in @finished {
    @has_promoted(entry.variant) or (result is some(best) and not ranks_above(entry, best))
  }

  var fairest: Tally? = none
  for entry in @finished {
    if fairest is some(best) and not is_fairer(entry, best) { continue }
    if not @has_promoted(entry.variant) { fairest = entry }
  }

  fairest
}

// The finished variants, fairest first.
pub fn Stage.ranking(self) -> List<Tally> {
  claim is_permutation(result, @finished)
  claim every j in 0..result.size, i in 0..j { not ranks_above(result[j], result[i]) }

  var entries = copy @finished
  entries.sort_with((a, b) => is_fairer(a, b))
  entries
}
