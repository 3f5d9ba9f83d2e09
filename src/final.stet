// The final, which plays ever longer heats among the ladder's leaders, until one of them is left or
// the next heat is over the budget.
import ./heat { Heat, counts_its_cost, has_no_repeats, is_beaten, unbeaten }
import ./ladder { Ladder, VariantCount, completed_ladder_has_fair_standings, leads }
import ./messages { Batch }
import ./tally { Tally }
import ./variants { Variant }

pub type Budget = Int where 1 <= it <= 100_000_000

pub data Terms { leaders: VariantCount, invited: List<Variant> = [], budget: Budget }

pub type Final {
  pub readonly budget: Budget,
  pub readonly entrants: List<Tally>,  // The finalists' ladder tallies, with the leader's first.
  pub readonly judged: List<Heat> = [],
  pub readonly next: Heat,  // It's being played, or else the final is over and it never will be.
  pub readonly games_left: Int,  // What the judged heats have left of the budget.
}
  claim @entrants.size > 0
  claim every at, heat in @judged { follows(heat, @judged[..at], @entrants) }
  claim follows(@next, @judged, @entrants)

  // A heat is only played among rivals, and is judged as soon as all of them have finished it.
  claim every heat in @judged { heat.starts.size > 1 and heat.is_finished() }
  claim not @next.is_finished()

  // A heat only starts if all of it fits the budget.
  claim @games_left == @budget - @judged.sum(heat => heat.cost) and @games_left >= 0
  claim if @next.starts.size == 1 or @next.cost > @games_left { @next.saved == @next.starts }

// The first heat resumes every entrant, and each later one just those that the last left unbeaten.
// Each doubles the total.
spec fn follows(heat: Heat, earlier: [Heat], entrants: [Tally]) -> Bool {
  if earlier.last() is some(last) {
    heat.starts == unbeaten(last.saved) and heat.games == 2 * last.games
  } else {
    heat.starts == entrants and entrants.first() is some(leader) and heat.games == 2 * leader.games
  }
}

spec fn Terms.admits(self, place: Int, entry: Tally) -> Bool {
  place < @leaders or any variant in @invited { variant == entry.variant }
}

// The finalists' ladder tallies, in the order of the standings.
pub fn Terms.entrants(self, standings: [Tally]) -> List<Tally> {
  claim never panics
  claim if has_no_repeats(standings) { has_no_repeats(result) }
  claim if standings.size > 0 { result.size > 0 and result[0] == standings[0] }
  claim every place, entry in standings {
    if @admits(place, entry) { result.has(entry) }
  }

  claim every entry in result {
    any place in 0..standings.size { standings[place] == entry and @admits(place, entry) }
  }

  var chosen = List<Tally>()
  for place, entry in standings {
    invariant every each in chosen {
      any at in 0..place { standings[at] == each and @admits(at, each) }
    }

    if place < @leaders or @invited.has(entry.variant) { chosen.push(entry) }
  }

  chosen
}

pub fn Final.new(ladder: Ladder, terms: Terms) -> Final {
  require ladder.is_complete()
  claim result.entrants == terms.entrants(ladder.standings()) and result.budget == terms.budget
  claim every start in result.next.starts { start == ladder.trials[start.variant].saved }

  proof completed_ladder_has_fair_standings(ladder)
  entrants = terms.entrants(ladder.standings())
  next = Heat(entrants, 2 * entrants[0].games)
  Final { budget: terms.budget, entrants, next, games_left: terms.budget }
}

pub fn Final.winner(self) -> Variant? {
  // The last one in wins, and nobody does while there's a rival.
  claim (result is none) == (@next.starts.size > 1)
  claim if result is some(variant) {
    every entry in @next.starts { entry.variant == variant }
  }

  if @next.starts.size == 1 { @next.starts[0].variant } else { none }
}

pub fn Final.is_over(self) -> Bool {
  claim result == (@next.starts.size == 1 or @next.cost > @games_left)

  @winner() is not none or @next.cost > @games_left
}

// The games counted beyond the ladder's, going by the tallies themselves.
pub spec fn Final.counted(self) -> Int { @judged.sum(heat => heat.counted()) + @next.counted() }

pub proof fn stays_within_budget(final: Final) {
  claim 0 <= final.counted() <= final.budget
  claim if final.is_over() { final.counted() == final.budget - final.games_left }

  prove every heat in final.judged { heat.counted() == heat.cost } by { counts_its_cost(heat) }

  sum_same(final.judged, heat => heat.counted(), heat => heat.cost)
  counts_its_cost(final.next)
}

// The work that's left in the present heat.
pub fn Final.batches(self) -> List<Batch> {
  // Until the final is over, there's always some.
  claim result.is_empty() == @is_over()
  claim if not @is_over() { result == @next.batches() }

  if @is_over() { [] } else { @next.batches() }
}

pub spec fn Final.has_unfinished_batch_for(self, report: Tally) -> Bool {
  not @is_over() and any at, start in @next.starts {
    start.variant == report.variant
      and start.games < report.games
      and @next.saved[at].games < @next.games
  }
}

// Whether this tally is from none of those batches, but from the ladder or one that has ended.
pub fn Final.has_finished_batch_of(self, report: Tally) -> Bool {
  claim result == not @has_unfinished_batch_for(report)

  if @is_over() { return true }
  at = @next.starts.find_where(start => start.variant == report.variant) else return true
  report.games <= @next.starts[at].games or @next.saved[at].games == @next.games
}

// Heats are numbered from 1.
pub type Outcome =
  | stale  // The tally had no game that was still needed.
  | saved
  | finished(heat: Size, out: List<Tally>)  // Nobody is out until the last one has finished.

pub spec fn Final.needs(self, report: Tally) -> Bool { not @is_over() and @next.needs(report) }

pub spec fn Final.has_saved(self, report: Tally) -> Bool {
  @next.saved.has(report) or any heat in @judged { heat.saved.has(report) }
}

// Takes in a tally from any machine, however late it is and however often it comes.
pub fn Final.record(edit self, report: Tally) -> Outcome {
  claim (result is not :stale) == (old self).needs(report)
  claim if result is :stale { self == old self } else { @has_saved(report) }
  claim if result is :finished(_, _) { not @has_unfinished_batch_for(report) }
  claim @budget == old @budget and @entrants == old @entrants

  // Each tally that's needed counts more games, so the budget only has room for so many.
  claim result is :stale or @counted() > (old self).counted()

  if @is_over() or not @next.record(report) { return :stale }
  if report.games < @next.games { return :saved }

  number = @judged.size + 1
  if not @next.is_finished() { return :finished(number, []) }

  out = @next.losers()
  following = Heat(@next.survivors(), 2 * @next.games)
  @games_left -= @next.cost
  @judged.push(replace(edit @next, following))
  :finished(number, out)
}

// A finalist's tally after the last heat that it played, which is 0 if there was none.
pub data Placing { heat: Size, tally: Tally }

spec fn Final.is_still_in(self, placing: Placing) -> Bool {
  placing.heat == @judged.size and @next.starts.has(placing.tally)
}

spec fn Final.was_beaten(self, placing: Placing) -> Bool {
  1 <= placing.heat <= @judged.size
    and @judged[placing.heat - 1].saved.has(placing.tally)
    and is_beaten(placing.tally, @judged[placing.heat - 1].saved)
}

spec fn lists_the_beaten(placings: [Placing], heats: [Heat]) -> Bool {
  every at, heat in heats, tally in heat.saved {
    if is_beaten(tally, heat.saved) {
      any each in placings { each.heat == at + 1 and each.tally == tally }
    }
  }
}

// Every finalist as of the last judged heat, by more games, then smaller gap, then lower number.
pub fn Final.standings(self) -> List<Placing> {
  claim every j in 0..result.size, i in 0..j { not leads(result[j].tally, result[i].tally) }

  // It lists those that are still in and those that were beaten, and no others.
  claim every tally in @next.starts { result.has(Placing { heat: @judged.size, tally }) }
  claim lists_the_beaten(result, @judged)
  claim every each in result { @is_still_in(each) or @was_beaten(each) }

  var placings = @next.starts.map(tally => Placing { heat: @judged.size, tally })
  for at, heat in @judged {
    invariant lists_the_beaten(placings, @judged[..at])

    placings.append(heat.losers().map(tally => Placing { heat: at + 1, tally }))
  }

  placings.sort_by(each => (-each.tally.games, each.tally.gap(), each.tally.variant))
  placings
}

// Which tallies arrived, when and how often makes no difference to how a final ends.
pub proof fn ends_the_same_way(a: Final, b: Final) {
  require a.entrants == b.entrants and a.budget == b.budget and a.is_over() and b.is_over()
  claim a == b

  shared = min(a.judged.size, b.judged.size)
  judges_the_same_heats(a, b, shared)
  goes_no_further(a, b)
  goes_no_further(b, a)
}

proof fn judges_the_same_heats(a: Final, b: Final, count: Size) {
  require a.entrants == b.entrants and count <= a.judged.size and count <= b.judged.size
  claim a.judged[..count] == b.judged[..count]

  if count > 0 { judges_the_same_heats(a, b, count - 1) }
}

proof fn goes_no_further(ended: Final, other: Final) {
  require ended.entrants == other.entrants and ended.budget == other.budget and ended.is_over()
  claim other.judged.size <= ended.judged.size

  count = ended.judged.size
  if other.judged.size > count {
    judges_the_same_heats(ended, other, count)
    prove other.judged[count].cost == ended.next.cost
    prove every heat in other.judged { heat.cost >= 0 }
  }
}
