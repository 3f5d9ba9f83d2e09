// The final, which plays ever longer heats among the ladder's leaders, until one of them is left or
// the next heat is over the budget.
import ./heat { Heat, games_in, is_field, unbeaten }
import ./ladder { Ladder, VariantCount }
import ./messages { Batch }
import ./tally { Tally }
import ./variants { Variant }

pub type Budget = Int where 1 <= it <= 100_000_000

pub data Terms { leaders: VariantCount, invited: List<Variant> = [], budget: Budget }

pub type Final {
  pub readonly budget: Budget,
  pub readonly entrants: List<Tally>,  // The finalists' ladder tallies, with the leader's first.
  pub readonly judged: List<Heat> = [],
  pub readonly next: Heat,  // It's being played, or else the final is over and it never will be.
  pub readonly games_left: Int,  // What the judged heats have left of the budget.
}
  claim @entrants.size > 0
  claim every at, heat in @judged { follows(heat, @judged[..at], @entrants) }
  claim follows(@next, @judged, @entrants)

  // A heat is only played among rivals, and is judged as soon as all of them have finished it.
  claim every heat in @judged { heat.starts.size > 1 and heat.is_finished() }
  claim not @next.is_finished()

  // A heat only starts if all of it fits the budget.
  claim @games_left == @budget - @judged.sum(heat => heat.cost) and @games_left >= 0
  claim if @next.starts.size == 1 or @next.cost > @games_left { @next.saved == @next.starts }

// The first heat resumes every entrant, and each later one just those that the last left unbeaten.
// Each doubles the total.
spec fn follows(heat: Heat, earlier: [Heat], entrants: [Tally]) -> Bool {
  if earlier.last() is some(last) {
    heat.starts == unbeaten(last.saved) and heat.games == 2 * last.games
  } else {
    heat.starts == entrants and entrants.first() is some(leader) and heat.games == 2 * leader.games
  }
}

// The finalists' ladder tallies, in the order of the standings.
pub fn Terms.entrants(self, standings: [Tally]) -> List<Tally> {
  var chosen = List<Tally>()
  for place, entry in standings {
    if place < @leaders or @invited.has(entry.variant) { chosen.push(entry) }
  }

  chosen
}

pub fn Final.new(ladder: Ladder, terms: Terms) -> Final {
  require ladder.is_complete()

  entrants = terms.entrants(ladder.standings())
  next = Heat(entrants, 2 * entrants[0].games)
  Final { budget: terms.budget, entrants, next, games_left: terms.budget }
}

pub fn Final.winner(self) -> Variant? {
  if @next.starts.size == 1 { @next.starts[0].variant } else { none }
}

pub fn Final.is_over(self) -> Bool { @winner() is not none or @next.cost > @games_left }

// The work that's left in the present heat.
pub fn Final.batches(self) -> List<Batch> {
  if @is_over() { [] } else { @next.batches() }
}

// Whether this tally is from one of those batches, and not from an earlier heat or the ladder.
pub fn Final.is_playing_batch_of(self, report: Tally) -> Bool {
  if @is_over() { return false }
  at = @next.starts.find_where(start => start.variant == report.variant) else return false
  @next.starts[at].games < report.games and @next.saved[at].games < @next.games
}

// Heats are numbered from 1.
pub type Outcome =
  | stale  // The tally had no game that was still needed.
  | saved
  | finished(heat: Size, out: List<Tally>)  // Nobody is out until the last one has finished.

pub spec fn Final.needs(self, report: Tally) -> Bool { not @is_over() and @next.needs(report) }

pub spec fn Final.has_saved(self, report: Tally) -> Bool {
  @next.saved.has(report) or any heat in @judged { heat.saved.has(report) }
}

// Takes in a tally from any machine, however late it is and however often it comes.
pub fn Final.record(edit self, report: Tally) -> Outcome {
  claim (result is not :stale) == (old self).needs(report)
  claim if result is :stale { self == old self } else { @has_saved(report) }
  claim @budget == old @budget and @entrants == old @entrants

  if @is_over() or not @next.record(report) { return :stale }
  if report.games < @next.games { return :saved }

  number = @judged.size + 1
  if not @next.is_finished() { return :finished(number, []) }

  out = @next.losers()
  following = Heat(@next.survivors(), 2 * @next.games)
  @games_left -= @next.cost
  @judged.push(replace(edit @next, following))
  :finished(number, out)
}

// A finalist's tally after the last heat that it played, which is 0 if there was none.
pub data Placing { heat: Size, tally: Tally }

// Every finalist as of the last judged heat, by more games, then smaller gap, then lower number.
pub fn Final.standings(self) -> List<Placing> {
  var placings = @next.starts.map(tally => Placing { heat: @judged.size, tally })
  for at, heat in @judged {
    for tally in heat.losers() { placings.push(Placing { heat: at + 1, tally }) }
  }

  placings.sort_by(each => (-each.tally.games, each.tally.gap(), each.tally.variant))
  placings
}
