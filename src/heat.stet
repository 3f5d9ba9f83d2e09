// One heat of the final, which takes everyone who's still in to the same number of games.
import ./messages { Batch }
import ./tally { Tally }

pub type Heat {
  pub readonly games: Size,          // A finalist finishes when its tally has this many games.
  pub readonly starts: List<Tally>,  // Each finalist's tally before the heat.
  pub readonly saved: List<Tally>,   // Each finalist's tally so far, in the same order.
  pub readonly cost: Int,            // How many games the whole heat counts.
}
  claim is_field(@starts, @games) and @saved.size == @starts.size
  claim every at, entry in @saved { @starts[at].is_start_of(entry) and entry.games <= @games }
  claim @cost == @games * @starts.size - games_in(@starts)

// There's somebody, nobody is there twice, and each has games left to play.
pub spec fn is_field(starts: [Tally], games: Int) -> Bool {
  starts.size > 0 and has_no_repeats(starts) and every entry in starts { entry.games < games }
}

pub spec fn has_no_repeats(tallies: [Tally]) -> Bool {
  every j in 0..tallies.size, i in 0..j { tallies[i].variant != tallies[j].variant }
}

proof fn filter_adds_no_repeats(tallies: [Tally], keeps: fn(Tally) -> Bool) {
  require has_no_repeats(tallies)
  claim has_no_repeats(tallies.filter(keeps))

  if tallies.size > 0 { filter_adds_no_repeats(tallies[..tallies.size - 1], keeps) }
}

pub spec fn games_in(tallies: [Tally]) -> Int { tallies.sum(entry => Int(entry.games)) }

pub fn Heat.new(take starts: List<Tally>, games: Size) -> Heat {
  proved require is_field(starts, games)
  claim result.games == games and result.starts == starts and result.saved == starts

  cost = Int(games) * starts.size - starts.sum(entry => Int(entry.games))
  Heat { games, starts, saved: starts, cost }
}

pub spec fn Heat.counted(self) -> Int { games_in(@saved) - games_in(@starts) }

pub fn Heat.is_finished(self) -> Bool {
  claim result == every entry in @saved { entry.games == @games }

  @saved.all(entry => entry.games == @games)
}

pub proof fn counts_its_cost(heat: Heat) {
  claim 0 <= heat.counted() <= heat.cost
  claim if heat.is_finished() { heat.counted() == heat.cost }
}

// The work that's left.
pub fn Heat.batches(self) -> List<Batch> {
  claim every batch in result { @saved.has(batch.tally) and batch.goal == @games }
  claim every entry in @saved {
    entry.games == @games or any batch in result { batch.tally == entry }
  }

  @saved.filter(entry => entry.games < @games).map(tally => Batch { tally, goal: @games })
}

// The tally takes one of the heat's finalists further, and not past the heat's end.
pub spec fn Heat.needs(self, report: Tally) -> Bool {
  any entry in @saved {
    entry.is_start_of(report) and entry.games < report.games <= @games
  }
}

// As on the ladder, a longer tally replaces the saved one. Returns false if it wasn't needed.
pub fn Heat.record(edit self, report: Tally) -> Bool {
  claim result == (old self).needs(report)
  claim if result {
    @saved.has(report) and @counted() > (old self).counted()
  } else {
    self == old self
  }

  claim @games == old @games and @starts == old @starts and @cost == old @cost
  claim every at, entry in old @saved { entry.is_start_of(@saved[at]) }

  at = @saved.find_where(entry => entry.variant == report.variant) else return false
  if report.seed != @saved[at].seed { return false }
  if report.games <= @saved[at].games or report.games > @games { return false }
  @saved[at] = report
  true
}

// On the same n games, some rival's gap is smaller by more than 3√n.
pub spec fn is_beaten(entry: Tally, field: [Tally]) -> Bool {
  any rival in field {
    lead = entry.gap() - rival.gap()
    rival.games == entry.games and lead > 0 and lead * lead > 9 * entry.games
  }
}

pub spec fn unbeaten(field: [Tally]) -> [Tally] {
  field.filter(entry => not is_beaten(entry, field))
}

// Two gaps on n games may be this many times √n games apart by luck.
pub const margin_factor = 3

// That margin, in games. Gaps are whole numbers, so rounding it down changes nothing.
pub fn margin(games: Size) -> Int { (margin_factor * margin_factor * Int(games)).isqrt() }

// The largest gap that stays in.
fn Heat.cutoff(self) -> Int {
  require @is_finished()
  claim every entry in @saved { (entry.gap() > result) == is_beaten(entry, @saved) }

  smallest = @saved.map(entry => Int(entry.gap())).min() else panic("a heat has a finalist")
  smallest + margin(@games)
}

pub fn Heat.survivors(self) -> List<Tally> {
  require @is_finished()
  claim result == unbeaten(@saved) and has_no_repeats(result)

  // A heat never puts everyone out, or anyone who did as well as one that stays in.
  claim result.size > 0
  claim every stays in result, entry in @saved {
    if entry.gap() <= stays.gap() { result.has(entry) }
  }

  cutoff = @cutoff()
  proof filter_adds_no_repeats(@saved, entry => entry.gap() <= cutoff)
  @saved.filter(entry => entry.gap() <= cutoff)
}

pub fn Heat.losers(self) -> List<Tally> {
  require @is_finished()
  claim result == @saved.filter(entry => is_beaten(entry, @saved))

  cutoff = @cutoff()
  @saved.filter(entry => entry.gap() > cutoff)
}
